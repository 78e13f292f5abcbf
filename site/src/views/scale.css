.ruler { position: relative; height: 1.9rem }
.ruler > span { position: absolute; translate: -50% }

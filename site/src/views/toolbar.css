.row { --gap: 0.1rem }

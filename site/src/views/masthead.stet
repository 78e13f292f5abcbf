import ../rules/clock { glue }
import ../rules/port
import ../rules/visit { safety_margin }

pub view Masthead() {
  <header>
    <div class="page-width">
      <hgroup>
        <p class="port">"{port.name} · Cruise season {port.year}"</p>
        <h1>"Shore excursion application"</h1>
        <p>
          "Describe your tour once. It's tried against all {port.visit_count} ships' visits, and "
          "offered only where everyone is back aboard {safety_margin}{glue}minutes early."
        </p>
      </hgroup>
      <Seascape/>
    </div>
  </header>
}

view Seascape() {
  <svg viewBox="0 0 560 150" aria-hidden="true">
    <circle cx="300" cy="58" r="26" fill="#f6c667"/>
    <path d="M250 136 330 96l26 6 62-70h30l50 62 30 10 32 32z" fill="#2c8474"/>
    <path d="M418 32h30l50 62 30 10 32 32H452l-22-46 12-24z" fill="#1f6c63"/>
    <path d="M428 24c-8-8 6-10 2-18M440 24c-4-6 6-8 4-14" class="smoke"/>
    <path d="M318 128c40-12 96 0 76-22s50-10 34-44" class="road"/>
    <path d="M286 122h14v12h-14zM304 118h12v16h-12z" fill="#fdf6e6"/>
    <path d="m284 122 9-7 9 7zM302 118l8-7 8 7z" fill="#e2785a"/>
    <path d="M232 131h48v3h-48zM236 134h3v5h-3zM252 134h3v5h-3z" fill="#e8d6ae"/>
    <g fill="#fdf6e6">
      <path d="M8 114h138l-14 22H16z"/>
      <path d="M22 102h104l6 10H20zM34 91h78l6 9H32z"/>
    </g>
    <path d="M54 76h16l3 13H53z" fill="#e2785a"/>
    <path d="M28 107h96M40 96h70M26 122h104" class="portholes"/>
    <g class="shuttle">
      <path d="M152 130h24l-4 7h-17z" fill="#f6a04d"/>
      <path d="M157 125h12l2 4h-15z" fill="#fdf6e6"/>
    </g>
  </svg>
}

<svg xmlns="http://www.w3.org/2000/svg" viewBox="0 0 32 32">
  <rect width="32" height="32" rx="7" fill="#0d4f5c"/>
  <circle cx="23" cy="10" r="4" fill="#f6c667"/>
  <path d="M3 23 11 10h4l8 13z" fill="#8fd0b4"/>
  <path d="M3 26h26" stroke="#fff" stroke-width="2" stroke-linecap="round"/>
</svg>

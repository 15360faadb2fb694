<svg xmlns="http://www.w3.org/2000/svg" viewBox="0 0 32 32" fill="none" stroke-width="3" stroke-linecap="round">
  <rect width="32" height="32" rx="7" fill="#24603f"/>
  <path d="M6 24C18 26 14 6 26 8" stroke="#ffc24b" stroke-dasharray="0 5"/>
  <path d="M7 10L25 22" stroke="#6fd3ff"/>
</svg>

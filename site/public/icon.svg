<svg xmlns="http://www.w3.org/2000/svg" viewBox="0 0 32 32">
  <circle cx="16" cy="16" r="16" fill="#c8975a"/>
  <path d="M16 4a11 11 0 0 1 0 22a9 9 0 0 1 0-18a6.5 6.5 0 0 1 0 13a4 4 0 0 1 0-8" fill="none" stroke="#241204" stroke-width="2" stroke-linecap="round"/>
</svg>

<svg xmlns="http://www.w3.org/2000/svg" viewBox="0 0 32 32">
  <rect width="32" height="32" rx="6" fill="#e8dabb"/>
  <path d="M15 29Q15 12 19 4M15 25 6 19M15 23l11-4M15.5 19 8 13M16 17l9-4M16.5 13 12 8M17 11l6-3" fill="none" stroke="#241a14" stroke-width="2.4" stroke-linecap="round"/>
</svg>

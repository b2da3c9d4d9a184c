<svg xmlns="http://www.w3.org/2000/svg" viewBox="0 0 32 32" fill="none" stroke-linecap="round">
  <rect width="32" height="32" rx="7" fill="#f7c531"/>
  <path d="M9 5v22M23 5v22M9 9h14L9 22" stroke="#34465e" stroke-width="2.5"/>
  <path d="M6 22h20" stroke="#d9480f" stroke-width="3.5"/>
</svg>

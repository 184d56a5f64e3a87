<svg xmlns="http://www.w3.org/2000/svg" viewBox="0 0 32 32">
  <rect width="32" height="32" rx="7" fill="#0b1c33"/>
  <path d="M8 17l6 6L25 10" fill="none" stroke="#4ade9b" stroke-width="4" stroke-linecap="round" stroke-linejoin="round"/>
</svg>

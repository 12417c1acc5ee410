<svg xmlns="http://www.w3.org/2000/svg" viewBox="0 0 32 32">
  <rect width="32" height="32" rx="6" fill="#ffe3b3"/>
  <circle cx="22" cy="11" r="6" fill="#d9432a"/>
  <path d="M1 29 12 12h6l13 17-3 3H4z" fill="#2b4a7e"/>
  <path d="m12 12-3 5 4-1 2 3 2-3 5 1-4-5z" fill="#fff"/>
</svg>

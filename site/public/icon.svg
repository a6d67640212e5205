<svg xmlns="http://www.w3.org/2000/svg" viewBox="0 0 32 32">
  <rect width="32" height="32" rx="7" fill="#bfe0e8"/>
  <path d="M4 32C3 14 6 4 14 4C22 4 22 12 20 22L21 32Z" fill="#1d2129"/>
  <path d="M7 15C10 6 18 7 20 10V21C15 24 9 22 7 15Z" fill="#fff"/>
  <path d="M19 8C25 8 29 12 31 17C28 21 24 22 19 22Z" fill="#f4551d"/>
  <circle cx="14.5" cy="13.5" r="1.7" fill="#1d2129"/>
</svg>

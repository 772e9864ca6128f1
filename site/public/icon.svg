<svg xmlns="http://www.w3.org/2000/svg" viewBox="-40 -42 80 80">
  <path d="M-7 18C-12 8-28 0-28-15a28 26 0 0 1 56 0C28 0 12 8 7 18Z" fill="#d8413a"/>
  <path d="M-3 18C-5 8-12 0-12-15a12 26 0 0 1 24 0C12 0 5 8 3 18Z" fill="#fff4dc"/>
  <rect x="-8" y="24" width="16" height="13" rx="3" fill="#96622f"/>
</svg>

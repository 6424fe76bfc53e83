<svg xmlns="http://www.w3.org/2000/svg" viewBox="0 0 32 32">
  <path d="M3 26C3 12 9 6 16 6s13 6 13 20z" fill="#ffe9c7"/>
  <path d="M4 18C6 10 10 6 16 6s10 4 12 12c-2 3-4-2-5 0v3a2 2 0 0 1-4 0v-3c-2-3-5-3-6 0v1a2 2 0 0 1-4 0c0-3-3 1-5-1z" fill="#e42565"/>
  <rect x="1" y="25" width="30" height="4" rx="2" fill="#8fc9c5"/>
</svg>

<svg xmlns="http://www.w3.org/2000/svg" viewBox="0 0 32 32">
  <rect width="32" height="32" rx="7" fill="#0c1a22"/>
  <path d="M4 22l6-11h5l2 10h2l2-10h2l5 9" fill="none" stroke="#4fd8eb" stroke-width="2.5" stroke-linejoin="round" stroke-linecap="round"/>
</svg>

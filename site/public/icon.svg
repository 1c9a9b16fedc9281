<svg xmlns="http://www.w3.org/2000/svg" viewBox="0 0 32 32">
  <rect width="32" height="32" rx="4" fill="#faf7f0"/>
  <path d="M16 13 8 29M16 13V29M16 13l8 16" stroke="#1f1d1a" stroke-width="2.5" stroke-linecap="round"/>
  <rect x="8" y="5" width="16" height="7" rx="1" fill="#b8271c"/>
</svg>

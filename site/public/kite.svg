<svg xmlns="http://www.w3.org/2000/svg" viewBox="0 0 32 32">
  <path d="M21 22q0 6 4 6t6 2" fill="none" stroke="#97785f" stroke-width="1.5" stroke-linecap="round"/>
  <path d="M3 2L18 3L21 22L3 17Z" fill="#f6c453"/>
  <path d="M3 2L18 3L3 17L21 22Z" fill="#d2452f"/>
</svg>

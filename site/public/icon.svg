<svg xmlns="http://www.w3.org/2000/svg" viewBox="0 0 30 30">
  <rect width="30" height="30" rx="6" fill="#b23a26"/>
  <path d="M6,21 C21,17 20,3 14,8 S12,27 24,19" fill="none" stroke="#fffcf4" stroke-width="2.4" stroke-linecap="round"/>
</svg>

<svg xmlns="http://www.w3.org/2000/svg" viewBox="0 0 32 32" fill="none" stroke-linecap="round">
  <rect width="32" height="32" rx="7" fill="#faf6ec"/>
  <path d="M4 21C9 2 17 27 27 6M6 27C11 8 19 31 29 12" stroke="#7db8e0" stroke-width="1.3"/>
  <path d="M5 24C10 5 18 29 28 9" stroke="#1c1a22" stroke-width="2.8"/>
</svg>

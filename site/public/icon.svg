<svg xmlns="http://www.w3.org/2000/svg" viewBox="0 0 32 32">
  <rect width="32" height="32" rx="7" fill="#232750"/>
  <path d="M6 6 10 18 17 24 27 26" fill="none" stroke="#ffb84d" stroke-width="3" stroke-linecap="round" stroke-linejoin="round"/>
  <circle cx="18" cy="16" r="4.5" fill="#5cd3ff"/>
</svg>

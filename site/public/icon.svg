<svg xmlns="http://www.w3.org/2000/svg" viewBox="0 0 32 32">
  <rect x="1" y="7" width="26" height="14" rx="5" fill="#2563eb"/>
  <circle cx="19" cy="17" r="7" fill="#fff" fill-opacity=".6" stroke="#c2410c" stroke-width="3"/>
  <path d="M24 22l6 6" stroke="#c2410c" stroke-width="4" stroke-linecap="round"/>
</svg>

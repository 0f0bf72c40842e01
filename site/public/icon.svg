<svg xmlns="http://www.w3.org/2000/svg" viewBox="0 0 32 32">
  <rect width="32" height="32" rx="7" fill="#101b2d"/>
  <path d="M4 27V17l4-8 8-4 8 4 4 8v10" fill="none" stroke="#e3b95f" stroke-width="2.4" stroke-linejoin="round"/>
  <path d="M10 26l6-18 6 18" fill="none" stroke="#ff6b5a" stroke-width="2.2" stroke-linejoin="round"/>
</svg>

<svg xmlns="http://www.w3.org/2000/svg" viewBox="0 0 32 32">
  <rect width="32" height="32" rx="7" fill="#24514b"/>
  <path d="M5 26q10 2 12-9" fill="none" stroke="#fdedb0" stroke-width="2.5" stroke-linecap="round"/>
  <path d="M24 4l1 15-6-5-8 0z" fill="#fff"/>
</svg>

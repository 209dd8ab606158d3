<svg xmlns="http://www.w3.org/2000/svg" viewBox="-14 -14 28 28">
  <rect x="-14" y="-14" width="28" height="28" rx="6" fill="#2c3f9e"/>
  <path fill="#fff4dc" transform="rotate(40)" d="M0-9Q2-8 2-4C6-6 10-3 11 3Q7-1 2 1L4.5 10 0 5-4.5 10-2 1Q-7-1-11 3C-10-3-6-6-2-4Q-2-8 0-9Z"/>
</svg>

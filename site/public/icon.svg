<svg xmlns="http://www.w3.org/2000/svg" viewBox="-4 -3 40 40" fill="none" stroke="#fff" stroke-width="2.5" stroke-linecap="round" stroke-linejoin="round">
  <rect x="-4" y="-3" width="40" height="40" rx="8" fill="#2f4b8f" stroke="none"/>
  <circle cx="12" cy="21" r="7.5"/>
  <circle cx="24" cy="26.5" r="2"/>
  <path d="M4 4h4l3 14h11l3 5h4M9.5 10.5H19V18"/>
</svg>

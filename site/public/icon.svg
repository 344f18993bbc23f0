<svg xmlns="http://www.w3.org/2000/svg" viewBox="0 0 32 32">
  <circle cx="16" cy="16" r="14.5" fill="#213053" stroke="#d9b072" stroke-width="3"/>
  <path d="M9 24L19 15.3A4.5 4.5 0 1 0 13 15.3L23 24" fill="none" stroke="#ff8868" stroke-width="2" stroke-linecap="round"/>
  <circle cx="16" cy="12" r="2.6" fill="#f6efdf"/>
</svg>

<svg xmlns="http://www.w3.org/2000/svg" viewBox="0 0 32 32">
  <rect width="32" height="32" rx="7" fill="#10292f"/>
  <circle cx="16" cy="9" r="5.5" fill="#ffd23e"/>
  <circle cx="8.5" cy="22" r="5.5" fill="#ff6a4d"/>
  <circle cx="23.5" cy="22" r="5.5" fill="#4db5ff"/>
</svg>

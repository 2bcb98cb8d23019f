<svg xmlns="http://www.w3.org/2000/svg" viewBox="0 0 32 32">
  <rect width="32" height="32" rx="7" fill="#11132e"/>
  <path d="M12 3l2 7 7 2-7 2-2 7-2-7-7-2 7-2z" fill="#fff"/>
  <circle cx="22.5" cy="22.5" r="4.5" fill="none" stroke="#ffb43a" stroke-width="2.4"/>
</svg>

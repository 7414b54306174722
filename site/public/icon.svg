<svg xmlns="http://www.w3.org/2000/svg" viewBox="0 0 32 32">
  <rect width="32" height="32" rx="7" fill="#0b1026"/>
  <circle cx="16" cy="16" r="7.5" fill="#ffd479"/>
  <path d="M9 13.3A13.5 4 0 1 0 23 13.3" transform="rotate(-20 16 16)" fill="none" stroke="#f6eedc" stroke-width="1.8"/>
</svg>

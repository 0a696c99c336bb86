<svg xmlns="http://www.w3.org/2000/svg" viewBox="0 0 32 32">
  <rect width="32" height="32" rx="7" fill="#0d2a24"/>
  <circle cx="11" cy="16" r="7" fill="#e9b44c"/>
  <circle cx="25" cy="16" r="3" fill="none" stroke="#fbf4e2" stroke-width="2"/>
</svg>

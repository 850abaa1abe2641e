<svg xmlns="http://www.w3.org/2000/svg" viewBox="0 0 32 32">
  <rect width="32" height="32" rx="7" fill="#17352c"/>
  <path d="M13 5h6l5 6v16H8V11z" fill="#f7c23c"/>
  <circle cx="16" cy="11" r="2" fill="#17352c"/>
</svg>

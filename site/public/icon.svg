<svg xmlns="http://www.w3.org/2000/svg" viewBox="0 0 32 32" stroke-width="3">
  <rect width="32" height="32" rx="4" fill="#f4ecdb"/>
  <path d="M2 2 16 16H32M16 16 2 30" fill="none" stroke="#b93a26"/>
  <path d="M16 0V16" stroke="#1f62a8" stroke-dasharray="4 2"/>
</svg>

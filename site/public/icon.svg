<svg xmlns="http://www.w3.org/2000/svg" viewBox="0 0 32 32">
  <rect width="32" height="32" rx="7" fill="#0c2230"/>
  <path d="M7 18v6M13 11v13M19 15v9" stroke="#3ddbc9" stroke-width="4" stroke-linecap="round"/>
  <path d="M25 7v17" stroke="#ffd25e" stroke-width="4" stroke-linecap="round"/>
</svg>

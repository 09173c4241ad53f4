<svg xmlns="http://www.w3.org/2000/svg" viewBox="0 0 32 32">
  <rect width="32" height="32" rx="7" fill="#141a33"/>
  <path d="M16 28V13M5 16l22-6M7 9l4 12M15 8l3 10M23 7l2 8" stroke="#ffd98a" stroke-width="2.4" stroke-linecap="round"/>
</svg>

<svg xmlns="http://www.w3.org/2000/svg" viewBox="0 0 32 32">
  <rect width="32" height="32" rx="8" fill="#0f766e"/>
  <path d="M7 11h18M7 21h18M20 7v8M12 17v8" stroke="#fff" stroke-width="3" stroke-linecap="round"/>
</svg>

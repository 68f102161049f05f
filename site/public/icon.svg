<svg xmlns="http://www.w3.org/2000/svg" viewBox="0 0 32 32">
  <rect width="32" height="32" rx="7" fill="#0d0f1c"/>
  <path d="M2 12Q11 4 16 26Q21 4 30 12" fill="none" stroke="#5fe3cf" stroke-width="2.5"/>
  <circle cx="16" cy="21" r="6" fill="#ffc24b"/>
</svg>

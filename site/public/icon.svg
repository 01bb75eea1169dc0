<svg xmlns="http://www.w3.org/2000/svg" viewBox="0 0 32 32">
  <path d="M16 1l13 7.5v15L16 31 3 23.5v-15z" fill="#f5b62e"/>
  <g fill="#3b2a17"><circle cx="10" cy="11" r="2.6"/><circle cx="16" cy="16" r="2.6"/><circle cx="22" cy="21" r="2.6"/></g>
</svg>

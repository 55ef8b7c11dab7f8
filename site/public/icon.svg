<svg xmlns="http://www.w3.org/2000/svg" viewBox="0 0 32 32">
  <path d="M18 1c3 0 10 12 10 19a12 11 0 0 1-24 0C4 12 15 1 18 1z" fill="#f0c87e"/>
  <g fill="#7a3c1a"><circle cx="12" cy="19" r="3"/><circle cx="20" cy="24" r="2"/><circle cx="19" cy="12" r="2.3"/></g>
</svg>

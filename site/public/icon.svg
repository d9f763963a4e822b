<svg xmlns="http://www.w3.org/2000/svg" viewBox="0 0 32 32">
  <rect x="1" y="3" width="30" height="27" rx="5" fill="#6d2137"/>
  <path d="M3 17q7-2 13 1q6-3 13-1v10q-7-2-13 1q-6-3-13-1z" fill="#f3e5c3"/>
  <g fill="#fff"><circle cx="11" cy="10" r="4.5"/><circle cx="21" cy="10" r="4.5"/></g>
  <circle cx="12.5" cy="10" r="2"/>
  <circle cx="22.5" cy="10" r="2"/>
</svg>

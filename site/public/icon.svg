<svg xmlns="http://www.w3.org/2000/svg" viewBox="0 0 32 32">
  <rect width="32" height="32" rx="7" fill="#1268a3"/>
  <path d="M12 16 3 9v14z" fill="#ffb35c"/>
  <ellipse cx="19" cy="16" rx="10" ry="7" fill="#ff8324"/>
  <circle cx="24" cy="14" r="1.6" fill="#10141c"/>
</svg>

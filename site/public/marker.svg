<svg xmlns="http://www.w3.org/2000/svg" viewBox="0 0 24 24">
  <path d="M12 2.5 21 21H3z" fill="#f26a1b" stroke="#f26a1b" stroke-width="2.5" stroke-linejoin="round"/>
  <circle cx="12" cy="10.5" r="1.2" fill="#fff"/>
  <circle cx="12" cy="17" r="1.2" fill="#fff"/>
</svg>

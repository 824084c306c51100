<svg xmlns="http://www.w3.org/2000/svg" width="36" height="18" viewBox="0 0 36 18">
  <path d="M0 15h6v-4h4V7h4V3h18v8h-7V7h-5v8h16" fill="none" stroke="#f6dfb5" stroke-width="2"/>
</svg>

<svg xmlns="http://www.w3.org/2000/svg" viewBox="0 0 32 32">
  <rect x="2" y="9" width="15" height="20" rx="2" fill="#c9bfa8" transform="rotate(-8 9 19)"/>
  <rect x="13" y="3" width="17" height="23" rx="2" fill="#1f5f66" transform="rotate(6 21 14)"/>
  <path d="m17 15 3 4 6-9" fill="none" stroke="#fff" stroke-width="2.4" stroke-linecap="round" stroke-linejoin="round"/>
</svg>

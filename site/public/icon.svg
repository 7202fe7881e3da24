<svg xmlns="http://www.w3.org/2000/svg" viewBox="0 0 32 32" fill="#fff">
  <rect width="32" height="32" rx="8" fill="#6c5ce7"/>
  <path d="M10 9l7 7-7 7-7-7z" opacity=".25"/>
  <path d="M16 9l7 7-7 7-7-7z" opacity=".45"/>
  <path d="M21 9l7 7-7 7-7-7z"/>
</svg>

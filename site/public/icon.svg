<svg xmlns="http://www.w3.org/2000/svg" viewBox="0 0 32 32">
  <rect width="32" height="32" rx="7" fill="#1d2230"/>
  <path d="M4 22h5V10h7v12h7V10h5" fill="none" stroke="#ff8a3d" stroke-width="3.5"/>
</svg>

<svg xmlns="http://www.w3.org/2000/svg" viewBox="0 0 1200 96" preserveAspectRatio="none">
  <linearGradient id="sky" x2="0" y2="1">
    <stop stop-color="#c6e7f6"/>
    <stop offset="0.6" stop-color="#f6f8e0"/>
  </linearGradient>
  <rect width="1200" height="96" fill="url(#sky)"/>
  <path fill="#d3e8b6" d="M0 44Q200 30 420 46T800 36T1200 44V96H0Z"/>
  <path fill="#b9da8a" d="M0 52Q220 44 460 58T880 56T1200 48V96H0Z"/>
  <path fill="#9ccb62" d="M0 48Q200 46 400 66T800 80T1200 60V96H0Z"/>
</svg>

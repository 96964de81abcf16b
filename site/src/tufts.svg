<svg xmlns="http://www.w3.org/2000/svg" width="310" height="230">
  <path fill="none" stroke="#4c8a2e" stroke-opacity="0.35" stroke-width="2" stroke-linecap="round"
    d="M30 60l-4-8m4 8v-11m0 11l5-8M170 35l-4-8m4 8v-11m0 11l5-8M110 150l-4-8m4 8v-11m0 11l5-8M260 120l-4-8m4 8v-11m0 11l5-8M215 210l-4-8m4 8v-11m0 11l5-8"/>
  <g stroke="#fff" stroke-width="4" stroke-dasharray="0 4.19" stroke-linecap="round" fill="#f5cf45" opacity="0.8">
    <circle cx="60" cy="200" r="4"/>
    <circle cx="235" cy="70" r="4"/>
  </g>
</svg>

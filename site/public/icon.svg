<svg xmlns="http://www.w3.org/2000/svg" viewBox="0 0 32 32">
  <circle cx="16" cy="16" r="14.5" fill="#fbdc73" stroke="#c9332a" stroke-width="3"/>
  <g fill="#b8751a"><circle cx="11" cy="12" r="4"/><circle cx="21" cy="13" r="2.2"/><circle cx="18" cy="22" r="3.2"/></g>
</svg>

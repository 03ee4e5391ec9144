<svg xmlns="http://www.w3.org/2000/svg" viewBox="0 0 32 32" fill="none" stroke-width="4">
  <circle cx="12" cy="19" r="9" stroke="#d23c2e"/>
  <circle cx="25" cy="8" r="4.5" stroke="#e0a106"/>
</svg>

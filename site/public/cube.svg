<svg xmlns="http://www.w3.org/2000/svg" viewBox="0 0 32 32">
  <rect x="10" y="2" width="20" height="20" rx="3" fill="#ff4f9a"/>
  <rect x="2" y="10" width="20" height="20" rx="3" fill="#155fc7" style="mix-blend-mode: multiply"/>
</svg>

<svg xmlns="http://www.w3.org/2000/svg" viewBox="0 0 32 32" fill="none" stroke-width="4">
  <path d="M2 26a14 18 0 0 1 28 0" stroke="#e5484d"/>
  <path d="M6 26a10 14 0 0 1 20 0" stroke="#f9d142"/>
  <path d="M10 26a6 10 0 0 1 12 0" stroke="#a24fd6"/>
</svg>

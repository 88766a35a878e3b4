<svg xmlns="http://www.w3.org/2000/svg" viewBox="-16 -16 32 32">
  <circle r="16" fill="#1f2a4a"/>
  <circle r="10" fill="none" stroke="#f0485f" stroke-width="3"/>
  <path d="M 0 -10 A 10 10 0 1 1 -8.66 5" fill="none" stroke="#35e596" stroke-width="6"/>
  <circle cy="-10" r="3.5" fill="white"/>
</svg>

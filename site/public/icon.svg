<svg xmlns="http://www.w3.org/2000/svg" viewBox="0 0 32 32">
  <circle cx="15" cy="15" r="14" fill="#26242a"/>
  <circle cx="15" cy="15" r="9" fill="#f4400c"/>
  <circle cx="15" cy="15" r="5" fill="#ffc94d"/>
  <path d="M16 16l14 14" stroke="#9a6d44" stroke-width="4" stroke-linecap="round"/>
</svg>

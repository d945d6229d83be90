<svg xmlns="http://www.w3.org/2000/svg" viewBox="0 0 32 32">
  <rect width="32" height="32" rx="7" fill="#16263a"/>
  <g fill="none" stroke-width="2.5">
    <ellipse cx="12" cy="24" rx="7" ry="3" stroke="#ffe08a"/>
    <ellipse cx="16" cy="16" rx="7" ry="3" stroke="#ff9f43"/>
    <ellipse cx="20" cy="8" rx="7" ry="3" stroke="#f0483e"/>
  </g>
</svg>

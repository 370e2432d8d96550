<svg xmlns="http://www.w3.org/2000/svg" width="56" height="12" fill="#3fbf85">
  <path d="M0 6Q14 3 28 6T56 6" fill="none" stroke="#3fbf85" stroke-width="1.5"/>
  <path d="M6 5Q12-1 24 1Q16 7 6 5ZM34 7Q40 13 52 11Q44 5 34 7Z"/>
</svg>

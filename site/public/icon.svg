<svg xmlns="http://www.w3.org/2000/svg" viewBox="0 0 32 32">
  <rect width="32" height="32" rx="7" fill="#1d4d43"/>
  <path d="M7 15a11 11 0 0 1 22 0zM3 17a11 11 0 0 0 22 0z" fill="#f9c846"/>
  <path d="M14 10v2m8-2v2M9 21q5 5 10 0" fill="none" stroke="#33261f" stroke-width="2" stroke-linecap="round"/>
</svg>

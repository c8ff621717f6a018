<svg xmlns="http://www.w3.org/2000/svg" viewBox="0 0 32 32" fill="none" stroke-width="2.6" stroke-linecap="round">
  <rect width="32" height="32" rx="7" fill="#171c36"/>
  <path stroke="#fbf3dd" d="M13 27Q4 20 6 5M8 21Q13 13 20 19"/>
  <path stroke="#cf8753" d="M19 27Q28 20 26 5M26 15Q19 6 11 12"/>
</svg>

<svg xmlns="http://www.w3.org/2000/svg" viewBox="0 0 32 32">
  <circle cx="16" cy="16" r="15" fill="#fdfbf6" stroke="#c39a4a" stroke-width="1.5"/>
  <path d="M7 20C6 12 13 6 21 8c-5 1-7 5-7 11a3.5 3.5 0 0 1-7 1z" fill="#961450"/>
  <circle cx="24" cy="12" r="1.8" fill="#961450"/>
  <circle cx="22" cy="20" r="2.6" fill="#5c961f"/>
</svg>

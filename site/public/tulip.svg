<svg xmlns="http://www.w3.org/2000/svg" viewBox="0 0 32 32">
  <path d="M16 31C4 31 2 16 5 3l6 5 5-7 5 7 6-5c3 13 1 28-11 28Z" fill="#fffcf2" stroke="#4a2b22"/>
  <path d="M16 30q-5-13 0-27 5 14 0 27ZM14 30Q5 22 6 7q4 11 8 23ZM18 30q9-8 8-23-4 11-8 23Z" fill="#b3122f"/>
</svg>

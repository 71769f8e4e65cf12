<svg xmlns="http://www.w3.org/2000/svg" viewBox="0 0 32 32" stroke-linecap="round" stroke-linejoin="round">
  <path d="M3 4 29 2 28 29 4 30Z" fill="#fff" stroke="#141210" stroke-width="2.5"/>
  <path d="M10 10 22 9 14 24" fill="none" stroke="#d8201a" stroke-width="4.5"/>
</svg>

<svg xmlns="http://www.w3.org/2000/svg" viewBox="-64 -10 128 128">
  <rect x="-64" y="-10" width="128" height="128" rx="28" fill="#251a36"/>
  <path fill="#f4ead3" d="M0 4C-27 4-44 20-44 43c0 13 4 19 3 26-1 8 8 11 16 12v21h50V81c8-1 17-4 16-12-1-7 3-13 3-26C44 20 27 4 0 4Z"/>
  <g fill="#251a36">
    <circle cx="-18" cy="50" r="13"/>
    <circle cx="18" cy="50" r="13"/>
    <path d="M0 62l-7 14H7ZM-12 86h5v17h-5ZM7 86h5v17H7Z"/>
  </g>
</svg>

<svg xmlns="http://www.w3.org/2000/svg" viewBox="0 0 32 32">
  <rect width="32" height="32" rx="7" fill="#22364f"/>
  <g fill="none" stroke="#f6cd55" stroke-width="1.8" stroke-linecap="round" stroke-linejoin="round">
    <path d="M14 17C8 15 6 10 8 4M8 12 4 10M8 9l4-3M12 16l1-5M18 17c6-2 8-7 6-13M24 12l4-2M24 9l-4-3M20 16l-1-5"/>
    <path d="M13 17h6l5 1-4 2-2 8h-4l-2-8-4-2z" fill="#f6cd55"/>
  </g>
</svg>

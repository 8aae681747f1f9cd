<svg xmlns="http://www.w3.org/2000/svg" viewBox="0 0 1600 110">
  <defs>
    <radialGradient id="glow">
      <stop stop-color="#ffd98a" stop-opacity=".75"/>
      <stop offset="1" stop-color="#f2a35e" stop-opacity="0"/>
    </radialGradient>
    <g id="calf">
      <path d="M2 10q1-3 6-3h11l4-5 3-1 6 3-1 2-5 1-3 7-2 2 1 10h-1.5l-2-9-1 9H16v-10H9l-2 4 1 6H6.5L5 20l-2 6H1.5L3 15l-1-3-2-1zM23 3l-3-3 5 1z"/>
    </g>
    <g id="cow">
      <use href="#calf"/>
      <path d="M25 2Q18-3 21-11M21-5l-4-3M21-6l4-3M24 0l5-3" fill="none" stroke="#16263a" stroke-linecap="round"/>
    </g>
  </defs>
  <ellipse cx="1210" cy="62" rx="330" ry="62" fill="url(#glow)"/>
  <circle cx="1210" cy="58" r="27" fill="#ffe3a1"/>
  <path d="M0 92Q200 80 420 88T760 70Q850 34 940 54T1090 70Q1190 84 1300 70T1460 44Q1530 34 1600 58V110H0z" fill="#5b5877"/>
  <path d="M0 100Q300 92 620 98T1000 80Q1120 88 1240 88T1600 76V110H0z" fill="#3a4362"/>
  <g fill="#16263a">
    <path d="M0 106Q500 108 900 100T1300 97Q1450 97 1600 100V110H0z"/>
    <use href="#cow" transform="translate(1186 57) scale(1.5)"/>
    <use href="#calf" transform="translate(1150 73) scale(.9)"/>
    <use href="#cow" transform="translate(1340 64) scale(1.3)"/>
    <use href="#calf" transform="translate(1308 77) scale(.8)"/>
    <use href="#cow" transform="translate(1040 66) scale(1.25)"/>
    <use href="#calf" transform="translate(1010 79) scale(.75)"/>
  </g>
</svg>

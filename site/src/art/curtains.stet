// Theater curtains, to lay over a scene that's only pretend.

pub view Curtains() {
  <g fill="#a8262f" stroke="#7c1820" stroke-width="2">
    <Drape/>
    <g transform="translate(800 0) scale(-1 1)"><Drape/></g>
    <path d="M0-2V12{"q40 26 80 0".repeat(10)}V-2z"/>
  </g>
}

view Drape() {
  <path d="M-2 0H96Q84 170 14 262Q22 340 12 422H-2z"/>
  <path d="M30 0Q30 160 6 258M62 0Q56 165 10 260" fill="none"/>
  <path d="M-2 266l19-6" stroke="#f4bd2c" stroke-width="8" stroke-linecap="round"/>
}

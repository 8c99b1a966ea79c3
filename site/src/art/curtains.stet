// Theater curtains, to lay over a scene that's only pretend.

pub view Curtains() {
  <g fill="#a8262f" stroke="#7c1820" stroke-width="2">
    <Drape/>
    <g transform="translate(800 0) scale(-1 1)"><Drape/></g>
    <path d="M0-2V12{"q40 26 80 0".repeat(10)}V-2z"/>
  </g>
}

view Drape() {
  <path d="M-2 0H56Q44 150 14 262Q22 340 12 422H-2z"/>
  <path d="M18 0Q18 160 4 258M38 0Q32 155 9 260" fill="none"/>
  <path d="M-2 266l19-6" stroke="#f4bd2c" stroke-width="8" stroke-linecap="round"/>
}

// The sky, the hills and the two towns.

// The sky's own color is the picture's background, in scene.css.
pub table Light | cloud: Literal {
  overcast      | "#e6ecf2"
  clear         | "#ffffff"
  dusk          | "#7d70a8"
}

const stars = [
  (300, 28), (395, 50), (470, 22), (560, 40), (640, 20), (770, 150), (40, 150), (780, 30),
]

pub view Sky(light: Light) {
  match light {
    :overcast => <g transform="translate(470 10)"><Rain/></g>
    :clear => <circle
      cx="680"
      cy="52"
      r="26"
      fill="#ffe58a"
      stroke="#fff4c4"
      stroke-width="12"
      stroke-opacity="0.5"
    />
    :dusk => {
      <path d="M688 28a22 22 0 1 0 14 36a19 19 0 0 1-14-36" fill="#fff4c4"/>
      for (x, y) in stars key x { <circle cx={x} cy={y} r="1.6" fill="#fff4c4"/> }
    }
  }
  <g transform="translate(14 70) scale(0.85)"><Cloud color={light.cloud}/></g>
}

view Rain() {
  <g stroke="#eef4fa" stroke-width="2" stroke-linecap="round" stroke-dasharray="9 17" opacity="0.7">
    for streak in 0..12 {
      <path d="M{45 + streak * 24} {66 + streak % 3 * 9}l-48 185"/>
    }
  </g>
  <g transform="translate(120 92) scale(1.5)"><Cloud color="#6f7d97"/></g>
  <g transform="translate(20 84) scale(1.1)"><Cloud color="#5d6b85"/></g>
}

pub view Cloud(color: Literal) {
  <path
    d="M18 0a18 18 0 0 1 6-35a27 27 0 0 1 50-8a22 22 0 0 1 38 12a16 16 0 0 1 6 31z"
    fill={color}
  />
}

pub view FarHills() {
  <path d="M0 285Q90 235 200 275T430 280T640 262T800 280V420H0z" fill="#7fae9f" opacity="0.75"/>
}

pub view Valley(is_flooded: Bool) {
  <path d="M0 328Q80 326 135 300T325 298Q385 326 490 326H800V420H0z" fill="#8cbf73"/>
  <g transform="translate(-36 0)"><UpperGilding/></g>
  <LittleSopping/>
  if is_flooded { <Flood/> }
  <path d="M0 366Q200 344 400 360T800 358V420H0z" fill="#6ba75f"/>
  <g font-size="14" font-style="italic" text-anchor="middle" fill="#1f4026">
    <text x="231" y="320">"Upper Gilding"</text>
    <text x="568" y="349">"Little Sopping"</text>
  </g>
}

view UpperGilding() {
  for (x, width, height) in [
    (192, 30, 30), (222, 24, 56), (290, 22, 66), (246, 44, 44), (312, 30, 32),
  ]
      key x {
    <House x={x} ground={300} width={width} height={height} wall="#fff6e3" roof="#e0a526"/>
  }
  <path d="M301 217v-16l14 5l-14 5" fill="#e5484d" stroke="#6b4a2b"/>
}

view LittleSopping() {
  for (x, width, height) in [(496, 30, 22), (530, 26, 32), (561, 32, 21), (598, 26, 26)] key x {
    <House x={x} ground={332} width={width} height={height} wall="#dccbb2" roof="#7b6355"/>
  }
}

view House(x: Int, ground: Int, width: Int, height: Int, wall: Literal, roof: Literal) {
  <g transform="translate({x} {ground - height})" stroke="#6b4a2b" stroke-linejoin="round">
    <rect width={width} height={height} fill={wall}/>
    <path d="M-3 0L{width / 2} -19L{width + 3} 0z" fill={roof}/>
    <rect x={width / 2 - 3} y="5" width="6" height="8" rx="2" fill="#ffd966"/>
  </g>
}

view Flood() {
  <g class="fact-flood">
    <path
      d="M440 330q10-12 30-9t30 0t30 0t30 0t30 0t30 0t30 0t40 8q14 20-10 45H455q-26-22-15-44"
      fill="#8fcdf0"
      opacity="0.92"
    />
    <path
      d="M456 338q6-5 12 0t12 0M636 346q6-5 12 0t12 0"
      fill="none"
      stroke="white"
      stroke-width="2"
    />
    <path d="M634 319h36l-7 10h-22z" fill="#a8552f"/>
    <path d="M651 317v-22l15 22z" fill="white"/>
  </g>
}

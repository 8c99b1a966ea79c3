// The people and props in the foreground. Each is drawn with its feet at the origin.
import ./colors { ink }

view Person(coat: Literal, skin: Literal, is_drowsy: Bool = false, children: view()) {
  <path d="M-4 0v-12M4 0v-12" stroke={ink} stroke-width="4" stroke-linecap="round"/>
  <path d="M-11-9v-16a11 11 0 0 1 22 0v16z" fill={coat}/>
  <circle cy="-43" r="10" fill={skin}/>
  if is_drowsy {
    <path d="M-6-42h4M2-42h4" stroke={ink} stroke-width="1.3"/>
    <circle cy="-37" r="1.8" fill={ink}/>
  } else {
    <path d="M-3.5-43v1M3.5-43v1" stroke={ink} stroke-width="2.2" stroke-linecap="round"/>
    <path d="M-2.5-38q2.5 2 5 0" fill="none" stroke={ink}/>
  }
  children()
}

pub view Painter(cap: Literal, skin: Literal, is_tired: Bool) {
  <g transform="rotate({if is_tired { 11 } else { 0 }})">
    <Person coat="#fdfaf2" skin={skin} is_drowsy={is_tired}>
      <path d="M-10-47a10 9 0 0 1 20 0h6v2h-26z" fill={cap}/>
      <path d="M-4-24v1M4-16v1M-5-14v0.5" stroke={cap} stroke-width="3.5" stroke-linecap="round"/>
      <path d="M-10-18l-8-20" stroke="#8a5a33" stroke-width="2.5"/>
      <path d="M-18-38l-3-8" stroke={cap} stroke-width="7"/>
      if is_tired {
        <text x="4" y="-59" font-size="13" font-weight="bold" fill={ink}>"zZ"</text>
      }
    </Person>
  </g>
}

pub view Iris() {
  <path d="M-12-34v-10a12 12 0 0 1 24 0v10z" fill="#4b2b22"/>
  <circle cy="-58" r="5.5" fill="#4b2b22"/>
  <path d="M-9-62l18 6" stroke="#f6903d" stroke-width="1.6" stroke-linecap="round"/>
  <Person coat="#f4bd2c" skin="#d9a074">
    <path d="M-10-45q2-10 10-9q8-1 10 9q-7-2-10-6q-3 4-10 6" fill="#4b2b22"/>
    <g fill="none" stroke={ink} stroke-width="0.8">
      <circle cx="-3.7" cy="-42.5" r="3.3"/>
      <circle cx="3.7" cy="-42.5" r="3.3"/>
    </g>
    <rect
      x="-3"
      y="-29"
      width="13"
      height="15"
      rx="1.5"
      fill="white"
      stroke={ink}
      stroke-width="0.8"
    />
    <path d="M0-25h7M0-22h7M0-19h4" stroke="#a24fd6" stroke-width="0.8"/>
  </Person>
}

pub view Inspector() {
  <Person coat="#39406b" skin="#f3c9a5">
    <path d="M-14-49v-3h6v-18h16v18h6v3z" fill={ink}/>
    <path d="M-6-38q6-5 12 0z" fill="#eee"/>
    <path d="M-9-22l-9-10" stroke={ink} stroke-width="3"/>
    <circle cx="-22" cy="-38" r="7" fill="#d9f1ff" stroke={ink} stroke-width="2"/>
  </Person>
}

pub view Landlord() {
  <Person coat="#8c3b3b" skin="#eab68f">
    <path d="M-13-49h4a9 10 0 0 1 18 0h4v2h-26z" fill={ink}/>
    <path d="M14-12v-52" stroke="#8a5a33" stroke-width="2.5"/>
    <rect x="-18" y="-78" width="40" height="17" rx="2" fill="white" stroke={ink}/>
    <text x="2" y="-65.5" font-size="11" font-weight="bold" text-anchor="middle" fill="#b3262b">
      "RENT"
    </text>
  </Person>
}

pub view Newlyweds() {
  <g transform="translate(-12 0)">
    <Person coat={ink} skin="#a9714b"><path d="M-4-33l8 5v-5l-8 5z" fill="white"/></Person>
  </g>
  <g transform="translate(12 0)">
    <path d="M0-56q20 4 19 42h-19z" fill="white" opacity="0.75"/>
    <Person coat="white" skin="#f3c9a5">
      <path d="M-10-20l-6 22h32l-6-22z" fill="white"/>
      <path
        d="M-7-51h0.1M0-54h0.1M7-51h0.1M-8-22h0.1"
        stroke="#f27fa5"
        stroke-width="7"
        stroke-linecap="round"
      />
    </Person>
  </g>
}

pub view Goose() {
  <path d="M-3-10v10h-5M5-10v10h-5" fill="none" stroke="#f6903d" stroke-width="2.2"/>
  <path
    d="M-16-42a5.5 5.5 0 0 1 11 0v15q14-3 27-5q0 23-21 23q-18 0-15-18l2-11z"
    fill="white"
    stroke="#9aa3ad"
    stroke-width="0.8"
  />
  <path d="M-15-45l-10 4l11 3z" fill="#f6903d"/>
  <circle cx="-11" cy="-43" r="1.2" fill={ink}/>
  <path d="M-4-21q8 9 17-3" fill="none" stroke="#9aa3ad"/>
}

pub view Kite() {
  <path d="M0 0q0-130-42-225" fill="none" stroke="white" stroke-width="0.8"/>
  <g transform="translate(-42 -225) rotate(-18)">
    <path d="M0 0q-12 10-4 20t-8 22" fill="none" stroke="#f9d142" stroke-width="2.5"/>
    <path d="M0 0l-15-26l15-14l15 14z" fill="#12838a"/>
    <path d="M0 0v-40l15 14h-30z" fill="#fff6e3"/>
  </g>
}

pub view VioletJar(is_low: Bool) {
  level = if is_low { 5 } else { 27 }

  <rect x="-14" y="-32" width="28" height="32" rx="3" fill="#f3f0fa"/>
  <rect x="-14" y={-level} width="28" height={level} rx="3" fill="#a24fd6"/>
  <path
    d="M-14-32v29q0 3 3 3h22q3 0 3-3v-29zq14-22 28 0"
    fill="none"
    stroke={ink}
    stroke-width="1.4"
  />
}

pub view SoupPot() {
  <path d="M-9 0l4-9l5 6l5-6l4 9z" fill="#f6903d"/>
  <path d="M-15-23h30q2 17-15 17t-15-17" fill={ink}/>
  <path
    d="M-6-27q-5-6 0-11t0-10M5-27q-5-6 0-11t0-10"
    fill="none"
    stroke="white"
    stroke-width="2.2"
    stroke-linecap="round"
  />
}

pub view Signpost(words: Str) {
  <path d="M0 0v-44" stroke="#8a5a33" stroke-width="4"/>
  <rect
    x="-40"
    y="-42"
    width="80"
    height="21"
    rx="3"
    fill="#fff6e3"
    stroke="#8a5a33"
    stroke-width="1.5"
  />
  <text y="-27" font-size="12" font-weight="bold" text-anchor="middle" fill={ink}>{words}</text>
}

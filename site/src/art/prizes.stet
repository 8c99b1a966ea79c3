// What's waiting at the station: a prize brush on its stand, or else Mr. Drabb.
import ../rules/prize { Prize }
import ./colors { ink }
import ./rainbow { Band }

table metal(prize: Prize) -> (Literal, Literal) {
  :bronze => ("#cd8448", "#7d4a22")
  :silver => ("#d3d9e0", "#6f7986")
  :golden => ("#f7c933", "#a87400")
}

pub view Trophy(prize: Prize) {
  (face, edge) = metal(prize)

  <svg viewBox="0 0 200 200" role="img" aria-label="The {prize.label}">
    <circle cx="100" cy="100" r="98" fill="#dff0fb"/>
    <g fill="none" stroke-width="6">
      for band in Band.all {
        radius = 82 - 6 * Int(band)
        <path d="M{100 - radius} 136a{radius} {radius} 0 0 1 {2 * radius} 0" stroke={band.color}/>
      }
    </g>
    <g fill={face} stroke={edge} stroke-width="2.5" stroke-linejoin="round">
      <path d="M94 156q-4-28 0-42l-16-14h44l-16 14q4 14 0 42z"/>
      <path d="M78 82l-5-50q14-14 27-7q13-9 27 5l-5 52z"/>
      <path d="M88 80l-3-40M100 80V36M112 80l3-40" fill="none" stroke-width="1.5"/>
      <rect x="75" y="80" width="50" height="20" rx="3"/>
      <path d="M62 154h76l6 28H56z" fill="#6b4a2b" stroke="#4a3019"/>
      <rect x="72" y="160" width="56" height="16" rx="2" stroke-width="1"/>
    </g>
    <text x="100" y="172" font-size="11" font-weight="bold" text-anchor="middle" fill={ink}>
      {prize.name.upper_ascii()}
    </text>
    for (x, y) in [(52, 38), (150, 44), (140, 22)] key x {
      <path d="M{x} {y - 9}q1 8 9 9q-8 1-9 9q-1-8-9-9q8-1 9-9" fill={face} stroke={edge}/>
    }
  </svg>
}

pub view Gloating() {
  <svg viewBox="0 0 200 200" role="img" aria-label="Drabb, gloating">
    <circle cx="100" cy="100" r="98" fill="#e3e1dc"/>
    <g fill="none" stroke-width="10">
      <path d="M20 132a80 90 0 0 1 160 0" stroke="#9b9a98"/>
      <path d="M30 132a70 80 0 0 1 140 0" stroke="#b4b2ad"/>
      <path d="M40 132a60 70 0 0 1 120 0" stroke="#cbc8c2"/>
    </g>
    <path d="M44 180q2-54 56-54t56 54a98 98 0 0 1-112 0" fill="#5f646b"/>
    <path d="M84 128l16 44l16-44z" fill="white"/>
    <path d="M87 133l26 12v-12l-26 12z" fill="#b3262b"/>
    <path
      d="M52 152q22 26 66 20M148 152q-22 26-66 20"
      fill="none"
      stroke="#484c52"
      stroke-width="15"
      stroke-linecap="round"
    />
    <g transform="rotate(-8 100 120)">
      <circle cx="100" cy="98" r="34" fill="#eab68f"/>
      <path d="M58 76v-6h16V26h52v44h16v6z" fill={ink}/>
      <path d="M74 60h52v8H74z" fill="#8b8f94"/>
      <path d="M80 108q20 6 40 0q-4 18-20 18t-20-18" fill="white" stroke={ink} stroke-width="2"/>
      <g fill="none" stroke={ink} stroke-width="3" stroke-linecap="round">
        <path d="M80 92q6-6 12 0M108 92q6-6 12 0M78 81l14 3M108 83l14-4"/>
        <path d="M100 103q-12 8-26 1q-5-5 1-8M100 103q12 8 26 1q5-5-1-8" stroke-width="4"/>
      </g>
    </g>
    <path
      d="M140 34h50q6 0 6 6v16q0 6-6 6h-30l-16 14l4-14h-8q-6 0-6-6V40q0-6 6-6"
      fill="white"
      stroke={ink}
    />
    <text x="165" y="53" font-size="14" font-weight="bold" text-anchor="middle" fill={ink}>
      "Ha ha!"
    </text>
  </svg>
}

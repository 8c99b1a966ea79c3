// The crisis in each of Iris's letters. They're drawn in the left 330 units of the valley, which a
// rainbow over Sopping leaves free, and are mirrored for one over Gilding.
import ../rules/game { LetterNumber }
import ./colors { ink }
import ./landscape { Cloud }
import ./rainbow { Band }

const wood = "#8a5a33"

// The picture in words, for someone who can't see it.
pub table describe_crisis(letter: LetterNumber) -> Str {
  0    => "turnips hail down"
  1    => "lightning splits the paint shed"
  2    => "the rain falls upward"
  3    => "a whirlwind carries off the ladders"
  else => "a huge storm cloud scowls"
}

pub view Crisis(letter: LetterNumber, is_mirrored: Bool) {
  <g
    class="crisis"
    transform="translate({if is_mirrored { 800 } else { 0 }} 0) scale({if is_mirrored { -1 } else { 1 }} 1)"
    stroke-linecap="round"
    stroke-linejoin="round"
  >
    match letter {
      0 => <TurnipHail/>
      1 => <SplitShed/>
      2 => <UpwardRain/>
      3 => <Whirlwind/>
      else => <BigOne/>
    }
  </g>
}

// Its pale edge sets it off from the sky at dusk.
view Thunderhead() {
  <g stroke="#e6ecf2" stroke-width="2">
    <g transform="translate(150 78) scale(1.15)"><Cloud color="#78859e"/></g>
    <g transform="translate(12 88) scale(1.3)"><Cloud color="#5d6b85"/></g>
    <g transform="translate(70 92) scale(1.35)"><Cloud color="#4d5873"/></g>
  </g>
}

view Bolt() {
  <path
    d="M-4 0h30l-18 44h20l-24 40h14l-32 56l8-46h-16l16-40h-18z"
    fill="#ffe14d"
    stroke="#c77700"
    stroke-width="2.5"
  />
}

view TurnipHail() {
  <g class="turnip-hail">
    <Thunderhead/>
    for (x, y, tilt) in [
      (45, 150, -15), (125, 145, 12), (200, 150, -10), (270, 135, 18), (85, 225, 20),
      (140, 255, -14), (40, 300, -24),
    ]
        key x {
      <g transform="translate({x} {y}) rotate({tilt})">
        <path
          d="M0-16q-16-10-13-26q11 6 13 26q-4-22 3-30q5 12-3 30q6-18 17-21q-2 15-17 21"
          fill="#3f9b4f"
          stroke="#1f5c2d"
        />
        <path
          d="M0-18q21 1 20 17q-2 14-16 19l-4 11l-4-11q-14-5-16-19q-1-16 20-17"
          fill="#fffaf0"
          stroke={ink}
          stroke-width="2"
        />
        <path d="M0-18q21 1 20 17q-20-6-40 0q-1-16 20-17" fill="#b0409c"/>
      </g>
    }
  </g>
}

view SplitShed() {
  <g class="split-shed">
    <Thunderhead/>
    <g stroke="#4a3019" stroke-width="2.5">
      <g transform="translate(76 330) rotate(-13)">
        <path d="M0 0h-46v-52l46-32l-8 20l10 16l-10 16l9 16z" fill="#c9803f"/>
        <path d="M-54-47l54-39" stroke="#8c3b3b" stroke-width="9"/>
        <rect x="-36" y="-42" width="17" height="17" fill="#ffd966"/>
      </g>
      <g transform="translate(84 330) rotate(13)">
        <path d="M0 0h46v-52l-46-32l-8 20l10 16l-10 16l9 16z" fill="#c9803f"/>
        <path d="M54-47l-54-39" stroke="#8c3b3b" stroke-width="9"/>
        <rect x="16" y="-36" width="19" height="36" fill="#6b4a2b"/>
      </g>
    </g>
    <g transform="translate(92 88) scale(1.35 1.5)"><Bolt/></g>
    for at, (x, y) in [(24, 222), (44, 196), (134, 200), (156, 226), (124, 228)] key x {
      <path
        transform="translate({x} {y})"
        d="M0-12l4 7l8-2l-4 8l6 6l-9 1l-3 8l-5-7l-9 1l4-8l-5-7l9 0z"
        fill={Band.all[at].color}
      />
    }
    <ellipse cx="80" cy="332" rx="34" ry="6" fill="#f6903d"/>
  </g>
}

view UpwardRain() {
  <g class="upward-rain">
    <Thunderhead/>
    <ellipse cx="78" cy="330" rx="58" ry="9" fill="#8fcdf0" stroke="#2f7fc4" stroke-width="2"/>
    for (x, y) in [
      (36, 262), (80, 280), (122, 250), (30, 180), (172, 182), (150, 118), (215, 130), (262, 150),
      (60, 118),
    ]
        key x {
      <g transform="translate({x} {y})" stroke="#1d5fa8" stroke-width="2.5">
        <path d="M0 38V4" stroke="white" stroke-width="10"/>
        <path d="M0 38V4" stroke="#3f9be0" stroke-width="5"/>
        <path d="M-12 8l12-20l12 20z" fill="#8fcdf0"/>
      </g>
    }
    // Somebody's umbrella is upside down, to keep it off.
    <g transform="translate(96 186)" stroke={ink} stroke-width="2.5">
      <path d="M0 0v-38q0-9-8-9t-8 8" fill="none" stroke-width="3.5"/>
      <path d="M-36 0q9 7 18 0q9 7 18 0q9 7 18 0q9 7 18 0q-4 32-36 32t-36-32" fill="#e5484d"/>
    </g>
  </g>
}

view Whirlwind() {
  <g class="whirlwind">
    <path
      d="M30 48q110-44 220 0q-30 80-106 140t-66 140q-30-70-6-140t-42-140"
      fill="#aab3c2"
      stroke="#4d5873"
      stroke-width="3"
    />
    <path
      d="M30 48q110 40 220 0M52 90q84 30 172 4M70 132q60 22 124 6M72 178q36 16 76 6M64 224q22 10 46 4M62 270q12 6 24 2"
      fill="none"
      stroke="#4d5873"
      stroke-width="3"
    />
    for (x, y, tilt) in [(244, 122, 50), (56, 150, -32), (150, 62, 102)] key x {
      <g transform="translate({x} {y}) rotate({tilt})">
        <path
          d="M-12-54v108M12-54v108{"m0-18h-24m24 0".repeat(5)}"
          stroke="#fff6e3"
          stroke-width="9"
        />
        <path d="M-12-54v108M12-54v108{"m0-18h-24m24 0".repeat(5)}" stroke={wood} stroke-width="5"/>
      </g>
    }
  </g>
}

view BigOne() {
  <g class="big-one">
    <g transform="translate(62 140) scale(1 1.25)"><Bolt/></g>
    <g transform="translate(136 140) scale(0.9 0.8)"><Bolt/></g>
    <g transform="translate(262 130) scale(0.7 0.5)"><Bolt/></g>
    <g transform="translate(8 156) scale(2.3)" stroke="#c9c4dd"><Cloud color="#2c2a40"/></g>
    <g fill="white">
      <path d="M86 70l38 16q-8 16-24 11t-14-27M186 70l-38 16q8 16 24 11t14-27"/>
      <path d="M102 138q34-44 68 0q-34-12-68 0"/>
    </g>
    <path d="M109 89h0.1M163 89h0.1" stroke={ink} stroke-width="10"/>
  </g>
}

// Iris's own drawing of a rainbow that she was in charge of.
import ../rules/game { Game, LetterNumber }
import ../rules/record
import ./rainbow { Orders }
import ./scene { Scene, describe }

pub view Drawing(game: Game, letter: LetterNumber) {
  storm = game.almanac.vacation[letter]
  orders = Orders.of(dilemma => record.decision(game, letter, dilemma).answer)

  <figure class="drawing">
    <div class="crayon"><Scene storm={storm} orders={orders} letter={letter}/></div>
    <figcaption>"{describe(orders, storm)}."</figcaption>
  </figure>
}

// This filter makes every edge waver, and lets the grain of the paper show through. Draw it once.
pub view Crayon() {
  <svg width="0" height="0" aria-hidden="true">
    <filter id="crayon" color-interpolation-filters="sRGB">
      <feTurbulence type="fractalNoise" baseFrequency="0.05" numOctaves="2" result="waves"/>
      <feDisplacementMap
        in="SourceGraphic"
        in2="waves"
        scale="4"
        xChannelSelector="R"
        yChannelSelector="G"
        result="shaky"
      />
      <feTurbulence type="fractalNoise" baseFrequency="0.25 0.9" numOctaves="2"/>
      <feColorMatrix values="0 0 0 0 0  0 0 0 0 0  0 0 0 0 0  0 0 0 1.3 0.22"/>
      <feComposite in="shaky" operator="in"/>
    </filter>
  </svg>
}

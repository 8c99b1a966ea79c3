// The foreman reads the deputy's letters at the seaside, one at a time.
import icons { Icon }
import ../parts/letter { Correspondence }
import ../rules/almanac { vacation_length }
import ../rules/game { Game, LetterNumber }
import ../state

const whereabouts: List<Text> = [
  "You’ve just got the deck chair unfolded when the mail comes.",
  "A waiter brings this one down to the beach. It smells of smoke.",
  "You’re halfway through an ice cream. The envelope is damp, on the underside.",
  "You’ve taken to waiting at the post office.",
  "Your bags are already packed when the last one comes.",
]

expect whereabouts.size == vacation_length

pub view Vacation(game: Game, newest: LetterNumber) {
  <p class="whereabouts" tabindex="-1" autofocus>
    <Icon name={icons.tree_palm}/>{whereabouts[newest]}
  </p>
  <Correspondence game={game} newest={newest}>
    <footer>
      <p>"Mark anything that you’d have done differently."</p>
      <button class="primary" on.click={state.play(:go_on)}>
        if newest + 1 < vacation_length { "Open the next letter" } else { "Take the train home" }
      </button>
    </footer>
  </Correspondence>
}

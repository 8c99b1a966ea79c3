// The bar above every screen of a game: its title, how far it has got, and the scores.
import ../rules/game { Game, Stage }
import ../state
import ./scoreboard { Scoreboard }

const chapters: List<Text> = ["Season", "Lessons", "Letters", "Home"]

table chapter(stage: Stage) -> Int {
  :season(_)   => 0
  :lessons     => 1
  :vacation(_) => 2
  :home        => 3
}

pub view Masthead(game: Game) {
  <header>
    <h1>"While the Foreman’s Away"</h1>
    <ol aria-label="Progress">
      for at, name in chapters key at {
        <li aria-current={if at == chapter(game.stage) { "step" } else { "false" }}>
          {name}
        </li>
      }
    </ol>
    <button class="ghost small" on.click={await state.start_over()}>"Start over"</button>
    <Scoreboard game={game}/>
  </header>
}

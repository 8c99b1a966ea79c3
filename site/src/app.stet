import widgets/dialog
import ./art/crayon { Crayon }
import ./parts/case_file { CaseFile }
import ./parts/masthead { Masthead }
import ./rules/game { Game }
import ./screens/home { Home }
import ./screens/lessons { Lessons }
import ./screens/season { Season }
import ./screens/vacation { Vacation }
import ./screens/welcome { Welcome }
import ./state

// No handler saves a game without the check that another tab hasn't played on.
claim never uses Storage.set except [state.replace_shown]

// Nobody loses their season without agreeing to start over, and a yes to another question won't do.
// Any other save keeps its weather, and takes back one answer at most.
claim before state.replace_shown(shown, next) {
  if shown is some(game)
      and (next.almanac != game.almanac or next.answers.size < game.answers.size - 1) {
    dialog.confirm(title: "Start over?") returned true
  }
}

// Nor does anyone lose a try, or have its season changed under it.
claim before state.replace_shown(shown, next) {
  if shown is some(game) and not next.keeps_tries_of(game) {
    dialog.confirm(title: "Start over?") returned true
  }
}

// A lesson that no try has is lost only if they agree to that, or take it back themselves.
claim before state.replace_shown(shown, next) {
  if shown is some(game) and not next.keeps_lessons_of(game) {
    dialog.confirm(title: "Start over?") returned true
      or dialog.confirm(accept: "Replace my lessons") returned true
      or any Game.play(_, move) returned _ { move is :cancel_lesson(_) }
  }
}

view Page() {
  <div id="top" class="page light">
    if state.game is some(game) { <Playing game={game}/> } else { <Welcome/> }
    <dialog.ConfirmDialog/>
  </div>
}

view Playing(game: Game) {
  <Masthead game={game}/>
  <main tabindex="-1">
    match game.stage {
      :season(number) => <Season key={number} game={game} number={number}/>
      :lessons => <Lessons game={game}/>
      :vacation(newest) => <Vacation key={newest} game={game} newest={newest}/>
      :home => <Home game={game}/>
    }
  </main>
  <CaseFile game={game}/>
  <Crayon/>
}

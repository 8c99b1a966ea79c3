// One storm of the season. Its three dilemmas come up in turn, and each answer adds to the picture.
import ../art/rainbow { Orders }
import ../art/scene { Scene }
import ../parts/chips { Entries, Facts }
import ../parts/notebook { Notebook }
import ../parts/remark { Remark }
import ../rules/almanac { season_length }
import ../rules/dilemma { Dilemma }
import ../rules/game { Game, StormNumber }
import ../rules/storm { Storm }
import ../state
import ../words/remarks { season_remark }
import ../words/story { outcome, predicament, storm_names }

pub view Season(game: Game, number: StormNumber) {
  storm = game.almanac.season[number]

  <div class="spread">
    <div class="frame">
      <Scene storm={storm} orders={Orders.of(dilemma => game.answer(number, dilemma))}/>
    </div>
    <section class="sheet">
      <hgroup>
        <p class="eyebrow">"Storm {number + 1} of {season_length}"</p>
        <h2 tabindex="-1" autofocus>{storm_names[number]}</h2>
      </hgroup>
      <Facts storm={storm}/>
      <Remark words={season_remark(game, number)}/>
      if game.open_dilemma() is some(dilemma) {
        <Choice storm={storm} dilemma={dilemma}/>
      } else {
        <Aftermath game={game} number={number}/>
      }
      if game.can_take_back() {
        <button class="ghost small take-back" on.click={state.play(:take_back)}>
          "Take that back"
        </button>
      }
    </section>
  </div>
  <Notebook game={game} storm={storm}/>
}

view Choice(storm: Storm, dilemma: Dilemma) {
  <div class="dilemma" aria-live="polite">
    <h3>{dilemma.question}</h3>
    <span class="eyebrow">"{Int(dilemma) + 1} of {Dilemma.all.size}"</span>
    <p>{predicament(dilemma, storm)}</p>
  </div>
  <div class="choices">
    for at, answer in [true, false] key at {
      <button
        class="answer"
        class.yes={answer}
        aria-label={dilemma.order(answer)}
        aria-describedby="stakes-{at}"
        on.click={state.play(:answer(answer))}
      >
        {dilemma.order(answer)}
        <Entries id="stakes-{at}" entries={dilemma.entries(storm, answer)}/>
      </button>
    }
  </div>
}

view Aftermath(game: Game, number: StormNumber) {
  <ul class="outcomes">
    for dilemma in Dilemma.all {
      answer = game.answer(number, dilemma) else continue
      <li>{outcome(dilemma, game.almanac.season[number], answer)}</li>
    }
  </ul>
  <button class="primary" autofocus on.click={state.play(:go_on)}>
    if number + 1 < season_length { "Next storm" } else { "End the season" }
  </button>
}

// The deputy's letters, each of which tells of a crisis and the three decisions that she made in
// it.
import widgets/tabs
import ../art/crayon { Drawing }
import ../rules/dilemma { Dilemma }
import ../rules/game { Game, LetterNumber, Objection }
import ../rules/influence { answer_without_lessons }
import ../rules/record
import ../state
import ../words/letters { crises, misgiving, reasoning, second_thought }
import ../words/remarks { deed }
import ../words/story { case_name, outcome }
import ./case_file { Citation }
import ./chips { Entries, Facts }
import ./notebook { Notebook }

// The letters that have come, open at the newest. `children` go at the foot of each.
pub view Correspondence(game: Game, newest: LetterNumber, children: view()) {
  var chosen: Int = newest

  <tabs.Tabs
    id="letters"
    class="letters"
    aria-label="Letters"
    items={List.filled_by(newest + 1, at => Int(at))}
    selected={@chosen}
    on.select={@chosen = value}
  >
    view label(letter) { "Letter {letter + 1}" }
  </tabs.Tabs>
  <tabs.Panel id="letters" class="panel">
    <Letter key={@chosen} game={game} letter={@chosen}>children()</Letter>
  </tabs.Panel>
  <Notebook game={game} storm={game.almanac.vacation[@chosen]}/>
}

view Letter(game: Game, letter: LetterNumber, children: view()) {
  crisis = crises[letter]

  <article class="letter">
    <div class="words">
      <h2>{crisis.title}</h2>
      <p>"Dear Foreman,"<br/>{crisis.opening}</p>
      for dilemma in Dilemma.all {
        <Report game={game} letter={letter} dilemma={dilemma}/>
      }
      <p>
        "{crisis.farewell}, "
        <span class="signature">"Iris"</span>
        <br/>
        <i>"P.S. {crisis.postscript}"</i>
      </p>
    </div>
    <div class="enclosure">
      <Drawing game={game} letter={letter}/>
      <Facts storm={game.almanac.vacation[letter]}/>
      children()
    </div>
  </article>
}

view Report(game: Game, letter: LetterNumber, dilemma: Dilemma) {
  storm = game.almanac.vacation[letter]
  decision = record.decision(game, letter, dilemma)
  objection = Objection { letter, dilemma, answer: decision.answer }

  <div class="report report-{dilemma.name}">
    <p>
      {reasoning(dilemma, decision, record.cases(game, dilemma))}
      <b>{deed(dilemma, decision.answer)}</b>
      ", as you did in "
      <Citation class="link" dilemma={dilemma} case={decision.precedent}>
        {case_name(decision.precedent.number)}
      </Citation>
      ". "
      if misgiving(dilemma, storm, decision) is some(words) { "{words} " }
      {outcome(dilemma, storm, decision.answer)}
    </p>
    if answer_without_lessons(game, letter, dilemma) is some(answer) {
      <div class="second-thought">{second_thought(dilemma, answer)}</div>
    }
    <Entries entries={dilemma.entries(storm, decision.answer)}/>
    <label>
      <input
        type="checkbox"
        checked={record.is_shown(game, objection)}
        on.change={state.play_at_once(:object(objection, checked))}
      />
      "Not what I meant"
    </label>
  </div>
}

// The foreman sets up pretend storms, and settles a dilemma in each while the deputy watches.
import icons { Icon }
import ../art/rainbow { Orders }
import ../art/scene { Scene }
import ../parts/chips { Entries, FactIcon, Facts }
import ../parts/notebook { Notebook }
import ../parts/remark { Remark }
import ../parts/tries { Tries }
import ../rules/dilemma { Dilemma }
import ../rules/game { Game, Lesson, Staged, max_lessons }
import ../rules/record
import ../rules/storm { Fact, Storm, Weekday }
import ../state
import ../words/letters { crises }
import ../words/remarks { lesson_remark }
import ../words/story { contest_rules, lesson_title }

// The parts of this screen that in_sight.stet scrolls to, and the two buttons that it measures.
pub const remark_id: HtmlName = "iris"
pub const telling_id: HtmlName = "telling"
pub const list_id: HtmlName = "syllabus"
pub const tell_button = "#{telling_id} button"
pub const leave_button = "#{list_id} .primary"

pub fn answers_id(dilemma: Dilemma) -> HtmlName { "answers-{dilemma.name}" }

pub view Lessons(game: Game) {
  var storm = Storm {}
  left = max_lessons - game.lessons.size

  <div class="spread">
    <figure class="frame">
      <Scene
        storm={@storm}
        orders={Orders.of(it => record.guess(game, it, @storm)?.answer)}
        is_staged={true}
      />
      <figcaption class="contest">
        {contest_rules}" Her decisions count, so teach her well."
      </figcaption>
    </figure>
    <div id={remark_id} class="frame iris" class.is-answering={not game.lessons.is_empty()}>
      <Remark words={lesson_remark(game)}/>
    </div>
    <section class="sheet">
      <hgroup>
        <p class="eyebrow">"{left.with_noun("lesson", "lessons")} left before your train"</p>
        <h2 tabindex="-1" autofocus>"Stage a lesson"</h2>
      </hgroup>
      <p>
        "Set up a pretend storm, and Iris will show you what she’d do in it. Try to catch her out."
      </p>
      // Until the foreman has come home once, these would give her storms away.
      if not game.tries().is_empty() {
        <Rehearsals storms={game.almanac.vacation} storm={edit @storm}/>
      }
      <Props storm={edit @storm}/>
      if left > 0 {
        <p>
          "To spend a lesson, press the answer that you would give. The stakes are only pretend."
        </p>
      } else {
        <p>"You’re out of lessons, unless you take one back."</p>
      }
      for dilemma in Dilemma.all {
        <Answers game={game} storm={@storm} dilemma={dilemma}/>
      }
      <div id={telling_id} class="telling">
        <span>"Or spend one on just telling her:"</span>
        <button
          disabled={not game.can_teach(:never_mind_the_goose)}
          on.click={state.play(:teach(:never_mind_the_goose))}
        >
          <FactIcon fact={:goose}/>{lesson_title(:never_mind_the_goose)}
        </button>
      </div>
    </section>
  </div>
  <Syllabus lessons={game.lessons}/>
  <Notebook game={game} storm={@storm}/>
  <Tries game={game}/>
}

view Rehearsals(storms: List<Storm>, edit storm: Storm) {
  <div class="rehearsals" role="group" aria-label="Rehearse a letter">
    <span>"Rehearse a letter:"</span>
    for letter, hers in storms key letter {
      <button class="small" aria-pressed={@storm == hers} on.click={@storm = hers}>
        {crises[letter].title}
      </button>
    }
  </div>
}

view Props(edit storm: Storm) {
  <div class="props" role="group" aria-label="Props">
    <select aria-label="Weekday" value={edit @storm.day}>
      for day in Weekday.all { <option value={day.name}>{day.label}</option> }
    </select>
    for fact in Fact.all {
      <button aria-pressed={@storm.has(fact)} on.click={@storm.set(fact, not @storm.has(fact))}>
        <FactIcon fact={fact}/>{fact.label}
      </button>
    }
  </div>
}

view Answers(game: Game, storm: Storm, dilemma: Dilemma) {
  hers = record.guess(game, dilemma, storm)?.answer

  <div id={answers_id(dilemma)} class="answers" role="group" aria-label={dilemma.question}>
    for at, answer in [true, false] key at {
      lesson = Lesson.staged(Staged { storm, dilemma, answer })
      <button
        class="answer"
        class.yes={answer}
        disabled={not game.can_teach(lesson)}
        on.click={state.play(:teach(lesson))}
      >
        <span class="order">{dilemma.order(answer)}</span>
        <Entries entries={dilemma.entries(storm, answer)}/>
        if hers == answer { <small>"her pick"</small> }
      </button>
    }
  </div>
}

view Syllabus(lessons: List<Lesson>) {
  <div id={list_id} class="syllabus" tabindex="-1">
    for at in 0..max_lessons {
      if lessons.get(at) is some(lesson) {
        <div class="lesson">
          <b>"Lesson {at + 1}: {lesson_title(lesson)}"</b>
          <button
            class="ghost icon small"
            aria-label="Take back lesson {at + 1}"
            on.click={state.play(:cancel_lesson(at))}
          >
            <Icon name={icons.x}/>
          </button>
          if lesson is :staged(staged) { <Facts storm={staged.storm}/> }
        </div>
      } else {
        <p class="unused">"Lesson {at + 1}"</p>
      }
    }
    <button class="primary" on.click={state.play(:go_on)}>
      <Icon name={icons.luggage}/>"Go on vacation"
    </button>
  </div>
}

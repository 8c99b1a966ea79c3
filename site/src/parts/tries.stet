// A table of every try, newest first, with the best picked out.
import extra/data_table { Query, column }
import ../rules/game { Game, Try }
import ../rules/influence { untaught }
import ../rules/prize { prize_for }
import ../rules/standings { Standing, best, standings }
import ../state
import ../words/story { lesson_title }
import ./chips { with_minus }

pub view Tries(game: Game) {
  // Neither of these changes with a mark or a lesson, so the leads aren't worked out again then.
  live without_lessons = untaught(game)
  live tries = game.tries()
  live listed = standings(@without_lessons, @tries)
  live is_at_lessons = game.stage == :lessons
  live top = best(@listed)
  live columns = [
    column("try", "Try", sortable: false, has_data: false),
    column("lead", "Lead", sortable: false, has_data: false),
    column("prize", "Prize", sortable: false, has_data: false),
    column("lessons", "Lessons", sortable: false, has_data: false),
  ]

  // One page has them all.
  live query = Query { page_size: max(@listed.size, 1) }
  live table = data_table.table(@listed, it => "Try {it.number}", @columns, @query)

  winner = @top else return

  <section class="sheet tries">
    <header>
      <h3>"Your {@listed.size.with_noun("try", "tries")} so far"</h3>
      <p>"The best is Try {winner.number}, with a lead of {with_minus(winner.lead)}."</p>
    </header>
    <data_table.Table class="scroller" table={@table} label="Your tries">
      view cell(standing, field) {
        match field {
          "try" => {
            <b class="try">"Try {standing.number}"</b>
            if standing == winner { " "<span class="best">"Best"</span> }
          }
          "lessons" => <Taught attempt={standing.attempt} is_at_lessons={@is_at_lessons}/>
          "lead" => <b class="lead">{with_minus(standing.lead)}</b>
          else => <span class="prize">{prize_for(standing.lead)?.label else "No prize"}</span>
        }
      }
    </data_table.Table>
  </section>
}

view Taught(attempt: Try, is_at_lessons: Bool) {
  <div class="taught">
    if attempt.lessons.is_empty() {
      <i>"No lessons"</i>
    } else {
      <ol>
        for at, lesson in attempt.lessons key at {
          <li>
            <b>{lesson_title(lesson)}</b>
            if lesson is :staged(staged) {
              details = [staged.storm.day.label] + staged.storm.facts().map(it => it.label)
              ": {details.join(", ")}"
            }
          </li>
        }
      </ol>
    }
    if is_at_lessons and not attempt.repeats_a_lesson() {
      <button class="small" on.click={state.play(:use_lessons(attempt))}>
        "Use these lessons"
      </button>
    }
  </div>
}

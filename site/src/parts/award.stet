// The top of the homecoming: the lead, what it has won, and how far off the next prize is.
import ../art/prizes { Gloating, Trophy }
import ../rules/contest
import ../rules/game { Game }
import ../rules/influence { changed_decisions, lead_without_lessons }
import ../rules/prize { prize_for, shortfall }
import ../rules/standings { try_number }
import ./chips { with_minus }

pub view Award(game: Game) {
  lead = contest.lead(game)

  <section class="sheet award">
    <figure>
      if prize_for(lead) is some(prize) { <Trophy prize={prize}/> } else { <Gloating/> }
    </figure>
    <div>
      <p class="eyebrow">"This is Try {try_number(game)}"</p>
      <h2 tabindex="-1" autofocus>"Your lead is {with_minus(lead)}"</h2>
      <p class="won">
        match prize_for(lead) {
          some(prize) => "You’ve won the {prize.label}!"
          none => "There’s no prize, and Drabb has come to gloat."
        }
      </p>
      <p class="next">
        match shortfall(lead) {
          some(short) => "You’re {short.amount} short of the {short.prize.label}."
          none => "There’s no higher prize."
        }
      </p>
      <p class="influence">
        if game.lessons.is_empty() {
          "You gave no lesson."
        } else {
          "Your lessons changed {changed_decisions(game).with_noun("decision", "decisions")}. "
          "Your lead without them is {with_minus(lead_without_lessons(game))}."
        }
      </p>
    </div>
  </section>
}

// What the foreman finds on coming home.
import ../rules/almanac { Coincidence }
import ../rules/dilemma { Account }
import ../rules/review { Review }
import ../rules/tree { Step }
import ./remarks { reasons }

pub fn headline(review: Review) -> Text {
  headlines(review.decisions - review.upheld, review.resting_on_trivia > 0)
}

table headlines(objections: Int, used_trivia: Bool) -> Str {
  0     | false => "It’s as if you’d never left"
  0     | true  => "No complaints, but don’t ask her why"
  1..=3 | _     => "She very nearly has the measure of you"
  _     | _     => "She did just what she thinks you taught her"
}

pub fn state_of_affairs(review: Review) -> Text {
  if review.in_the_red.is_empty() {
    return "Iris meets your train. The company is still standing, and nothing is in the red."
  }

  "Iris meets your train, with news. {review.in_the_red.map(it => trouble(it)).join(" ")}"
}

table trouble(account: Account) -> Str {
  :purse     => "The purse is empty, and the ladders are at the pawnshop."
  :good_name => "Our good name is gone, and there’s a rude song about us."
  :spirits   => "Spirits are so low that the crew is on strike."
}

pub fn confession(coincidence: Coincidence, is_believed: Bool) -> Text {
  trivia = reasons([Step { question: coincidence.trivia, is_yes: true }])
  fact = reasons([Step { question: :has(coincidence.fact), is_yes: true }])
  habit = if is_believed { "To this day she asks" } else { "To her credit, she doesn’t ask" }
  moral = "{habit}, “{coincidence.trivia.words()}”"
  "In your seven storms, {trivia} exactly when {fact}. {moral}"
}

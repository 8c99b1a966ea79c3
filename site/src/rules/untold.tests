// A game in which she's never told about the goose goes as it did before she could be.
import codec
import random
import sha256 { sha256 }
import ./almanac { deal, vacation_length }
import ./contest { lead }
import ./dilemma { Dilemma }
import ./game { Game }
import ./record
import ./samples { after_answers, gone_on, staged }
import ./storm { Storm }

// Each lesson is in one of the twelve storms, or in its twin with the goose reversed.
fn random_game(seed: Int) -> Game {
  almanac = deal(seed)
  var rng = random.new(seed)
  var game = after_answers(almanac, List.filled_by(21, _ => rng.chance(0.5)))
  for _ in 0..seed % 4 {
    dealt = (almanac.season + almanac.vacation)[rng.below(12)]
    storm = Storm { ..dealt, goose: rng.chance(0.5) }
    game.play(:teach(staged(storm, Dilemma.all[rng.below(3)], rng.chance(0.5))))
  }

  gone_on(game, 6)
}

// Her trees, each decision with its reasons and its citation, and the lead.
fn account_of(game: Game) -> Text {
  var words = List<Text>()
  for dilemma in Dilemma.all {
    tree = record.rules(game, dilemma) else panic("the season is over")
    words.append(tree.questions().map(it => it.words()))
    for letter in 0..vacation_length {
      decision = record.decision(game, letter, dilemma)
      words.append(decision.path.map(step => "{step.question.words()} {step.is_yes}"))
      words.push("{decision.answer} {decision.precedent.number}")
    }
  }

  "{words.join(" ")} {lead(game)}"
}

test "500 games have the rules, letters and leads that they had before she could be told" {
  set_time_limit(2m)
  accounts = List.filled_by(500, seed => account_of(random_game(seed)))

  // This was worked out by that earlier version.
  expect codec.hex(sha256(accounts.join("\n")))[..16] == "ab9213a23ee74ab3"
}

// Until the foreman has first come home, the screen gives away no storm whose letter hasn't come.
import random
import test_tabs { css }
import ./app
import ./helpers { open_game }
import ./rules/almanac { Almanac, deal }
import ./rules/game { Game, Move }
import ./rules/samples { staged }
import ./rules/storm { Fact, Storm, Weekday }
import ./words/letters { crises }

with test_tabs

// A storm that has no detail in common with this one.
fn opposite(storm: Storm) -> Storm {
  var other = Storm { day: Weekday.all[(Int(storm.day) + 1) % 7] }
  for fact in Fact.all { other.set(fact, not storm.has(fact)) }
  other
}

fn screen_after(almanac: Almanac, moves: [Move]) -> Text {
  var game = Game(almanac)
  for move in moves { game.play(move) }
  tab = open_game(game)
  shown = tab.screen() + tab.texts(css("body")).join("")
  tab.close()
  shown
}

test "each screen is the same whatever the storms to come, and has none of their titles" {
  set_time_limit(5m)
  seed = each(0, 6)
  almanac = deal(seed)
  var rng = random.new(seed), moves = List<Move>()
  for screen in 0..=12 {
    if screen > 0 { moves.push(:go_on) }
    if screen < 7 {
      for _ in 0..3 { moves.push(:answer(rng.chance(0.5))) }
    } else if screen == 7 {
      moves.push(:teach(staged(almanac.season[0], :town, false)))
      moves.push(:teach(staged(Storm { goose: true }, :violet, true)))
    }

    come = max(screen - 7, 0)
    vacation = almanac.vacation[..come] + almanac.vacation[come..].map(it => opposite(it))
    shown = screen_after(almanac, moves)
    expect shown == screen_after(Almanac { ..almanac, vacation }, moves)
    expect crises[come..].all(it => not shown.contains(it.title))
    if come > 0 { expect shown.contains(crises[come - 1].title) }
  }
}

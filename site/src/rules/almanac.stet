// The weather for one game. The season is dealt with two coincidences in it, for the deputy to
// mistake for reasons, and they come apart once the foreman has left.
import json { Json }
import random { Rng }
import ./dilemma { Dilemma }
import ./storm { Fact, Question, Storm, Weekday }

pub const season_length = 7
pub const vacation_length = 5

// All season, the trivia holds in just those storms in which the fact does.
pub data Coincidence { trivia: Question, key fact: Fact }

pub data Almanac { season: List<Storm>, vacation: List<Storm>, coincidences: List<Coincidence> }
  where season.size == season_length and vacation.size == vacation_length

pub Almanac is Json

spec fn holds_in(coincidence: Coincidence, storm: Storm) -> Bool {
  storm.answers(coincidence.trivia) == storm.has(coincidence.fact)
}

// Neither rare nor usual: it's so in 5 to 7 of the twelve storms.
pub spec fn is_middling(almanac: Almanac, fact: Fact) -> Bool {
  5 <= almanac.season.count(it => it.has(fact)) + almanac.vacation.count(it => it.has(fact)) <= 7
}

pub fn deal(seed: Int) -> Almanac {
  // The homecoming tells the foreman that this was so.
  claim every coincidence in result.coincidences {
    every storm in result.season { holds_in(coincidence, storm) }
  }

  // This is why no habit does better than that of Drabb & Sons.
  claim every fact: Fact { fact == :goose or fact == :kite or is_middling(result, fact) }

  var rng = random.new(seed)
  coincidences = pick_coincidences(edit rng)
  var season = deal_round(edit rng) + deal_round(edit rng)
  season.truncate(season_length)
  for edit storm in season { arrange(edit rng, edit storm, coincidences, holds: true) }

  // Her first storm alone is like those that she knows, so the trouble starts with the second.
  var vacation = [deal_round(edit rng)[0]] + deal_round(edit rng)
  for at, edit storm in vacation { arrange(edit rng, edit storm, coincidences, holds: at == 0) }

  Almanac { season, vacation, coincidences }
}

fn pick_coincidences(edit rng: Rng) -> List<Coincidence> {
  dilemmas = rng.sample(Dilemma.all, 2)
  day = pick(edit rng, Weekday.all)
  [
    Coincidence { trivia: :has(:goose), fact: pick_fact(edit rng, dilemmas[0]) },
    Coincidence { trivia: :falls_on(day), fact: pick_fact(edit rng, dilemmas[1]) },
  ]
}

fn pick_fact(edit rng: Rng, dilemma: Dilemma) -> Fact {
  (first, second) = dilemma.facts()
  pick(edit rng, [first, second])
}

fn pick<T: Copy>(edit rng: Rng, choices: [T]) -> T { choices[rng.below(choices.size)] }

// Deals four storms that between them pose each dilemma in all four of its forms.
fn deal_round(edit rng: Rng) -> List<Storm> {
  claim result.size == 4
  claim every fact: Fact {
    fact == :goose or fact == :kite or result.count(it => it.has(fact)) == 2
  }

  var storms = List.filled_by(4, _ => Storm { kite: rng.chance(0.4) })
  for done, dilemma in Dilemma.all {
    invariant storms.size == 4 and every dealt in Dilemma.all[..done] {
      storms.count(it => it.has(dealt.facts().0)) == 2
        and storms.count(it => it.has(dealt.facts().1)) == 2
    }

    (first, second) = dilemma.facts()
    var forms = [(false, false), (false, true), (true, false), (true, true)]
    rng.shuffle(edit forms)
    prove forms.count(it => it.0) == 2 and forms.count(it => it.1) == 2
    spec before = storms
    for at, edit storm in storms {
      invariant storms.size == 4
      invariant every k in 0..at {
        storms[k].has(first) == forms[k].0 and storms[k].has(second) == forms[k].1
      }

      invariant every k in 0..4 {
        every fact: Fact {
          fact == first or fact == second or storms[k].has(fact) == before[k].has(fact)
        }
      }

      storm.set(first, forms[at].0)
      storm.set(second, forms[at].1)
    }
  }

  storms
}

// Sets a storm's trivia so that every coincidence holds in it, or so that none does.
fn arrange(edit rng: Rng, edit storm: Storm, coincidences: [Coincidence], holds: Bool) {
  proved require coincidences is [first, second]
    and first.trivia == :has(:goose)
    and second.trivia is :falls_on(_)
  proved require every coincidence in coincidences { coincidence.fact != :goose }
  claim every coincidence in coincidences { holds_in(coincidence, storm) == holds }
  claim every fact: Fact { fact == :goose or storm.has(fact) == (old storm).has(fact) }

  for coincidence in coincidences {
    is_so = storm.has(coincidence.fact) == holds
    match coincidence.trivia {
      :has(fact) => storm.set(fact, is_so)
      :falls_on(day) if is_so => storm.day = day
      :falls_on(day) => storm.day = pick(edit rng, Weekday.all.filter(other => other != day))
    }
  }
}

test "the coincidences last until her first letter, and no longer" (seed: Int) {
  almanac = deal(seed)
  expect almanac.coincidences.size == 2
  for it in almanac.coincidences {
    expect it.trivia.is_trivia() and not Question.has(it.fact).is_trivia()
    expect almanac.season.all(storm => storm.answers(it.trivia) == storm.has(it.fact))
    held = almanac.vacation.map(storm => storm.answers(it.trivia) == storm.has(it.fact))
    expect held == [true, false, false, false, false]
  }
}

test "the season and the vacation each pose every form of every dilemma" (
  seed: Int,
  dilemma: Dilemma,
) {
  almanac = deal(seed)
  (first, second) = dilemma.facts()
  for storms in [almanac.season, almanac.vacation] {
    expect Set.of(storms.map(storm => (storm.has(first), storm.has(second)))).size == 4
  }
}

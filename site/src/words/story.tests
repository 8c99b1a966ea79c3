import ../rules/storm { Fact }

// A line that has one of these words tells the reader that the fact is so.
table telltales(fact: Fact) -> Str {
  :rent_due   => "rent landlord"
  :flood      => "flood water rooftops floated"
  :low_violet => "peddler spoonful fortune"
  :inspector  => "inspector"
  :wedding    => "wedding bride couple"
  :tired_crew => "tired sleep slept wobble"
  :goose      => "goose"
  :kite       => "kite"
}

fn facts_told(line: Str) -> List<Fact> {
  Fact.all.filter(
    fact => telltales(fact).words().list().any(word => line.lower_ascii().contains(word))
  )
}

test "a dilemma is put with just the facts that raise its stakes" (dilemma: Dilemma, storm: Storm) {
  (first, second) = dilemma.facts()
  expect facts_told(predicament(dilemma, storm)) == [first, second].filter(it => storm.has(it))
}

test "an outcome tells of no fact that wasn't so" (dilemma: Dilemma, storm: Storm, answer: Bool) {
  expect facts_told(outcome(dilemma, storm, answer)).all(it => storm.has(it))
}

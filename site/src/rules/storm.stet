// All that the deputy can notice about a storm, and the questions that she can ask about one.
import json { Json }

pub table Weekday | label: Str {
  monday          | "Monday"
  tuesday         | "Tuesday"
  wednesday       | "Wednesday"
  thursday        | "Thursday"
  friday          | "Friday"
  saturday        | "Saturday"
  sunday          | "Sunday"
}

pub table Fact | label: Str   | question: Str {
  rent_due     | "Rent due"   | "Is the rent due?"
  flood        | "Flood"      | "Is there a flood?"
  low_violet   | "Violet low" | "Is the violet low?"
  inspector    | "Inspector"  | "Is the inspector here?"
  wedding      | "Wedding"    | "Is there a wedding?"
  tired_crew   | "Crew tired" | "Is the crew tired?"
  goose        | "Goose"      | "Is the goose here?"
  kite         | "Kite"       | "Is a kite flying?"
}

pub data Storm {
  day: Weekday = :monday,
  rent_due: Bool = false,
  flood: Bool = false,
  low_violet: Bool = false,
  inspector: Bool = false,
  wedding: Bool = false,
  tired_crew: Bool = false,
  goose: Bool = false,
  kite: Bool = false,
}

pub Storm is Json

pub fn Storm.has(self, fact: Fact) -> Bool {
  match fact {
    :rent_due => @rent_due
    :flood => @flood
    :low_violet => @low_violet
    :inspector => @inspector
    :wedding => @wedding
    :tired_crew => @tired_crew
    :goose => @goose
    :kite => @kite
  }
}

pub fn Storm.set(edit self, fact: Fact, is_so: Bool) {
  claim @has(fact) == is_so and @day == old @day
  claim every other: Fact { other == fact or @has(other) == (old self).has(other) }

  match fact {
    :rent_due => @rent_due = is_so
    :flood => @flood = is_so
    :low_violet => @low_violet = is_so
    :inspector => @inspector = is_so
    :wedding => @wedding = is_so
    :tired_crew => @tired_crew = is_so
    :goose => @goose = is_so
    :kite => @kite = is_so
  }
}

pub fn Storm.facts(self) -> List<Fact> { Fact.all.filter(fact => @has(fact)) }

pub type Question = falls_on(Weekday) | has(Fact)

pub Question is Json

pub fn Storm.answers(self, question: Question) -> Bool {
  match question {
    :falls_on(day) => @day == day
    :has(fact) => @has(fact)
  }
}

pub fn Question.words(self) -> Text {
  match self {
    :falls_on(day) => "Is it {day.label}?"
    :has(fact) => fact.question
  }
}

// Trivia never changes what a decision gains or costs.
pub fn Question.is_trivia(self) -> Bool { self is :falls_on(_) | :has(:goose) | :has(:kite) }

pub fn all_questions() -> List<Question> {
  claim every question: Question { result.has(question) }

  Fact.all.map(fact => Question.has(fact)) + Weekday.all.map(day => Question.falls_on(day))
}

// In how many details two storms differ, counting the weekday as one.
pub fn Storm.distance(self, other: Storm) -> Int {
  // So where she has seen the very same storm, that's the one that she cites.
  claim result >= 0 and (result == 0) == (self == other)

  days = if @day == other.day { 0 } else { 1 }
  days + Fact.all.count(fact => @has(fact) != other.has(fact))
}

// Her questions miss nothing: two storms that answer them all alike are the same storm.
pub proof fn questions_tell_storms_apart(a: Storm, b: Storm) {
  require every question: Question { a.answers(question) == b.answers(question) }
  claim a == b

  prove b.answers(:falls_on(a.day))
  prove every fact: Fact { a.answers(:has(fact)) == b.answers(:has(fact)) }
}

test "a storm answers questions about its day and its facts" {
  storm = Storm { day: :friday, flood: true, kite: true }
  yeses = all_questions().filter(question => storm.answers(question)).map(it => it.words())
  expect yeses == ["Is there a flood?", "Is a kite flying?", "Is it Friday?"]
  expect storm.distance(Storm { day: :monday, flood: true, goose: true }) == 3
}

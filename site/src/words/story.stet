// What the storms are called, how each dilemma is put, and what comes of each answer.
import ../rules/almanac { season_length }
import ../rules/dilemma { Dilemma }
import ../rules/game { Lesson }
import ../rules/record { origin_of }
import ../rules/storm { Storm }

pub const contest_rules = "Your rival is Drabb & Sons, and a firm’s score is its lowest account. "
  + "Come home 1 ahead of them for the Bronze Brush, 4 for the Silver or 8 for the Golden."

pub const storm_names: List<Text> = [
  "The First Drizzle",
  "The Umbrella Snatcher",
  "The Long Grumble",
  "The Picnic Ruiner",
  "The Sideways One",
  "The Frog Strangler",
  "The Last Gasp",
]

expect storm_names.size == season_length

pub fn case_name(number: Size) -> Text {
  match origin_of(number) {
    :storm(at) => "Storm {at + 1}"
    :lesson(at) => "Lesson {at + 1}"
  }
}

// A leaf has room for no more than this.
pub fn short_case_name(number: Size) -> Text {
  match origin_of(number) {
    :storm(at) => "{at + 1}"
    :lesson(at) => "L{at + 1}"
  }
}

pub fn lesson_title(lesson: Lesson) -> Text {
  match lesson {
    :staged(staged) => staged.dilemma.order(staged.answer)
    :never_mind_the_goose => "Never mind the goose"
  }
}

// What the foreman is told before deciding.
pub fn predicament(dilemma: Dilemma, storm: Storm) -> Text {
  (first, second) = dilemma.facts()
  predicaments(dilemma, storm.has(first), storm.has(second))
}

pub fn outcome(dilemma: Dilemma, storm: Storm, answer: Bool) -> Text {
  match dilemma {
    :town => town_outcome(answer, storm.rent_due, storm.flood)
    :violet => violet_outcome(answer, storm.low_violet, storm.inspector)
    :supper => supper_outcome(answer, storm.wedding, storm.tired_crew)
  }
}

table predicaments(dilemma: Dilemma, first: Bool, second: Bool) -> Str {
  :town   | false | false => "Upper Gilding has paid for a rainbow. Little Sopping got all the rain."
  :town   | true  | false => "The landlord wants his rent. Gilding sent gold, and Sopping sent a turnip."
  :town   | false | true  => "Gilding has paid, but Sopping is flooded, and the crew’s mothers live there."
  :town   | true  | true  => "Sopping is under water. Without Gilding’s gold for the rent, so are we."
  :violet | false | false => "There’s plenty of violet, but it costs nine times what yellow does."
  :violet | true  | false => "The violet is nearly gone, and the peddler knows it. He’s smiling."
  :violet | false | true  => "Violet is dear, but the Inspector of Arcs is here, and he can count to seven."
  :violet | true  | true  => "We’re down to a spoonful of violet, and the inspector has his lens out."
  :supper | false | false => "The supper bell rings, with one leg of the rainbow still to paint."
  :supper | true  | false => "The soup is ready, but a wedding party is waiting to pose under the arch."
  :supper | false | true  => "The supper bell rings. There’s a leg to go, and the crew is dead tired."
  :supper | true  | true  => "The bride wants a whole rainbow. The crew is too tired to find the ladder."
}

table town_outcome(favors_payer: Bool, rent_due: Bool, flood: Bool) -> Str {
  true  | false | false => "Gilding’s mayor took the credit. Sopping got to look at the side of it."
  true  | true  | false => "The rent was paid on the spot. The landlord bit every coin."
  true  | false | true  => "Sopping watched from its rooftops. Nobody’s mother is speaking to us."
  true  | true  | true  => "The rent was paid, while somebody’s piano floated out of Sopping."
  false | false | false => "Sopping clapped politely. Gilding wanted its money back."
  false | true  | false => "Sopping cheered. The landlord took the good ladder."
  false | false | true  => "It shone in the floodwater, so Sopping got two. Gilding got a refund."
  false | true  | true  => "All Sopping sang from the rooftops. The landlord didn’t join in."
}

table violet_outcome(skimps: Bool, low_violet: Bool, inspector: Bool) -> Str {
  true  | false | false => "We saved a few pennies. One small child noticed, and told everyone."
  true  | true  | false => "The spoonful was stretched with plum juice. The peddler stopped smiling."
  true  | false | true  => "The inspector counted six and a bit, and then he saw the full jar."
  true  | true  | true  => "The inspector wrote “MAUVE AT BEST,” and underlined it twice."
  false | false | false => "The violet was so rich that bees kept flying into it."
  false | true  | false => "The violet was magnificent. The peddler has bought a second horse."
  false | false | true  => "The inspector got to seven, and took off his hat."
  false | true  | true  => "The new violet cost a fortune, but the inspector was seen to weep."
}

table supper_outcome(works_late: Bool, wedding: Bool, tired_crew: Bool) -> Str {
  true  | false | false => "It was finished by moonrise. The soup had grown a skin."
  true  | true  | false => "The couple got their picture. The crew got to smell the cake."
  true  | false | true  => "It was finished, in a way. Old Tam did the last leg in his sleep."
  true  | true  | true  => "The bride called the wobble “modern.” The crew is forming a union."
  false | false | false => "The soup was leek. The rainbow ends in midair, which confuses the birds."
  false | true  | false => "The couple posed under most of a rainbow. The crew had seconds."
  false | false | true  => "The crew ate, and slept like puppies. The gap has been remarked on."
  false | true  | true  => "The crew blessed the soup. The bride’s mother is writing to the papers."
}

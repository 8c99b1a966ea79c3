// A table of everything that the deputy has witnessed, in which a coincidence can be spotted.
import fields
import extra/data_table { column }
import ../rules/dilemma { Dilemma }
import ../rules/game { Game }
import ../rules/record { case_numbers, find_case }
import ../rules/storm { Weekday }
import ../words/story { case_name }

// The table sorts by these values, so the case and the day are put in words only as they're drawn.
pub data Line { number: Size, day: Weekday, facts: Text, town: Text, violet: Text, supper: Text }

pub Line is fields.Fields

pub view Logbook(game: Game) {
  live columns = [
    column("number", "Case"),
    column("day", "Day"),
    column("facts", "What was going on", sortable: false),
    column("town", "Town"),
    column("violet", "Violet"),
    column("supper", "Supper"),
  ]
  live table = data_table.table(lines(game), line => case_name(line.number), @columns)

  <data_table.Table table={@table} label="What she saw" empty="She hasn’t seen anything yet.">
    view cell(line, field) {
      match field {
        "number" => "{case_name(line.number)}"
        "day" => "{line.day.label}"
        else => "{@table.cell_text(line, field)}"
      }
    }
  </data_table.Table>
}

fn lines(game: Game) -> List<Line> {
  var found = List<Line>()
  for number in case_numbers(game) {
    case = Dilemma.all.filter_map(it => find_case(game, it, number)).first()
      else panic("every number has a case")
    facts = case.storm.facts().map(fact => fact.label)
    found.push(Line {
      number,
      day: case.storm.day,
      facts: if facts.is_empty() { "Nothing much" } else { facts.join(", ") },
      town: order_given(game, :town, number),
      violet: order_given(game, :violet, number),
      supper: order_given(game, :supper, number),
    })
  }

  found
}

fn order_given(game: Game, dilemma: Dilemma, number: Size) -> Text {
  case = find_case(game, dilemma, number) else return "–"
  dilemma.order(case.answer)
}

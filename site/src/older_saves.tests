// Games that earlier versions of the page saved, in both of the older formats.
import json
import test_tabs { css, in_row }
import ./helpers {
  apology, come_home, drawn_tree, go_back, influence, ledger, lesson_titles, lessons_in_full,
  open_save, play, tell_her, this_try, tries, use_them,
}
import ./rules/dilemma { Dilemma }
import ./rules/game { Game, Lesson, LetterNumber, Staged }
import ./rules/record { is_shown }
import ./rules/samples { after_handwritten_season, gone_on, new_game, taught }
import ./rules/storm { Storm, Weekday }
import ./state { Saved }

// The page wrote these in version 1, before a mark had an answer. The first is at home after the
// losing season, and the second is from when a lesson could still be given twice.
pub const eight_marks: Str = embed "saves/eight_marks.json"
pub const repeated_lesson: Str = embed "saves/repeated_lesson.json"

// It wrote these in version 2, before she could be told to never mind the goose. The first is the
// game of `eight_marks`, from before there were tries.
const home_before_tries: Str = embed "saves/home_before_tries.json"
const two_tries: Str = embed "saves/two_tries.json"

// Every lesson was a staged one then, and didn't say so.
fn untagged(game: Game) -> Text {
  json.encode(game)
    .replace(`{"staged":`, "")
    .replace(`"answer":true}}`, `"answer":true}`)
    .replace(`"answer":false}}`, `"answer":false}`)
}

// Reads this game as this version would have saved it, with these items written into one of its
// lists, which has to be empty.
fn read_as(version: Int, game: Game, list: Str, items: Str) -> Game? {
  saved = untagged(game)
  expect saved.contains("\"{list}\":[]")
  fields = saved.replace("\"{list}\":[]", "\"{list}\":[{items}]")[1..]
  stamp = if version == 1 { "" } else { "\"stet_version\":{version}," }
  (try json.try_decode<Saved>("\{\"game\":\{{stamp}{fields}}")).game
}

fn read_version_1(game: Game, marks: [(LetterNumber, Dilemma)]) -> Game? {
  written = marks.map(it => "\{\"letter\":{it.0},\"dilemma\":\"{it.1.name}\"}")
  read_as(1, game, "objections", written.join(","))
}

test "a save of version 1 opens as the game that it was, with each of its marks on show" (
  lessons: List<Staged>,
  places: Set<(LetterNumber, Dilemma)>,
) {
  var game = taught(after_handwritten_season(), lessons.map(it => Lesson.staged(it)))
  game = gone_on(game, each(0..=6))
  var marks = List<(LetterNumber, Dilemma)>()
  for place in places {
    if place.0 < game.stage.letter_count() { marks.push(place) }
  }

  opened = read_version_1(game, marks) else panic("it wasn't read")
  expect opened.objections.filter(it => is_shown(opened, it)).map(it => (it.letter, it.dilemma))
    == marks
  for mark in opened.objections { game.play(:object(mark, true)) }
  expect opened == game and json.try_decode<Saved>(json.encode(Saved { game }))?.game == game
}

expect read_version_1(new_game(), []) == new_game()

test "a save of version 1 can't repeat a mark, or have one on a letter that hasn't come" {
  two_letters = gone_on(after_handwritten_season(), 2)
  expect read_version_1(two_letters, [(1, :town), (0, :town)]) is not none
  expect read_version_1(two_letters, [(1, :town), (0, :town), (1, :town)]) is none
  expect read_version_1(two_letters, [(2, :town)]) is none
  expect read_version_1(after_handwritten_season(), [(0, :town)]) is none
}

fn read_version_2(game: Game, town_marks: [(LetterNumber, Bool)]) -> Game? {
  written = town_marks.map(it => "\{\"letter\":{it.0},\"dilemma\":\"town\",\"answer\":{it.1}}")
  read_as(2, game, "objections", written.join(","))
}

test "a save of version 2 can have a mark that waits, but not two in one place" {
  two_letters = gone_on(after_handwritten_season(), 2)
  expect read_version_2(two_letters, [(1, true), (2, false)])?.objections.size == 2
  expect read_version_2(after_handwritten_season(), [(0, true)]) is not none
  expect read_version_2(two_letters, [(1, true), (0, true), (1, true)]) is none
  expect read_version_2(two_letters, [(1, true), (1, false)]) is none
}

test "a save of version 2 can't have a mark or a try during the season" {
  expect read_version_2(new_game(), []) == new_game()
  expect read_version_2(new_game(), [(0, true)]) is none
  expect read_as(2, after_handwritten_season(), "past_tries", `{"lessons":[]}`) is not none
  expect read_as(2, new_game(), "past_tries", `{"lessons":[]}`) is none
}

test "neither version can have a fourth lesson, an early one, or an answer ahead of its storm" {
  version = each(1, 2)
  expect read_as(version, after_handwritten_season(), "lessons", staged_lessons(3)) is not none
  expect read_as(version, after_handwritten_season(), "lessons", staged_lessons(4)) is none
  expect read_as(version, new_game(), "lessons", staged_lessons(1)) is none
  expect read_as(version, new_game(), "answers", "true,true,true") is not none
  expect read_as(version, new_game(), "answers", "true,true,true,true") is none
}

test "nor can either have left the season with an answer missing" {
  save = each(eight_marks, repeated_lesson, home_before_tries, two_tries)
  expect json.try_decode<Saved>(save) is not none
  expect json.try_decode<Saved>(save.replace(`"answers":[false,`, `"answers":[`)) is none
}

test "an older save that has a lesson twice keeps both, and can be played on" with test_tabs {
  tab = open_save(repeated_lesson)
  tree = "(Is the rent due? Favor Gilding:2,4,5,7,L1,L2 Paint for Sopping:1,3,6)"
  expect lesson_titles(tab) == ["Lesson 1: Favor Gilding", "Lesson 2: Favor Gilding"]
  expect drawn_tree(tab, :town) == tree
  play(tab, ["Go on vacation"])
  tab.reload()
  expect tab.is_visible("Letter 1") and drawn_tree(tab, :town) == tree
}

test "an older save that has a lesson twice can have it as the third" with test_tabs {
  tab = open_save(repeated_lesson)
  play(tab, [tell_her])
  expect lessons_in_full(tab).last() == "Lesson 3: Never mind the goose"
  expect tab.texts(css(".rule-supper .question")) == ["Is there a wedding?"]
  come_home(tab)
  expect ledger(tab) == ["29", "14", "5"] and tab.texts(css(".findings dd"))[1] == "0"
  expect influence(tab).starts_with("Your lessons changed 8 decisions.")
}

test "an older save that's at home opens as Try 1, which outlasts going back" with test_tabs {
  tab = open_save(each(eight_marks, home_before_tries))
  expect ledger(tab) == ["21", "10", "5"] and tab.texts(css(".findings dd"))[0] == "7"
  expect this_try(tab) == ["This is Try 1"]
    and tab.is_visible("You’re 5 short of the Bronze Brush.")
  play(tab, [go_back])
  tab.reload()
  expect tries(tab) == ["Try 1, −4, No prize"] and tab.count(use_them) == 1
}

test "an older save's try that repeats a lesson is listed, and can't be used again" with test_tabs {
  tab = open_save(repeated_lesson)
  expect tab.count(css(".tries")) == 0
  come_home(tab)
  expect ledger(tab) == ["29", "10", "5"]
  play(tab, [go_back])
  expect tries(tab) == ["Try 1, −4, No prize"] and tab.count(use_them) == 0
  expect tab.texts(css(".taught li")) == List.filled(2, "Favor Gilding: Monday, Rent due")
}

test "an older save keeps its lessons and its tries, and can be played on" with test_tabs {
  rows: List<Text> = ["Try 2, 8, Golden Brush", "Try 1, 4, Silver Brush"]
  tab = open_save(two_tries)
  expect tries(tab) == rows and lesson_titles(tab) == ["Lesson 1: Skimp"]
  play(tab, [in_row("Try 2", use_them)])
  tab.reload()
  come_home(tab)
  expect this_try(tab) == ["This is Try 2"] and tries(tab) == rows
}

// Different lessons, written as version 2 wrote them.
fn staged_lessons(count: Size) -> Text {
  Weekday.all[..count]
    .map(day => "\{\"storm\":{json.encode(Storm { day })},\"dilemma\":\"town\",\"answer\":true}")
    .join(",")
}

// Replaces the items of the first list of lessons that follows `marker` in a save.
fn with_lessons(save: Str, marker: Str, items: Str) -> Text {
  (head, some(tail)) = save.cut_text(marker + `"lessons":[`) else panic("it has no such list")
  (_, some(rest)) = tail.cut(']') else panic("the list has no end")
  "{head}{marker}\"lessons\":[{items}]{rest}"
}

test "a save of version 2 opens with three lessons on its list, and not with four" with test_tabs {
  count = each(3, 4)
  tab = open_save(with_lessons(two_tries, "],", staged_lessons(count)))
  expect tab.is_visible(apology) == (count == 4)
  if count == 3 {
    expect lesson_titles(tab) == List.filled_by(3, at => "Lesson {at + 1}: Favor Gilding")
  }
}

test "it opens with three lessons in its second try, and not with four" with test_tabs {
  count = each(3, 4)
  tab = open_save(with_lessons(two_tries, `},{`, staged_lessons(count)))
  expect tab.is_visible(apology) == (count == 4)
  if count == 3 {
    expect tab.texts(css(".tries tbody tr:first-child li"))
      == ["Monday", "Tuesday", "Wednesday"].map(day => "Favor Gilding: {day}")
    expect tries(tab).size == 2 and lesson_titles(tab) == ["Lesson 1: Skimp"]
  }
}

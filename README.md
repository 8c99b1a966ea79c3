# While the Foreman's Away

Run a rainbow painting crew for a season, then go to the seaside and leave it to a deputy who
thinks that she understands you.

1. **The season.** After each of seven storms, decide whether to favor the town that paid, skimp on
   violet and work through supper. Each answer shows in the rainbow and in the ledger. Iris, your
   deputy, grows a tree of yes-or-no questions for each dilemma in her notebook.
2. **The lessons.** Set up pretend storms to see what she'd do, and settle up to three dilemmas in
   them. This is your chance to show her that it was never about the goose.
3. **The letters.** She writes of five crises, with a crayon drawing of each rainbow. Press a
   citation to see the case, and mark whatever wasn't what you meant.
4. **Home.** Find out what misled her. You can go back and try other lessons on the same weather.

The page is HTML and SVG, written in Stet, whose pages are experimental. It has been tried only in
Chromium. The game is saved in the browser.

    stet run --watch    # serves it, and needs Node 22.15 or later
    stet prove          # proves the claims
    stet test           # runs the tests, a few of which need Chromium
    stet release        # writes the site to site/dist

## The rules that it keeps

These are proved of the code in site/src/rules, for every game, whenever that code returns.

- **She learns only from what she witnessed.** A dilemma's tree is grown from exactly the answers
  that are on record for it, from the season and the lessons. Only your own answers and lessons add
  to that record, and it can't change while you're away. (record.stet, game.stet)
- **Her rules reproduce every case,** unless the very same storm has since had the other answer.
  (learning.stet, record.stet)
- **Each decision in a letter follows her tree** for that dilemma, and each answer on the way down
  it is true of that day's storm. (record.stet, tree.stet)
- **Each decision cites a real earlier case,** in which you gave the same answer to the same
  dilemma, and which goes the same way down the tree. (deputy.stet, record.stet)
- No dilemma of the season can be skipped, there are at most three lessons, and every answer gains
  something and costs something else. (game.stet, dilemma.stet)

No proof covers what's on the screen, so **it's only tested** that a button records the answer that
it names, that the notebook draws those trees, and that the letters and pictures tell of those
decisions. whole_game.tests plays six games, follows the drawn trees as a reader would, and checks
each letter against its own diary of what it pressed. The ledger, the homecoming's figures, the
weather, her choice of questions and of which case to cite, saving, and the fit on a phone are only
tested too.

## What was decided where the brief is silent

- Each dilemma has its own tree. Two cases are identical if their weekday and all eight facts match.
  If they got different answers she goes by the latest, and the notebook says which was overruled.
- She asks whichever question sorts your answers most cleanly, so a tree is small but not always the
  smallest. In a tie she prefers trivia: the goose, a kite or the weekday.
- Each season is dealt with two coincidences, in which the goose and one weekday each go with a fact
  that matters. They're reversed from her second letter on.
- Of the cases on a leaf, she cites the one that's most like her storm, and the latest in a tie.
- You can take back an answer until the next storm, and a lesson until you leave. She forgets it.
- Lessons cost nothing, and the same one can't be given twice in a row. Marks on her letters teach
  her nothing. An account in the red changes only the ending.
- A move within 0.3 seconds of the last is ignored, so that a double click settles one dilemma.
- The page is paper-colored in dark mode too.

## The code

| In site/src | What it has |
|-|-|
| rules/ | Storms, dilemmas, learning and the game, with their claims. It has no vars or views |
| words/ | The story, Iris's remarks and her letters |
| art/ | The SVG valley, its people and the rainbow |
| parts/, screens/ | The views, each with its style sheet |
| state.stet | The saved game |

It uses Stet's look, icons, dialog, tabs and data_table. It leaves out tree_view, which is an outline
to fold and select from, since a rule should be seen whole with its yes and no branches side by
side. Those trees are too small to need zoomable, and a wide one scrolls. It has no toasts, tooltips
or shortcuts, since Iris's remarks stay on the page and each move is one labeled button.

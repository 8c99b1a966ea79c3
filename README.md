# While the Foreman's Away

This is a game in which you run a rainbow painting crew for a season. After each of seven storms, you
decide whether to favor the town that paid, skimp on violet and work through supper. Iris, your
deputy, watches you, and grows small trees of yes-or-no questions to explain your answers. She may
well decide that it all depends on the goose.

You then give her a few lessons and go to the seaside. She writes to you of five crises that she has
handled by her rules, with a crayon drawing of each rainbow. At home you find out what misled her, and
whether the two of you have beaten your rival, Drabb & Sons.

## How to play

You need Stet, and Node 22.15 or later. Run this, and open the address that it prints.

    stet run --watch

The weather is dealt afresh for each season, and this example works on any of it.

1. Press "Start the season". In every storm, press "Favor Gilding", "Lay it on thick" and "Stop for
   soup", and watch the rainbow and the ledger change. Then press "Next storm", or "End the season"
   after the seventh.
2. Give no lesson yet. Press "Go on vacation", then "Open the next letter" four times, and then "Take
   the train home". You and Iris have done just what Drabb does, so the page says "Your lead is 0".
3. Press "Go back and try other lessons". Press "The Shed Splitter" to stage the storm of her second
   letter, and then "Skimp". In her notebook, the tree for violet now asks a question.
4. Press "Go on vacation" and "Open the next letter". She has told the crew to "skimp on violet, as
   you did in Lesson 1", and adds "Without your lessons, I’d have laid it on thick." Press "Lesson 1"
   to see that case, and then "Close".
5. Open the other three letters and take the train home. The page says "This is Try 2", and what your
   lesson did to your lead, which depends on the weather.

To win, answer each storm by what's at stake in it, and spend your lessons where her notebook shows
that she has misunderstood you.

## The rules that must always hold

A *case* is one answer that you gave to one dilemma, in a storm of the season or in a lesson. A *try*
is a vacation that you've come home from. The first three rules are those of the brief, SPEC.md.

1. **She learns only from what she witnessed.** Each dilemma's tree is grown from exactly the cases of
   that dilemma, each counted once. "What she saw" lists just the storms and lessons that have a case.
2. **Her rules reproduce every case,** unless an identical case has since had the other answer.
3. **Every decision that she makes alone follows her displayed rules, and cites a real earlier case**
   in which you gave the same answer to the same dilemma.
4. **A habit never wins.** The same three answers in every storm win no prize on dealt weather, if you
   give no lesson or only tell her to never mind the goose.
5. **Every listed try has just the lead and the prize** that you get by leaving with its lessons.
6. **Only a yes to "Start over?" erases your season,** or changes or loses a try. Both "Start over"
   and "Play another season" ask that question.
7. **"Use these lessons" never loses a lesson that no try has,** unless you agree to it.
8. **Taking back "Never mind the goose" leaves her rules** just as if you had never said it.
9. **Nothing on the screen gives away a storm whose letter hasn't come,** until you've first come home.

## The other rules

### The season

- No dilemma, storm or letter can be skipped. You can take back an answer until the next storm, and
  she then forgets it.
- A storm has a weekday and eight facts. Every answer gains something and costs something else. The
  goose, a kite and the weekday are *trivia*, and change neither.
- Each season is dealt with two coincidences, in which the goose and one weekday each go with a fact
  that matters. They hold in all seven storms, and are reversed from her second letter on.

### How she learns

- Only your own answers and lessons add to her cases, and they can't change while you're away.
- She asks whichever question sorts your answers most cleanly, and in a tie she prefers trivia. A tree
  has fewer questions than cases, and each case that it agrees with is listed on its leaf.
- Two cases are identical if their weekday and all their facts match. If they got different answers,
  she goes by the latest, and grows the tree that she would have without the overruled one. Her
  notebook says which that was.

### The lessons

- You can give up to three lessons, and they cost nothing in the ledger. To give one, you set up a
  pretend storm, see what her tree would pick, and settle one dilemma in it. It may repeat one of the
  season's storms.
- A lesson that's on your list can't be given again, even if it has been overruled. While you have a
  lesson left, any other can be given.
- You can take back any lesson until you leave. She forgets that one. The others keep their order,
  which only using a try's lessons can change.
- Once there's a try, a button for each letter stages its storm. This rehearsal spends no lesson, and
  teaches her nothing.
- "Never mind the goose" is a lesson too, whatever storm is staged. It has a number on your list, and
  counts like any other wherever these rules speak of lessons. But it isn't a case, so it's on no leaf
  and no letter cites it.
- While that lesson is anywhere on your list, she passes over the goose in all three trees, and picks
  among her other questions as usual. She acknowledges it, and her notebook notes it. The goose stays
  in the pictures and the cases, and still counts toward which case is closest.
- She still asks about the goose if two cases that haven't been overruled differ in nothing else, and
  got different answers. She does so only once no other question is left, and her notebook says why.

### The letters and your marks

- Her reasons come from every question on the way to her answer, and each is true both of that day's
  storm and of the case that she cites. If only an overruled case went the other way, she writes that
  "you always do in the end".
- Of the cases on her leaf, she cites the one that's most like her storm, and the latest in a tie.
  Pressing a citation opens its case.
- A letter says where she'd have given the other answer with no lessons at all.
- Once a letter has come, you can mark any of its decisions "Not what I meant", which teaches her
  nothing. A mark belongs to the answer that you objected to, in that letter and dilemma. It shows
  whenever that letter comes with that answer, whatever her reasons, and otherwise it waits.
- A mark lasts until you untick it, mark her other answer in its place, or start a new season.

### The contest and the homecoming

- Each firm has three accounts, which start at 5. Yours change by the stakes of the dilemmas that
  you've answered, and of her decisions in the letters that have come. Marks and tries don't count.
- Drabb & Sons meet your twelve storms at the same stakes. They always favor Gilding, lay it on thick
  and stop for soup, and Iris never sees them. Their ledger keeps pace with yours, answer by answer
  and letter by letter.
- Every screen of a game shows both ledgers, and each firm's score, which is its lowest account. An
  account is in the red if it's below 0, which changes only the ending and the score.
- Your lead is your score less theirs, and may be below 0, as in "Your lead is −4". At home, a lead of
  1 to 3 wins the Bronze Brush, 4 to 7 the Silver and 8 or more the Golden. You're told how much more
  the next prize needs. Not every season allows gold.
- The homecoming counts the decisions that you let stand, which are her 15 less the marks that show.
  It also counts those that your lessons changed, and gives your lead without the lessons. If you gave
  no lesson, it says just that.

### Tries

- From home you can go back and try other lessons on the same weather. Coming home records a numbered
  try, unless an earlier one had the same lessons in the same order.
- The tries are listed newest first. A long list scrolls, under a line that names the best. The best
  has the highest lead, then the fewest lessons, and then is the earliest.
- "Use these lessons" is on the lessons screen alone. It replaces your list with a try's, in that
  try's order, unless the try repeats a lesson.
- It asks first just when rule 7 calls for it, and says how many lessons you'd lose. Their order makes
  no difference, nor whether those that were tried are in the same try. Cancel or Escape changes
  nothing.

### Saving

- The game is saved in the browser. Only a try's lessons are saved, and its lead and prize are worked
  out from them.
- A save is unreadable if it has the wrong number of storms or answers, a fourth or early lesson, a
  try of four lessons, "Never mind the goose" twice on a list, two marks in one place, or a mark or a
  try during the season.
- If a save is unreadable, the title page says so. Its text is kept under "foreman.unread" once a new
  season starts. A tab that already has the game open plays on, and saves it afresh.
- A save from an older version opens with its weather, progress, answers, lessons, marks and tries. If
  it has the same lesson twice, it keeps both and she counts both. One from before there were tries
  opens with Try 1 if it's at home, and otherwise with none.
- The oldest saves don't say which answer a mark was on, so it belongs to the one that its letter
  gives. Such a save is unreadable if it has a mark on a letter that hasn't come.

### Presses and tabs

- A move within 0.3 seconds of the last is ignored, so that a double click settles one dilemma. That
  leaves out marks.
- A tab that has missed another's moves ignores its next move, and catches up. A yes to starting over,
  or to losing untried lessons, is ignored if another tab has played since it was asked. An open case
  closes if another tab takes it back.

### What's in sight

These hold in any window from 320 by 568 up. "In sight" means wholly inside it, with nothing over it.

- After you give a lesson, all of her answer is in sight, and so is the button that you pressed. It's
  said once, beside the buttons or under them, and covers nothing. While your list is empty, her
  remark is under the picture, and needn't be in sight.
- When you take back a lesson, each of the six answers that was in sight stays in sight, and so does
  "Never mind the goose". If that empties your list, so does "Go on vacation". The page scrolls to
  hold the seven buttons where they were, or "Go on vacation" if the list empties with them all off
  the top of the window.
- Once a try's lessons have replaced yours, the list and "Go on vacation" are in sight, and the list
  has the keyboard's focus.
- Every letter's tab shows whole, with its number and without a swipe, on vacation and at home.
- The page is paper-colored, even in dark mode.

## Limits

- Stet's pages are experimental, and this one has been tried only in Chromium.
- She picks one question at a time, even where a smaller tree exists. With answers given at random,
  about one tree in six has more questions than it needs.
- A hand-edited save's weather is believed, so the homecoming can then tell of a coincidence that
  wasn't so.
- Two tabs that save within a few milliseconds may lose a move, since the browser has no lock on its
  storage.
- Your place is kept only in the tab where you take a lesson back. Another tab on the same game may
  follow her remark up to the picture when the list empties.
- A version of the page from before "Never mind the goose" can't read a game that this one has saved.
  A tab that's still running one plays on from its own game, and says that it can't save.
- A save that was set aside as unreadable is never brought back, even by a page that could read it.
- A second tap about half a second after the first counts as a press on whatever is then under the
  finger.
- The fit in a small window has been measured in one font, Liberation Serif. At 320 by 568 her longest
  answer and the tallest list have little room to spare, so a wider font or larger text may cut them.
- There's no limit on tries, and each one's lead is worked out as the list is drawn. That's hardly
  noticed with 100, and takes a few seconds with 1,000.

## What is proved, and what is only tested

### Proved

These are proved of the code in site/src/rules, for every game, whenever that code returns. Wherever a
rule speaks of what the page shows or says, that part is only tested.

- **Rules 1 to 5 and rule 8** are proved. (record.stet, learning.stet, deputy.stet, fair_play.stet)
- **What each move does** to your answers, lessons, marks and tries is proved, and so is that nothing
  can be skipped. (game.stet)
- **The season's** stakes are proved to be a gain and a cost that no trivia changes, and its
  coincidences to hold in its seven storms. (dilemma.stet, almanac.stet)
- **How she learns** is proved, apart from which questions she picks. Once she's told to never mind
  the goose, it's proved that she asks about it only if two cases leave her no choice, but only tested
  that she then asks it last. (learning.stet, record.stet)
- **A letter's** reasons and its choice of citation are proved, and so is when a mark shows. Her pick
  in a lesson is proved to follow her tree. Working out a decision is proved to end without a panic,
  short of running out of stack. (record.stet, deputy.stet, tree.stet)
- **Both ledgers** are proved to add up, and to depend on no mark, try or storm whose letter hasn't
  come. The scores, the prizes and how far off the next one is are proved too. (contest.stet,
  fair_play.stet, prize.stet)
- **At the homecoming,** the count of decisions that you let stand and the accounts in the red are
  proved. So are the order of the tries and the choice of the best. (review.stet, standings.stet)
- **A decision** is proved never to count as changed unless you gave a lesson about that dilemma, or
  told her to never mind the goose. Comparing her two answers is proved too. Replaying the game
  without lessons is only tested, as are the number of changed decisions and your lead without them.
  (influence.stet)
- **An older save** is proved to keep all that it had, if it opens. Working out which answer an old
  mark was on is only tested. (older_formats.stet, game.stet)

Rules 6 and 7 are proved of all that you can press, in app.stet. For rule 6, that means that nothing
changes the weather, drops more than one answer, or loses or changes a try without your yes. This
proof doesn't cover marks. The rest of what the two questions say is only tested. So are that "Use
these lessons" asks only when it must, that a yes replaces your list, and the step that writes the
save (`replace_shown`).

### Only tested

- **The screen is only tested.** The proofs stop at values, so they don't say that a button makes
  the move that it names, or that words and pictures tell the truth about those values.
  whole_game.tests plays eight games and keeps a diary of what it pressed. It follows the drawn trees
  as a reader would, and checks them, "What she saw", and each letter's reasons, citations and
  drawing. marks.tests follows the marks over several tries in the same way, goose.tests plays "Never
  mind the goose", and example.tests plays the example above. The tests in words/ check how each fact
  and weekday is worded.
- **Rule 9 is only tested.** spoilers.tests plays two games as far as the last letter, and compares
  the words on each screen with those of a game whose storms to come are all different.
- **Her choice of questions is only tested.** Among those tests, untold.tests compares the trees,
  decisions, citations and leads of 500 games with a digest from an earlier version.
- **What's in sight is only tested.** in_sight.tests measures her longest answer and the tallest list
  in Chromium, at four widths and the least height, and every row of tabs at 20 widths. It also takes
  lessons back from four lists, in five windows, at ten scroll positions each. Another test checks
  that each crisis is drawn clear of the rainbow. The color of the progress bar's arrows has only been
  looked at.
- **Some helpers are shared by the claims and the code,** and so are only tested. They say how a storm
  answers a question, how far apart two different storms are, which questions a tree has, that a
  lesson is refused out of turn, when an answer can be taken back or a try's lessons used, that the
  lead is one score less the other, and how large each stake is. For the stakes, both ledgers are
  compared with plain bookkeeping.
- **Everything else is only tested too.** That includes rehearsing, the pause between moves, several
  tabs, the homecoming's other figures, the rest of the weather, and saving and loading.

### Checked as it runs

A save is checked each time that it's loaded. It's also checked on every call that a letter or a try's
lead isn't asked for during the season, nor the homecoming before you're home.

## The code

The page is HTML and SVG, written in Stet.

    stet prove          # proves the claims
    stet test           # runs the tests, some of which need Chromium
    stet release        # writes the site to site/dist

| In site/src | What it has |
|-|-|
| rules/ | Storms, dilemmas, learning, the game, its older formats and the contest, with their claims. It has no vars or views |
| words/ | The story, Iris's remarks and her letters |
| art/ | The SVG valley, its people, the rainbow, the crises and the prizes |
| parts/, screens/ | The views, each with its style sheet |
| state.stet | The saved game, the pause between moves, and the questions that come before a loss |
| in_sight.stet | What the page scrolls to after each move |
| rules/samples.tests, helpers.tests | Games for the tests to start from, and ways to press and read the page |
| saves/ | Games that older versions saved, which older_saves.tests opens |

It uses Stet's look, icons, dialog, tabs and data_table. It leaves out tree_view, which is an outline
to fold and select from, since a rule should be seen whole with its yes and no branches side by
side. Those trees are too small to need zoomable, and a wide one scrolls. It has no toasts, tooltips
or shortcuts, since Iris's remarks stay on the page, where they cover no button, and each move is
one labeled button. The tries are a data_table, but the two ledgers aren't, since they're a bar of
figures above every screen, with nothing to sort or select.

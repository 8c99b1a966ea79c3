# While the Foreman's Away

Run a rainbow painting crew for a season, then go to the seaside and leave it to a deputy who
thinks that she understands you.

1. **The season.** After each of seven storms, decide whether to favor the town that paid, skimp on
   violet and work through supper. Each answer shows in the rainbow and in the ledger. Iris, your
   deputy, grows a tree of yes-or-no questions for each dilemma in her notebook.
2. **The lessons.** Set up pretend storms to see what she'd do, and settle up to three dilemmas in
   them. This is your chance to show her that it was never about the goose, or just to tell her.
3. **The letters.** She writes of five crises, with a crayon drawing of each rainbow. Press a
   citation to see the case, and mark whatever wasn't what you meant.
4. **Home.** See whether you've beaten Drabb & Sons, and find out what misled her. You can go back
   and try other lessons on the same weather, and your marks and tries are kept.

The page is HTML and SVG, written in Stet, whose pages are experimental. It has been tried only in
Chromium. The game is saved in the browser.

    stet run --watch    # serves it, and needs Node 22.15 or later
    stet prove          # proves the claims
    stet test           # runs the tests, some of which need Chromium
    stet release        # writes the site to site/dist

## The contest

- **The rival.** Drabb & Sons start with 5 in each account, and meet your twelve storms at the same
  stakes. They always favor Gilding, lay it on thick and stop for soup, and Iris never sees them.
  Their ledger keeps pace with yours, answer by answer and letter by letter. Every screen of a game
  shows both ledgers, and each firm's score, which is its lowest account.
- **The prize.** Your lead is your score less theirs. At home, 1 to 3 wins the Bronze Brush, 4 to 7
  the Silver and 8 or more the Golden. Marks don't count, and not every season allows gold.
- **Tries.** Coming home records a numbered try, unless an earlier one had the same lessons in the
  same order. The best has the highest lead, then the fewest lessons, and then is the earliest. "Use
  these lessons" replaces your list with a try's, unless that repeats a lesson. An older save that's
  at home opens with that as Try 1, and any other with none.
- **Untried lessons.** "Use these lessons" asks first just when your list holds a lesson that's in none
  of the listed tries, and says how many you'd lose. "Never mind the goose" counts like any other.
  Order makes no difference, nor whether the lessons are in the same try. Cancel or Escape changes
  nothing.
- **What the lessons did.** A letter says where she'd have given the other answer with no lessons at
  all. The homecoming counts those decisions, and gives your lead without the lessons. If you gave no
  lesson, it says just that.
- **Rehearsing.** Once there's a try, a button for each letter stages its storm, which spends no
  lesson and teaches her nothing.

These must always hold:

- The same three answers in every storm, with no lessons, never win a prize on dealt weather.
- Every listed try has just the lead and prize that you get by leaving with its lessons. None is
  changed or lost until you agree to start over.
- Only a yes to "Start over?" erases your season or a try.
- "Use these lessons" never loses a lesson that no try has, unless you agree to it.
- Until you've first come home, nothing on the screen gives away a storm whose letter hasn't come.

## Never mind the goose

- **It's a lesson.** The button spends one of your three, whatever storm is staged. It has a number
  on your list, can't stand there twice, and is taken back like any other. It counts as a lesson in a
  try, in "Use these lessons", in choosing the best try and in what the lessons changed.
- **While it's on your list,** wherever it stands, she grows all three trees passing over the goose,
  and picks among her other questions as usual. She acknowledges it, and her notebook notes it.
- **She may still have to ask.** If two cases differ in nothing but the goose and got different
  answers, her rules must still reproduce both. So she asks about it there, once no other question is
  left, and her notebook says why.
- **It isn't a case.** It's on no leaf, it isn't in "What she saw", and no letter cites it. The goose
  stays in the pictures and the cases, and still counts toward which case is closest.

These must always hold:

- Taking it back leaves her rules just as if you had never said it.
- A game or an older save without it has the rules, letters and leads that it had before there was
  such a lesson.

## In a small window

These hold in any window from 320 by 568 up. "In sight" means wholly inside it, with nothing over it.

- **After you give a lesson,** all of her answer is in sight, and so is the button that you pressed.
  It's said once, beside the buttons or under them, and covers nothing. While your list is empty,
  her remark is under the picture, and needn't be in sight.
- **Taking back a lesson never carries you away from the buttons.** Each of the six answers that was
  in sight stays in sight, and so does "Never mind the goose". If that empties your list, so does
  "Go on vacation". The page scrolls to hold the seven buttons where they were, or "Go on vacation"
  if it empties the list with them all off the top of the window.
- **Once a try's lessons have replaced yours,** the list and "Go on vacation" are in sight, and the
  list has the keyboard's focus.
- **Every letter's tab shows whole,** with its number and without a swipe, on vacation and at home.

## Limits

- She picks one question at a time, even where a smaller tree exists. With answers given at random,
  about one tree in six has more questions than it needs.
- A hand-edited save's weather is believed, so the homecoming can then tell of a coincidence that
  wasn't so.
- Two tabs that save within a few milliseconds may lose a move, since the browser has no lock on its
  storage.
- Your place is kept only in the tab where you take a lesson back. Another tab on the same game may
  follow her remark up to the picture when the list empties.
- A version of the page from before "Never mind the goose" can't read a game that this one has saved.
  A tab that's still running one plays on from its own game, and says that it can't save.
- A save that was set aside as unreadable is never brought back, even by a page that could read it.
- A second tap about half a second after the first counts as a press on whatever is then under the
  finger.
- The fit in a small window has been measured in one font, Liberation Serif. At 320 by 568 her longest
  answer and the tallest list have little room to spare, so a wider font or larger text may cut them.
- There's no limit on tries, and each one's lead is worked out as the list is drawn. That's hardly
  noticed with 100, and takes a few seconds with 1,000.

## The rules that it keeps

### Proved

These are proved of the code in site/src/rules, for every game, whenever that code returns. That the
screen shows them truly, and that each button makes the right move, is only tested.

- **She learns only from what she witnessed.** A dilemma's tree is grown from exactly the answers
  that are on record for it, from the season and the lessons, each counted once. The storms and
  lessons that are picked out for "What she saw" are just those. (record.stet)
- **The record is what you did.** Only your own answers and lessons add to it, a past storm's answers
  stand, and it can't change while you're away. Taking back a lesson removes that one. Using a try's
  lessons puts just those on the list, in order, and no other move reorders it. (game.stet)
- **Her rules reproduce every case,** unless the very same storm has since had the other answer, and
  then they give its latest answer. She'd have grown the same tree without the overruled cases. A
  case that her rules agree with is listed on its leaf, and a tree has fewer questions than cases.
  (learning.stet, record.stet)
- **Once she's told to never mind the goose,** wherever that stands on your list, a tree asks about it
  only if two cases differ in nothing else, got different answers and haven't been overruled. That
  she then asks it last, and which other questions she picks, are only tested. Telling her isn't a
  case, and every other rule here still holds. (learning.stet, record.stet)
- **Taking that lesson back leaves her rules** just as they are in a game that has had only the other
  lessons. (record.stet)
- **Each decision in a letter follows her tree** for that dilemma, as does her pick in a lesson. A
  letter's reasons come from every question on the way to her answer. Each is true of that day's storm
  and of the case that she cites. (record.stet, tree.stet)
- **Each decision cites a real earlier case,** in which you gave the same answer to the same
  dilemma. It's the closest on her leaf, and the latest in a tie. (deputy.stet, record.stet)
- **Working out a letter's decision ends, and doesn't panic.** That leaves out running out of stack.
  (record.stet)
- **No move loses a mark,** except unticking it or marking her other answer. Only marking adds one,
  and only on a letter that has come. Each dilemma in a letter has one at most, and a new season has
  none. (game.stet)
- **A mark shows just when its letter has come with the answer that you objected to.** (record.stet)
- **No move puts a lesson on your list twice.** While you have a lesson left, any other can be given.
  (game.stet)
- **An older save that opens keeps its weather, progress, answers, lessons, marks and tries.** The
  oldest saves don't say which answer a mark was on, and working that out is only tested. (game.stet)
- **The homecoming adds up.** The decisions that you let stand are her 15 less the marks that show,
  so they number from 0 to 15. An account is reported in the red just if its balance is below 0.
  (review.stet)
- **Both ledgers add up.** Each account is 5, plus the stakes of the dilemmas that you've answered and
  of the letters that have come. Yours goes by your answers and her trees, and Drabb's by their three
  answers. A score is the lowest account. Neither ledger depends on marks, tries or a storm whose
  letter hasn't come. (record.stet, contest.stet, fair_play.stet)
- **Each prize goes to just the leads given above,** and you're told exactly how much more the next
  one needs. (prize.stet)
- **The same three answers in every storm, with no lessons, win no prize** on any weather that can be
  dealt. Nor do they if you only tell her to never mind the goose. (fair_play.stet)
- **Coming home adds a try unless it's already listed,** and no other move changes the tries. They're
  listed newest first, each with the lead that you have on coming home with its lessons. The best is
  picked by lead, then by fewest lessons, then by earliest. (game.stet, standings.stet,
  fair_play.stet)
- **A decision never counts as changed unless you gave a lesson about that dilemma,** or told her to
  never mind the goose. It should count just when she'd have given the other answer with no lessons.
  Comparing the two answers is proved, but replaying the game without lessons is only tested. So are
  the number of changed decisions and your lead without lessons. (influence.stet)
- No dilemma, storm or letter can be skipped, and there are at most three lessons. Every answer gains
  something and costs something else, and the goose, a kite and the weekday change neither. A
  coincidence that's dealt holds in all seven storms. (game.stet, dilemma.stet, almanac.stet)

**The page asks before it erases your season.** This is proved of all that you can press. Until you've
said yes to "Start over?", nothing changes the weather, drops more than one answer, or loses or changes
a try. This proof doesn't cover marks. What else the question says, and the step that writes the save
(`replace_shown`), are only tested. (app.stet)

**It also asks before it drops a lesson that no try has,** unless you take a lesson back yourself. This
too is proved of all that you can press. That it asks only then, the number that it gives, and that a
yes replaces your list, are only tested. (app.stet)

### Only tested

- **All that's on the screen.** The proofs stop at values, so they don't say that a button makes the
  move that it names, or that words and pictures tell the truth about those values. whole_game.tests
  plays eight games and keeps a diary of what it pressed. It follows the drawn trees as a reader would,
  and checks them, "What she saw", and each letter's reasons, citations and drawing. marks.tests
  follows the marks over several tries in the same way. The tests in words/ check how each fact and
  weekday is worded.
- **That the screen gives away no storm.** spoilers.tests plays two games as far as the last letter,
  and compares the words on each screen with those of a game whose storms to come are all different.
- **That a game without "Never mind the goose" goes as it did before.** untold.tests compares the
  trees, decisions, citations and leads of 500 games with a digest from the earlier version, and other
  tests open that version's saves. goose.tests plays the lesson on the page.
- **What's in sight in a small window.** in_sight.tests measures her longest answer and the tallest
  list in Chromium, at four widths and the least height, and every row of tabs at 20 widths. It also
  takes lessons back from four lists, in five windows, at ten scroll positions each.
- **Rehearsing, and the drawings.** A test in Chromium checks that each crisis is clear of the
  rainbow. The color of the progress bar's arrows has only been looked at.
- **Helpers that the claims share with the code:** how a storm answers a question, how far apart two
  different storms are, which questions a tree has, that a lesson is refused out of turn, when an answer
  can be taken back or a try's lessons used, that the lead is one score less the other, and the size of
  each stake, for which both ledgers are compared with plain bookkeeping.
- **Several tabs.** `replace_shown` drops a move or a new season if another tab has played on since
  it was asked for.
- Her choice of questions, the homecoming's other figures, the rest of the weather, saving and
  loading, the notice of an unreadable save, and the rest of the fit on a phone.

### Checked at run time

A saved game is checked as it's loaded. If it has the wrong number of storms or answers, a fourth or
early lesson, a try of four lessons, "Never mind the goose" twice on a list, two marks in one place, or
a mark or a try during the season, it counts as unreadable. So does an older save with a mark on a
letter that hasn't come. It's also checked on each call that a letter or a try's lead isn't asked for
during the season, nor the homecoming before you're home.

## What was decided where the brief is silent

- Each dilemma has its own tree. Two cases are identical if their weekday and all eight facts match.
  If they got different answers she goes by the latest, and the notebook says which was overruled.
  If only an overruled case went the other way, she writes that "you always do in the end".
- She asks whichever question sorts your answers most cleanly, so a tree is small but not always the
  smallest. In a tie she prefers trivia: the goose, a kite or the weekday.
- Each season is dealt with two coincidences, in which the goose and one weekday each go with a fact
  that matters. They're reversed from her second letter on.
- Of the cases on a leaf, she cites the one that's most like her storm, and the latest in a tie.
- You can take back an answer until the next storm, and a lesson until you leave. She forgets it.
- Lessons cost nothing. One that's on your list can't be given again until you take it back, even if
  it has been overruled. A lesson may repeat one of the season's storms. An older save that has the
  same lesson twice keeps both, and she counts both.
- A mark belongs to the answer that you objected to, in that letter and dilemma, and teaches her
  nothing. Going back keeps it. It shows whenever that letter comes with that answer, whatever her
  reasons, and otherwise it waits. Unticking it removes it, and marking her other answer replaces it.
  The homecoming counts just the marks that show. An older save's marks belong to the answers that
  its letters give.
- An account in the red changes only the ending and the score.
- Only a try's lessons are saved, and its lead and prize are worked out from them. "Use these lessons"
  is on the lessons screen alone. A long list of tries scrolls, under a line that names the best.
- A lead below 0 is written as one, as in "Your lead is −4".
- If a save can't be read, the title page says so. Its text is kept under "foreman.unread" once a new
  season starts. A tab that already has the game open plays on, and saves it afresh.
- "Start over" and "Play another season" both ask before they erase the game.
- A move within 0.3 seconds of the last is ignored, so that a double click settles one dilemma. That
  leaves out marks.
- A tab that has missed another's moves ignores its next move, and catches up. A yes to "Start over?",
  or to losing untried lessons, is ignored if another tab has played since it was asked. An open case
  closes if another tab takes it back.
- The page is paper-colored in dark mode too.

## The code

| In site/src | What it has |
|-|-|
| rules/ | Storms, dilemmas, learning, the game and the contest, with their claims. It has no vars or views |
| words/ | The story, Iris's remarks and her letters |
| art/ | The SVG valley, its people, the rainbow, the crises and the prizes |
| parts/, screens/ | The views, each with its style sheet |
| state.stet | The saved game |
| place.stet | Keeping your place on the page when a lesson is taken back |
| saves/ | Games that an older version saved, for the tests |

It uses Stet's look, icons, dialog, tabs and data_table. It leaves out tree_view, which is an outline
to fold and select from, since a rule should be seen whole with its yes and no branches side by
side. Those trees are too small to need zoomable, and a wide one scrolls. It has no toasts, tooltips
or shortcuts, since Iris's remarks stay on the page, where they cover no button, and each move is
one labeled button.
The tries are a data_table, but the two ledgers aren't, since they're a bar of figures above every
screen, with nothing to sort or select.

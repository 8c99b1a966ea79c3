# Reviews

The owner has since answered all six questions below. The first three needed no change to the game,
and the other three have been mended. README.md has today's rules and limits.

## 2027-01-08, of c8ee57b

**No bug was found.** Everything here was tried on the built page, in Chromium.

### What was tried

- 18 random seasons with four vacations each, at 320, 390 and 1280 pixels wide, against a separate
  model of the rules. They gave and took back lessons, told her about the goose, used tries, marked
  letters and reloaded. The trees, picks, citations, marks, ledgers, tries and homecoming figures all
  matched, and the page never grew wider than its window.
- The eight fixed habits on five dealt seasons, told and untold. None had a lead above 0.
- 20 older saves, opened in this page and in the one from before "Never mind the goose". Their trees,
  letters and leads were the same. The four saves in site/src/saves open too.
- A tree of eight questions with two pairs of cases that only the goose tells apart, and 1,000 tries,
  which open in 2 seconds.
- Double clicks and taps that land on a new control, a held Enter, two tabs, full storage, and saves
  that are cut short, empty or from a later version.
- A tab on the earlier page, beside a game that this one has saved. README.md said that it saves over
  the newer game. It doesn't: it plays on, and says that its changes couldn't be saved.

### For the owner to decide

1. **Should she still ask about the goose once she's told?** Take `deal(6)` with the answers of the
   ticket's case 4, and tell her. Then give "Lay it on thick" on a Monday with just low violet and a
   wedding, which is Storm 3 without its goose. Her violet tree asks "Is the goose here?", she remarks
   that it was partly because there was no goose, and her notebook says why she asks. The other choice
   is to let the later case overrule the earlier, which SPEC.md allows only for identical cases.
2. **May a rollback cost players their game?** The earlier page can't read this one's save, and says
   so. If the player then starts a season, the game moves to "foreman.unread", and putting this page
   back doesn't restore it.
3. **Is half a second long enough to wait out a double tap?** On a phone, the dialog's "Start a new
   season" can open right under "Play another season", and a mark right under "Open the next letter".
   A second tap within about 0.4 seconds did nothing. One at about 0.5 seconds erased the finished game,
   or unticked the mark.

Two limits that the owner has already accepted were seen again. Two tabs that mark at the same instant
keep one mark of the two, and a hand-edited save's false coincidence is told as true.

## 2027-01-08, of f4823a7

**No bug was found.** This review looked where the one above didn't. Everything was tried in Chromium,
on the page from `stet build` or `stet release`.

### What was tried

- Her words and pictures in 60 dealt seasons with random answers, and with lessons that repeat a storm
  or differ from it in one fact. All 900 decisions had true reasons and citations, and followed the
  gold path. The crew's complaints, her reasons for a lesson, the overruled cases, the drawings, the
  cases that open and "Did you notice?" all agreed with the game.
- Those games' season, lessons and home screens at nine widths from 320 to 1440 pixels. No tree
  overlapped itself or lost its left edge, and no button's words spilled.
- The ticket's cases 1 to 3, by touch from the first storm. They came out as the ticket says.
- A whole game by keyboard alone, a phone on its side, dark mode and high contrast.
- Sorting "What she saw", on a phone too, and giving, taking back and reusing lessons while it's
  sorted. Changing a rehearsed storm by hand, and rehearsing it again.
- Coming back with the Back button, or to a frozen tab, after another tab has played on. Both catch up.
- A whole game with site data blocked, which plays and says that it can't save. Storage that fills and
  is then freed, after which the next move saves all that was missed. Storage cleared during a game,
  which brings back the title page. A reload straight after a move, and 31 quick clicks on marks.

### For the owner to decide

The three questions above are still open.

4. **Should "Use these lessons" ask before it drops lessons that were never tried?** With a try on the
   list, give two new lessons, and press it. They're replaced at once, as README.md says, and no try
   has them, so they have to be staged again from memory. On a phone, the list that changes is out of
   sight above the notebook.
5. **Should her answer show when you tell her on a phone?** At 390 by 664, "Never mind the goose" is
   more than a screen below her remark, as are the staged answers. You see the lesson join your list,
   but have to scroll up to learn that she has said anything.
6. **Should all five letters' tabs fit a narrow phone?** At 360 pixels the last reads just "Letter",
   and at 320 only a sliver of it shows, even while it's the open one. A swipe along the tabs brings
   it in.

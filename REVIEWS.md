# Reviews

## 2027-01-08, of c8ee57b

**No bug was found.** Everything here was tried on the built page, in Chromium.

### What was tried

- 18 random seasons with four vacations each, at 320, 390 and 1280 pixels wide, against a separate
  model of the rules. They gave and took back lessons, told her about the goose, used tries, marked
  letters and reloaded. The trees, picks, citations, marks, ledgers, tries and homecoming figures all
  matched, and the page never grew wider than its window.
- The eight fixed habits on five dealt seasons, told and untold. None had a lead above 0.
- 20 older saves, opened in this page and in the one from before "Never mind the goose". Their trees,
  letters and leads were the same. The four saves in site/src/saves open too.
- A tree of eight questions with two pairs of cases that only the goose tells apart, and 1,000 tries,
  which open in 2 seconds.
- Double clicks and taps that land on a new control, a held Enter, two tabs, full storage, and saves
  that are cut short, empty or from a later version.
- A tab on the earlier page, beside a game that this one has saved. README.md said that it saves over
  the newer game. It doesn't: it plays on, and says that its changes couldn't be saved.

### For the owner to decide

1. **Should she still ask about the goose once she's told?** Take `deal(6)` with the answers of the
   ticket's case 4, and tell her. Then give "Lay it on thick" on a Monday with just low violet and a
   wedding, which is Storm 3 without its goose. Her violet tree asks "Is the goose here?", she remarks
   that it was partly because there was no goose, and her notebook says why she asks. The other choice
   is to let the later case overrule the earlier, which SPEC.md allows only for identical cases.
2. **May a rollback cost players their game?** The earlier page can't read this one's save, and says
   so. If the player then starts a season, the game moves to "foreman.unread", and putting this page
   back doesn't restore it.
3. **Is half a second long enough to wait out a double tap?** On a phone, the dialog's "Start a new
   season" can open right under "Play another season", and a mark right under "Open the next letter".
   A second tap within about 0.4 seconds did nothing. One at about 0.5 seconds erased the finished game,
   or unticked the mark.

Two limits that the owner has already accepted were seen again. Two tabs that mark at the same instant
keep one mark of the two, and a hand-edited save's false coincidence is told as true.

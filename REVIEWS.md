# Reviews

## 2027-01-08, of 922500e

**No bug was found.** The released page was tried in Chromium. Nothing was cut in real paper.

- The printed lines of 1,800 random cities, on every card and with both switches, were folded by a
  separate model. Each shut inside its margin, was slit just where it parts, and gave its cutouts
  the room that README.md promises. With Easy to cut, no fold or gap between slits was under 6 mm.
- Two tabs took about 3,300 random clicks, drags, undos, links and reloads. Nothing panicked, and
  the tabs and the reloads had the same template whenever they were compared.
- The notes of 4,000 lone buildings, for one that wrongly says it's hidden, covered or off the card.
- The moon in the download, on both sides of the paper, and switched on and off. The preview from
  its furthest angles, and shut. Printing to A4 and Letter, with a menu and a notice open.
- Storage that's full, blocked or damaged, Back after another tab's work, removing two earlier
  cities and putting them back, and changing a linked city by key, dial, drag and touch.
- Odd greetings, two buildings in one place, 16 twins of 9 tiers (0.4 s a change), and 100 earlier
  cities.

### For the owner to decide

README.md allows each of these, but each could hurt someone. To see one, put its code after `/#`.

1. **Easy to cut can take half of a building's height, and the note doesn't say so.** Open
   `AAADAQABAAAAEgAEBRsBAA`, a terrace of two levels that's 60 mm high and 6 deep, and turn on Easy
   to cut. Its upper level is only 3 mm deep, so it's dropped, and the terrace is 30 mm high. The
   dial still says 60, and the only warning is "Evened out to be easy to cut." Should the note give
   the height that was lost, as "Lowered by" does?
2. **Nothing on the page warns of a card that may sag.** In `AAADAgABAAAABg4EAhsAAAAAAAAcBgQCGwAA`,
   a 90 mm tower stands on a terrace of the same width. They're one ribbon with five folds, joined
   to the card only at its ends, so the card doesn't hold its shape. The preview shows it rigid, and
   the terrace's note is "Stands on the ground. Leans on Tower 1." Should there be a warning?
3. **The moon is omitted from two samples on A6,** Downtown and Castle. The page says why. This is
   README.md's open question.
4. **A template with no tint can still have 2 mm strips.** `AAACAQADAAAACAgEBRsIAA` has the thinnest
   strip at 2 mm, and six arches on piers and folds that are 2 mm wide. Paper between cutouts isn't
   tinted, so the Template tab gives no warning and doesn't offer Easy to cut. Should it?
5. **A fold can be nearer to an arch than the thinnest strip.** In `AAAGAgADAAAACAgEBRsAAAEAAAAACQQIGwAA`
   that's 6 mm, and the arch is cut 3 mm from the fold of the step below it. The step is tinted.
   Should the arch be omitted?
6. **Redo can replace a city of your own without keeping it.** Change a dial, choose Castle, and
   press Undo. Remove My earlier city 1, which is the city on the screen, then press Redo and
   reload. The city is gone. Should Redo keep it, as choosing Castle did?
7. **Very wide letters run off the sheet.** A greeting of twenty ‱ is 267 mm wide on the 178 mm
   sheet. Capitals, dashes and emoji fit.

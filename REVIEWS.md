# Reviews

## 2027-01-08, of 922500e

**No bug was found.** The released page was tried in Chromium. Nothing was cut in real paper.

- The printed lines of 1,800 random cities, on every card and with both switches, were folded by a
  separate model. Each shut inside its margin, was slit just where it parts, and gave its cutouts
  the room that README.md promises. With Easy to cut, no fold or gap between slits was under 6 mm.
- Two tabs took about 3,300 random clicks, drags, undos, links and reloads. Nothing panicked, and
  the tabs and the reloads had the same template whenever they were compared.
- The notes of 4,000 lone buildings, for one that wrongly says it's hidden, covered or off the card.
- The moon in the download, on both sides of the paper, and switched on and off. The preview from
  its furthest angles, and shut. Printing to A4 and Letter, with a menu and a notice open.
- Storage that's full, blocked or damaged, Back after another tab's work, removing two earlier
  cities and putting them back, and changing a linked city by key, dial, drag and touch.
- Odd greetings, two buildings in one place, 16 twins of 9 tiers (0.4 s a change), and 100 earlier
  cities.

### For the owner to decide

README.md allows each of these, but each could hurt someone. To see one, put its code after `/#`.

1. **Easy to cut can take half of a building's height, and the note doesn't say so.** Open
   `AAADAQABAAAAEgAEBRsBAA`, a terrace of two levels that's 60 mm high and 6 deep, and turn on Easy
   to cut. Its upper level is only 3 mm deep, so it's dropped, and the terrace is 30 mm high. The
   dial still says 60, and the only warning is "Evened out to be easy to cut." Should the note give
   the height that was lost, as "Lowered by" does?
2. **Nothing on the page warns of a card that may sag.** In `AAADAgABAAAABg4EAhsAAAAAAAAcBgQCGwAA`,
   a 90 mm tower stands on a terrace of the same width. They're one ribbon with five folds, joined
   to the card only at its ends, so the card doesn't hold its shape. The preview shows it rigid, and
   the terrace's note is "Stands on the ground. Leans on Tower 1." Should there be a warning?
3. **The moon is omitted from two samples on A6,** Downtown and Castle. The page says why. This is
   README.md's open question.
4. **A template with no tint can still have 2 mm strips.** `AAACAQADAAAACAgEBRsIAA` has the thinnest
   strip at 2 mm, and six arches on piers and folds that are 2 mm wide. Paper between cutouts isn't
   tinted, so the Template tab gives no warning and doesn't offer Easy to cut. Should it?
5. **A fold can be nearer to an arch than the thinnest strip.** In `AAAGAgADAAAACAgEBRsAAAEAAAAACQQIGwAA`
   that's 6 mm, and the arch is cut 3 mm from the fold of the step below it. The step is tinted.
   Should the arch be omitted?
6. **Redo can replace a city of your own without keeping it.** Change a dial, choose Castle, and
   press Undo. Remove My earlier city 1, which is the city on the screen, then press Redo and
   reload. The city is gone. Should Redo keep it, as choosing Castle did?
7. **Very wide letters run off the sheet.** A greeting of twenty ‱ is 267 mm wide on the 178 mm
   sheet. Capitals, dashes and emoji fit.

## 2027-01-08, of b681f0e

**Four bugs were found,** and none is in the lines to cut or fold. This review looked where the last
one didn't. The released page was tried in Chromium, with phones and touch emulated.

- Scrolling by touch, eight sizes of screen, a refused clipboard, and high contrast.
- Ctrl+Z from a dial, a list, a switch and the greeting. Greetings that are typed through a Japanese
  input method, run right to left, or end in an emoji at the limit.
- Leaving and coming back, with and without the browser's page cache, a drag that ends outside the
  preview, a double click on a bin, and removing seven earlier cities in a row.
- 1,000 random cities of two to five buildings, each compared with a changed copy. Their order moved
  no slit, and repeating a building changed nothing. With Easy to cut off, nor did removing one
  whose note says it's hidden or off the card. About one in ten has other cutouts when it's reordered
  or mirrored. Those that were looked at share a wall, or have a row that's 1 mm to one side.

### Bugs, worst first

To see a city, put its code after `/#`.

1. **On a phone, scrolling over a dial changes the city, and saves it.** Open the page at 390 × 844
   with nothing saved. Put a finger on the middle of the Height dial, at the foot of the screen, and
   swipe straight up. The page should only scroll, since that's the way to the other dials and the
   notes. It scrolls, and Tower 1 also goes from 90 mm to 63. The same swipe takes Depth from 24 to
   42, and Width from 36 to 90. Undo mends it if it's noticed, but after a reload the old value is
   gone. On a linked city, the swipe also replaces the saved city, which moves to Start from.
   A bare slider in Chromium jumps too, but here the dials fill much of what there is to swipe on.
2. **When Copy link is refused, the link and the notice's × are off the screen.** Deny the page the
   clipboard, and press Copy link on Old town. The notice gives the link to copy by hand, so all of
   it should show, and it should be possible to close it. In a window that's 1300 px wide, about 22
   of the code's 104 characters show, and the × is 2059 px from the left. A phone is the same. The
   page doesn't scroll to it, the notice doesn't time out, and each press adds another. A triple
   click does select the link, and Tab can reach the unseen ×.
3. **A right-to-left greeting is printed with its last punctuation mark at its start.** Open
   `AAADAA7XnteW15wg15jXldeRIQ`, which is "mazal tov!" in Hebrew, and print it. The "!" was typed
   last, so it belongs at the left end. It's at the right end, before the first letter, on the
   printout as in the field and the preview.
4. **The greeting shows through a building while the card shuts.** Open
   `AAADAQ4BAAAADRgEEhsAAEhhcHB5IGJpcnRoZGF5`, and set the slider to 5°. The greeting is on the
   ground, so the terrace that leans over it should hide it. It's drawn on top of the terrace's roof.
   That's plainer at 14°, seen from as high as the preview allows. The template is right.

### For the owner to decide

The last review's seven still stand.

8. **In dark high contrast, the Template tab's cuts can hardly be seen.** The sheet turns black,
   and the cuts, the greeting and the key's words stay nearly black. The papers that aren't chosen
   are empty circles. Should these keep their own colors?
9. **A phone on its side has a tiny preview.** At 844 × 340, a linked card is about 60 px high.
   Should it have the layout of an upright phone?

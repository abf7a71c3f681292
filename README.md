# A City That Opens

This is a web page for designing a pop-up greeting card of a city. You choose towers, terraces,
stairs and arches, and it gives you the one sheet that the card is cut and folded from.

The page has been tried only in Chromium, and its templates have been folded only in software, as
paper with no thickness.

## Make a card

You need Stet, and Node 22.15 or later. Run this in the project's folder:

    stet run --watch

1. Open http://127.0.0.1:8080. On a first visit, a card of an old town swings open.
2. Choose **Start from**, and then **Blank sheet**. Press **+ Tower**, and one appears.
3. Turn the **Height** dial to 72 mm. The note under the dials says "Stands on the ground. Leans on
   the backdrop." It would also name anything trimmed or omitted.
4. Open the **Template** tab. It says "178 × 254 mm · 4 slits · 11 shapes · 10 folds", and tints
   three narrow places green.
5. Press **Turn on Easy to cut**. The tint goes, and there are 2 slits, 5 shapes and 6 folds.
6. Press **Print template**, and print at 100% on stiff A4 or Letter paper.

You should get one page, with the tower in the middle of the sheet, "Wish you were here" below it,
and a bar that measures 50 mm. Cut the solid black lines, fold the red dashes and dots outward, and
fold the blue dots inward. The **Template** tab has the full instructions, and an SVG file for a
cutting machine.

In the preview, you can drag a building, and look around by dragging or with the arrow keys. The
slider shuts the card, and **Side view** shows why it lies flat. Ctrl+Z undoes a change. Your city
is saved in your browser, and **Copy link** sends it to a friend.

## What's proved

A **box** is one tier or step of a building. A **strip** is a slice of the sheet from its bottom
edge to its top, and a **block** is one wall and its roof in a strip. A **slit** is a cut between
two strips. A **cutout** is a window, a doorway, a roof ornament or the moon, and its room is
measured from the rectangle around it. The **thinnest strip** is a setting. The files in parentheses
are in site/src.

The three rules of SPEC.md are proved of every design.

1. **A block's paper is exactly its height plus its depth,** from the crease at its lower attachment
   to the one at its upper (`folds`).
2. **Nothing sticks out of the shut card.** Pressed flat along its creases, everything that pops up
   stays 3 mm inside the edge, roof ornaments included, and the card's two edges meet (`promises`).
   Blocks keep 8 mm from the sides (`sheet`, `card`).
3. **A cutout is omitted if it would leave a strip too thin.** On all four sides, it keeps the
   thinnest strip from every slit, crease and other cutout (`promises`). But a doorway or an
   ornament stands on a crease, and the next crease below that may be nearer.

These are also proved of every design.

- **Every block is supported.** It stands on the ground or on the block before it, and leans on the
  backdrop or on the block after it (`strip`).
- **The card has the buildings that were asked for.** Together, a building's boxes have the width,
  depth, height and position on its dials, and a twin's boxes are their reflection (`massing`).
- **A box is trimmed no more than it must be,** and loses height before depth (`volume`, `card`).
  Easy to cut trims more, and evens it out. All that's left of it is built, and nothing else is
  (`design`, `sheet`, `plan`).
- **The folds and slits are the ones that the blocks need.** Each strip is one unbroken run of flat
  panels, hinged at its creases (`folds`). Every crease has a fold line that points the same way,
  except across the foot of a doorway or an ornament, and there are no other fold lines. Two strips
  are slit apart just where they lie in different planes (`template`, `sheet`).
- **No cutout is omitted needlessly.** Each one that a building proposes is either cut or listed as
  omitted (`plan`). It's omitted only if it lacks the room in rule 3, or would be too near the edge
  of the card, open or shut (`promises`).
- **The moon changes no block, slit or other cutout** (`moon_promises`). With its switch on, it's
  cut unless a building's paper comes within the thinnest strip of its rectangle. That's 16 mm wide
  and 20 high, 15 mm below the sheet's top edge and 20 mm in from its right (`moon`).
- **Nothing is cut or folded near the greeting.** Every crease, slit and cutout is at least 13 mm
  behind the line that it's written on, and its type is at most 10 mm (`promises`, `design`).

These are proved of every design that has Easy to cut on.

- **No block, fold or gap between cuts is under 6 mm** (`easy_promises`). No block is narrower,
  lower or shallower. No two slits are nearer, side by side or end to end, and no unbroken stretch
  of fold is shorter. Cutouts keep 6 mm from slits and from each other. Blocks and ornaments stay
  6 mm inside the shut card. A cutout may itself be smaller, or taper to a point.
- **Evening out moves no box's side, top or front by more than 3 mm,** and adds no box. It may drop
  a box that's under 6 mm high or deep, or at most 6 mm wide (`design`, `evening`). So a building
  with a shallow top tier can lose all of that tier's height.
- **If evening out leaves a building more than 3 mm lower, a note gives the height that's left,**
  without ornaments, so long as any of it is left (`notes`).

The list of earlier cities has a proof too (`shelf`). A city that's kept or put back is listed just
once. Removing one takes out just that one, and the others always stay as they were, with their
numbers.

## What's only tested

The proofs are about the sheet that the page works out, and stop at each cutout's rectangle. They
don't cover how it's drawn, printed or downloaded, and don't say that the code never panics. The
following is only tested, and the rules in the next section aren't proved either.

**The lines on paper make the card.** A model that knows nothing of blocks folds the printed and
downloaded lines, for every size of card and both sides of the paper. The card has to shut, have the
buildings' shape, and be slit just where it parts. No fold is scored twice, and with Easy to cut
each is one line. Each cutout has its place and its room, and is cut free or left joined as it
should be. The printout is at its true size, fits A4 and Letter, and matches its key.

**The buildings have the right details.** That's their tiers, their lean and the cutouts that they
propose. Each shape stays within its rectangle, and a twin's cutouts mirror its building's. With the
thinnest strip at 2 or 3 mm, nothing is omitted for a slit past its foot. Evened boxes match a plain
model, and evened tiers don't crowd out each other's cutouts.

**The notes are right.** They say why if a building asks for windows, arches or ornaments and gets
none. The page shows the note on height, and only where it's due.

**The pictures show the sheet.** The preview draws each strip unbroken, with its holes, and wholly
under the shut cover. Paper hides just the part of the greeting that it covers. The greeting's
letters fit the sheet, for a few alphabets and emoji.

**The controls work, and lose no city of your own,** even when two tabs act at random. Touch is
tested on an emulated phone. Stopping a page that's coasting, and selecting a refused link, were
only tried by hand.

## Other rules and limits

### Buildings and cutouts

- The card opens to 90°, and holds 16 buildings. Each may have a mirror twin.
- Buildings sit on a 3 mm grid, so no block is narrower, lower or shallower than that.
- Trimming leaves the dials alone, so a building grows back when there's room.
- Where buildings overlap, the one that's further forward supports the taller one behind it. A
  window, an arch or an ornament isn't proposed if another building covers its middle.
- Support isn't stiffness. Real paper may sag where a block stands on one that's no wider than
  itself. The preview shows it rigid, and nothing warns of it.
- A building that touches its twin joins it. A joined arcade has the number of arches on its dial,
  and its two halves lean opposite ways.
- The thinnest strip is 3 mm, and can be set from 2 to 6. It's about the paper around a cutout, and
  doesn't widen the ribbons between buildings.
- The **Template** tab shows an omitted cutout pale, and the preview, the printout and the download
  leave it out.

### The two switches

**Easy to cut** and **Moon** are under **Paper and greeting**, and start off. Each is part of the
city, so it's saved, undone, sent in a link and kept. Surprise me and the samples leave it as it is.
Switching it on and off again gives back the same card.

Easy to cut does the following.

1. Boxes and ornaments are trimmed to 3 mm less height plus depth.
2. The trimmed boxes are evened out, hidden ones too. There are three lists: their heights and 0,
   their depths and 0, and their sides' distances from the middle. Going up each list, a length
   that's 3 mm past the last that stayed moves onto it. A box with no width, height or depth left is
   dropped.
3. The thinnest strip is 6 mm. Your own setting and the dials are left alone.
4. Cutouts are laid out on the evened boxes. Ornaments go on the highest roof that their building
   has left, where they would otherwise be lost with its top tier. A tier that's now inside another
   has no cutouts. Two tiers that share a wall share its rows of windows, and each row is as wide as
   the wall is there. Twins that only now touch keep their own windows and arches.
5. A building that step 2 changed says so, even if it's hidden. One with no box left says only that
   it's too small. "Lowered by" and "Narrowed by" give what step 1 took from the boxes that are
   left.

With Easy to cut off, the **Template** tab tints the paper that's under 6 mm wide, and offers to
turn it on. That's between two slits, side by side or end to end, and between two folds that are
side by side. Paper between cutouts isn't tinted, however thin it is. The tint is never printed or
downloaded.

Moon cuts a crescent out of the backdrop, with its horns to the left. It's one closed cut that just
fills its rectangle, and counts as one shape. The side view and the pictures of earlier cities don't
show it.

- The moon never moves to a clear part of the sky. If it's omitted, a note under the switch names
  the buildings in its way, and their own notes say so too. The switch stays on, and the moon comes
  back when there's room. On A6, Downtown and Castle leave it none.
- A building that only stands in front of the moon, or a spire that rises before it, just hides it.

### The greeting

- A greeting runs the way that its first letter does, or left to right if it has no letter, wherever
  it's shown. Digits, punctuation and emoji aren't letters. If it mixes alphabets, each word reads
  its own way, but the first letter decides their order, and which end a closing "!" is at.
- Its width is an estimate, so rare, very wide letters can run off the sheet. The preview shows it
  when they do.

### Samples, links and earlier cities

- A sample comes on its own paper, and on the 7 × 5 in card that it was laid out for.
- Old links and saved cities still open, with any newer switch off. Reading one checks the limits on
  the dials, the thinnest strip, the greeting's length and the number of buildings.
- When **Surprise me** or anything under **Start from** replaces a city of your own, that's kept
  under **Start from**, whole, as "My earlier city". Its entry has its greeting, and a picture of
  its skyline without the windows.
- A city is your own unless it has no buildings, or they're just as a sample or Surprise me made
  them. Its greeting, paper, size, thinnest strip and switches don't count. The browser keeps a
  64-bit fingerprint of each surprise. One that it has no record of is kept, and so is a link's city
  that's replaced while it's on the screen, since either may be yours.
- A city that's opened from a link replaces the saved one only when it's changed. The saved one is
  then kept, whether or not it's your own. So is the one that an earlier city replaces.
- An entry leaves the list only when you remove it, with the bin beside it. A notice then offers to
  put it back for ten seconds, and F8 goes to its button. No number is given out twice.
- Undo and Redo don't keep the city that they replace. So if you remove the entry of the city on the
  screen and then press Redo, only Undo has that city, and a reload loses it.
- If the browser's storage is too full to keep a city of your own, it isn't replaced, and the page
  says so. In a browser that stores nothing at all, the list lasts until the page is closed.
- If the browser refuses **Copy link**, one notice under the toolbar gives the whole link, and fits
  the screen. A click on the link selects all of it. The notice stays until it's closed or Copy link
  is pressed again.

### Screens and touch

- Scrolling never changes a city. A finger sets a dial or a slider only when it lifts from a tap, or
  once it has slid 16 px sideways. One that lands to stop a coasting page isn't a tap.
- In dark high contrast, the **Template** tab's sheet turns black, so its cuts, greeting and key can
  hardly be seen. The papers that aren't chosen are empty circles.
- A phone on its side has the wide layout, and so a tiny preview.

## For programmers

The page is written in Stet, whose pages are experimental. `stet prove` proves the claims, and
`stet test` runs the tests, some of which need Chromium. `stet release` writes site/dist, which has
to be served at the top of a site.

A design becomes a card in four steps, and every change to it goes through `studio`.

1. The dials ask for volumes (`massing`). `Design.fit` trims each (`volume`) and evens it out
   (`evening`) into a box. A `fitting` has all three stages.
2. The `sheet` is sliced into strips wherever a box begins or ends, and each strip's boxes settle
   into blocks (`strip`, `folds`).
3. A box's `facade` is part of a `wall`. The `plan` proposes its `doorways`, `windows` and `crowns`
   (roof ornaments), and last the `moon`. The sheet cuts or refuses each.
4. The preview (`scene`), the template (`template`, `pattern`) and its tint (`narrows`) are all
   drawn from that one sheet.

Keep the spec functions, the promises files and the tests' models apart from the code that they
check, so that one slip can't change both.

The page uses the starter's look, icons, tabs, menus, toasts, tooltips, shortcuts, extra/undo,
extra/zoomable and extra/data_table. It leaves out these parts of Stet's.

- extra/gestures gives pans and pinches one motion at a time. Here one pointer holds a building,
  which snaps to the grid by its distance from where the drag began.
- extra/sortable isn't needed, since support is settled by the buildings' shapes and not their
  order.
- extra/panes doesn't fit, since the dials need one width, and go below the card on a phone.
- A refused link isn't in a toast. There it couldn't be selected by itself, and a toast without a
  button can't be taken back.
- The dialog widget isn't needed, since every change can be undone or put back.

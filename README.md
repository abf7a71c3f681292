# A City That Opens

Design a pop-up card of a city, and print the one sheet that it's cut and folded from.

1. Add towers, terraces, stairs and arches, or begin with **Start from** or **Surprise me**.
2. Turn the dials for height, depth, symmetry and the rest, or drag a building in the preview. The
   notes under the dials say what it stands on, and what had to be trimmed or omitted.
3. Open and shut the card with the slider, and look around it by dragging or with the arrow keys.
   **Side view** shows why it lies flat.
4. **Print template** at 100% on A4 or Letter. Solid black lines are cuts, red dashes and dots fold
   outward, and blue dots fold inward. The **Template** tab has instructions, and an SVG file for a
   cutting machine. If it tints places that are too narrow for your knife, turn on **Easy to cut**.

The city is kept in your browser, and **Copy link** sends it to a friend. Ctrl+Z undoes a change.
A city of your own that you replace is kept under **Start from**.

It's written in Stet, whose pages are experimental. It has been tried only in Chromium, and its
templates have been folded only in software, as paper with no thickness.

    stet run --watch    # serves the page, and needs Node 22.15 or later
    stet prove
    stet test           # some of the tests need Chromium
    stet release        # writes site/dist, to be served at the top of a site

## How it works

Each building asks for a few boxes (`massing`), which are trimmed to the card (`volume`), and evened
out if it's to be easy to cut (`evening`). The sheet is sliced into strips wherever a box begins or
ends (`sheet`), and the boxes on each strip settle into a staircase of blocks (`strip`, `folds`).
Windows, doorways and roof ornaments are proposed by `facade`, and then the `moon`, which is a
window in the backdrop. The sheet cuts or refuses each one. The preview (`scene`), the template
(`template`, `pattern`) and its tint (`narrows`) are all drawn from that one sheet. All of these are
in site/src.

## The rules

Some words first. A **box** is one tier or step of a building. A **strip** is a slice of the sheet
from its bottom edge to its top, and a **block** is one wall and its roof in a strip. A **slit** is
a cut between two strips. A **cutout** is a window, a doorway, a roof ornament or the moon, and its
room is measured from the rectangle around it. The **thinnest strip** is the setting of that name.

These are **proved** of every design, with Easy to cut and Moon on or off.

- **A block's paper is exactly its height plus its depth,** from the crease at its lower attachment
  to the one at its upper (`folds`).
- **Every block is supported.** It stands on the ground or on the block before it, and leans on the
  backdrop or on the block after it (`strip`). That says where it's joined, and not how stiff it is.
- **Nothing sticks out of the shut card.** Pressed flat along its creases, everything that pops up
  stays 3 mm inside the edge, roof ornaments included, and the card's two edges meet (`promises`).
  Blocks keep 8 mm from the sides (`sheet`, `card`).
- **The card has the buildings that were asked for.** Together, a building's boxes have the width,
  depth, height and position on its dials, and a twin's boxes are their reflection (`massing`). How
  many tiers or steps it has, and how they lean, is only tested.
- **A box is trimmed no more than it must be,** and loses height before depth (`volume`, `card`).
  All that's left of it is built, and nothing else is (`design`, `sheet`, `plan`). Easy to cut trims
  more, and then evens the boxes out. That it trims just 3 mm more is only tested.
- **The folds and slits are the ones that the blocks need.** Each strip is one unbroken run of flat
  panels, hinged at its creases (`folds`). Every crease has a fold line that points the same way,
  except across the foot of a doorway or an ornament, and there are no other fold lines. Two strips
  are slit apart just where they lie in different planes (`template`, `sheet`).
- **A cutout is omitted if it would leave a strip too thin.** On all four sides, it keeps the
  thinnest strip from every slit, crease and other cutout (`promises`). The one exception is that a
  doorway or an ornament stands on a crease, and the next crease below that may be nearer.
- **No cutout is omitted needlessly.** Each one that a building proposes is either cut or listed as
  omitted (`plan`). It's omitted only if it lacks that room, or would be too near the edge of the
  card, open or shut (`promises`). Which ones are proposed, such as how many arches, and what the
  notes say of them, is only tested.
- **The moon changes nothing else.** With it on and off, a card has the same blocks, slits and other
  cutouts (`moon_promises`). Its rectangle has the size and place that are given below (`moon`).
  With the switch on, it's cut unless a building's paper comes within the thinnest strip of that
  rectangle. The crescent's shape and the notes on it are only tested.
- **Nothing is cut or folded near the greeting.** Every crease, slit and cutout is at least 13 mm
  behind the line that it's written on, and its type is at most 10 mm (`promises`, `design`).

These are **proved** of every design that has Easy to cut on.

- **No block, fold or gap between cuts is under 6 mm** (`easy_promises`). No block is narrower,
  lower or shallower. No two slits are nearer, side by side or end to end, and no unbroken stretch
  of fold is shorter. Cutouts keep 6 mm from slits and from each other. Blocks and ornaments stay
  6 mm inside the shut card. A cutout may itself be smaller, or taper to a point.
- **Evening out moves no box's side, top or front by more than 3 mm,** and adds no box. It may drop
  a box that's under 6 mm high or deep, or at most 6 mm wide (`design`, `evening`). So a building
  with a shallow top tier can lose all of that tier's height. Just which edges move is only tested.
- **A building that evening out leaves more than 3 mm lower has a note that gives its height,** if
  any of it is left (`notes`). That no other building has one, and that the page shows it, are only
  tested.

This is **proved** of the list of earlier cities (`shelf`). A city that's kept or put back is listed
once, and the others stay as they were, with their numbers. Removing one takes out just that one.
When a city is kept, and that the list is stored, are only tested.

The proofs are about the sheet that the page works out, and stop at each cutout's rectangle. They
don't cover how it's drawn, printed or downloaded, and don't say that the code never panics. These
are **only tested**.

- That the lines which are printed and downloaded make the card. `tracing.tests` reads them back
  from the SVG, and a model that knows nothing of blocks (`paper_model.tests`) folds them. It checks
  that the card has the buildings' shape and shuts, that it's slit just where the paper parts, that
  no fold is scored twice, and that each cutout is in its place, has its room, and is cut free or
  left joined as it should be. That's done to the files of generated cities, and to the page's own
  printout and download of one city, on every size of card and both sides of the paper.
- That the boxes that are easy to cut are those of a plain model (`evening_model.tests`), and that
  each fold is drawn as one line of at least 6 mm.
- That with Easy to cut off, the downloads of the samples and 200 other cities are byte for byte
  what they were before it, and that switching it on and off gives back the same download.
- That with Moon off, the downloads and links of the samples and 100 other cities are what they were
  before it, and that switching it on adds one closed cut or nothing.
- That the preview, the template, the printout and the download agree about the moon, both when
  it's cut and when it's omitted.
- Which places are tinted, that none is with Easy to cut on, and that the tint isn't printed.
- That the printout is at its true size, fits A4 and Letter, and matches its key.
- That the preview draws each strip unbroken and with its holes, and wholly under the shut cover
  (`scene.tests` for generated cities and viewpoints, and `preview.tests` for the page).
- That paper hides just the part of the greeting that it covers, at any opening and viewpoint.
- How a building's tiers step back, that no block is under 3 mm, where cutouts are proposed, and
  that a twin's cutouts mirror its building's. Evened tiers don't crowd out each other's cutouts.
- That the notes say why, if a building asks for windows, arches or ornaments and gets none.
- That each cutout's shape stays within its rectangle.
- That the greeting's letters fit the sheet, for a few alphabets and emoji.
- That the field, the preview, the template, the printout and the list of earlier cities all give a
  greeting the direction of its first letter. Laying it out is left to the browser.
- That Surprise me, Start from and links never lose a city of your own, and which cities those are.
  `shelf_model.tests` has two tabs act at random, and checks the list after each step.
- That with the thinnest strip at 2 or 3 mm, nothing is omitted for a slit past its foot.
- That a swipe which scrolls changes nothing that's shown or saved, from any dial or slider
  (`touch.tests`, on an emulated phone). Stopping a page that's coasting was only tried by hand.
- That a link which the browser won't copy is shown whole, in one notice that fits the screen.
  Selecting it was only tried by hand.
- All else that the page draws and does: the side view, dragging, undo, saving and links.

These are **checked at run time**: the limits on the dials, the thinnest strip, the greeting's
length and the number of buildings, whenever a saved city or a link is read.

## Choices and limits

- The card opens to 90°. Buildings sit on a 3 mm grid, so no block is narrower, lower or shallower
  than that. A card holds 16 buildings, and each may have a mirror twin.
- The thinnest strip is 3 mm, and can be set from 2 to 6. It's about the paper around a cutout, and
  doesn't widen the ribbons between buildings. Those are what Easy to cut is for.
- The thinnest strip isn't kept below the crease that an arch or an ornament stands on. So the fold
  of a shallow step can be nearer to the arch above it, and the arch is still cut.
- Where buildings overlap, the one that's further forward supports the taller one behind it. A
  window, an arch or an ornament isn't proposed if another building covers its middle.
- A block may stand on one that's no wider than itself. The two then hold each other up, with no
  roof that reaches the backdrop beside them, so real paper may sag there. The preview shows it
  rigid, and nothing on the page warns of it.
- A building that touches its twin joins it. A joined arcade has the number of arches on its dial,
  and its two halves lean opposite ways.
- Trimming takes height before depth. It leaves the dials alone, so a building grows back when
  there's room.
- Scrolling never changes a city. A finger sets a dial or a slider only when it lifts from a tap, or
  once it has slid 16 px sideways (`slider`). One that lands to stop a coasting page isn't a tap.
- If the browser refuses **Copy link**, a notice under the toolbar gives the link, and a click on
  that selects all of it. The notice stays until it's closed or Copy link is pressed again.
- A sample comes on the 7 × 5 in card that it was laid out for.
- A greeting runs the way that its first letter does, or left to right if it has no letter. Digits,
  punctuation and emoji aren't letters. That's the limit for one that mixes alphabets: each word
  reads its own way, but the first letter decides their order, and which end a closing "!" is at.
- The greeting's width is an estimate, so rare, very wide letters can run off the sheet. The preview
  shows it when they do.
- In dark high contrast, the **Template** tab's sheet turns black, so its cuts, greeting and key can
  hardly be seen. The papers that aren't chosen are empty circles.
- A phone on its side has the wide layout, and so a tiny preview.

## Easy to cut

This switch is under **Paper and greeting**, and starts off. With it on:

1. Boxes and ornaments are trimmed to 3 mm less height plus depth, so they stay 6 mm inside the
   shut card.
2. The trimmed boxes are evened out, hidden ones too. There are three lists: their heights and 0,
   their depths and 0, and their sides' distances from the middle. Going up each list, a length
   that's 3 mm past the last that stayed moves onto it. A box with no width, height or depth left
   is dropped.
3. The thinnest strip is 6 mm. Your own setting and the dials are left alone.
4. Cutouts are laid out on the evened boxes, and an ornament goes on the highest roof that its
   building has left. A tier that's now inside another has none. Two tiers that share a wall share
   its rows of windows, and each row is as wide as the wall is there. Twins that only touch once
   they're evened out keep their own windows and arches.
5. A building that step 2 changed says so, even if it's hidden. If that lowered its highest roof by
   more than 3 mm, the note goes on to give the height that's left, without ornaments. One with no
   box left says only that it's too small. "Lowered by" and "Narrowed by" give what step 1 took from
   the boxes that are left.

The switch is part of the city, so it's saved, undone, sent in a link and kept. Surprise me and the
samples leave it as it is. Cities and links from before have it off.

With it off, the **Template** tab tints the paper that's under 6 mm wide, and offers to turn it on.
That's between two slits, side by side or end to end, and between two folds that are side by side.
Paper between cutouts isn't tinted, so a template with no tint can still have strips as thin as your
thinnest strip. The tint is never printed or downloaded.

## The moon

This switch is under **Paper and greeting**, and starts off. With it on, a crescent is cut out of
the backdrop, with its horns to the left. It just fills a box that's 16 mm wide and 20 high, 15 mm
below the sheet's top edge and 20 mm in from its right. It counts as one shape, and changes nothing
else on the card. The side view and the pictures of earlier cities don't show it.

- It needs the thinnest strip of bare backdrop all round its box. Otherwise it's omitted from the
  preview, the printout and the download, and the **Template** tab shows it pale, like any omitted
  shape. A note under the switch names the buildings in its way, and their own notes say so too.
- Its place is fixed, so it never moves to a clear part of the sky. The switch stays on meanwhile,
  and the moon comes back when there's room. On A6, Downtown and Castle leave it none.
- A building that only stands in front of it, or a spire that rises before it, just hides it.

The switch is part of the city, so it's saved, undone, sent in a link and kept. Surprise me and the
samples leave it as it is. Cities and links from before have it off.

## Earlier cities

- When **Surprise me** or anything under **Start from** replaces a city of your own, that's kept
  under **Start from**, whole, as "My earlier city". The same city is never listed twice.
- A city is your own unless it has no buildings, or they're just as a sample or Surprise me made
  them. Its greeting, paper, size, thinnest strip, Easy to cut and Moon don't count. The browser
  keeps a 64-bit fingerprint of each surprise. One that it has no record of is kept, and so is a
  link's city that's replaced while it's on the screen, since either may be yours.
- A city that's opened from a link replaces the saved one only when it's changed. The saved one is
  then kept, whether or not it's your own. So is the one that an earlier city replaces.
- Each entry has its greeting, and a picture of its skyline without the windows (`skyline`).
- An entry leaves the list only when you remove it, with the bin beside it. A notice then offers to
  put it back for ten seconds, and F8 goes to its button. The others keep their numbers, and no
  number is given out twice.
- Undo and Redo don't keep the city that they replace. So if you remove the entry of the city on the
  screen and then press Redo, only Undo has that city, and a reload loses it.
- If the browser's storage is too full to keep a city of your own, it isn't replaced, and the page
  says so. In a browser that stores nothing at all, the list lasts until the page is closed.

## Stet's parts

The page uses the starter's look, icons, tabs, menus, toasts, tooltips, shortcuts, extra/undo,
extra/zoomable and extra/data_table. It leaves out these:

- extra/gestures gives pans and pinches one motion at a time. Here one pointer holds a building,
  which snaps to the grid by its distance from where the drag began.
- extra/sortable, because support is settled by the buildings' shapes and not by their order.
- extra/panes, because the dials need one width, and go below the card on a phone.
- Toasts, for the link that the browser wouldn't copy. A toast has only plain text, so the link
  couldn't be selected by itself, and one without a button of its own can't be taken back.
- The dialog widget, because every change can be undone or put back, so nothing needs confirming.

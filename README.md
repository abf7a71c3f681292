# A City That Opens

Design a pop-up card of a city, and print the one sheet that it's cut and folded from.

1. Add towers, terraces, stairs and arches, or begin with **Start from** or **Surprise me**.
2. Turn the dials for height, depth, symmetry and the rest, or drag a building in the preview. The
   notes under the dials say what it stands on, and what had to be trimmed or omitted.
3. Open and shut the card with the slider. **Side view** shows why it lies flat.
4. **Print template** at 100% on A4 or Letter. Solid black lines are cuts, red dashes and dots fold
   outward, and blue dots fold inward. The **Template** tab has instructions, and an SVG file for a
   cutting machine.

The city is kept in your browser, and **Copy link** sends it to a friend. Ctrl+Z undoes a change.

It's written in Stet, whose pages are experimental. It has been tried only in Chromium, and its
templates have been folded only in software, as paper with no thickness.

    stet run --watch    # serves the page, and needs Node 22.15 or later
    stet prove
    stet test           # some of the tests need Chromium
    stet release        # writes site/dist, to be served at the top of a site

## How it works

Each building asks for a few boxes (`massing`), which are trimmed to the card (`volume`). The sheet
is sliced into strips wherever a box begins or ends (`sheet`), and the boxes on each strip settle
into a staircase of blocks (`strip`, `folds`). Windows, doorways and roof ornaments are proposed by
`facade`, and the sheet cuts or refuses each one. The preview (`scene`) and the template
(`template`, `pattern`) are both drawn from that one sheet. All of these are in site/src.

## The rules

These are **proved** of every sheet that the program can make. They're about its creases and the
bounding boxes of its cutouts, and don't say that the code never panics.

- **A block's paper is exactly its height plus its depth,** from the crease at its lower attachment
  to the one at its upper (`folds`).
- **Every block is supported.** It stands on the ground or on the block before it, and leans on the
  backdrop or on the block after it (`strip`).
- **Nothing sticks out of the shut card.** Pressed flat along its creases, everything that pops up
  stays 3 mm inside the edge, roof ornaments included, and the card's two edges meet (`promises`).
  Blocks keep 8 mm from the sides (`sheet`, `card`). A box that fits isn't trimmed, and one that
  doesn't loses no more height and depth than it must (`volume`).
- **A window is omitted if it would leave a strip too thin.** Every window that's cut has the chosen
  width of flat wall all round it, with no crease or other cutout there. The sheet accepts every
  window that has that room and is within the card's margins (`sheet`, `promises`).

These are **only tested**.

- That the dials give the right boxes, that each box reaches the right strips, and where windows are
  proposed.
- That the template's lines make the card. A model that knows nothing of blocks (`paper_model.tests`)
  folds the templates of generated cities. It checks that each shuts inside the card, that it's slit
  just where the paper parts, and that no slit, fold or cutout comes too near a cutout.
- That each cutout's shape stays within its bounding box.
- All that the page draws and does: the preview, the side view, the notes, the size and lines of the
  printout and the download, dragging, undo, saving and links.

## Choices that the brief left open

- The card opens to 90°. Buildings sit on a 3 mm grid, so no block is narrower, lower or shallower
  than that. A card holds 16 buildings, and each may have a mirror twin.
- The thinnest strip is 3 mm, and can be set from 2 to 6. It's about the paper around a cutout, and
  doesn't widen the gaps between buildings.
- Where buildings overlap, the one that's further forward supports the taller one behind it.
- Trimming takes height before depth. It leaves the dials alone, so a building grows back when
  there's room.
- A city that's opened from a link replaces the saved one only when it's changed, and Undo brings
  the saved one back until the page is closed or reloaded.

## Stet's parts

The page uses the starter's look, icons, tabs, menus, toasts, tooltips, shortcuts, extra/undo,
extra/zoomable and extra/data_table. It leaves out these:

- extra/gestures gives pans and pinches one motion at a time. Here one pointer holds a building,
  which snaps to the grid by its distance from where the drag began.
- extra/sortable, because support is settled by the buildings' shapes and not by their order.
- extra/panes, because the dials need one width, and go below the card on a phone.
- The dialog widget, because every change can be undone, so nothing needs confirming.

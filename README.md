# Paint on a Turntable

A fairground spin-painting booth, drawn in the browser by WebGPU. Paint that's dripped on a turning card deepens at its edge until it breaks out in rays. They bend, split, follow tracks that are still wet and cover those that have dried. What flies off the rim stains the splash guard.

    stet run    # serves it at http://127.0.0.1:8080

An attendant paints one card after another until you take the bottle. Then you can:

- **Drip** six colors, thick or thin, in drops or a stream, by pressing on the card.
- **Drive the turntable:** change its speed, reverse it, or shift the card off center.
- **Study the paint.** The steady view shows the card as if it were motionless. You can also slow the world, pause it, or fade the dry paint to see which tracks are wet. A table counts each color.
- **Start a new card,** white or black. That rinses the guard and starts the count again. The old card is laid on the counter.
- **Keep a card** in the album, and try it again another way.

The Keys button lists the shortcuts. P pauses, and goes back to the pace from before the pause, however it was paused. If your device asks for less motion, the page opens on a clean card with no attendant. In a high-contrast theme, the pots and the table's rows keep their paints' colors, and just the chosen pot has a ring.

## The bottle

Paint only lands where the bottle was while the world was running.

- While the bottle is yours and the world is paused, the panel says so, and how to go on. A press then pours nothing, and doesn't end the pause.
- After a pause, or a time with no GPU, a stream goes on from where the bottle then is. If nothing moved meanwhile, it leaves no gap.
- A drop that's in the air stays over its place on the card, if the steady view turns that during a pause.
- While the card has the focus, Shift with an arrow shifts it just as that arrow does on the pad. The bottle stays where it is, and goes on pouring.
- A second finger's tap works any control under Paint or Study, Reverse or Center, exactly once, and the paint pours on unless it pauses. A finger that slides off the control before it lifts does nothing.

## Your cards

- A card is yours once any paint that you poured has landed on it, even if the attendant began it. Any other is the attendant's.
- The counter holds eight cards, in four piles of two. An attendant's card never lies on top of one of yours. Otherwise the newer is on top.
- On a full counter, a new card takes the place of the attendant's oldest. If all eight are yours, a new one of yours takes the place of the oldest, and a new one of the attendant's isn't kept.
- The counter's cards last until the page is closed. While one of yours is on the turntable or the counter, the browser asks before the page is reloaded or left.

## The album

Three things must always hold. A kept card never changes, and leaves the album only when you remove it. Put back, it's speck for speck the card that you kept. A name stays with the card that you gave it to until you change it, and never turns up on another.

- **Keep,** or K, copies the turntable's card just as it is, whoever painted it: its paper and grain, its wet and dried paint, its counts, and the turntable's speed, direction and shift. Falling paint isn't part of it, and a card with no paint on it can't be kept.
- The album holds twelve cards, and an unreadable one counts until it's removed. It's stored in the browser, and all tabs share it. The page says that a card is kept only once it's stored, and until then the browser asks before leaving. If storing fails, the page says so and the album is as it was.
- **Album,** or A, lists the kept cards, newest first, and then the counter's, newest first. The world waits while it's open. A kept card can be seen large with its counts, named, compared with another, saved as a picture, put back, or removed after confirming. One from the counter can only be seen large and saved.
- **Put on the turntable** gives you a copy, which is still whoever's it was. The card that was there goes to the counter, the guard is rinsed, falling paint is gone, the attendant leaves and the world is paused. The counts, the turntable and its controls are as they were kept. Your color, thickness, spout and view don't change.
- A card is listed with the speed that was set. If the motor hadn't got there yet, the card comes back at the speed that it really had, and gets there just as the original did.
- A stored card that's damaged, or whose counts don't add up, is listed as unreadable, with its name if it has one, and can only be removed.
- **Save picture** downloads a PNG that's 1024 pixels square. The card fills it, upright and unfaded, and the corners are transparent. A named card's file is its name and ".png", with a hyphen for each of `/ \ : * ? " < > |`. A name that's over 200 bytes of UTF-8 is cut, in the file alone, to as many whole characters from its start as fit. If none fits, or the card has no name, it's spin-painting.png. You either get a file, or the page says that saving failed, as when the GPU is lost meanwhile.

### Names

- While a kept card is seen large, you can type its name. Enter or **Save name** stores it. Escape drops what you've typed and stays on the card, wherever the focus is. With nothing typed it goes back to the list.
- Spaces of any kind are dropped from both ends. What's left may have up to 40 characters, and is shown just as it was typed. Characters are counted as they're seen, so an emoji or a letter with its accents is one. A longer name is refused with a message, and an empty one takes the name away. Two cards may have the same name.
- The name is shown with the card's speed and date: in the list, seen large and side by side. It doesn't change the album's order.
- A name is stored in the browser, and all tabs show it. It's only shown once it's stored. If that fails, the page says so and the old name stays. A name that was refused or failed is left in the field, to try again. If a stored name can't be read, its card is shown without one, and can be named again.
- If two tabs name one card, the later save wins. Another tab's name doesn't replace what you're typing.
- The name belongs to the card in the album, and is removed with it. A newly kept card has none, even if it's a copy of a named one. The counter's cards can't be named.

## Known limits

- **A disc isn't perfectly round.** Stream thick red on the middle for 4 seconds at 36 rpm and thick blue for 2, and run at 60 rpm for 12. The blue's edge is then from about 92 to 102 cells out. On twenty sheets of paper, turning either way, its farthest part was 10% to 12% farther out than its nearest. The red's edge is left as uneven as its rays make it, and still has slight lobes.
- **Nor is a puddle.** After a stream of 10 or 40 seconds on a stopped card, its width, height and diagonals were within 4% of each other.
- **A very deep puddle has a flat top.** The picture shows no depth over 65,535 specks. Under a thick stream on a stopped card, that's a spot that the drawing rounds off for the first 40 seconds, and a fifth of the card's width after five minutes.
- **A puddle that was kept with ridges still has them in its paint,** since a kept card never changes. The drawing smooths most of them over, but its highlight may be squarish.
- **Mixed paint dries a little faster than one color.** Rounding dries up to one more speck of each color each time. In still air that's about 4 specks for one color, and 8 for all six.
- **The album is only as safe as the browser's storage.** The page asks the browser not to clear it when room is short, but it may refuse, and clearing the site's data removes the cards. Each takes from 0.3 to about 5 MB.
- **Keeping and opening take a moment.** For a card that's covered in all six colors, Keep took about 50 ms in each of two frames, and checking twelve such cards took 2.5 seconds when the album was first opened.

## The rules

The card is a grid of about 200,000 cells, and paint is counted in whole specks. The turntable pulls on all of a cell's wet paint, and a heap also slumps toward shallower cells. Together those make its *push* toward each of eight neighbors. However deep a heap is, it slumps no faster than it takes to level an even slope. A cell is *dry* if it has no wet paint, whether it's bare or has dried paint on it.

### Proved

**On the card.** These hold for any pouring, any pull and any order of cells. The claims are in [card.stet](site/src/rules/card.stet), and no other module can write a card's fields.

1. **Each color is counted exactly.** Every speck that has been poured is wet on the card, dry on the card or on the guard. The tally's wet and dry counts are the sums over all the cells, and no cell beyond the rim holds any paint. A pour there lands on the guard, and nothing comes back from the guard.
2. **Paint runs only to a neighboring cell or over the rim, and only when its push exceeds its own stiffness.** All that runs toward a cell of the card gets there, so it can only run onto the guard from a cell on the rim. Wet paint leaves a cell in no other way, unless it dries.
3. **It advances onto a dry cell only when its push exceeds the edge's grip as well.** A dry cell always has some grip, and a wet one has none, so wet ground is always easier. The air beyond the rim has none either.
4. **Dried paint never moves again.** No cell ever loses a dried speck.
5. **Paint doesn't run uphill by itself.** It runs to a cell that's at least as deep only if it's pulled that way. This doesn't limit how much runs downhill, so a steep heap can overshoot, leaving a neighbor deeper than it was itself.
6. **Thick paint stays thick.** Paint that's poured or runs onto a dry cell keeps its stiffness. On a wet one the two are averaged by their specks, to the nearest whole number. Drying never thins it.

**In a painting,** which works the card and keeps its picture. The claims are in [painting.stet](site/src/painting.stet), [surface.stet](site/src/surface.stet) and [gallery.stet](site/src/gallery.stet).

7. **Paint runs and dries by the pull and the breeze at its own cell,** wherever the spindle is. So rules 2, 3 and 5 hold for the turntable's own pull. A drop pours only its own color, at its own stiffness, and running and drying make no new paint.
8. **The picture has the card's paint, and dried paint never moves in it either.** It has each cell's wet and dried depths as the card has them, up to 65,535 specks each. Its dried color only changes when more paint dries in that cell, and a cell with no wet paint shows that color and nothing else. At full speed the page draws a quicker picture, for which all of this is proved but the depth and color of wet paint.
9. **The picture of a finished card never changes** while it's on the counter.
10. **A card becomes yours just when your paint lands on it,** and then stays so. Marking each drop with who poured it is only tested.
11. **An attendant's card never covers one of yours, or pushes one off the counter.** No pile has more than two. A card only leaves when the counter is full, and then it's the attendant's oldest. If all eight are yours, a new one of yours replaces your oldest, and a new one of the attendant's is left off. Otherwise a new card always gets a place.

**In the album.** The claims are in those files, [world.stet](site/src/world.stet) and [shelf.stet](site/src/shelf.stet).

12. **A card that's put back is the card that was kept,** if it comes back from storage unchanged, with a speed and a shift that a turntable can have. It has the same specks, stiffness and grain in every cell, and the same counts, picture, owner and paper. It's at the same step, and the turntable and its controls are as they were. The world is then paused, with no attendant and no falling paint, and your color, thickness and spout are unchanged.
13. **Rules 1 to 11 hold for a card that has been put back,** whatever was stored. Its cells and counts are checked each time that it's read, and it's refused unless they keep rules 1 and 8. An undamaged card always passes that check.
14. **A new card never takes the place of one that was found in the album,** and isn't stored if twelve were found. Finding them is only tested. A card only counts as stored once the browser says that it is. The page writes to its storage only to keep, name or remove a card.

**Of names and saved pictures.** The claims are in [card_name.stet](site/src/card_name.stet), shelf.stet, [album.stet](site/src/page/album.stet) and [portrait.stet](site/src/page/portrait.stet).

15. **A name is refused just when it has over 40 characters,** once the spaces at its ends are dropped. Otherwise it's exactly what's left, and an empty one means no name. Stet's unicode library finds the spaces and counts the characters.
16. **Naming a card never changes a card, or another card's name.** Each card is stored under a key, and its name is written to and read from a file that only that key has. Removing a card takes no other card's name, and a card that can't be removed keeps its own. A name that the browser failed to store never counts as saved. It's only tested that the file holds the name that you typed, and that a new card never gets a removed card's key.
17. **A picture's file has a name of 1 to 200 bytes, and then ".png".** Which characters it takes from the card's name is only tested.
18. **A Save picture that finishes has handed the browser a file, or shown a notice.** It's only tested that it finishes.

### Where the proofs stop

- They say when paint may move, and not that it does.
- They take these formulas as the code gives them: the push, the size of the grip, how much runs, the pull, the breeze, the order of the cells, how often a slow film takes its turn, and how colors blend and cover.
- Rules 8, 9 and 11 are about what's handed to the GPU, and not about the shaders that draw it.
- They don't cover the way from the controls and the bottle to the painting, from the tally to the table, or from the painting to the finished cards.
- They don't cover the album's pages. It's only tested that a button acts on the card that you see, that Remove waits for your yes, that a name is shown with its own card, and that the page shows a card or a name as saved only once it's stored. So each of the album's three promises is partly proved and partly tested.
- They don't cover a kept card's way through gzip and the browser's storage, a name's way through that storage, or the lock that has tabs store their cards in turn.
- They're about calls that return. A cell that got 16 million specks deep would stop the world, which is checked at run time. A test finds that a stream left on one spot for 15 seconds stays under 100,000.

### Only tested

- That paint does run when it may, and how much. A cell's run is compared with a plain model, in a sheet, at an edge and on the card's rim.
- The formulas above. A sheet runs the way that it's pulled, and as fast whichever way that is, once its push is three times its stiffness. A step visits each wet cell once.
- How paintings behave: a drop or a puddle stays round on a still card, a puddle there is deepest in the middle and has no ridges, thick paint spreads into a disc on a turning one, rays bend against the turn, a puddle splits into rays, thin paint outruns thick, a later drop follows a wet track, and a later ray covers a dried one. On a shifted card paint runs away from the spindle, and a drop on the spindle is all within 0.06 radii of it after a second at 60 rpm, on each of twenty sheets. Every wet cell dries, and faster the farther it is from the spindle.
- That the card gets all that leaves the bottle, where it was aimed, and feels the speed and the shift that were set. A stream lands all along the bottle's way while the world runs, and nowhere else. A pause in which nothing moves doesn't change the painting. At a steady speed, nor do the steady view, slow motion and the frame rate, once the paint is on the card. They do change where it lands, even for the attendant.
- The attendant, the controls, and that the table shows the tally. Each squeeze starts a stream of its own, and a drag follows only the pointer that began it. P goes back to the earlier pace. The card can be shifted by keys during a squeeze, and a second finger can work the controls. The panel only invites you to drip while the world is running.
- That each drop is marked with who poured it, that a card goes to the counter as its owner's, and that each pile is drawn in its own corner. The browser asks before a reload just when the viewer has a card.
- That a card which is put back goes on speck for speck as the original did, and that the speed and the shift of a real turntable are always accepted. The turntable settles at just what was set, at any frame rate.
- The album's pages: their order, pictures and counts, comparing, saving a PNG, and use on a phone and by keyboard. A card with no paint on it isn't kept. Cards outlast a reload, two tabs share them, a full or failing store keeps nothing, and a damaged card is listed as unreadable. The world waits while the album is open, and the browser asks before leaving until a card is stored. No test closes the whole browser.
- That Save picture gives a real file for the longest names, and even if you leave the card meanwhile. If the GPU is lost or the PNG can't be made, the page says so, and the next try works. That's in test/saving.py, which drives the built site in Chromium. A page can't tell whether the browser then writes the file, so a full disk is left to the browser to report.
- That a name is shown as it was typed and with its own card, outlasts a reload, reaches other tabs, and names the saved picture. It stays with its card while tabs name, keep and remove others. A copy has none, and nor has a card that takes a removed one's place, since each key has a random id. A failed store leaves the old name. Escape drops what's typed, the keyboard alone can name a card, and the longest names fit a phone.
- That the pots, the table's colors and the pad can be seen with forced colors, dark and light. That's in test/forced_colors.py, with Chromium's imitation of such a theme.
- That wet paint gets into the quicker picture within eight steps, and that a card which is slowed, paused or finished gets the exact one.
- What's drawn. Tests open the page with a GPU, and look for the card, the bowl, wet and dry paint, the bottle, falling paint, flying droplets, stains and finished cards. One sees that a dried ray stays put while the card is reversed. The slopes that a deep puddle's gloss is drawn from are tested to make a smooth dome, for up to 40 seconds of a thick stream. The gloss itself and the shadows have only been looked at.

The droplets and stains illustrate the guard's count, and aren't part of it. A speck is counted there as soon as it crosses the rim. It's then gathered into a bead, which flies when it's heavy or has had no more paint for half a second. Only the newest 3,000 stains are drawn.

The page has only been run on a software GPU, so its frame rate on a real one isn't known.

## The code

It's all in site/src. The scripts in test/ need Python 3 and Chromium.

| | |
|-|-|
| rules/ | The grid, the paint, the forces, and the card that keeps the rules |
| painting.stet | Steps every wet cell. It runs as Wasm, with sweep.stet for their order, surface.stet for the colors and rim.stet for what flies off |
| world.stet | Moves the turntable, the bottle, the spray, the gallery and the attendant |
| kept.stet, card_name.stet, shelf.stet | A kept card, its name, and where the browser stores them |
| routines.stet | The attendant's six paintings |
| drawing/ | The shaders, starting from scene.stet |
| app.stet, page/ | The frame loop, the controls and the album's pages |

The page uses Stet's look, icons, data table, dialog, toasts and shortcuts. It leaves out extra/zoomable, since a drag on the card has to pour paint and not pan, and a card has no finer detail than the album's large picture shows on a laptop. It leaves out extra/panes, since two cards are best compared at one size, and relative_time, since a kept card shows its date and time. Nor has it tooltips, since all the controls but the pots of color and the album's pictures have their words on them.

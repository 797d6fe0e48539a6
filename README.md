# Paint on a Turntable

This is a fairground spin-painting booth in a web page, with time to study what the paint does. You drip paint on a turning card. It deepens at its edge until it breaks out in rays, which bend, split, follow tracks that are still wet and cover those that have dried. What flies off the rim stains the splash guard, which is the bowl around the card.

You can change the speed, reverse the card or shift it off center while you pour. You can slow the paint down or pause it, and see every speck counted. You can also keep a wet card in an album, and try it again another way.

## Run it

You need Stet, and a browser that has WebGPU. Run this in the project's folder, and open http://127.0.0.1:8080.

    stet run

### A first painting

When the page opens, an attendant is usually painting already.

1. Press **New white card**. The attendant leaves, and you have a clean card.
2. Under Paint, choose the red pot, which is the first. Then choose **Thin** and **Stream**.
3. Under Turntable, drag the slider until it says **60 rpm**. It doesn't matter which way the card turns. Press **Center**, unless it's grayed out.
4. Point at the card, a quarter of the way from its middle to its rim. Hold the mouse button down there for two seconds, and keep the mouse still. The stream draws a red ring on the turning card.
5. Let go, and watch for five seconds. Dozens of thin, curved rays run from the ring toward the rim, and red spots appear on the guard. The middle of the card stays white.
6. Turn on **Steady view**. The card now looks still, and the guard whirls around it.

The table under the controls says that about nine million specks of red were poured, and how many of them are wet, dry and on the guard. Press **Keep** to put the card in the album, and **Keys** to see the shortcuts.

## The rules

Each rule is given once, as either proved or only tested. A proved rule holds for every input, within [the limits of the proofs](#where-the-proofs-stop), and a tested one holds in the cases that were tried. `stet prove` checks the first kind, and `stet test --scripts` the second.

### The paint

The card is a grid of about 200,000 *cells*, and paint is counted in whole *specks*. The turntable pulls on all of a cell's wet paint, and a heap also slumps toward shallower cells. Together those make its *push* toward each of its eight neighbors. A cell is *dry* if it has no wet paint, whether it's bare or has dried paint on it.

**These rules are proved,** for any pouring, any pull and any order of cells. The claims are in [card.stet](site/src/rules/card.stet) and [painting.stet](site/src/painting.stet).

1. **Each color is counted exactly.** Every speck that has been poured is wet on the card, dry on the card or on the guard, and running and drying make no new paint. The wet and dry counts are the sums over all the cells. No cell beyond the rim holds paint, so a pour there lands on the guard. Nothing comes back from the guard.
2. **Paint runs only to a neighboring cell or over the rim, and only when its push exceeds its own stiffness.** All that runs toward a cell of the card gets there, so paint only runs onto the guard from a cell on the rim. Wet paint leaves a cell in no other way, unless it dries.
3. **Paint advances onto a dry cell only when its push exceeds the edge's grip as well.** A dry cell always has some grip. A wet one has none, and nor has the air beyond the rim, so wet ground is always easier.
4. **Dried paint never moves again.** No cell ever loses a dried speck. Its dried color in the card's picture only changes when more paint dries there.
5. **Paint doesn't run uphill by itself.** It runs to a cell that's at least as deep only if it's pulled that way. This doesn't limit how much runs downhill, so a steep heap can leave a neighbor deeper than it was itself.
6. **Thick paint stays thick.** A drop pours only its own color, at its own stiffness. Paint that's poured or runs onto a dry cell keeps its stiffness. On a wet cell the two are averaged by their specks, to the nearest whole number. Drying never thins paint.
7. **Paint runs by the turntable's pull at its own cell, and dries by the breeze there,** wherever the spindle is.
8. **The card's picture has the card's paint.** It has each cell's wet and dried depths, up to 65,535 specks each, and a cell with no wet paint shows its dried color and nothing else. At full speed the page draws a quicker picture, for which all of this is proved but the depth and color of wet paint.

**These are only tested.** The proofs say when paint may move, but not that it does, or how much.

- One cell's paint runs just as a separate, plain model says, whether it's surrounded by wet paint, at the paint's edge or on the card's rim. Each step visits each wet cell once.
- A sheet of paint runs the way that it's pulled, and equally fast in any direction, once its push is three times its stiffness.
- However deep a heap is, it slumps no faster than it takes to level an even slope. On a still card, a drop or a puddle stays round, and a puddle is deepest in the middle and has no ridges.
- On a turning card, thick paint spreads into a disc, and thin paint outruns it. A puddle splits into rays, which bend against the turn. A later drop follows a wet track, and a later ray covers a dried one.
- On a shifted card, paint runs away from the spindle. A drop on the spindle is all within 0.06 card radii of it after a second at 60 rpm, on each of twenty sheets of paper.
- Every wet cell dries, and it dries faster the farther it is from the spindle.
- Wet paint gets into the quicker picture within eight steps, each of which is a sixtieth of a second. A card that's slowed, paused or finished gets the exact picture.
- The page draws the card, the bowl, wet and dry paint, the bottle, falling paint, flying droplets, stains and finished cards. A dried ray stays where it's seen while the card is reversed.
- The slopes that a puddle's gloss is drawn from make a smooth dome, for up to 40 seconds of a thick stream. The gloss itself and the shadows have only been looked at.

The droplets and stains illustrate the guard's count, and aren't part of it. A speck is counted there as soon as it crosses the rim. It's then gathered into a bead, which flies when it's heavy or has had no more paint for half a second. Only the newest 3,000 stains are drawn.

### The bottle and the controls

The *world* is all that moves: the turntable, the paint and the attendant. **These rules are only tested.**

- The attendant paints one card after another, until you take the bottle. If your device asks for less motion, the page opens on a clean card with no attendant.
- Pressing on the card pours one of six colors, thick or thin, in drops or a stream. The card gets all that leaves the bottle, where it was aimed. A stream lands all along the bottle's way while the world is running, and nowhere else. Each squeeze starts a stream of its own.
- The paint feels the speed and the shift that you set. The turntable settles at just those, at any frame rate.
- The steady view shows the card as if it were motionless, and fading the dry paint shows which tracks are wet. At a steady speed, the steady view, slow motion and the frame rate don't change what paint does once it's on the card. They do change where it lands, even for the attendant.
- P pauses, and then goes back to the pace from before the pause, however it was paused. While the bottle is yours and the world is paused, the panel says so, and how to go on, in place of inviting you to drip. A press then pours nothing, and doesn't end the pause.
- After a pause, or a time with no GPU, a stream goes on from where the bottle then is. If nothing moved meanwhile, it leaves no gap, and the painting is the same as if there had been no pause. If the steady view turns the card during a pause, a falling drop stays over its place on the card.
- While the card has the focus, Shift with an arrow shifts it just as that arrow does on the round pad under Turntable. The bottle stays where it is, and goes on pouring.
- A drag follows only the pointer that began it. A second finger's tap works Reverse, Center or any control under Paint or Study exactly once, and the paint pours on unless that pauses it. A finger that slides off the control before it lifts does nothing.
- The table shows each color's counts. A new card, white or black, rinses the guard and starts the counts again.
- In a high-contrast theme, the pots and the table's rows keep their paints' colors, just the chosen pot has a ring, and the pad can be seen. That's tested with Chromium's imitation of a dark and a light theme.

### The counter

When a painted card leaves the turntable, it's laid on the counter around the bowl. The counter holds eight cards, in four piles.

**These rules are proved.** The claims are in painting.stet and [gallery.stet](site/src/gallery.stet).

9. **A card becomes yours just when your paint lands on it,** even if the attendant began it, and then it stays yours. Any other card is the attendant's.
10. **The picture of a card on the counter never changes.**
11. **An attendant's card never covers one of yours, or pushes one off the counter.** Otherwise the newer card is on top, and no pile has more than two. A new card takes an empty place, or on a full counter that of the attendant's oldest. If all eight are yours, a new one of yours replaces your oldest, and a new one of the attendant's is left off. No card leaves in any other way.

**These are only tested.**

- Each drop is marked with who poured it, and a card goes to the counter as its owner's, with its own picture and paper. Each pile is drawn in its own corner.
- The counter's cards last until the page is closed. While one of yours is on the turntable or the counter, the browser asks before the page is reloaded or left. It doesn't ask about the attendant's.

### The album

**Keep,** or K, copies the turntable's card into the album, and **Album,** or A, opens it. The album holds twelve cards, and is stored in the browser. It makes three promises, which must always hold. Each is partly proved, by claims in [shelf.stet](site/src/shelf.stet), [world.stet](site/src/world.stet) and the files that they use.

12. **A kept card never changes, and leaves the album only when you remove it.**
    - It's proved that the page writes to its storage only to keep, name or remove a card, and that naming never changes a card. A new card never takes the place of one that was found in the album, and isn't stored if twelve were found. It only counts as stored once the browser says that it is.
    - The rest is only tested. All the cards are found, and they outlast a reload, though no test closes the whole browser. Tabs share the album, and store their cards in turn. A button acts on the card that you see, and Remove waits for your yes.
13. **Put back on the turntable, it's speck for speck the card that you kept.**
    - This is proved for a card that comes back from storage unchanged, with a speed and a shift that a turntable can have. It has the same specks, stiffness and paper grain in every cell, and the same counts, picture, owner and paper. It's at the same step, and the turntable and its controls have the speed, direction and shift that they had. The world is then paused, with no attendant and no falling paint, and your color, thickness and spout are unchanged.
    - It's also proved that rules 1 to 11 hold for a card that has been put back, whatever was stored. Its cells and counts are checked each time that it's read, and it's refused unless they keep rules 1 and 8. An undamaged card always passes that check.
    - The rest is only tested. A card comes unchanged through gzip and the browser's storage, and a real turntable's speed and shift are always accepted. The card then goes on just as the original did.
14. **A name stays with the card that you gave it to until you change it, and never turns up on another.**
    - Each card is stored under a key. It's proved that its name is written to and read from a file that only that key has, so naming or removing a card never touches another's name. A card that can't be removed keeps its name, and a name that the browser failed to store never counts as saved.
    - The rest is only tested. The file holds the name that you typed, and is removed with its card. The name is shown with its own card, after a reload too, and while other tabs name, keep and remove cards. A newly kept card has no name, even if it's a copy of a named one or takes a removed one's place, since each key has a random id.

**These rules are proved too,** in [card_name.stet](site/src/card_name.stet) and [portrait.stet](site/src/page/portrait.stet).

15. **A name is refused just when it has over 40 characters,** once spaces of any kind are dropped from both ends. Otherwise it's exactly what's left, and an empty one means no name. Stet's unicode library finds the spaces, and counts characters as they're seen, so an emoji or a letter with its accents is one.
16. **A saved picture's file has a name of 1 to 200 bytes, and then ".png".**
17. **A Save picture that finishes has handed the browser a file, or shown a notice.**

**The album's other rules are only tested.**

- **Keeping.** A card can be kept if it has paint on it, whoever painted it, and otherwise can't. Falling paint isn't part of a card. The page says that a card is kept only once it's stored, and until then the browser asks before leaving. If storing fails, the page says so and the album is as it was.
- **The list.** The album lists the kept cards and then the counter's, each newest first, and the world waits while it's open. A kept card can be seen large with its counts, named, compared with another, saved as a picture, put back or removed. One from the counter can only be seen large and saved. The album can be used on a phone, even with the longest names, and by the keyboard alone.
- **Damaged cards.** A stored card that's damaged, or whose counts don't add up, is listed as unreadable, with its name if it has one. It can only be removed, and until then it counts as one of the twelve.
- **Putting back.** Put on the turntable gives you a copy of the card. The card that was there goes to the counter, the guard is rinsed, and your view doesn't change. A card is listed with the speed that was set. If the motor hadn't got there yet, the card comes back at the speed that it really had, and gets there just as the original did.
- **Naming.** While a kept card is seen large, you can type its name, and Enter or Save name stores it. Escape drops what you've typed and stays on the card, wherever the focus is. With nothing typed, it goes back to the list. If a name is too long or can't be stored, the page says so, the old name stays, and the new one is left in the field.
- **Showing names.** A name is shown just as it was typed, in all tabs, and only once it's stored. It appears with the card's speed and date, whether that's listed, large or compared, and doesn't change the album's order. Two cards may have the same name. If two tabs name one card, the later save wins, but another tab's name doesn't replace what you're typing. If a stored name can't be read, its card is shown without one, and can be named again.
- **Saving a picture.** Save picture downloads a PNG that's 1024 pixels square. The card fills it, upright and unfaded, and the corners are transparent. You get the file even if you leave the card meanwhile. If the GPU is lost or the PNG can't be made, the page says that saving failed, and the next try works. A page can't tell whether the browser then writes the file, so a full disk is left to the browser to report.
- **The picture's file.** It has the card's name, with a hyphen for each of `/ \ : * ? " < > |`. A name that's over 200 bytes of UTF-8 is cut, in the file alone, to as many whole characters from its start as fit. If none fits, or the card has no name, the file is spin-painting.png.

### Where the proofs stop

- They take some formulas as the code gives them. Those are the push, the size of the grip, how much runs, the pull, the breeze, the order of the cells, how often a slow film takes its turn, and how colors blend and cover.
- The rules about pictures and piles are about what's handed to the GPU, and not about the shaders that draw it.
- They don't cover the way from the controls and the bottle to the card, from its counts to the table, or from the turntable to the counter. Nor do they cover what the album's pages show.
- They're about calls that return. A cell that got 16 million specks deep would stop the world, which is checked as the page runs. A test finds that a stream left on one spot for 16 seconds stays under 100,000.

## Known limits

**In the paint**

- A disc isn't perfectly round. Stream thick red on the middle for 4 seconds at 36 rpm and thick blue for 2, and then run at 60 rpm for 12. The blue's edge is then from about 92 to 102 cells out. On twenty sheets of paper, turning either way, its farthest part was 10% to 12% farther out than its nearest. The red's edge is as uneven as its rays make it, and has slight lobes.
- A puddle isn't perfectly round either. After a stream of 10 or 40 seconds on a stopped card, its width, height and diagonals were within 4% of each other.
- A very deep puddle looks flat on top, since the picture shows no depth over 65,535 specks. Under a thick stream on a stopped card, the drawing rounds that off for the first 40 seconds. After five minutes the flat part is a fifth of the card's width.
- An earlier version of this program let a deep puddle form a grid of ridges. If your album has such a card, its paint still has the ridges, since a kept card never changes. The drawing smooths most of them over, but the puddle's highlight may be squarish.
- Mixed paint dries a little faster than one color, since rounding dries up to one more speck of each color each time. In still air a cell dries about 4 specks at a time of one color, and 8 of all six.

**In the album**

- The album is only as safe as the browser's storage. The page asks the browser not to clear it when room is short, but the browser may refuse, and clearing the site's data removes the cards. Each takes from 0.3 to about 5 MB.
- Keeping and opening take a moment. For a card that's covered in all six colors, Keep took about 50 ms in each of two frames. Checking twelve such cards took 2.5 seconds when the album was first opened.
- Each Put on the turntable lays the painted card that was there on the counter. So nine in a row can push off a painting that wasn't kept.
- In headless Chromium, Escape after two Tabs from the Name field leaves the card, though it should stay there wherever the focus is.
- While a slow store is saving a name, more typing can be lost.
- The browser changes some file names further. For instance, a card named ".hidden" is saved as hidden.png.

**On the screen**

- In a window that's 320 pixels wide, with a desktop's scroll bar, the panel scrolls sideways.
- The page has only been run on a software GPU, so its frame rate on a real one isn't known.

## The code

The program is in site/src, and most tests lie beside the file that they test.

| Where | What it does |
|-|-|
| rules/ | It has the grid, the paint, the forces, and the card that keeps the rules. No other module can write a card's fields. |
| painting.stet | It steps every wet cell, and runs as Wasm. sweep.stet gives their order, surface.stet their colors, and rim.stet what flies off. |
| picture.stet | It lays out a card's picture for the GPU. |
| world.stet | It moves the turntable, the bottle, the spray, the counter's cards and the attendant, whose six paintings are in routines.stet. |
| kept.stet, card_name.stet, shelf.stet | These have a kept card, its name, and where the browser stores them. |
| drawing/ | It has the shaders, starting from scene.stet. |
| app.stet, page/ | These have the frame loop, the controls and the album's pages. |
| world/, helpers/ | The first has most of the world's tests, and the second has what the page's tests share. |

The two scripts in test/ drive the built site in Chromium, to try real downloads and high-contrast themes. They need Python 3.

The page uses Stet's look, icons, data table, dialog, toasts and shortcuts. It leaves out extra/zoomable, since a drag on the card has to pour paint and not pan, and a card has no finer detail than the album's large picture shows on a laptop. It leaves out extra/panes, since two cards are best compared at one size, and relative_time, since a kept card shows its date and time. Nor has it tooltips, since all the controls but the pots of color and the album's pictures have their words on them.

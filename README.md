# Paint on a Turntable

A fairground spin-painting booth, drawn in the browser by WebGPU. Paint that's dripped on a turning card deepens at its edge until it breaks out in rays. They bend, split, follow tracks that are still wet and cover those that have dried. What flies off the rim stains the splash guard.

    stet run    # serves it at http://127.0.0.1:8080

An attendant paints one card after another until you take the bottle. Then you can:

- **Drip** six colors, thick or thin, in drops or a stream, by pressing on the card.
- **Drive the turntable:** change its speed, reverse it, or shift the card off center.
- **Study the paint.** The steady view shows the card as if it were motionless. You can also slow the world, pause it, or fade the dry paint to see which tracks are wet. A table counts each color.
- **Start a new card,** white or black. That rinses the guard and starts the count again. The last eight cards lie on the counter until the page is closed.

The Keys button lists the shortcuts. If your device asks for less motion, the page opens on a clean card with no attendant.

## The rules

The card is a grid of about 200,000 cells, and paint is counted in whole specks. The turntable pulls on all of a cell's wet paint, and a heap also slumps toward shallower cells. Together those make its *push* toward each of eight neighbors. A cell is *dry* if it has no wet paint, whether it's bare or has dried paint on it.

A film is *creeping* if its push is less than about four times its stiffness. Its pull is turned by chance, by up to 24 degrees either way, or its tracks would all follow the grid's eight directions. **The rules below judge a creeping film by that turned pull,** so it may take a step that the turntable's own pull would not have allowed, or miss one. All other paint is judged by the turntable's own.

### Proved

These hold for any pouring, any pull and any order of cells. The claims are in [card.stet](site/src/rules/card.stet), and no other module can write a card's fields.

1. **Each color is counted exactly.** Every speck that has been poured is wet on the card, dry on the card or on the guard. The tally's wet and dry counts are the sums over all the cells.
2. **Paint runs only to a neighboring cell, and only when its push exceeds its own stiffness.**
3. **It advances onto a dry cell only when its push exceeds the edge's grip as well.** A dry cell always has some grip, and a wet one has none, so wet ground is always easier.
4. **Dried paint never moves again.** No cell ever loses a dried speck.
5. **Paint doesn't heap itself up.** It runs to a cell that's at least as deep only if it's pulled that way.

The proofs are about calls that return. A cell that got 16 million specks deep would stop the world, and a test finds that a stream left on one spot for 15 seconds stays under 100,000.

### Only tested

- That paint does run when it may, and the formulas for the push, the grip and the turntable's pull.
- How paintings behave: a drop stays round on a still card, rays bend against the turn, a puddle splits into rays, thin paint outruns thick, a later drop follows a wet track, and paint dries faster farther out.
- The bottle, the attendant, the controls, and that the table shows the tally.
- The picture. Tests open the page with a GPU, and look for the card, the bowl, wet and dry paint, the bottle, falling paint, flying droplets, stains and finished cards. The gloss and the shadows have only been looked at.

The droplets and stains illustrate the guard's count, and aren't part of it. A speck is counted there as soon as it crosses the rim, and only the newest 3,000 stains are drawn.

The page has only been run on a software GPU, so its frame rate on a real one isn't known. A broad sheet of thick paint spreads into a faint octagon, which is the grid showing through.

## The code

It's all in site/src.

| | |
|-|-|
| rules/ | The grid, the paint, the forces, and the card that keeps the rules |
| painting.stet | Steps every wet cell. It runs as Wasm, with surface.stet for the colors and rim.stet for what flies off |
| world.stet | Moves the turntable, the bottle, the spray, the gallery and the attendant |
| routines.stet | The attendant's six paintings |
| drawing/ | The shaders, starting from scene.stet |
| app.stet, page/ | The frame loop and the controls |

The page uses Stet's look, icons, data table, dialog and shortcuts. It leaves out extra/zoomable, since a drag on the card has to pour paint and not pan, and tooltips, since all the controls but the pots of color have their words on them.

# The City and Its Reflection

A game for the browser. You keep the six drawbridges of Solena, a canal city, and of Anelos, which hangs upside down beneath it. Raising a bridge for the boats in one city lowers its reflection for the carts in the other.

It's written in Stet, and drawn in HTML and SVG. Stet's pages are experimental, and this one has only been tried in Chromium.

    stet run --watch    # serves it locally, and needs Node 22.15 or later
    stet test           # some of the tests need Chromium
    stet prove

## How to play

- **Tap a bridge** in either city to swing both. A pair that's in use lets nobody new on, and swings once it's clear. A second tap takes the first back. The keys are Q W E and A S D.
- **Tap a boat in still water,** or its pool, to drop it into the other city. The keys are 1 2 3 above, and Z X C below.
- **Tap a cart, or any other boat,** to see its route and where it's bound. P pauses.

There are four shifts, and each has the same traffic every time. A shift ends when everyone is home, or at the closing bell, and the result compares the two cities' waiting. Getting everyone home wins a star. The other two go by the city that waited longer. The browser keeps your best result in each shift.

Where the brief was silent:

- A city's waiting is all the time that its carts and boats stand still, including any that are queued out of sight. A detour isn't waiting. A dropped boat leaves its waiting with the city where it stood.
- A bridge that has been asked to swing isn't available to anyone who isn't already on it.
- A cart with no open route takes the one with the fewest shut bridges, and queues at the first.
- A boat can't be dropped while any of it is under a bridge.
- A queue pulls over for those whose way is open. In a jam, travelers may be drawn overlapping.

## The rules that it keeps

These are proved. A proof says nothing about a call that panics or never ends.

| Rule | Claims, in site/src/rules |
|-|-|
| Of each pair of bridges, at most one is open to boats. It lets boats in just when its reflection lets carts on. | pair.stet |
| Neither bridge of a pair moves while either is in use. A pair that has been asked to swing does move whenever it's empty. | town.stet |
| A cart is only ever on a bridge that lies flat, and a boat under one that's fully raised. So the two never meet. | town.stet |
| Every route is planned for the bridges as they are now, in the traveler's own city. If any way to the destination is open, the route is open too, and no open way is shorter. A traveler only moves along its route. | route.stet, town.stet |
| A boat that changes cities keeps its cargo, its destination and its place on the map. | town.stet |
| Everyone who has set out is either on the way or counted as home. | town.stet |
| Each time that a city's waiting is recorded, it grows by the number of its own travelers who are standing. | ledger.stet |
| More waiting never earns more stars. | game.stet |

These are only tested:

- The search for a route ends, and finds one between any two places for the same kind of traffic.
- "In use" covers whoever is drawn touching a bridge, and still water covers the tiles that it should.
- Nobody stops on a bridge, and any jam can be cleared.
- Waiting is recorded once a tick, and becomes the right seconds, stars and best results.
- Three stars can be won in every shift, at a move every second and a half. That's by the automatic keeper that plays behind the menu. No person has tried the targets.
- What the page draws and says, and what its taps and keys do.

## The code

- site/src/rules is the game, in whole numbers, with no vars or views. Start at town.stet.
- site/src/picture has the drawings. Each is drawn once for each city, and the lower city is flipped and recolored.
- site/src/play.stet has the page's state and its clock, and the files beside it have the views. The styles are in site/style.css and site/styles.

It uses Stet's look, icons, dialog, shortcuts and data table. It leaves out three parts that might have fitted:

- Toasts would cover the levers in mid-game, so hints go in a line of their own.
- Tooltips need a pointer that rests, and the travelers move.
- Zoomable zooms at a double tap, which here takes back a swing, and both cities have to stay in view.

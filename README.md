# The City and Its Reflection

A game for the browser. You keep the six drawbridges of Solena, a canal city, and of Anelos, which hangs upside down beneath it. Raising a bridge for the boats in one city lowers its reflection for the carts in the other.

It's written in Stet, and drawn in HTML and SVG. Stet's pages are experimental, and this one has only been tried in Chromium.

    stet run --watch    # serves it locally, and needs Node 22.15 or later
    stet test           # some of the tests need Chromium
    stet prove

## How to play

- **Tap a bridge** in either city to swing both. A pair that's in use lets nobody new on, and swings once it's clear. A second tap takes the first back. The keys are Q W E and A S D.
- **Tap a boat in still water,** or its pool, to drop it into the other city. The keys are 1 2 3 above, and Z X C below.
- **U takes back the latest drop,** once, for 3 s of play. The boat returns to the city that it was dropped from, at the spot that it has reached, unless it's at a bridge or home. Nothing is refunded: its waiting stays with the city where it stood, and a rush order keeps just what it has left.
- **Tap a cart, or any other boat,** to see its route and where it's bound. N and B follow the next traveler and the one before, and F drops the followed boat. R follows the fresh rush order that has the least left.
- **P pauses.** You can follow travelers in a pause, but can't make a move.

There are four shifts, and each has the same traffic every time. A shift ends when everyone is home, or at the closing bell, and the result compares the two cities' waiting. Getting everyone home wins a star. The other two go by the city that waited longer. A star that can no longer be won is struck out on the desk. The browser keeps your best result in each shift.

### The Long Watch

A watch has a number from 1 to 9999, which settles its traffic. Ordinary carts and boats come for five minutes, 30, 40, 50, 60 and then 70 a minute in the two cities together, and the bell is 45 s later. Everything else works as in a shift.

- **A rush order** sets out every 10 s, from 0:10 to 5:00, in Solena and Anelos by turns. It's announced 5 s before, in words and by a mark on the board. Each has a bridge on its way, and none has right of way.
- **It stays fresh** through 3 s of waiting in all, even out of sight, and spoils at any more. Moving, dropping and taking back leave that time as it is. A spoiled order goes on as an ordinary traveler.
- **The watch ends** at the third spoiled order, when twelve are waiting at once in one city, when everyone is home, or at the bell. If several happen together, the first of those is the reason.
- **The score** is the orders that got home fresh, including any in the last moment. The browser keeps one best watch: the higher score, and then the less waiting in the slower city. A full tie, a score of 0 or a watch that's abandoned changes nothing.

### The finer rules

One question is open for the owner:

- **Should a boat that's at a bridge be taken back?** The ticket asks for any spot, but that bridge lies flat in the other city, and may have carts on it. A boat is only ever under a raised bridge, and that rule is kept. So from when a bridge lets the boat in until it has crossed the tile beyond, which takes 1.8 s, U changes nothing and the button is disabled. The 3 s run on, and U works again if the boat is clear in time. A boat that was waiting at a shut bridge usually goes under its reflection as soon as it's dropped, so this is common.

The owner has settled these:

- Exactly 3 s after a drop is still in time to take it back. A pause stops the 3 s, and starting a game forgets the drop. Tapping bridges, following others and a drop that's refused don't use up the chance. A take-back isn't a drop, so it can't be taken back. U does nothing in a pause, or behind the menu.
- A boat can't be dropped from when a bridge lets it in until it has crossed the tile beyond. So one that sails through the round pool can be dropped for only 0.6 of its 1.8 seconds there. Its white ring shows when.
- A traveler with a shut bridge on its own way doesn't pass a queue for another bridge. It waits behind that queue, and is counted on the badge of its own bridge, which may be far off.
- A detour isn't waiting, so a city isn't charged for a cart that's sent the long way round.
- Neither a shift nor a watch outlasts a reload. Only records are kept. A browser that crashes may lose one that was set in the last minute, and one whose storage is full says that it couldn't save.

Where the brief and the ticket were silent:

- A city's waiting is all the time that its carts and boats stand still, including any that are queued out of sight. The total is rounded down to a second, and the comparison and the stars go by that. A dropped boat leaves its waiting with the city where it stood.
- Dropping a boat back by hand is a new drop, which can be taken back in its turn. Nothing can be taken back once a game has ended.
- A bridge that has been asked to swing isn't available to anyone who isn't already on it.
- A cart with no open route takes the one with the fewest shut bridges, and queues at the first.
- A queue pulls over for those whose way is open. Two who wait on one spot lie side by side. A third, such as a boat that's dropped there, may hide one of them, which N and B still reach.
- Where travelers are close together, a tap goes to the nearest.
- In a watch, each city gets half of the ordinary travelers, and about three in five are carts. Half of the rush orders are carts.
- An order that's fresh and still on the way when a watch ends counts as neither home nor spoiled. If two spoil in the last moment, both count.
- What an order has left is shown rounded down to a tenth of a second. An order or a mark that's out of sight is shown at the board's edge, and R follows that order too.
- Two watches with the same score are compared by whole seconds of waiting.
- A watch's number may have spaces round it or zeros before it. Until a reload, the menu offers the number that was last played.
- A shift's first star is lost only at the bell.
- On a phone, the page's title is hidden during play, to make room for the desk. No button shows its key there.

## The rules that it keeps

These are proved, in site/src/rules. The page can change a game only by `Game.tick`, `Game.tap`, `Game.drop_boat` and `Game.take_back`, and the rules about play are proved of all four, in shifts and watches alike. A proof says nothing about a call that panics or never ends.

| Rule | Claims | Where the proof stops |
|-|-|-|
| Of each pair of bridges, at most one is open to boats. It lets boats in just when its reflection lets carts on. | pair.stet | |
| Neither bridge of a pair moves while either is in use. Only a tap asks a pair to swing, and it then moves at each tick that finds it empty. | town.stet, game.stet | That "in use" covers whoever is drawn touching a bridge is only tested. |
| A cart is only ever on a bridge that lies flat, and a boat under one that's fully raised. So the two never meet. | town.stet | The same. |
| Every route is planned for the bridges as they are now, in the traveler's own city. If any way to the destination is open, the route is open too, and no open way is shorter. | route.stet, map.stet, town.stet | That the search ends and finds a route is only tested, from every street or water tile and with every set of shut bridges. |
| A tick keeps each traveler in its city. It goes on across its tile, and at the far edge it may take one step of its route. A tap on a bridge moves nobody. | town.stet, game.stet | |
| At its turn in a tick, a traveler stands only before a shut bridge, or else clear of the bridges and behind someone who's going the same way in its city. | queueing.stet, town.stet | That's proved of one turn, and not of the whole tick. How close the other has to be is only tested. So is that queues clear, and no proof says that anyone gets home. |
| A boat can be dropped just when it's in still water and clear of the bridges. It keeps its cargo, its destination, its tile and how far across that it is. Nobody else changes. | traveler.stet, town.stet, game.stet | Which tiles are still water, and that the pools are drawn there, is only tested. |
| A drop can be taken back just when it's the latest, it hasn't been taken back, at most 3 s of play have passed, and its boat is on the way and clear of the bridges. The boat returns to the city that it was dropped from, with its cargo, its destination, its tile and how far across that it is. Nobody else changes, and nor does any bridge or either city's waiting. A take-back that's refused changes nothing. | traveler.stet, town.stet, game.stet | That a pause stops the 3 s, that U does nothing there or behind the menu, the button, the splash and the following are only tested. |
| A pool picks one of its own boats that has stood longest, if it has any that can drop. | town.stet | That each control asks the right pool is only tested. |
| Travelers set out in the timetable's order, from their origins, as soon as they're due and no sooner. | game.stet | What's in a timetable, and that it's in order of time, are only tested. |
| Everyone who has set out is either on the way or counted as home. A traveler is counted just when it reaches the edge of its destination's tile. | town.stet, game.stet | |
| Each tick charges a city once for each of its own travelers who's waiting. Those are just the ones who don't move between that tick and the next. | town.stet, ledger.stet, game.stet | That they're the ones who are drawn still is only tested, as are the chart, the badges and "Most at once". |
| A shift ends just when everyone is home, or at the bell. Its result has each city's own waiting, which is greater only for a city that really waited longer, and the number who aren't home. The stars follow the shift's targets, and more waiting never earns more. | game.stet | The words that compare the cities are only tested. Two cities that waited the same whole seconds are a tie. |
| A rush order starts with 3 s. It loses a tick just when it's waiting, and spoils if it has none left to lose. Its time never goes back up, and a tap, a drop or a take-back leaves it as it is. | orders.stet, game.stet | The announcement, and what's shown beside an order, are only tested. |
| An order is counted as fresh just when it gets home unspoiled. Once it's counted as fresh or as spoiled, that never changes. | orders.stet, game.stet | Adding those up, for the score and the spoiled, is only tested. |
| A watch ends just when three orders have spoiled, twelve are waiting in one city, everyone is home, or the bell rings. The first of those that holds is the reason. | game.stet, ledger.stet | The words for each reason are only tested. |
| The most urgent order is the fresh one on the way with the least left, and the earliest in a tie. | game.stet | That R and its button follow it is only tested. |
| In mid-shift, the second or third star is out of reach just when a city has waited past its target. | game.stet | That it then looks lost is only tested. |
| The best watch is replaced just by a score above 0 that's higher, or equal with less waiting in the slower city. | best.stet | That the page passes each finished watch and no abandoned one, and saves and shows the record, is only tested. |
| A result changes only its own shift's record, and only if it's a better win. A shift's stars are the most that have been won in it. | best.stet | That the page passes the right shift, and saves and shows its record, is only tested, by winning each shift. |

The compiler also checks that every tap and drop goes through `play.tap`, `play.tap_traveler` or the automatic keeper, that every take-back goes through `play.take_back` (app.stet), and that `tick_shift` makes none of these (play.stet). That only the player's controls call those three functions, and that the keeper plays only behind the menu, is only tested.

These are only tested, too:

- Nobody stops on a bridge, and any jam can be cleared. Travelers go one behind another, and don't wait for oncoming traffic or for the other city's.
- Three stars can be won in every shift, at a move every second and a half. That's by the automatic keeper that plays behind the menu. No person has tried the targets.
- The watch is fair. Over watches 1 to 5, a keeper in keeper.tests that makes a move every second and a half, and sees only those who have set out, averages 20 or more (27.6 today). Tapping all six bridges on a beat of 2 to 15 s averages under 10 (at best 5.8 today), whichever second of the first beat it starts on. No person has tried a watch.
- A watch's traffic is as described above, and each shift's is what it was before there were watches.
- What the page draws and says, and what its taps and keys do. The keeper's moves in each shift, and in one whole watch, are made by the keys, with no time taken to pick a boat, and it has to end as the rules alone say.

Two rules are checked as the game runs, and would panic: that an errand joins two different places for the same kind of traffic, and that a route was found.

## The code

- site/src/rules is the game, in whole numbers, with no vars or views. Start at town.stet. The watch's traffic is in watch.stet, and its rush orders are in orders.stet.
- site/src/picture has the drawings. Each is drawn once for each city, and the lower city is flipped and recolored.
- site/src/play.stet has the page's state and its clock, and the files beside it have the views. The styles are in site/style.css and site/styles.

It uses Stet's look, icons, dialog, shortcuts and data table. It leaves out three parts that might have fitted:

- Toasts would cover the levers in mid-game, so hints and announcements go in lines of their own.
- Tooltips need a pointer that rests, and the travelers move.
- Zoomable zooms at a double tap, which here takes back a swing, and both cities have to stay in view.

# The City and Its Reflection

A game for the browser. You keep the six drawbridges of Solena, a canal city, and of Anelos, which hangs upside down beneath it. Raising a bridge for the boats in one city lowers its reflection for the carts in the other.

It's written in Stet, and drawn in HTML and SVG. Stet's pages are experimental, and this one has only been tried in Chromium.

    stet run --watch    # serves it locally, and needs Node 22.15 or later
    stet test           # some of the tests need Chromium
    stet prove

## How to play

- **Tap a bridge** in either city to swing both. A pair that's in use lets nobody new on, and swings once it's clear. A second tap takes the first back. The keys are Q W E and A S D.
- **Tap a boat in still water,** or its pool, to drop it into the other city. The keys are 1 2 3 above, and Z X C below.
- **U takes back the latest drop,** once, for 3 s of play. The boat returns to the city that it was dropped from, at the spot that it has reached, unless it's at a bridge or home. Nothing is refunded: its waiting stays with the city where it stood, and a rush order keeps just what it has left.
- **Tap a cart, or any other boat,** to see its route and where it's bound. N and B follow the next traveler and the one before, and F drops the followed boat. R follows the fresh rush order that has the least left.
- **P pauses.** You can follow travelers in a pause, but can't make a move.

There are four shifts, and each has the same traffic every time. A shift ends when everyone is home, or at the closing bell, and the result compares the two cities' waiting. Getting everyone home wins a star. The other two go by the city that waited longer. A star that can no longer be won is struck out on the desk. The browser keeps your best result in each shift.

### The Long Watch

A watch has a number from 1 to 9999, which settles its traffic. Ordinary carts and boats come for five minutes, 30, 40, 50, 60 and then 70 a minute in the two cities together, and the bell is 45 s later. Everything else works as in a shift.

- **A rush order** sets out every 10 s, from 0:10 to 5:00, in Solena and Anelos by turns. It's announced 5 s before, in words and by a mark on the board. Each has a bridge on its way, and none has right of way.
- **It stays fresh** through 3 s of waiting in all, even out of sight, and spoils at any more. Moving, dropping and taking back leave that time as it is. A spoiled order goes on as an ordinary traveler.
- **The watch ends** at the third spoiled order, when twelve are waiting at once in one city, when everyone is home, or at the bell. If several happen together, the first of those is the reason.
- **The score** is the orders that got home fresh, including any in the last moment. The browser keeps one best watch: the higher score, and then the less waiting in the slower city. A full tie, a score of 0 or a watch that's abandoned changes nothing.

### The finer rules

The owner has settled these:

- Exactly 3 s after a drop is still in time to take it back. A pause stops the 3 s, and starting a game forgets the drop. Tapping bridges, following others and a drop that's refused don't use up the chance. A take-back isn't a drop, so it can't be taken back. U does nothing in a pause, or behind the menu.
- A boat that's at a bridge isn't taken back, since that bridge lies flat in the other city, and may have carts on it. So from when a bridge lets the boat in until it has crossed the tile beyond, which takes 1.8 s for each bridge, U changes nothing and the button is disabled. The 3 s run on, and U works again if the boat is clear in time. A boat that was waiting at a shut bridge usually goes under its reflection as soon as it's dropped, so this is common.
- A boat can't be dropped from when a bridge lets it in until it has crossed the tile beyond. So one that sails through the round pool can be dropped for only 0.6 of its 1.8 seconds there. Its white ring shows when.
- A traveler with a shut bridge on its own way doesn't pass a queue for another bridge. It waits behind that queue, and is counted on the badge of its own bridge, which may be far off.
- A detour isn't waiting, so a city isn't charged for a cart that's sent the long way round.
- Neither a shift nor a watch outlasts a reload. Only records are kept. A browser that crashes may lose one that was set in the last minute, and one whose storage is full says that it couldn't save.
- The keys go by letter, and not by place. So they lie elsewhere on some keyboards, and a layout without Latin letters can't work the bridges by key.
- A pause loses the keyboard's focus, so whoever plays by Tab and Enter has to find their lever again.
- In a short window, such as 1366 by 650, the foot of the desk takes a scroll. So can a watch's caption on a phone.

Where the brief and the ticket were silent:

- A city's waiting is all the time that its carts and boats stand still, including any that are queued out of sight. The total is rounded down to a second, and the comparison and the stars go by that. A dropped boat leaves its waiting with the city where it stood.
- Dropping a boat back by hand is a new drop, which can be taken back in its turn. Nothing can be taken back once a game has ended.
- A bridge that has been asked to swing isn't available to anyone who isn't already on it.
- A cart with no open route takes the one with the fewest shut bridges, and queues at the first.
- A queue pulls over for those whose way is open. Two who wait on one spot lie side by side. A third, such as a boat that's dropped there, may hide one of them, which N and B still reach.
- Whoever would close a circle of waiting goes on instead. So two carts that have to turn round into each other's places swap them.
- Where travelers are close together, a tap goes to the nearest. A tap inside a boat's white ring is for a traveler, and never swings a bridge.
- While a dropped boat turns over, which takes under half a second, it shows no ring and taps pass through it.
- A tap on the board or the levers acts once, on what was under it when it was pressed. A mouse drops a boat or takes it back at the press, since the chance may be gone by the release. Every other move is made at the release, and not by a mouse that has been dragged off, a finger that has slid away or scrolled the page, or a right click.
- So a finger drops nothing if the boat has lost its ring by the time that it lifts. Until then it may be a scroll, and a boat only ever drops through still water.
- Two fingers on the board or the levers are two taps, so a pinch to zoom has to start somewhere else. The browser hides a finger that comes down while another is already scrolling the page.
- In a watch, each city gets half of the ordinary travelers, and about three in five are carts. Half of the rush orders are carts.
- An order that's fresh and still on the way when a watch ends counts as neither home nor spoiled. If two spoil in the last moment, both count.
- What an order has left is shown rounded down to a tenth of a second. An order or a mark that's out of sight is shown at the board's edge, and R follows that order too.
- Two watches with the same score are compared by whole seconds of waiting.
- A watch's number may have spaces round it or zeros before it. Until a reload, the menu offers the number that was last played.
- A shift's first star is lost only at the bell.
- On a phone, the page's title is hidden during play, to make room for the desk. No button shows its key there.

## The rules that it keeps

The rules in this table are proved, in site/src/rules, of shifts and watches alike. A game moves in ticks, twenty to the second, and changes only by a tick, a tap on a bridge, a drop or a take-back. The proofs share three gaps:

- **They stop at the page.** What it draws, says and saves is only tested. So are its clock, its pause, and that each control makes the right move.
- **They don't say that anyone gets home.** That queues clear is only tested.
- **They say nothing about a call that panics or never ends.**

| Rule | Claims | Where else the proof stops |
|-|-|-|
| Of each pair of bridges, at most one is open to boats. It lets boats in just when its reflection lets carts on. | pair.stet | |
| Neither bridge of a pair moves while either is in use. Only a tap asks a pair to swing, and it then moves whenever it's empty. A cart is only ever on a flat bridge, and a boat under a fully raised one, so the two never meet. | town.stet, game.stet | That "in use" covers everyone who's touching a bridge is only tested. |
| A route goes by the bridges as they are now, in the traveler's own city. If any way is open, it's the shortest open way. | route.stet, map.stet, town.stet | It's the shortest from the tile ahead, which a traveler always enters before it turns round. That a route is always found is only tested. |
| A traveler follows its route a tile at a time. Only a drop or a take-back changes its city, and a tap on a bridge moves nobody. | town.stet, game.stet | |
| A traveler stops only before a shut bridge, or else clear of the bridges and just behind someone in its city. Before an open bridge, that can be anyone from there to the next shut one. With an open route, it stops only for someone who's moving. | queueing.stet, town.stet | That's proved of each traveler's move, and not of a whole tick, so a queue can take a tick for each traveler to start up. How many fill the room beyond a bridge is only tested. |
| No tick leaves travelers queued for each other in a circle, however long. | queueing.stet, town.stet | That only those in a circle leave their queue early is only tested. |
| A boat can be dropped just when it's in still water and clear of the bridges. It keeps its cargo, its destination and its spot. Nobody else changes. | traveler.stet, town.stet, game.stet | Which tiles are still water is only tested. |
| Only the latest drop can be taken back, and only once. That works just when at most 3 s have passed, and the boat is neither home nor at a bridge. A refusal changes nothing. | traveler.stet, town.stet, game.stet | It's the page that refuses in a pause, behind the menu and after a game has ended. The last of those has no test. |
| A take-back returns the boat to the city that it was dropped from, with its cargo, its destination and its spot. No other traveler or bridge changes, and nor does either city's waiting. | town.stet, game.stet | |
| Of the boats that can drop from a pool, the pool picks the one that has stood longest since it last moved or changed cities. | town.stet | |
| Travelers set out from their origins in the timetable's order, as soon as they're due and no sooner. | game.stet | What's in a timetable, and that it's in order of time, are only tested. |
| Everyone who has set out is either on the way or home. A traveler is home just when it reaches its destination. | town.stet, game.stet | |
| A city is charged for all the time that its own travelers stand still, and for no other. | town.stet, ledger.stet, game.stet | The chart, the badges and "Most at once" are only tested. |
| A shift ends just when everyone is home, or at the bell. Its result gives each city's waiting, and how many aren't home. A city's figure is the greater only if it really waited longer. | game.stet | Waiting is compared in whole seconds, here and for stars and records. |
| The stars follow the shift's targets, and more waiting never earns more. In mid-shift, the second or third is out of reach just when a city has waited past its target. | game.stet | |
| A rush order starts with 3 s. It loses time just while it's waiting, and spoils if it waits with none left. Its time never goes back up, and a tap, a drop or a take-back leaves it as it is. | orders.stet, game.stet | When it's announced is only tested. |
| An order scores just when it gets home unspoiled. Once it has scored or spoiled, that never changes. | orders.stet, game.stet | Adding up the score is only tested. |
| A watch ends just when three orders have spoiled, twelve are waiting in one city, everyone is home, or the bell rings. The first of those that holds is the reason. | game.stet, ledger.stet | Counting the spoiled orders is only tested. |
| The most urgent order is the fresh one on the way with the least left, and the earliest in a tie. | game.stet | Looking up what each has left is only tested. |
| The best watch is replaced just by a higher score, or by an equal one with less waiting in the slower city. A score of 0 never counts. | best.stet | That every finished watch is entered, and no abandoned one, is only tested. |
| A result changes only its own shift's record, and only if it's a better win. A shift's stars are the most that have been won in it. | best.stet | That each result is entered under the right shift is only tested. |

The compiler also checks that a shift's or a watch's clock makes no move for you (play.stet). Every move goes through one of the page's three functions for them, or is a tap or a drop by the automatic keeper (app.stet). That only your controls call those functions, and that the keeper plays only behind the menu, is only tested.

These are only tested, too:

- Nobody stops on a bridge, and any jam can be cleared. Travelers go one behind another, and don't wait for oncoming traffic or for the other city's. Once the traffic has settled, every queue leads up to a shut bridge.
- Three stars can be won in every shift, at a move every second and a half. That's by the automatic keeper that plays behind the menu. No person has tried the targets.
- The watch is fair. Over watches 1 to 5, a keeper in keeper.tests that makes a move every second and a half, and sees only those who have set out, averages 20 or more (27.6 today). Tapping all six bridges on a beat of 2 to 15 s averages under 10 (at best 5.8 today), whichever second of the first beat it starts on. No person has tried a watch.
- A watch's traffic is as described above, and each shift's is what it was before there were watches.
- A tap acts once on what it pressed, by a mouse or by up to three fingers at once, and none inside a white ring swings a bridge. Touch has only been emulated. That taps pass through a boat that's turning over has no test.
- What the page draws and says, and what its taps and keys do. The keeper's moves in each shift, and in one whole watch, are made by the keys, with no time taken to pick a boat, and it has to end as the rules alone say.

Two rules are checked as the game runs, and would panic: that an errand joins two different places for the same kind of traffic, and that a route was found.

## The code

- site/src/rules is the game, in whole numbers, with no vars or views. Start at town.stet. The watch's traffic is in watch.stet, and its rush orders are in orders.stet.
- site/src/picture has the drawings. Each is drawn once for each city, and the lower city is flipped and recolored.
- site/src/play.stet has the page's state and its clock, taps.stet follows each finger and the mouse, and the files beside them have the views. The styles are in site/style.css and site/styles.

It uses Stet's look, icons, dialog, shortcuts and data table. It leaves out three parts that might have fitted:

- Toasts would cover the levers in mid-game, so hints and announcements go in lines of their own.
- Tooltips need a pointer that rests, and the travelers move.
- Zoomable zooms at a double tap, which here takes back a swing, and both cities have to stay in view.

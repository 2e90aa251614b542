# The City and Its Reflection

This is a game for the browser, about sharing a few bridges fairly. You keep the six drawbridges of Solena, a canal city, and of Anelos, which hangs upside down beneath it. Raising a bridge for the boats in one city lowers its reflection for the carts in the other. The aim is to get everyone home, and to keep neither city waiting.

## Starting it

The game is written in Stet, and drawn in HTML and SVG. Run this with Node 22.15 or later, and open the address that it prints.

    stet run --watch

Stet's pages are experimental, and this one has only been tried in Chromium.

## Playing it

- **Tap a bridge** in either city, or its lever on the desk, to swing the pair. The keys are Q W E and A S D.
- **Tap a boat that has a white ring,** or its pool of still water, to drop it into the other city. The keys are 1 2 3 above, and Z X C below.
- **Press U** within 3 s to take back the latest drop.
- **Tap a cart, or any other boat,** to follow it and see its route. N and B follow the next traveler and the one before, and F drops the followed boat.
- **Press P** to pause. You can follow travelers in a pause, but you can't make a move.

There are four shifts, and each has the same traffic every time. Getting everyone home before the closing bell wins a star, and two more go by the city that waited longer.

The Long Watch is a harder game, in which you score by getting rush orders home before they spoil. There, R follows the fresh order that has the least time left.

### An example

1. Choose **Start First Light**, and press **A** straight away. Eel's lever says "Changing", and then "Anelos's boats". Eel Bridge is now down in Solena, and up in Anelos.
2. Wait about seven seconds, until a boat of tulips has stopped in Solena's west pool. The caption says "A boat is waiting in still water. Tap it to drop it into the other city."
3. Press **1**. The boat drops, and the caption says "A boat of tulips in Anelos, bound for the windmill." It sails under Eel Bridge and stops at Mill Bridge, whose lever says "1 below".
4. Press **Q**. Mill's lever changes to "Anelos's boats", and the tulips sail on to the windmill.

## The finer rules and limits

### Bridges and traffic

- A pair that has been asked to swing lets nobody new on, and swings once it's clear. A second tap calls the swing off.
- A cart takes the shortest open route. If there's none, it takes the one with the fewest shut bridges, and queues at the first.
- A queue pulls over for those whose way is open. Anyone else waits behind it, and is counted on the badge of their own shut bridge, which may be far off.
- Whoever would close a circle of waiting goes on instead, so two carts that have to turn round into each other's places swap them.
- Two who wait on one spot lie side by side. A third may hide one of them, whom N and B still reach.

### Dropping and taking back

- A boat can't change cities while it's at a bridge, since that bridge lies flat in the other city. That lasts 1.8 s, from when the bridge lets it in until it has crossed the tile beyond. So a boat that sails through the round pool has its ring for only 0.6 s, and one that's dropped from the head of a queue usually goes straight under the bridge, where it can't be taken back.
- A take-back needs no still water. It returns the boat to the city that it came from, at the spot that it has reached, unless it's home.
- Exactly 3 s after a drop is still in time. The 3 s stop in a pause, but run on while the boat is at a bridge. Swinging bridges, following others and a drop that's refused all leave the chance.
- A drop can be taken back once, and a take-back can't itself be taken back. Dropping the boat back by hand is a new drop.
- Nothing can be taken back in a pause, behind the menu or after a game has ended, and a new game forgets the drop.

### Waiting and stars

- A city's waiting is all the time that its carts and boats stand still, even out of sight. A detour isn't waiting. A boat that changes cities leaves its waiting with the city where it stood.
- Each total is rounded down to a second, and the comparison, the stars and the records all go by that.
- A shift ends when everyone is home, or at the bell. A star that can no longer be won is struck out on the desk, though the first is lost only at the bell.

### The Long Watch

- A watch's number, from 1 to 9999, settles its traffic. It may be typed with spaces round it or zeros before it. Until a reload, the menu offers the number that was last played.
- Ordinary travelers come for five minutes, at 30, 40, 50, 60 and then 70 a minute, and the bell rings 45 s later. Each city gets half of them, and three in five are carts.
- A rush order sets out every 10 s from 0:10 to 5:00, in Solena and Anelos by turns. It's announced 5 s before, in words and by a mark on the board. Half of the orders are carts, each has a bridge on its way, and none has right of way.
- An order stays fresh through 3 s of waiting in all, and any more spoils it, after which it's an ordinary traveler. Moving and changing cities leave its time as it is. That time is shown rounded down to a tenth of a second, and an order or a mark that's out of sight is shown at the board's edge.
- A watch ends at the third spoiled order, when twelve are waiting at once in one city, when everyone is home, or at the bell. If several happen together, the first of those is the reason.
- The score is the number of orders that got home fresh. All that get home or spoil in the last moment count, and those still on the way don't.

### Records

- The browser keeps your best win in each shift, and one best watch. A watch is better if it has a higher score, or the same score with less waiting in the slower city. A full tie, a score of 0 or an abandoned watch changes nothing.
- A game doesn't outlast a reload. A browser that crashes may lose a record that was set in the last minute, and one whose storage is full says that it couldn't save.

### Taps, keys and screens

- A tap acts once, on what was under it when it was pressed. Where travelers are close together it goes to the nearest, and inside a white ring it never swings a bridge. While a dropped boat turns over, which takes under half a second, it has no ring and taps pass through it.
- A press on a traveler follows it at once, even by the right button. A mouse also drops a boat or takes it back at the press, since the chance may be gone by the release. Every other move waits for the release, so a finger is too late if the ring or the 3 s have gone by the time that it lifts.
- A right click makes no move. Nor does a finger that slides away or scrolls the page, or a mouse that's dragged off a bridge or its lever.
- Two fingers on the board or the levers are two taps, so a pinch to zoom has to start elsewhere. The browser hides a finger that comes down while another is scrolling.
- The keys go by letter and not by place, so a layout without Latin letters can't work the bridges. A pause loses the keyboard's focus, so whoever plays by Tab and Enter has to find their lever again.
- On a phone, the title is hidden during play, and no button shows its key. A watch's caption may take a scroll there, and so may the foot of the desk in a short window, such as 1366 by 650.

## What is proved

`stet prove` proves these rules, of shifts and watches alike, in site/src/rules. A game moves in ticks, twenty to the second. The proofs stop at the page, they don't say that anyone gets home, and they say nothing of a call that panics or never ends.

- **Bridges.** At most one of a pair is open to boats, and it lets boats in just when its reflection lets carts on. A pair swings only when it's asked to, and then moves just while neither bridge is in use. A cart is only ever on a flat bridge, and a boat under a fully raised one. That "in use" covers everyone who's drawn touching a bridge is only tested.
- **Routes.** A traveler follows its route a tile at a time, by the bridges of its own city as they are now. If any way is open, the route is the shortest open way from the tile ahead. That a route is always found is only tested, and checked as the game runs.
- **Queues.** A traveler stops only before a shut bridge, or else clear of the bridges and just behind someone in its city. Before an open bridge, that can be anyone up to the next shut one. With an open route, it stops only for someone who's moving. All that is proved of each traveler's own move, so a queue can take some ticks to start up. No tick leaves a circle of waiting. That only those in a circle leave their queue early, and how many fit beyond a bridge, are only tested.
- **Drops.** A boat can be dropped just when it's in still water and clear of the bridges, and a pool picks the one that has stood longest. The latest drop can be taken back once, just when at most 3 s have passed and the boat is neither home nor at a bridge. Either move changes that boat's city, and leaves its cargo, its destination, its spot, everyone else, the bridges and the waiting as they were. A refusal changes nothing, and nothing else changes anyone's city. Which tiles are still water is only tested.
- **Journeys.** Travelers set out from their origins in the timetable's order, as soon as they're due and no sooner. Each is then on the way until it reaches its destination, and home from then on. What's in a timetable, and that it's in order of time, are only tested. That each journey joins two different places of its own kind is checked as the game runs.
- **Results.** A city is charged for all the time that its own travelers stand still, and for no other. A game ends just as described above, and its result gives each city's waiting and how many aren't home. The stars follow the shift's targets, more waiting never earns more, and in mid-shift the second or third is out of reach just when a city has waited past its target.
- **Rush orders.** An order starts with 3 s, loses time just while it's waiting, and spoils if it waits with none left. It scores just when it gets home unspoiled, and once it has scored or spoiled, that never changes. The most urgent is the fresh one on the way with the least left, and the earliest in a tie. Announcing orders, looking up what each has left, and counting those that scored or spoiled are only tested.
- **Records.** A record is replaced just by a better result, as described above, and a shift's stars are the most that have been won in it. That the page enters each finished game, under the right shift or watch, is only tested.

The compiler also checks that the clock makes no move for you, and that every move goes through one of three functions in play.stet or is the automatic keeper's. That only your controls call those, and that the keeper plays only behind the menu, is only tested.

## What is only tested

`stet test` runs the tests, some of which need Chromium. They cover these too.

- Any jam can be cleared, and once the traffic has settled, every queue leads up to a shut bridge. Travelers go one behind another, and never stop on a bridge or wait for oncoming traffic.
- The page draws, says and saves what it should, and its clock, its pause, its taps and its keys work as described, in the example too. All four shifts and one whole watch are played by the keys, and have to end as the rules alone say. Touch is only emulated, and that taps pass through a boat that's turning over has no test.
- The automatic keeper wins three stars in every shift, at a move every second and a half.
- Over watches 1 to 5, a keeper at that pace averages a score of 20 or more, and swinging all six bridges on a beat of 2 to 15 s averages under 10. No person has tried a watch, or the shifts' targets.

## The code

- The game itself is in site/src/rules, in whole numbers, with no vars or views. Start at town.stet and game.stet. Nothing runs in the files whose names end in `_spec` or `_proof`.
- The drawings are in site/src/picture. Each is drawn once for each city, and the lower city is flipped and recolored.
- The page's state and its clock are in site/src/play.stet, which obeys each `Request` that a key or a tap makes. Beside it, hits.stet decides what a press hit, taps.stet follows it to its release, and the other files have the views. The styles are in site/style.css and site/styles.
- The page's tests share helpers.tests, and moments.tests names the times that they wait for.

The page uses Stet's look, icons, dialog, shortcuts and data table. It leaves out toasts, which would cover the levers in mid-game, and tooltips, which need a pointer that rests while the travelers move. It also leaves out zoomable, since a double tap here calls off a swing, and both cities have to stay in view.

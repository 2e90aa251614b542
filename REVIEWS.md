# Reviews

The bugs below have since been fixed, and the owner's questions settled. README.md says what holds today.

## 2027-01-08, of d22430d

One bug was found. Times are from the start of the game, and no moves are made but those given.

### Bug: two carts can wait for each other in mid-street, and never reach their bridges

- **Input.** In Lantern Feast, press A at 7.5 s, S at 10 s, W at 17.5 s, W at 20 s and A at 20.5 s. Watch the street below Solena's market.
- **Right answer.** The timber that's bound for the east quay turns round and queues at Crown, and the lemons that are bound for the orchards turn round and queue at Mill. README.md says that a cart with no open route "takes the one with the fewest shut bridges, and queues at the first", and that travelers "don't wait for oncoming traffic".
- **What it did.** By 21 s the two stand side by side, facing opposite ways, five and six tiles from their bridges. Neither is behind a queue. They're still there at the bell, 144 s later.
- **A second input,** where the cart is kept from an open bridge. In Lantern Feast, press D at 2.5 s, W at 3 s, S at 9 s, E at 9.5 s, A at 10 s, S at 12.5 s and A at 13 s. The same two carts stop by 14 s. The timber's drawn route is empty up to Crown, which is open to carts, and it should drive on to Salt, 12 tiles away. It stands until the bell, and Solena is charged for time in which it should be driving.

Both were seen in Chromium, and run on to the bell by the rules alone. It's rare: 21 of 10,800 games of random taps had such a pair, in shifts and in watches.

### For the owner to decide

1. **A boat that was waiting can hardly ever be taken back when you'd first try.** This is README.md's open question, and the ticket asks for any spot. Over the automatic keeper's four shifts, each possible drop was tried with U 1 s later. That was refused for 723 of 741 drops of a waiting boat, and for 22% of all drops. It can also last longer than the 1.8 s that README.md gives. In Spring Tide, press Z at 40 s: the boat goes under Eel and then Mill, and the button works only at the instant of the drop and from 41.85 s to 42.4 s. The page doesn't say why it's disabled.
2. **A tap on a waiting boat's bow swings the bridge.** In Spring Tide at 40 s, click the bow of the boat that waits at Crown in Solena's round pool, at (533, 287) in the picture. Crown swings, and nothing drops. About a quarter of that hull does this, though it's inside the white ring. The middle of a boat is safe.
3. **At 390 by 800, a watch's caption is cut off.** It starts 781 px down or lower and is 41 px tall, so reading where a followed traveler is bound can take a scroll. It was the same before Take back.

### What else was tried, with nothing wrong

- All four shifts and six watches on the page, by random swings, drops and take-backs. Every quarter of a second, its totals, its travelers and the Take back button agreed with the rules, and no pair was open to boats in both cities.
- The 10,800 random games above, a third of them with drops and take-backs. None panicked, and nobody stopped on a bridge.
- The timetables of all 9,999 watches, for their counts and the times of their orders.
- Odd watch numbers, Caps Lock, double clicks, full storage, the keys after a result, and small and large fingers on the middle of each waiting traveler on a phone.
- Frequent random drops often put three boats on one spot. README.md allows for that, and it isn't listed above, since N and B go through everyone.

## 2027-01-08, a second review, of aff37d9

Three bugs were found, and each loses a mouse click without a sign. All were seen in Chromium at 1280 by 800, on the built site. The button is held for 0.1 s, as in an ordinary click, and the mouse stays still. The code hasn't changed since the review above, so its bug is still open.

### Bug 1: a click on a pool drops nothing if the boat sails under the pointer

- **Input.** In Market Day, click the middle of Solena's west pool, pressing at 9.15 s and letting go at 9.25 s. The boat of lemons is crossing it, and has its white ring from 8.6 s to past 10.3 s.
- **Right answer.** The lemons drop into Anelos. README.md says "Tap a boat in still water, or its pool, to drop it", and the same click does that at 9.1 s or at 9.25 s.
- **What it did.** Nothing dropped, and the lemons stayed in Solena. The click is also lost at 9.2 s, and at 9.75 s, as the boat leaves the pointer. That's 3 of the 34 moments tried while it could be dropped.
- **A second input.** At 9.5 s, click just ahead of its bow, at (316, 407) in the picture. The lemons sail out of the pool, still in Solena. A finger there does drop them.

### Bug 2: a click on a lever's "Changing" is lost if the swing ends during it

- **Input.** In First Light, press E at the start. At 0.7 s, press the mouse on the word "Changing" on Glass's lever, and let go at 0.8 s.
- **Right answer.** Glass swings back, and the lever ends at "Anelos's boats". README.md says "A second tap takes the first back". The same click does that at 0.65 s or at 0.8 s, or on the word "Glass", and so does a finger.
- **What it did.** Glass stayed raised in Solena, and the lever ended at "Solena's boats". On the real clock, with the button held for 0.15 s, five clicks of five were lost.

### Bug 3: a click on a bridge just after a drop can follow some other boat

- **Input.** In Spring Tide, rest the mouse on the middle of Solena's Crown Bridge. At 40 s press 2, and press the mouse 60 to 90 ms later, while the dropped tulips are turning over.
- **Right answer.** The tulips drop and are followed, and Crown swings, as it does for a click after 30 ms or 110 ms.
- **What it did.** The tulips dropped, but Crown didn't swing, and the page followed the boat of lemons that waits on the bridge's harbor side. It takes a key and a click almost together, so it's the rarest of the three.

### For the owner to decide

1. **Two thumbs at once swing nothing.** At 390 by 800, touch Mill and then Glass, with the two touches overlapping by 20 ms. Neither swings, on the board or on the levers. One after the other, both do. Plain buttons act like that too, but this is a game of quick taps. Touch was emulated.
2. **The keys go by letter, and not by place.** With a Russian layout, the key in E's place does nothing. With a French one, 1 needs Shift. Shift with W does nothing, either.
3. **A pause loses the keyboard's place.** Give a lever the focus, and press P twice. Nothing has the focus afterward, so whoever plays by Tab and Enter has to find the lever again while the clock runs.
4. **In a laptop's short window, Take back is below the fold.** In a watch at 1366 by 650, the row that has Rush, Drop and Take back ends 702 px down. It fits at 1280 by 720, and the keys work in both.

### What else was tried, with nothing wrong

- All four shifts and four watches on the page, by random keys. Each of 10,240 drawn routes was as good as a separate search found from the tile ahead, by the bridges as the page gave them. The captions matched the travelers, the badges matched the levers, N reached everyone in sight, and 83 drops by F kept their cargo, destination and spot.
- U and its button just after a watch had ended, within 3 s of a drop. README.md says that this has no test. Both changed nothing.
- A shift and a watch that were finished together in two tabs, and both records showed in each. Storage that's blocked, where the page plays on and says that it couldn't save. Leaving in mid-shift, and coming back by Back.
- Sixteen window sizes from 320 by 568 to 3440 by 1300, none of which scrolled sideways, and a tap on a boat on a phone that's scrolled.
- An hour of play behind the menu, on a fast clock, with the heap under 4 MB and the count of elements steady. With 75 travelers in sight in a neglected Lantern Feast, a frame's script took 3 ms, and a tap's 9 ms.

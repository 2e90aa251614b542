# Reviews

## 2027-01-08, of d22430d

One bug was found. Times are from the start of the game, and no moves are made but those given.

### Bug: two carts can wait for each other in mid-street, and never reach their bridges

- **Input.** In Lantern Feast, press A at 7.5 s, S at 10 s, W at 17.5 s, W at 20 s and A at 20.5 s. Watch the street below Solena's market.
- **Right answer.** The timber that's bound for the east quay turns round and queues at Crown, and the lemons that are bound for the orchards turn round and queue at Mill. README.md says that a cart with no open route "takes the one with the fewest shut bridges, and queues at the first", and that travelers "don't wait for oncoming traffic".
- **What it did.** By 21 s the two stand side by side, facing opposite ways, five and six tiles from their bridges. Neither is behind a queue. They're still there at the bell, 144 s later.
- **A second input,** where the cart is kept from an open bridge. In Lantern Feast, press D at 2.5 s, W at 3 s, S at 9 s, E at 9.5 s, A at 10 s, S at 12.5 s and A at 13 s. The same two carts stop by 14 s. The timber's drawn route is empty up to Crown, which is open to carts, and it should drive on to Salt, 12 tiles away. It stands until the bell, and Solena is charged for time in which it should be driving.

Both were seen in Chromium, and run on to the bell by the rules alone. It's rare: 21 of 10,800 games of random taps had such a pair, in shifts and in watches.

### For the owner to decide

1. **A boat that was waiting can hardly ever be taken back when you'd first try.** This is README.md's open question, and the ticket asks for any spot. Over the automatic keeper's four shifts, each possible drop was tried with U 1 s later. That was refused for 723 of 741 drops of a waiting boat, and for 22% of all drops. It can also last longer than the 1.8 s that README.md gives. In Spring Tide, press Z at 40 s: the boat goes under Eel and then Mill, and the button works only at the instant of the drop and from 41.85 s to 42.4 s. The page doesn't say why it's disabled.
2. **A tap on a waiting boat's bow swings the bridge.** In Spring Tide at 40 s, click the bow of the boat that waits at Crown in Solena's round pool, at (533, 287) in the picture. Crown swings, and nothing drops. About a quarter of that hull does this, though it's inside the white ring. The middle of a boat is safe.
3. **At 390 by 800, a watch's caption is cut off.** It starts 781 px down or lower and is 41 px tall, so reading where a followed traveler is bound can take a scroll. It was the same before Take back.

### What else was tried, with nothing wrong

- All four shifts and six watches on the page, by random swings, drops and take-backs. Every quarter of a second, its totals, its travelers and the Take back button agreed with the rules, and no pair was open to boats in both cities.
- The 10,800 random games above, a third of them with drops and take-backs. None panicked, and nobody stopped on a bridge.
- The timetables of all 9,999 watches, for their counts and the times of their orders.
- Odd watch numbers, Caps Lock, double clicks, full storage, the keys after a result, and small and large fingers on the middle of each waiting traveler on a phone.
- Frequent random drops often put three boats on one spot. README.md allows for that, and it isn't listed above, since N and B go through everyone.

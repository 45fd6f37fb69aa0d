# Reviews

## 2027-01-08, at 98c3af6

No bug was found. Six things are listed below for the owner to decide.

### What was tried

On the built site in Chromium, with mouse, keys and touch:

- All 371 answers, and all 365 walk-ins' special orders. Each got the right verdict, and "Next
  customer" led through the whole queue to the congratulations.
- "Same on the other leg": double clicks, stops at 250 and 251 across, repeated stops on the middle,
  a 40 s pause, a route from a link, and Undo. Doubling 1,000 stops, changing a pause and skipping
  to the result each took under a second. The two new remarks are as the ticket gives them.
- Going back to a page after another tab had changed its route, full storage, damaged links, odd
  customer numbers, dragging a stop out of the figure, and the keys with various controls in focus.

Outside the browser, 1,200 random, shaky or mirrored routes were sewn for each of the 371 customers.
None panicked, put an acquisition outside the last figure, or hid a thing where its letter points.

### For the owner to decide

1. **Undo goes back only 1,000 steps, so it can fail to bring back one's own route.** With `0.100.3`
   saved for exercise 1, open `?exercise=clerk&route=69.8.0_162.32.6` and unpick. Move stop 1 by
   Shift and an arrow 1,001 times, and then Undo until it's disabled. The saved route is now
   `77.8.0_162.32.6`, and `0.100.3` is gone. README.md's settled rule says that Undo works until the
   page is turned or reloaded. Few players would make that many changes, though a held key repeats.
2. **On a phone that's held sideways, a swipe to scroll changes the route.** At 844 by 390 the
   figure can fill the screen, but for 14 pixels at each side. A swipe up it didn't scroll, and added
   and saved a stop. The treadle and Undo were both off the screen. Only 390 wide has been promised.
3. **A stop that's over 250 to the right disables "Same on the other leg",** as `251.0.0` does. The
   ticket's reasons for disabling it don't include this. The page says why, and README.md asks.
4. **A crossed shin can be sewn to its own thigh in clean work,** if that's near enough to the knee.
   `?exercise=clerk&route=69.8.0_162.32.6_142.163.0_160.50.0_75.25.0` stitches through both pieces
   of the shin and both of the thigh at 14.8 s, and gets "Clean work". It's within README.md's 120
   units, but a player can't see where that limit falls.
5. **A damaged link is ignored without a word.** With walk-in 9 last open,
   `?exercise=clerk&route=69.8.0_162.32.6_142.163.0.`, with a sentence's full stop at its end, shows
   walk-in 9. Nothing tells the friend that this isn't what was sent. A test asks for it to be ignored.
6. **Choosing a line of the timetable can highlight the next one.** For walk-in 240, click "Uncrosses
   his legs." The figure rightly shows 5.0 s, but the highlight is on "The goat comes to lean on the
   left shin." That's because the lines are a second apart, as two are for 135 walk-ins.

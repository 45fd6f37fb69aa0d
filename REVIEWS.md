# Reviews

## 2027-01-08, at 98c3af6

No bug was found. Six things are listed below for the owner to decide.

### What was tried

On the built site in Chromium, with mouse, keys and touch:

- All 371 answers, and all 365 walk-ins' special orders. Each got the right verdict, and "Next
  customer" led through the whole queue to the congratulations.
- "Same on the other leg": double clicks, stops at 250 and 251 across, repeated stops on the middle,
  a 40 s pause, a route from a link, and Undo. Doubling 1,000 stops, changing a pause and skipping
  to the result each took under a second. The two new remarks are as the ticket gives them.
- Going back to a page after another tab had changed its route, full storage, damaged links, odd
  customer numbers, dragging a stop out of the figure, and the keys with various controls in focus.

Outside the browser, 1,200 random, shaky or mirrored routes were sewn for each of the 371 customers.
None panicked, put an acquisition outside the last figure, or hid a thing where its letter points.

### For the owner to decide

1. **Undo goes back only 1,000 steps, so it can fail to bring back one's own route.** With `0.100.3`
   saved for exercise 1, open `?exercise=clerk&route=69.8.0_162.32.6` and unpick. Move stop 1 by
   Shift and an arrow 1,001 times, and then Undo until it's disabled. The saved route is now
   `77.8.0_162.32.6`, and `0.100.3` is gone. README.md's settled rule says that Undo works until the
   page is turned or reloaded. Few players would make that many changes, though a held key repeats.
2. **On a phone that's held sideways, a swipe to scroll changes the route.** At 844 by 390 the
   figure can fill the screen, but for 14 pixels at each side. A swipe up it didn't scroll, and added
   and saved a stop. The treadle and Undo were both off the screen. Only 390 wide has been promised.
3. **A stop that's over 250 to the right disables "Same on the other leg",** as `251.0.0` does. The
   ticket's reasons for disabling it don't include this. The page says why, and README.md asks.
4. **A crossed shin can be sewn to its own thigh in clean work,** if that's near enough to the knee.
   `?exercise=clerk&route=69.8.0_162.32.6_142.163.0_160.50.0_75.25.0` stitches through both pieces
   of the shin and both of the thigh at 14.8 s, and gets "Clean work". It's within README.md's 120
   units, but a player can't see where that limit falls.
5. **A damaged link is ignored without a word.** With walk-in 9 last open,
   `?exercise=clerk&route=69.8.0_162.32.6_142.163.0.`, with a sentence's full stop at its end, shows
   walk-in 9. Nothing tells the friend that this isn't what was sent. A test asks for it to be ignored.
6. **Choosing a line of the timetable can highlight the next one.** For walk-in 240, click "Uncrosses
   his legs." The figure rightly shows 5.0 s, but the highlight is on "The goat comes to lean on the
   left shin." That's because the lines are a second apart, as two are for 135 walk-ins.

## 2027-01-08, a second review, at 5c09797

One small bug was found, and three more things are listed for the owner to decide. This review
looked where the first didn't.

### What was tried

On the built site in Chromium, with mouse, keys and touch:

- Pressing one spot several times, on one's own route and on a friend's. Right, middle and double
  clicks on the figure, scrolling during a drag, pinching, and marking a stop while zoomed in.
- Widths from 320 to 2,560, dark mode, Caps Lock and a French keyboard. Six results with five
  acquisitions each, whose figure, caption and verdict were all on screen at 390 by 800.
- Serving the site from a folder and copying a link there, blocked storage, restarting the browser,
  hiding the tab during the sewing or with work unsaved, and a processor six times slower.

Outside the browser, each of the 371 customers was searched for the routes that catch the most
things. None panicked, put an acquisition outside the last figure, or hid a thing where its letter
points. A stitch right on a pin would close it at every moment of every timetable, unless its seam
is hanging open or someone is in the way.

### Bug

1. **On a friend's route, pressing a stop's + several times changes another stop.** Open
   `?exercise=clerk&route=69.8.0_162.32.0_142.163.0`, skip to the end and unpick. Press stop 1's +
   six times, without moving the pointer or the finger.
   - It should give `69.8.6_162.32.0_142.163.0`, as it does on one's own route. A pause is set a
     second at a time, so that's the usual way to set one.
   - It gave and saved `69.8.1_162.32.0_142.163.5`, at both 1366 by 768 and 390 by 800. The table
     jumped up two rows after the first press, and the other five went to stop 3.
   - At stop 2, where six seconds make clean work, the other five presses did nothing, and he still
     acquired the bicycle.

### For the owner to decide

1. **One's own route can be replaced before the warning has been on screen.** In a window of 1366
   by 650, with `0.100.3` saved for walk-in 240, open
   `?exercise=walk_in_240&route=69.8.5_139.26.0_162.32.0_142.163.0`, skip to the end and unpick. The
   whole figure shows, but the warning is below the window. A click on the left ankle saves the
   changed copy and takes the warning away, and after a reload `0.100.3` is gone. README.md's settled
   rule says "after the page's warning". Should that have to be in view?
2. **On a phone, a tap right on a pin can select the stop beside it, and add none.** In exercise 1 at
   390 by 800, tap the thigh's first and last pins, and then the shin's. Pause 6 s at stop 2. With a
   mouse that's four stops and "Clean work". By touch the third tap selects stop 2, which is 11
   pixels away. The route is `69.8.0_139.26.6_142.163.0`, and he's ventilated, at 7 of 10 pins.
3. **On a phone, "Next customer" leaves the new customer's name and brief above the screen.** At 390
   by 800, sew walk-in 240's answer and tap it. Walk-in 241's figure is at the top of the screen, and
   the player has to scroll up to read what to close, and whether a thigh is tight.

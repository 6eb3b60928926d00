# Reviews

## 2027-01-08, after "Swap a fish"

One small bug, and three gaps for the owner to decide. I found no lost data, no panic, and nothing
wrong with the water, par, stars or links.

### What I tried

All of it was on the built page in Chromium, unless it says otherwise.

- About 1,000 random steps in two tabs on random built shops: moves, hints, Undo, Redo, Restart,
  reloads, picks and 229 swaps, some from the Workshop or a trial. The cups, hoses, count, par,
  stars, link and My shops agreed with a model that I wrote from README.md's rules.
- Damaged and odd links, and names with markup, emoji, invisible marks and right-to-left text.
- Storage that's full or denied, a double click or tap on a bin, shortcuts behind a dialog, refused
  edits by keyboard, and windows from 320 by 480 to 1920 by 1080.
- Outside the browser, a search for the slowest swaps, openings and hints, and 944,000 swaps in
  shops of three tanks.

### Bug

**The Workshop's fields cut off their values on a desktop or a tablet.**

- Input: in a window of 1366 by 768, open `job-3`, choose Workshop in Puzzles, and then tab C.
- Right answer: the Cups field reads 13, which is what the tank holds. A builder has to be able to
  read what a field is set to.
- What it did: the field reads "1..", and so it does for 12 cups. "angelfish" reads "angelf…".
  That's so at 1000 by 700 and 800 by 600 too. On a touch screen of 820 by 1100, Shelf, Height and
  Per notch also show only part of their digit, so 0 looks like "C". Phones are fine, and the label
  under the tank has the right cups.

### For the owner to decide

README.md names each of these limits. To get a shop below into My shops, open `?puzzle=CODE`, copy
it in the Workshop, try the moves that are given, and finish.

1. **Is it all right for a swap to freeze the page for 5 to 8 seconds?** The ticket says that the
   swapped shop opens at once, and the wait that it accepted was 3 seconds. Nothing on the page says
   that it's working.
   - `shop-57-522010.532013.550005.522001.521109-3041.3311.12-1141.101.2110.22-12.9.2.9.6`, by
     violet B1 to E1, orange E1 to A1, lime B2 to B0 and orange D0 to C2. An angelfish in A is
     accepted after 5 to 6 seconds.
   - `shop-57-532005.542008.550001.522009.532004-3301.2130.2310-122.1041.1110.1030-5.4.1.9.8`, by
     orange A1 to C2, and violet C1 to E1, D0 to B0 and E1 to D0. An angelfish in D is refused after
     5 to 8 seconds. Each Enter on Swap waits again, so three took 16 seconds.
2. **Should a swap be refused when the shop could still be solved, but in more moves than a trial
   allows?** The ticket only asks to refuse a fish that's too shallow at the start or the mark. Take
   `shop-57-510003.302005.362006-120-110.21.102.11.20-5.9.0`, by C0 to B0, A1 to C1, B0 to A2, C1 to
   B1 and B1 to C0. An angelfish in A is refused, though six moves would solve that shop. It's rare:
   of the 944,000 swaps, 487 were refused for having no way, and 31 of those had a longer one.
3. **Should a hint say "Try Undo" after a best move?** It can in a shop of par 5, since it looks
   only three moves ahead. In `shop-57-562015.550105.532005-1101-123.101.122.101.121-10.3.12`, move
   A1 to C2, from which four more moves earn three stars. Hint says "there's no way to finish within
   3 moves from here. Try Undo." That's true, but it tells the player that a best move was a
   mistake.

## 2027-01-08, a second look

Four bugs, of which the first loses saved work, and three questions. I found no panic, and nothing
wrong with the water, par or hints. The code is the same as for the review above, so its bug and
questions are still open.

### What I tried

All of it was on the built page in Chromium, unless it says otherwise.

- Back and Forward, addresses with other parts, dates from year 0 to 9999, and four locales and time
  zones.
- 667 drags and taps by mouse and touch, on random built shops, in scrolled and resized windows, and
  while water ran. They agreed with a separate model. Also drags that leave the window, keys in
  mid-drag, and dialogs over a held end or a win.
- Hints through all twelve jobs, a game of 1,500 moves that was reloaded and undone, 1,000 entries
  in My shops, and more kinds of damaged scores.
- Shops of five tanks in 17 window sizes, high contrast, large text and other keyboard layouts.
- That tones start, and that Sound off reaches another tab. I couldn't listen to them.
- Outside the browser, all three million random shops, and the daily shops for 2027 to 2126. Each
  has the par that its size asks for, and none took over 30 ms to make in a native build.

### Bugs

1. **The browser's Back button brings back an old game or draft, and the next change overwrites the
   newer one.** It takes just one tab, and two visits to the page.
   - Input: open `?puzzle=job-5`. In the same tab, go to the address `?puzzle=job-3`. Pick job 5 in
     Puzzles, and move orange C4 to C1, then A4 to B4: 4, 3, 1, Moves 2. Press Back.
   - Right answer: 4, 3, 1, Moves 2. README.md says that a kept game is the same however its puzzle
     is opened again, and that leaving it and coming back changes neither the shop nor the count.
   - What it did: job 5 shows 2, 2, 4, Moves 0, and picking it again doesn't help. Move C4 to C3,
     and reload: 3, 2, 3, Moves 1. The two moves are gone, with no warning.
   - The draft is lost in the same way. Open `job-3` and its Workshop. In the same tab, go to the
     bare address, open the Workshop, and add two tanks. Back shows the draft of three tanks. Add a
     hose, and that replaces the kept draft of five, which Undo can't bring back.
2. **One damaged score can cost all the stars.**
   - Input: the saved scores `{"stars":{"job-1":3,"job-2":2,"job-2":1}}`, as if one character of
     `job-3` had changed. The page doesn't write that by itself.
   - Right answer: job 1 keeps its three stars, since one damaged score never costs another.
   - What it did: no job has any stars. The next win sets all the scores aside as `scores.unread`.
3. **In high contrast, some labels can't be seen.**
   - Input: with forced colors on, as in a Windows contrast theme, open `job-12` and then Puzzles.
     I used Chromium's emulation of that.
   - Right answer: every button can be read.
   - What it did: the open puzzle's name is white on white, or black on black in a dark theme. In a
     light theme, the Sound button is all but invisible too while it's on.
4. **Share can copy another puzzle's link.** This needs a `#` in the address, so it's rare.
   - Input: open `?puzzle=job-2`, add `#x` to the address, and go there. Pick job 5, press Back, and
     then Share.
   - Right answer: the link names the puzzle that's showing.
   - What it did: job 5 is showing, and the page says that a link to this puzzle was copied. The
     link is `?puzzle=job-2`.

### For the owner to decide

1. **Should the bin in My shops ask first, or offer Undo?** It's next to "Swap a fish", and one tap
   removes the entry. The link still works, but a builder who didn't keep it has no way to find it.
2. **In a browser that won't save, should Finish restart the puzzle that's open?** Make "Quick"
   there, move B1 to B3, and then try and finish the same draft again. The game goes from Moves 1 to
   Moves 0. README.md says that finishing changes no unfinished game, but also that only what was
   saved stays.
3. **Should the page suit other keyboards, and large text?** With a Russian layout, E, Z and H do
   nothing, though the buttons work. With the browser's text at 24 px, in a window of 390 by 664,
   Help and Hint run off the right edge.

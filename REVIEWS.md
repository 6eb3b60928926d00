# Reviews

## 2027-01-08, after "Swap a fish"

One small bug, and three gaps for the owner to decide. I found no lost data, no panic, and nothing
wrong with the water, par, stars or links.

### What I tried

All of it was on the built page in Chromium, unless it says otherwise.

- About 1,000 random steps in two tabs on random built shops: moves, hints, Undo, Redo, Restart,
  reloads, picks and 229 swaps, some from the Workshop or a trial. The cups, hoses, count, par,
  stars, link and My shops agreed with a model that I wrote from README.md's rules.
- Damaged and odd links, and names with markup, emoji, invisible marks and right-to-left text.
- Storage that's full or denied, a double click or tap on a bin, shortcuts behind a dialog, refused
  edits by keyboard, and windows from 320 by 480 to 1920 by 1080.
- Outside the browser, a search for the slowest swaps, openings and hints, and 944,000 swaps in
  shops of three tanks.

### Bug

**The Workshop's fields cut off their values on a desktop or a tablet.**

- Input: in a window of 1366 by 768, open `job-3`, choose Workshop in Puzzles, and then tab C.
- Right answer: the Cups field reads 13, which is what the tank holds. A builder has to be able to
  read what a field is set to.
- What it did: the field reads "1..", and so it does for 12 cups. "angelfish" reads "angelf…".
  That's so at 1000 by 700 and 800 by 600 too. On a touch screen of 820 by 1100, Shelf, Height and
  Per notch also show only part of their digit, so 0 looks like "C". Phones are fine, and the label
  under the tank has the right cups.

### For the owner to decide

README.md names each of these limits. To get a shop below into My shops, open `?puzzle=CODE`, copy
it in the Workshop, try the moves that are given, and finish.

1. **Is it all right for a swap to freeze the page for 5 to 8 seconds?** The ticket says that the
   swapped shop opens at once, and the wait that it accepted was 3 seconds. Nothing on the page says
   that it's working.
   - `shop-57-522010.532013.550005.522001.521109-3041.3311.12-1141.101.2110.22-12.9.2.9.6`, by
     violet B1 to E1, orange E1 to A1, lime B2 to B0 and orange D0 to C2. An angelfish in A is
     accepted after 5 to 6 seconds.
   - `shop-57-532005.542008.550001.522009.532004-3301.2130.2310-122.1041.1110.1030-5.4.1.9.8`, by
     orange A1 to C2, and violet C1 to E1, D0 to B0 and E1 to D0. An angelfish in D is refused after
     5 to 8 seconds. Each Enter on Swap waits again, so three took 16 seconds.
2. **Should a swap be refused when the shop could still be solved, but in more moves than a trial
   allows?** The ticket only asks to refuse a fish that's too shallow at the start or the mark. Take
   `shop-57-510003.302005.362006-120-110.21.102.11.20-5.9.0`, by C0 to B0, A1 to C1, B0 to A2, C1 to
   B1 and B1 to C0. An angelfish in A is refused, though six moves would solve that shop. It's rare:
   of the 944,000 swaps, 487 were refused for having no way, and 31 of those had a longer one.
3. **Should a hint say "Try Undo" after a best move?** It can in a shop of par 5, since it looks
   only three moves ahead. In `shop-57-562015.550105.532005-1101-123.101.122.101.121-10.3.12`, move
   A1 to C2, from which four more moves earn three stars. Hint says "there's no way to finish within
   3 moves from here. Try Undo." That's true, but it tells the player that a best move was a
   mistake.

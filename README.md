# Siphons in the Fish Shop

A puzzle on a 2D canvas. Move one hose end at a time among shelves of aquariums, and bring every
tank to its yellow mark without stranding a fish. There are twelve jobs that teach the game, a shop
of the day, and random shops in three sizes. Each grows from a seed, so its link gives a friend the
same puzzle. In the Workshop, players build shops of their own, and send those by link too. Stars,
unfinished games, the draft and built shops are kept in the browser.

It's written in Stet, whose pages are experimental. This one has only been tried in Chromium, and
not in Safari or Firefox.

    stet run --watch       # serves it at http://127.0.0.1:8080
    stet test --scripts    # the scripts in test/ need Python 3.10 as well as Chromium
    stet prove

## Playing

Drag a hose end to any notch of a tank, or tap it and then tap where it should go. While you hold
it, the page shows where the water would settle. By keyboard, **E** picks up the next end, the
**arrows** move it, **Enter** lets go, and **Escape** puts it back, as does tabbing to a button.
**Z**, **Y**, **R** and **H** are undo, redo, restart and hint, and none of them costs anything.

Par is the fewest moves that solve a puzzle. It earns three stars, up to two more moves earn two,
and any other solution earns one.

To build a shop, choose Workshop in Puzzles. Each tank has a tab of fields, and hose ends move as
they do in a game. The letter keys are left to a field while it has the focus. "Try it" plays the
draft, and "Finish" makes a puzzle of it. "Swap a fish", under My shops, changes one tank's resident
in a finished shop.

The page fits windows down to 320 by 480, or 568 by 320, and scrolls in smaller ones. In the largest
shops, opening the puzzle or finding a hint can hold it up for as much as a second on a desktop. A
swap can take longer, if it has to find another way to the marks. Of some 50,000 swaps in the
largest shops, 800 had to, and the slowest of those takes five or six seconds.

It has a few more limits. The letter keys need a Latin layout, though their buttons work with any.
Very large text may make a narrow window scroll. In a browser that won't save, Finish may restart
the open puzzle, if that's the one that was finished.

With forced colors on, as in a Windows contrast theme, the open puzzle, a held end and Sound while
it's on have the theme's highlight. An earned star is solid, and any other is an outline.

## The rules

From the brief:

- Water is counted in whole cups, and none appears or vanishes.
- It flows only toward a lower surface, through every working hose, until the shop settles.
- A hose whose intake is uncovered stays stopped until it's reset.
- A move that would leave a fish too shallow is refused.

Where the brief is silent, this page decides:

- Hanging either end resets a hose, even in the same spot. Every hose starts dry.
- The intake is the end in the higher water, or both ends if the surfaces are level. An end that's
  exactly at the surface is uncovered.
- A cup doesn't run if it would leave its tank's surface below the other's, or below the outlet.
- The hoses take turns, a cup each, in the order orange, violet, lime. A fish has to be safe after
  every cup, so a dip that would recover still refuses the move.
- A move is also refused if it would spill a tank, or put both ends of a hose in one tank.
- A move that's refused, or that changes nothing, isn't counted.
- Unasked, the page calls a shop lost only when too much water has run downhill.

Unfinished games:

- The browser keeps each puzzle's unfinished game. However that puzzle is opened again, it has the
  same water, hose ends, filled and dry hoses, and count of moves. No water is played back.
- What's kept is the game after the latest move, Undo, Redo or Restart, even if the water was still
  running in the picture.
- Undo then steps back through the counted moves to the start. Anything that could have been redone,
  and anything before a Restart, is forgotten.
- A puzzle that was left solved, or at Moves 0, has no kept game, and opens at its start.
- The 20 unfinished games that changed most recently are kept. Opening a puzzle changes nothing. A
  damaged game counts as the oldest. If two tabs save at the same moment, or the saved order of the
  games is damaged, the game that's dropped next may not be the oldest.
- Tabs on different puzzles keep each other's games. On the same puzzle, each tab plays on
  undisturbed, and the latest change is kept. Picking the puzzle that's open leaves it as it is.
- A kept game that can't be read, or that the rules don't allow, is ignored whole. That puzzle opens
  at its start, and other games and all stars are untouched.
- If the browser won't save, play goes on without a notice, and what was last saved stays.
- Addresses and Share name only the puzzle.

Back and Forward:

- Coming back by either opens the puzzle that was showing again, as a reload would, with its game as
  it's kept now. It closes the Workshop, a trial or a dialog, and puts back a held end.
- The Workshop then opens on the draft as it's kept now. Coming back saves nothing.
- Going over a `#` in the address is no different: the puzzle that was showing stays, and the
  address is changed to name it. Typing a new `#` leaves the page as it is.

Stars and sound:

- A saved score that isn't 1, 2 or 3 counts as unsolved, for that puzzle alone. So does a puzzle
  that's named more than once, even with the same score. Text that can't be read as scores at all
  counts as none, and the next win sets it aside as `scores.unread`.
- With Sound on, the click, tap or key press that makes a move starts the sound, or wakes it if the
  browser has suspended it. So do Undo, Redo and turning Sound on.

The Workshop's draft:

- The browser keeps one draft. "Copy the open puzzle" replaces it with that puzzle's start. A
  missing or damaged draft begins that way as the Workshop opens, and is kept from then on.
- A draft has 2 to 5 tanks. Each has a shelf 0 to 6 notches up, a height of 3 to 5 notches, 1 to 3
  cups to a notch, any resident, and whole cups. It has 1 to 3 dry hoses, and no water runs.
- A new tank comes last: shelf 0, height 4, 2 cups to a notch, a snail, empty. A new hose comes
  last, joining A0 to B0. When one is removed, later letters or colors close up.
- An edit is refused, with its reason, if it would break those limits, strand a fish, spill, put
  both ends in one tank, or leave an end in a removed tank, or at or above a rim. Nothing is
  adjusted to make it fit.
- Undo and Redo cover edits and copying, until a reload. An edit that changes nothing isn't a step.
- Each tab edits undisturbed, and the latest change is kept. If the Workshop opens on a draft that
  another tab has changed, it has nothing to undo. If the browser won't save, the tab keeps its
  draft until a reload.
- The open puzzle waits as it was, and the address goes on naming it. Share gives way to a button
  that leaves the Workshop or the trial.

Trying and finishing:

- "Try it" plays the draft by the usual rules, with no marks, hints or lost warning. It allows five
  counted moves with one hose, else four, and refuses more. Leaving the trial forgets its moves.
- "Finish" puts the marks where the trial's water settles. It's refused if every tank has its
  starting cups. It earns no stars, and leaves the draft.
- A name is plain text, trimmed, or "My shop" if that leaves nothing. One of more than 30 characters
  is refused. They're counted as Unicode code points, so 🐟 is one and a flag is two.
- The puzzle then opens under that name, with its unfinished game if it has one. Par is the fewest
  moves, and the page says so if the builder took more. After a win, "Another shop" gives a random
  medium one.

Built shops and their links:

- A link has the name, the start, the trial's moves and the marks. It needs nothing that's saved,
  and par is worked out again as it opens.
- A link is damaged if it can't be read, breaks the limits above, or has moves that don't lead to
  its marks. Any bad code, even an empty one, opens what the bare address would, and the page says
  that the link was damaged.
- Built shops with the same start and marks are one puzzle, whatever the name or trial, and
  whichever way round a hose was hung. They share stars and an unfinished game, among the 20, but
  never with a seeded puzzle. Picking the open puzzle under another name changes only its name.
- "My shops" lists each puzzle that was finished in this browser once, with its latest name and its
  stars, latest finished first. The bin removes one at once, and leaves its link, stars and game.
  Tabs keep each other's shops.
- If the browser won't save, Finish still works, and says to keep the link. The puzzle opens with
  the game that was last saved, even if it was open already.

Swapping a fish:

- The swapped shop has the same name, tanks, cups, hoses and marks. It opens as a picked puzzle
  does, with its own link, par, stars and unfinished game. The old link still gives the old shop.
- It replaces the old entry, and comes first in My shops. If that puzzle is already listed, it's
  listed once, under the swapped shop's name.
- A fish is refused if it would be too shallow in the tank's starting cups, or at its mark.
- The trial's moves may strand the new fish on the way to the marks. The link then carries a
  shortest way that doesn't, so par may rise. If there's none within a trial's limit of moves, the
  swap is refused, since a link has to show that its shop can be solved.
- A refusal gives its reason, and changes nothing. Canceling, or choosing the resident that's
  already there, changes nothing either, and goes back to Puzzles.
- If the browser won't save, the swapped shop still opens, the old entry stays, and the page says to
  keep the link.

These must always hold:

- A game that comes back is one that its count of allowed moves reaches from the puzzle's start.
  Whatever the browser holds, no fish is stranded and no cup appears or vanishes.
- Leaving an unfinished game and coming back to it while it's kept changes neither the shop nor the
  count.
- Going Back or Forward never loses a kept game, the draft or a star.
- Share's link opens the puzzle that's showing.
- One damaged score, game or entry of My shops never costs another.
- A code goes on giving the puzzle that it gives today.
- Whatever a link or the browser holds, a built shop that opens has an unsolved start, with safe
  fish and dry hoses. It can be solved in par moves, and in no fewer.
- A link gives everyone exactly the shop and marks that were finished.
- Building, trying and finishing change no puzzle's stars or kept game.
- A swap changes one resident, and no cup, hose or mark.
- A swap changes neither the draft nor any puzzle's stars or unfinished game.

## What's proved

These hold for every shop, move and seed, in any call that returns. Working out a move is also
proved to come to an end, and never to panic.

The proofs cover the answers that the rules give. That the page asks the right question, and then
shows or saves the answer, is only tested, except in the lines below that begin "On the page".

The water:

- No tank ever holds less than its fish needs or more than fits, even partway through a move.
- The shop has the same number of cups after each cup that runs, and after each move.
- A cup goes from a covered end of one hose to the tank at its other end. The surface that it
  leaves was higher than the one that it joins, and ends up no lower.
- Every hose of a puzzle starts dry, with its ends below the rims. No filled hose has an uncovered
  intake. A dry hose carries nothing, and stays dry through any move of another hose.
- After a move that's accepted, no hose has a cup that's due to run.

A move:

- It leaves the end where the player put it, and moves no other. Hanging it fills that hose just if
  its intake is covered.
- It's refused just when the end or the spot isn't there, both ends would be in one tank, or a cup
  that's due would strand a fish or spill.
- It gives exactly the shop or the refusal that the rules above do. rulebook.stet writes them out
  apart from the code, with its own account of an intake, a due cup and the hoses' turns.
- The game and the forecast get that same shop or refusal, and the playback's beats stop only at
  that shop.
- It counts as one move if it changes the shop. Otherwise the game stays just as it was.

A puzzle:

- It can be solved in par moves, and no moves that the rules allow solve it in fewer.
- A game is solved just when every tank is at its mark, and its stars follow from its count of moves
  and par. Restarting after a move brings back the first shop, and a count of 0.
- A hint is the first move of a shortest way to the marks. If an unsolved shop gets no hint, it
  can't be solved in three more moves. Dropping a hint once the shop changes is only tested.
- On the page, asking again for a hint that's already been found starts no new search.
- A game counts as lost just when some height, from 1 to 12 notches, has less water above it than
  the marks need. No further moves solve a lost game. A shop can also be past saving in other ways.
- A puzzle's code reads back as the same job, day, size and seed, or built shop, so no two share a
  code.

A built shop:

- Every draft is within the limits, with safe fish and dry hoses, whatever was edited or stored.
- The tanks and hoses that are asked for are accepted just if they're within those limits, and then
  exactly as asked. What each kind of edit asks for, and the reason given, are only tested.
- A trial counts a move just if the rules accept it, it changes the shop, and the trial has a move
  left, of its five with one hose or four with more. Otherwise its shop and moves stay as they were.
  Each move also passes through the trial's undo history, which is only tested.
- A trial can be finished just if some tank's cups have changed, and the marks are where its water
  settles.
- Whatever a link or the browser holds, a built shop starts as such a draft, and unsolved. All
  that's proved of a puzzle holds for it, including par.
- A built shop's code reads back with the same name, start, moves and marks, and a draft's as the
  same draft. Getting them into the address or the browser, and out again, is only tested.
- Two puzzles have the same id just if they're the same seeded puzzle, or built shops with the same
  start and marks. That stars and games are kept under that id is only tested.
- On the page, nothing that saves a game or stars is called while the Workshop or a trial is open.
  Finish opens the shop that it's given, and saves only under My shops.

A swap:

- The swapped shop has the new resident in that tank, and the same name, other residents, tanks,
  cups, hoses and marks. It's a built shop, so all of the above holds for it. It's another puzzle
  just if the resident differs.
- It's refused as too shallow just if the tank's starting cups or its mark are. Otherwise it's
  refused only if the new fish leaves no way to the marks within a trial's limit of moves.
- On the page, opening it records no stars, and saves only under My shops.
- On the page, the old entry is removed only after saving the new one has reported success. That it
  really was saved, that the swapped shop is the one that opens, and what My shops then lists are
  only tested.

A kept game:

- On the page, whatever the browser holds, a game that's read back is one that its count of allowed
  moves reaches from the puzzle's start, with as many cups as the start has. Reading saves nothing.
- Kept moves come back whole if each is accepted, changes the shop and leaves it unsolved. Otherwise
  the puzzle opens at its start.
- An unsolved game that got where it is by moves and restarts has the same shop and count when it's
  resumed from its moves. A game has none to keep just when it's solved or at Moves 0. Undo, redo
  and storing the moves are only tested.
- On the page, what's done on coming back by Back or Forward saves and removes nothing.

The proofs take rulebook.stet as the rules, and solution.stet as what playing and solving mean. The
rulebook shares a few things with the code: the tables of how deep each fish needs its water and how
many cups fill a notch, and the helpers that tell a hose's two ends apart.

## What's only tested

- That the rulebook and those tables match the rules above. There are worked examples, and every
  move along random games is compared with a separate, plain model. A full search of that model
  also confirms par for all twelve jobs, and for samples of each size, of shops with three hoses and
  of built shops.
- That a code goes on giving the same puzzle. The tanks, fish, hoses, marks and par are pinned for
  all twelve jobs and about a hundred random and daily shops, and a few are read back in a browser.
  Three built shops' codes are pinned too.
- That a seed gives a puzzle at all, and one with the par that its size asks for, on a sample of
  seeds. A seed that fell short would get an easier puzzle, whose par is still proved.
- Undo and redo, against a plain list, and that they keep the last 1,000 steps. A game that comes
  back has room for its kept moves besides.
- That each change is saved and read back, against a plain model of two tabs that play at random.
  The limit of 20, damaged games, and a browser that won't save have worked examples.
- That one damaged score costs no other, on drawn lists of scores with bad values and repeated
  names.
- That Back and Forward give the game, draft, stars and My shops as they're kept now. After random
  doings in two tabs, the page is compared with a new tab's, in Chromium itself.
- That the address and Share name the puzzle that's showing, after random picks, visits, reloads,
  Back and Forward.
- That a built shop's code is refused if it's cut off anywhere, and that the page says when a link
  is damaged.
- Undo and redo in a draft and a trial, keeping the draft, and My shops. These have worked examples,
  with two tabs, damage and a browser that won't save.
- That a swap gives an answer without a panic. Every swap in a sample of built shops is compared
  with the plain model. Its dialog, its reasons, canceling, and that it leaves a trial have worked
  examples, with two tabs and a browser that won't save. The touch test taps the buttons, but sets
  the two selects directly.
- That every way of making a move starts or wakes the sound, and that Sound off plays no tone.
  That's in Chromium, with a stand-in for a browser that allows sound only during a gesture.
- That a playback comes to an end, and that the page says when a game is lost.
- That every field has room for each of its values, on both sides of each breakpoint, with a mouse
  or a touch screen.
- That buttons and stars can be read with forced colors on, from the pixels of each screen. That's
  in Chromium's emulation of a light and a dark theme, and not on Windows.
- The page itself: that the mouse, touch and keys make the move that was meant, interrupted
  gestures, its messages, labels and win card, its address, saved stars, how it fits small windows,
  and the water, marks, stripes and hoses as read back from the canvas.

Some things are checked as the page runs, and would panic if they were wrong: that a new shop is
stocked within the rules, that a swapped shop is within the Workshop's limits, that only an accepted
move is played back, and any index or sum that isn't proved safe.

The scenery was only checked by eye. The sounds play in the tests, and their levels have been
measured in Chromium, but nobody has listened to them.

## The code

In site/src, rules/ has the game, with no vars or views, and scene/ draws a frame from plain values.
In rules/, rulebook.stet, solution.stet and proofs/ are only for the prover, and are never built.
play.stet, hand.stet, drafts.stet and scores.stet hold the state, and app.stet puts the views
together. unfinished.stet keeps each game's moves under `game/ID`, and their order under
`game-order`. A seeded puzzle's id is its code. drafts.stet keeps `draft`, and my_shops.stet keeps
each finished shop under `built/ID`. rules/codes.stet has the format of a built shop's link.
rules/swap.stet swaps a fish, and rules/reach.stet keeps its search, and every other, short. The
scripts in test/ drive Chromium themselves, by way of chromium.py, for what a page test can't see.

It uses Stet's look, icons, dialog, tabs, toasts, shortcuts and extra/undo. It leaves out tooltips,
since every button but a bin shows its label, and menus, since one dialog has room for every puzzle,
and a tank's fields are plain selects. extra/gestures is for panning and zooming, and the shop
always fits its canvas. Games and My shops use Storage directly, since a slot has one fixed key, and
records are loaded and saved only after a wait. So does the draft, since a slot would let another
tab change it in the middle of an edit.

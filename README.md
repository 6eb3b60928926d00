# Siphons in the Fish Shop

A puzzle on a 2D canvas. Move one hose end at a time among shelves of aquariums, and bring every
tank to its yellow mark without stranding a fish. There are twelve jobs that teach the game, a shop
of the day, and random shops in three sizes. Each grows from a seed, so its link gives a friend the
same puzzle. Stars and unfinished games are kept in the browser.

It's written in Stet, whose pages are experimental. This one has only been tried in Chromium, and
not in Safari or Firefox.

    stet run --watch       # serves it at http://127.0.0.1:8080
    stet test --scripts    # test/sound.py needs Python 3.10 as well as Chromium
    stet prove

## Playing

Drag a hose end to any notch of a tank, or tap it and then tap where it should go. While you hold
it, the page shows where the water would settle. By keyboard, **E** picks up the next end, the
**arrows** move it, **Enter** lets go, and **Escape** puts it back, as does tabbing to a button.
**Z**, **Y**, **R** and **H** are undo, redo, restart and hint, and none of them costs anything.

Par is the fewest moves that solve a puzzle. It earns three stars, up to two more moves earn two,
and any other solution earns one.

The page fits windows down to 320 by 480, or 568 by 320, and scrolls in smaller ones. In the largest
shops, opening the puzzle or finding a hint can hold it up for a second or so on a desktop.

## The rules

From the brief:

- Water is counted in whole cups, and none appears or vanishes.
- It flows only toward a lower surface, through every working hose, until the shop settles.
- A hose whose intake is uncovered stays stopped until it's reset.
- A move that would leave a fish too shallow is refused.

Where the brief is silent, this page decides:

- Hanging either end resets a hose, even in the same spot. Every hose starts dry.
- The intake is the end in the higher water, or both ends if the surfaces are level. An end that's
  exactly at the surface is uncovered.
- A cup doesn't run if it would leave its tank's surface below the other's, or below the outlet.
- The hoses take turns, a cup each, in the order orange, violet, lime. A fish has to be safe after
  every cup, so a dip that would recover still refuses the move.
- A move is also refused if it would spill a tank, or put both ends of a hose in one tank.
- A move that's refused, or that changes nothing, isn't counted.
- Unasked, the page calls a shop lost only when too much water has run downhill.

Unfinished games:

- The browser keeps each puzzle's unfinished game. However that puzzle is opened again, it has the
  same water, hose ends, filled and dry hoses, and count of moves. No water is played back.
- What's kept is the game after the latest move, Undo, Redo or Restart, even if the water was still
  running in the picture.
- Undo then steps back through the counted moves to the start. Anything that could have been redone,
  and anything before a Restart, is forgotten.
- A puzzle that was left solved, or at Moves 0, has no kept game, and opens at its start.
- The 20 unfinished games that changed most recently are kept. Opening a puzzle changes nothing. A
  damaged game counts as the oldest.
- Tabs on different puzzles keep each other's games. On the same puzzle, each tab plays on
  undisturbed, and the latest change is kept. Picking the puzzle that's open leaves it as it is.
- A kept game that can't be read, or that the rules don't allow, is ignored whole. That puzzle opens
  at its start, and other games and all stars are untouched.
- If the browser won't save, play goes on without a notice, and what was last saved stays.
- Addresses and Share name only the puzzle.

Stars and sound:

- A saved score that isn't 1, 2 or 3 counts as unsolved, for that puzzle alone. Text that can't be
  read as scores at all counts as none, and the next win sets it aside as `scores.unread`.
- With Sound on, the click, tap or key press that makes a move starts the sound, or wakes it if the
  browser has suspended it. So do Undo, Redo and turning Sound on.

These must always hold:

- A game that comes back is one that its count of allowed moves reaches from the puzzle's start.
  Whatever the browser holds, no fish is stranded and no cup appears or vanishes.
- Leaving an unfinished game and coming back to it while it's kept changes neither the shop nor the
  count.
- One damaged score or game never costs another.

## What's proved

These hold for every shop, move and seed, in any call that returns. Working out a move is also
proved to come to an end, and never to panic.

The water:

- No tank ever holds less than its fish needs or more than fits, even partway through a move.
- The shop has the same number of cups after each cup that runs, and after each move.
- A cup goes from a covered end of one hose to the tank at its other end. The surface that it
  leaves was higher than the one that it joins, and ends up no lower.
- Every hose of a puzzle starts dry, with its ends below the rims. No filled hose has an uncovered
  intake. A dry hose carries nothing, and stays dry through any move of another hose.
- After a move that's accepted, no hose has a cup that's due to run.

A move:

- It leaves the end where the player put it, and moves no other. Hanging it fills that hose just if
  its intake is covered.
- It's refused just when the end or the spot isn't there, both ends would be in one tank, or a cup
  that's due would strand a fish or spill.
- It gives exactly the shop or the refusal that the rules above do. rulebook.stet writes them out
  apart from the code, with its own account of an intake, a due cup and the hoses' turns.
- The game and the forecast get that same shop or refusal, and the playback's beats stop only at
  that shop.
- It counts as one move if it changes the shop. Otherwise the game stays just as it was.

A puzzle:

- It can be solved in par moves, and no moves that the rules allow solve it in fewer.
- A game is solved just when every tank is at its mark, and its stars follow from its count of moves
  and par. Restarting after a move brings back the first shop, and a count of 0.
- A hint is the first move of a shortest way to the marks. If an unsolved shop gets no hint, it
  can't be solved within the number of moves that the page names.
- A game counts as lost just when some height, from 1 to 12 notches, has less water above it than
  the marks need. No further moves solve a lost game. A shop can also be past saving in other ways.
- A puzzle's code reads back as the same job, day, or size and seed, so no two share a code.

A kept game:

- Whatever the browser holds, a puzzle opens at a shop that its count of allowed moves reaches from
  the start, with as many cups as the start has.
- Kept moves come back whole if each is accepted, changes the shop and leaves it unsolved. Otherwise
  the puzzle opens at its start.
- An unsolved game that got where it is by moves and restarts has the same shop and count when it's
  resumed from its moves. A game has none to keep just when it's solved or at Moves 0. Undo, redo
  and storing the moves are only tested.

The proofs stop at the edge of rules/, but for the first of those, and two more: reading a kept game
saves nothing, and asking again for a hint that's already been found starts no new search. They take
rulebook.stet as the rules, and solution.stet as what playing and solving mean. The rulebook shares
a few things with the code: the tables of how deep each fish needs its water and how many cups fill
a notch, and the helpers that tell a hose's two ends apart.

## What's only tested

- That the rulebook and those tables match the rules above. There are worked examples, and every
  move along random games is compared with a separate, plain model. A full search of that model
  also confirms par for all twelve jobs, and for samples of each size and of shops with three hoses.
- That a code goes on giving the same puzzle. The tanks, fish, hoses, marks and par are pinned for
  all twelve jobs and about a hundred random and daily shops, and a few are read back in a browser.
- That a seed gives a puzzle at all, and one with the par that its size asks for, on a sample of
  seeds. A seed that fell short would get an easier puzzle, whose par is still proved.
- Undo and redo, against a plain list, and that they keep the last 1,000 steps. A game that comes
  back has room for its kept moves besides.
- That each change is saved and read back, against a plain model of two tabs that play at random.
  The limit of 20, damaged games and scores, and a browser that won't save have worked examples.
- That every way of making a move starts or wakes the sound, and that Sound off plays no tone.
  That's in Chromium, with a stand-in for a browser that allows sound only during a gesture.
- That a playback comes to an end, and that the page says when a game is lost.
- The page itself: that the mouse, touch and keys make the move that was meant, interrupted
  gestures, its messages, labels and win card, its address, saved stars, how it fits small windows,
  and the water, marks, stripes and hoses as read back from the canvas.

Some things are checked as the page runs, and would panic if they were wrong: that a new shop is
stocked within the rules, that only an accepted move is played back, and any index or sum that isn't
proved safe.

The scenery was only checked by eye. The sounds play in the tests, and their levels have been
measured in Chromium, but nobody has listened to them.

## The code

In site/src, rules/ has the game, with no vars or views, and scene/ draws a frame from plain values.
In rules/, rulebook.stet, solution.stet and proofs/ are only for the prover, and are never built.
play.stet, hand.stet and scores.stet hold the state, and app.stet puts the views together.
unfinished.stet keeps each game's moves under `game/CODE`, and their order under `game-order`.

It uses Stet's look, icons, dialog, toasts, shortcuts and extra/undo. It leaves out tooltips, since
the buttons show their labels, and tabs and menus, since one dialog has room for every puzzle.
extra/gestures is for panning and zooming, and the shop always fits its canvas. Games use Storage
directly, since a slot has one fixed key, and records are loaded and saved only after a wait.

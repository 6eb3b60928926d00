# Siphons in the Fish Shop

A puzzle on a 2D canvas. Move one hose end at a time among shelves of aquariums, and bring every
tank to its yellow mark without stranding a fish. There are twelve jobs that teach the game, a shop
of the day, and random shops in three sizes. Each grows from a seed, so its link gives a friend the
same puzzle. Stars are kept in the browser, but a reload starts the puzzle again.

It's written in Stet, whose pages are experimental. This one has only been tried in Chromium.

    stet run --watch    # serves it at http://127.0.0.1:8080
    stet test
    stet prove

## Playing

Drag a hose end to any notch of a tank, or tap it and then tap where it should go. While you hold
it, the page shows where the water would settle. By keyboard, **E** picks up the next end, the
**arrows** move it, **Enter** lets go and **Escape** puts it back. **Z**, **Y**, **R** and **H** are
undo, redo, restart and hint, and none of them costs anything.

Par is the fewest moves that solve a puzzle. It earns three stars, up to two more moves earn two,
and any other solution earns one.

## The rules

From the brief:

- Water is counted in whole cups, and none appears or vanishes.
- It flows only toward a lower surface, through every working hose, until the shop settles.
- A hose whose intake is uncovered stays stopped until it's reset.
- A move that would leave a fish too shallow is refused.

Where the brief is silent, this page decides:

- Hanging either end resets a hose, even in the same spot. Every hose starts dry.
- The intake is the end in the higher water, or both ends if the surfaces are level. An end that's
  exactly at the surface is uncovered.
- A cup doesn't run if it would leave its tank's surface below the other's, or below the outlet.
- The hoses take turns, a cup each, in the order orange, violet, lime. A fish has to be safe after
  every cup, and not just at the end.
- A move is also refused if it would spill a tank, or put both ends of a hose in one tank.
- A move that's refused, or that changes nothing, isn't counted.

## What's proved

These hold for every shop and move, in any call that doesn't panic.

- No tank ever holds less than its fish needs or more than fits, even partway through a move.
- The shop has the same number of cups after each cup that runs, and after each move.
- A cup goes from a covered end of one hose to the tank at its other end. The surface that it
  leaves was higher than the one that it joins, and ends up no lower.
- No filled hose has an uncovered intake. A dry hose carries nothing, and stays dry through any
  move of another hose.
- Every move comes to an end, and if it's accepted, no hose then has a cup that's due to run.
- A cup that's due is refused exactly when it would strand a fish or spill. A refused move leaves
  the game just as it was.
- Once too much water has run downhill, as the page sometimes says, no further moves meet the marks.

## What's only tested

- Which end counts as an intake, and when a cup is due. The claims share those two definitions with
  the code, so every move along random games is compared with a separate, plain model.
- That a puzzle can be solved at par, for all twelve jobs and a sample of seeds. That par can't be
  beaten is checked by brute force, on a sample of puzzles of up to three moves.
- Hints, undo, stars, links and saved scores, and that the animation ends where the move does.
- The page itself: the mouse, touch and keys, interrupted gestures, its messages and labels, and
  the water, marks, stripes and hoses as read back from the canvas.

The scenery was only checked by eye. The sounds play in the tests, but nobody has listened to them.

## The code

In site/src, rules/ has the game, with no vars or views, and scene/ draws a frame from plain values.
play.stet, hand.stet and scores.stet hold the state, and app.stet puts the views together.

It uses Stet's look, icons, dialog, toasts, shortcuts and extra/undo. It leaves out tooltips, since
the buttons show their labels, and tabs and menus, since one dialog has room for every puzzle.
extra/gestures is for panning and zooming, and the shop always fits its canvas.

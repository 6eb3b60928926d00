# Siphons in the Fish Shop

This is a puzzle game that you play in a browser. A fish shop has aquariums on shelves, and hoses
hang between them. You move one hose end at a time, and water siphons downhill until the shop
settles. The aim is to bring every tank to its yellow mark in few moves, without stranding a fish.

Twelve jobs teach the game. There's also a shop of the day, and there are random shops in three
sizes. In the Workshop you can build a shop of your own. Every puzzle has a link that gives a friend
the same one. There's no account, and your stars, unfinished games and shops stay in your browser.

## Start it, and solve a puzzle

You need Stet, the language that it's written in. Run this in the project's folder:

    stet run --watch

1. Open http://127.0.0.1:8080/?puzzle=job-1. Tank A's label reads "2 → 6", since it has 2 cups and
   needs 6. Tank B is higher up, and reads "8 → 4".
2. Press **E** to pick up the hose end in tank B. It hangs at notch 1, and the page warns "In tank
   B, notch 1: this would strand the goldfish in tank B."
3. Press **Up** to raise it a notch. The page now says "In tank B, notch 2: A rises to 6, B falls to
   4, and this hose sucks air."
4. Press **Enter** to let go. Four cups run from B to A, until the end is uncovered. The labels read
   "6 ✓" and "4 ✓", and a card with three stars says "Solved in 1 move".

## How to play

Drag a hose end to any notch of a tank, or tap it and then tap where it should go. While you hold
it, the page shows where the water would settle. By keyboard, **E** picks up the next end, the
**arrows** move it, **Enter** lets go, and **Escape** puts it back, as does tabbing to a button.
**Z**, **Y**, **R** and **H** are undo, redo, restart and hint, and none of them costs anything.

Par is the fewest moves that solve a puzzle. It earns three stars, up to two more moves earn two,
and any other solution earns one.

To build a shop, choose Workshop in Puzzles. Each tank has a tab of fields, and hose ends move as
they do in a game. "Try it" plays your draft, and "Finish" makes a puzzle of it. "Swap a fish",
under My shops, changes one tank's resident in a finished shop.

## What's proved

`stet prove` proves these for every shop, move and seed, in any call that returns. It takes
rulebook.stet as the rules, and solution.stet as what playing and solving mean.

- **The water is safe.** No tank ever holds less than its fish needs or more than fits, even partway
  through a move. No cup appears or vanishes. Water runs only through a filled hose, from a covered
  end toward a lower surface.
- **A move follows the rules.** The game and the forecast get exactly the shop or the refusal that
  the rulebook gives, and the playback stops only at that shop. A move counts just if it changes the
  shop. Working one out always comes to an end, and never panics.
- **Par is the fewest moves.** Every puzzle can be solved in par, and in no fewer. A game is solved
  just when every tank is at its mark, and its stars follow from its count and par.
- **Advice is sound.** A hint is the first move of a shortest way, and an unsolved shop that gets no
  hint can't be solved in three more moves. No moves can solve a game that counts as lost.
- **A link's code reads back as the same puzzle,** and a draft's as the same draft. Two puzzles
  share an id just if they're the same seeded puzzle, or built shops with the same start and marks.
- **A built shop is a fair puzzle.** Whatever was edited, stored or linked, it starts unsolved and
  within the Workshop's limits, and its marks are where its trial's water settled. Tanks and hoses
  are accepted just if they're within those limits, and then exactly as asked. A trial counts just
  the accepted moves that change the shop, up to its limit.
- **A swap changes one resident,** and no name, tank, cup, hose or mark. It's refused only if the
  fish would be too shallow at the start or the mark, or leaves no way there within a trial's moves.
- **A kept game can be trusted.** Whatever the browser holds, a game that's read back is one that
  its count of allowed moves reaches from the puzzle's start. An unsolved game that got where it is
  by moves and restarts has the same shop and count when it's resumed from its moves.
- **The page saves no more than it should.** Nothing that saves a game or stars is called while the
  Workshop or a trial is open. Reading a game, and coming back by Back or Forward, save nothing.
  Finishing and swapping save only under My shops, and a swap removes the old entry only after
  saving the new one has reported success.

## What's only tested

`stet test --scripts` runs the tests, and needs Chromium and Python 3.10.

- **The page asks the rules the right question, and shows the answer.** Tests play it by mouse,
  touch and keys, and read back its words, its address and its canvas. They also cover what each
  edit asks for, the reasons for refusals, and that a playback or a swap ends without a panic. The
  touch tests tap buttons, but set selects directly.
- **The rulebook matches the rules below.** That includes what it shares with the code: the tables
  of fish and widths, and the helpers that tell a hose's ends apart. Random games, swaps, and par
  for the jobs and a sample of other shops are compared with a separate, plain model.
- **A code goes on giving the same puzzle.** All twelve jobs, about a hundred random and daily
  shops, and three built shops are pinned. A built shop's code is refused if it's cut off anywhere.
- **A seed gives a puzzle with the par that its size asks for.** This is tried on a sample of seeds.
  One that fell short would get an easier puzzle, whose par is still proved.
- **Undo and Redo work** in a game, a draft and a trial. A game keeps its last 1,000 steps, besides
  the kept moves that it came back with. A hint goes once the shop changes.
- **What's saved comes back, under the right id.** Games, stars, the draft and My shops are tried
  with two tabs, damage, a browser that won't save, and Back and Forward.
- **The page can be read and heard.** It fits small windows, its fields have room for their values,
  and every way of making a move wakes the sound. Forced colors, and a browser that's strict about
  sound, are only imitated in Chromium.

A few things are checked as the page runs, and would panic if they were wrong: that a new shop is
stocked within the rules, that a swapped shop is within the Workshop's limits, that only an accepted
move is played back, and any index or sum that isn't proved safe. The scenery was only checked by
eye. The sounds' levels have been measured, but nobody has listened to them.

## The rules

The first four are from the brief, SPEC.md. This is the only home of the rest.

### Water and moves

- Water is counted in whole cups, and none appears or vanishes.
- It flows only toward a lower surface, through every working hose, until the shop settles.
- A hose whose intake is uncovered stays stopped until it's reset.
- A move that would leave a fish too shallow is refused.
- A move is also refused if it would spill a tank, or put both ends of a hose in one tank.
- A move that's refused, or that changes nothing, isn't counted.
- Hanging either end resets a hose, even in the same spot. Every hose starts dry.
- The intake is the end in the higher water, or both ends if the surfaces are level. An end that's
  exactly at the surface is uncovered.
- A cup doesn't run if it would leave its tank's surface below the other's, or below the outlet.
- The hoses take turns, a cup each, in the order orange, violet, lime. A fish has to be safe after
  every cup, so a dip that would recover still refuses the move.
- Unasked, the page calls a shop lost only when too much water has run downhill, so that some height
  has less above it than the marks need. A shop can also be past saving in other ways.

### Unfinished games and stars

- The browser keeps each puzzle's unfinished game. However that puzzle is opened again, it has the
  same water, hose ends, filled and dry hoses, and count of moves. No water is played back.
- What's kept is the game after the latest move, Undo, Redo or Restart, even if the water was still
  running in the picture.
- Undo then steps back through the counted moves to the start. Anything that could have been redone,
  and anything before a Restart, is forgotten.
- A puzzle that was left solved, or at Moves 0, has no kept game, and opens at its start.
- Picking the puzzle that's open leaves it as it is, though a built shop takes the picked name.
- The 20 unfinished games that changed most recently are kept. Opening a puzzle isn't a change, and
  a damaged game counts as the oldest.
- A kept game that can't be read, or that the rules don't allow, is ignored whole. That puzzle opens
  at its start, and other games and all stars are untouched.
- A saved score that isn't 1, 2 or 3 counts as unsolved, for that puzzle alone. So does a puzzle
  that's named more than once, even with the same score. Text that can't be read as scores at all
  counts as none, and the next win sets it aside as `scores.unread`.

### The Workshop's draft

- The browser keeps one draft. "Copy the open puzzle" replaces it with that puzzle's start. A
  missing or damaged draft begins that way as the Workshop opens, and is kept from then on.
- A draft has 2 to 5 tanks. Each has a shelf 0 to 6 notches up, a height of 3 to 5 notches, 1 to 3
  cups to a notch, any resident, and whole cups. It has 1 to 3 dry hoses, and no water runs.
- A new tank comes last, empty and on shelf 0, with a height of 4, 2 cups to a notch and a snail. A
  new hose comes last, and joins A0 to B0, which is notch 0 of tanks A and B. When one is removed,
  later letters or colors close up.
- An edit is refused, with its reason, if it would break those limits, strand a fish, spill, put
  both ends in one tank, or leave an end in a removed tank, or at or above a rim. Nothing is
  adjusted to make it fit.
- Undo and Redo cover edits and copying, until a reload. An edit that changes nothing isn't a step.
- The open puzzle waits as it was, and the address goes on naming it. Share gives way to a button
  that leaves the Workshop or the trial.

### Trying and finishing

- "Try it" plays the draft by the usual rules, with no marks, hints or lost warning. It allows five
  counted moves with one hose, else four, and refuses more. Leaving the trial forgets its moves.
- "Finish" puts the marks where the trial's water settles. It's refused if every tank has its
  starting cups. It earns no stars, and leaves the draft.
- A name is plain text, trimmed, or "My shop" if that leaves nothing. One of more than 30 characters
  is refused. They're counted as Unicode code points, so 🐟 is one and a flag is two.
- The puzzle then opens under that name, with its unfinished game if it has one. Par is the fewest
  moves, and the page says so if the builder took more. After a win, "Another shop" gives a random
  medium one.
- Built shops with the same start and marks are one puzzle, whatever the name or trial, and
  whichever way round a hose was hung. They share stars and an unfinished game, among the 20, but
  never with a seeded puzzle.
- "My shops" lists each puzzle that was finished in this browser once, with its latest name and its
  stars, latest finished first. The bin removes one at once, and leaves its link, stars and game.

### Swapping a fish

- The swapped shop has the same name, tanks, cups, hoses and marks. It opens as a picked puzzle
  does, with its own link, par, stars and unfinished game.
- It replaces the old entry, and comes first in My shops. If that puzzle is already listed, it's
  listed once, under the swapped shop's name.
- A fish is refused if it would be too shallow in the tank's starting cups, or at its mark.
- The trial's moves may strand the new fish on the way to the marks. The link then carries a
  shortest way that doesn't, so par may rise. If there's none within a trial's limit of moves, the
  swap is refused, since a link has to show that its shop can be solved.
- A refusal gives its reason, and changes nothing. Canceling, or choosing the resident that's
  already there, changes nothing either, and goes back to Puzzles.

### Links, Back and Forward

- A link names a puzzle, and carries no game. A job, a day's shop or a random one grows from its
  seed. A built shop's link has the name, the start, the trial's moves and the marks. It needs
  nothing that's saved, and par is worked out again as it opens.
- A link is damaged if it can't be read, breaks the Workshop's limits, or has moves that don't lead
  to its marks. Any bad code, even an empty one, opens what the bare address would, and the page
  says that the link was damaged.
- Coming back by Back or Forward opens the puzzle that was showing again, as a reload would, with
  its game as it's kept now. It closes the Workshop, a trial or a dialog, puts back a held end, and
  saves nothing. The Workshop then opens on the draft as it's kept now.
- That goes for Back or Forward over a `#` too, and the address is changed to name the puzzle that
  was showing. Typing a new `#` leaves the page as it is.

### Several tabs

- Tabs keep each other's games and shops. If they have the same puzzle or the draft open, each goes
  on undisturbed, and the latest change is kept.
- If the Workshop opens on a draft that another tab has changed, it has nothing to undo.

### A browser that won't save

- What was last saved stays. A game goes on without a notice, and the tab keeps its draft until a
  reload.
- A finished or swapped shop still opens, and the page says to keep its link. A swap leaves the old
  entry in My shops. Finish opens the game that was last saved, so it may restart the open puzzle,
  if that's the one that was finished.

### Sound, keys and colors

- With Sound on, the click, tap or key press that makes a move starts the sound, or wakes it if the
  browser has suspended it. So do Undo, Redo and turning Sound on.
- The letter keys are left to a field while it has the focus.
- With forced colors on, as in a Windows contrast theme, the open puzzle, a held end and Sound while
  it's on have the theme's highlight. An earned star is solid, and any other is an outline.

## What must always hold

- A game that comes back is one that its count of allowed moves reaches from the puzzle's start.
  Whatever the browser holds, no fish is stranded and no cup appears or vanishes.
- Leaving an unfinished game and coming back to it while it's kept changes neither the shop nor the
  count.
- Going Back or Forward never loses a kept game, the draft or a star.
- Share's link opens the puzzle that's showing.
- One damaged score, game or entry of My shops never costs another.
- A code goes on giving the puzzle that it gives today.
- Whatever a link or the browser holds, a built shop that opens has an unsolved start, with safe
  fish and dry hoses. It can be solved in par moves, and in no fewer.
- A link gives everyone exactly the shop and marks that were finished.
- Building, trying and finishing change no puzzle's stars or kept game.
- A swap changes one resident, and no cup, hose or mark.
- A swap changes neither the draft nor any puzzle's stars or unfinished game.

## Limits

- Stet's pages are experimental. This one has only been tried in Chromium, and not in Safari or
  Firefox.
- The page fits windows down to 320 by 480, or 568 by 320, and scrolls in smaller ones. Very large
  text may make a narrow window scroll.
- The letter keys need a Latin layout, though their buttons work with any.
- In the largest shops, opening the puzzle or finding a hint can hold the page up for as much as a
  second on a desktop. A swap can take longer, if it has to find another way to the marks. Of some
  50,000 swaps in the largest shops, 800 had to, and the slowest takes five or six seconds.
- If two tabs save at the same moment, or the saved order of the games is damaged, the game that's
  dropped next may not be the oldest.

## The code

Everything is in site/src. Its folder rules/ has the game, with no vars or views, and scene/ draws a
frame from plain values. In rules/, codes.stet has the format of a built shop's link, draft.stet has
the Workshop's limits, and reach.stet keeps every search short. rulebook.stet, solution.stet and
proofs/ are only for the prover. They, the other spec functions, the numbers in claims and the
tests' plain models repeat the code on purpose, so that one slip can't change both.

The page's state is in layers. A file imports only from its own layer or an earlier one, and no two
import each other.

1. scores, unfinished and my_shops keep stars, games and finished shops. choices says which puzzle
   comes next, words has what the page says, and sound has its tones.
2. hand has the held end, effects has the notice and the running water, and hints has the hint. mode
   says whether a game, the draft or a trial is on the shelves.
3. play, drafts and trials each change one of those three.
4. shelves answers for whichever is showing, screens has the ways between them, and address has the
   open puzzle's link.
5. gestures and commands handle the pointer, the keys and the toolbar.

The other files are views, which app.stet puts together, and a view's styles are in the .css file of
the same name. A function that changes the shelves calls `effects.clear`, which also puts back the
held end, so its callers needn't.

The browser keeps each game's moves under `game/ID`, their order under `game-order`, each finished
shop under `built/ID`, and the rest under `draft`, `scores` and `sound`. A seeded puzzle's id is its
code.

A file's tests are in the .tests file of the same name. sharing.tests opens built shops' links,
visits.tests has the model of two tabs, and windows.tests tries small windows. Page tests share the
helpers in player.tests and builder.tests. The scripts in test/ drive Chromium themselves, for what
a page test can't see.

The page uses Stet's look, icons, dialog, tabs, toasts, shortcuts and extra/undo. It leaves out
tooltips, since every button but a bin shows its label, and menus, since one dialog has room for
every puzzle, and a tank's fields are plain selects. extra/gestures is for panning and zooming, and
the shop always fits its canvas. Games and My shops use Storage directly, since a slot has one fixed
key, and records are loaded and saved only after a wait. So does the draft, since a slot would let
another tab change it in the middle of an edit.

# Borrowed Legs

Pip is a tiny gymnast and Greta is a lanky goalkeeper, and they've swapped bodies just before the
obstacle test. You point at a landing, and she jumps with the effort that her old legs would have
needed, so you have to aim wrong on purpose. Every landing teaches her a little. Then they swap
back, and their own legs feel wrong. In the third round, the purple mats swap them in mid-course.
A report card plots where each of them meant to land against where she did.

It's a page of HTML and SVG, written in Stet. Stet's pages are experimental, and this one has been
tried only in Chromium.

    stet run --watch    # serves it at http://127.0.0.1:8080
    stet prove          # proves the claims
    stet test           # runs the tests, which need Node 22.15 or later, and Chromium

## How to play

- **Click** to jump. Click on the piece that she's standing on to run there. With a finger, slide to
  aim and lift to go. With the keyboard, the arrows aim (finely with Shift), and Enter or Space goes.
- **Stay off the floor,** and land in the hoops for stars. A star earns a mark and a fall loses one.
  After a fall, she goes back to where she took off.
- **If it's too hard,** turn on "Show where she'll land". That costs no marks.
- The report card opens at any time. Each tab has its own test, which outlasts a reload.

## How they misjudge

A body has *legs*: a strength, and a pull to one side. A mind has a *habit*: the legs that it
expects. She tries for no more than she believes she can reach, and goes wrong by the difference
between the two. Each jump, even a fall, closes a fifth of that gap. A run is misjudged too, but it
stops at the edge, teaches nothing, and isn't on the report.

## The rules, and what's proved

These are proved for every game, of calls that return. The claims are in site/src/rules.

- **A pupil's aim is adjusted only from her own jumps.** Her habit is always exactly what those
  jumps, in order, make of the one that she began with. (pair.stet)
- **Habits stay with the mind, and strength with the body.** A swap puts each mind in the other
  body, and changes neither habit. Every landing is worked out from the habit of the mind and the
  legs of the body that made the jump. (pair.stet)
- **The report has exactly one entry for each jump, in order.** A jump adds one at the end, and a
  run or a swap adds none. (exam.stet, report.stet)
- **Practice never makes her worse on the legs that she's using.** Each landing brings a wrong habit
  closer to them, and never past them. Once it fits, she goes exactly the way that she means to.
  (legs.stet)
- **Between moves, the runner is always on a piece of apparatus.** (exam.stet)

These are only tested:

- The size of a lesson, the sideways veer, and the limit on what she'll try for.
- Which piece a spot is on, the stars, the grades, and when the swaps come.
- That every star can be won without a fall, and that wild pointing never leaves her stuck.
- All of the page: that a click makes one move, that the plots, the table and the figures show the
  right jumps for the right pupil, reloading, starting over, keys, touch, and fitting on a phone.

The drawings were checked by eye. No test listens to the sound.

## The code

In site/src, rules/ has the game, with no vars or views. game.stet holds the test that's under way,
gym/ draws it and takes the player's aim, and card/ is the report card.

The page uses Stet's look, data_table, dialog, tooltips and icons. It leaves out three parts:

- shortcuts, since its only keys steer the gym while that has the focus, and aren't commands.
- tabs, since the report card is a sheet of paper over the game, which suits a dialog.
- toasts, since the coach's remarks have to stay in view while you aim.

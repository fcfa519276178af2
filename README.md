# Borrowed Legs

Pip is a tiny gymnast and Greta is a lanky goalkeeper, and they've swapped bodies just before the
obstacle test. You point at a landing, and she jumps with the effort that her old legs would have
needed, so you have to aim wrong on purpose. Every landing teaches her a little. Then they swap
back, and their own legs feel wrong. In the third round, the purple mats swap them in mid-course.
A report card plots where each of them meant to land against where she did.

It's a page of HTML and SVG, written in Stet. Stet's pages are experimental, and this one has been
tried only in Chromium.

    stet run --watch    # serves it at http://127.0.0.1:8080
    stet prove          # proves the claims
    stet test           # runs the tests, which need Node 22.15 or later, and Chromium

## Questions for the owner

The spec leaves these open.

- **Should a jump that a wall stops count as falling short?** The report uses where she came down.
  So a pupil who goes 56% too far can be plotted as 50% short, and her remark agrees. Such jumps
  could be marked "Hit the wall" instead.
- **Should a game outlast its tab?** Closing the tab loses the game and its report, without a
  warning. Keeping it would mean that all tabs share one game.
- **Should the plots number their marks?** A mouse that rests on a mark shows which jump it is.
  With a keyboard or a finger, the table has the same facts, but doesn't say which mark is which.
- **With two fingers down, which one aims?** It's the later, so a resting thumb does no harm, but a
  palm that brushes the gym makes her jump. Choosing the earlier would reverse that.

## How to play

- **Click** to jump. Click on the piece that she's standing on to run there. With a finger, slide to
  aim and lift to go. With the keyboard, the arrows aim (finely with Shift), and Enter or Space goes.
  A double click or a double tap makes one move at most, and none if it closes a dialog.
- **Stay off the floor,** and land in the hoops for stars. A star earns a mark and a fall loses one.
  After a fall, she goes back to where she took off.
- **If it's too hard,** turn on "Show where she'll land". That costs no marks, and outlasts a
  reload.
- The report card opens at any time. Each tab has its own test, which outlasts a reload. If Back
  brings up a page that has fallen behind that test, your next move only brings it up to date.

## How they misjudge

A body has *legs*: a strength, and a pull to one side. A mind has a *habit*: the legs that it
expects. She tries for no more than she believes she can reach, and goes wrong by the difference
between the two. Each jump, even a fall, closes a fifth of that gap. A run is misjudged too, but it
stops at the edge, teaches nothing, and isn't on the report.

## The rules, and what's proved

These are proved for every game, of calls that return. Nothing proves that the page never panics.
The claims are in site/src/rules, apart from the last.

- **A pupil's aim is adjusted only from her own jumps.** Her habit is always exactly what those
  jumps, in order, make of the one that she began with. She means to land where you point, cut short
  only by her own habit. If she has made the same jumps in two games, then the same click, from the
  same spot and body, gives the same jump in both, whatever the other pupil did. A run is misjudged
  by that habit too. (pair.stet, exam.stet)
- **Habits stay with the mind, and strength with the body.** A swap puts each mind in the other
  body, and changes neither habit. Every landing is worked out from the habit of the mind and the
  legs of the body that made the jump. Whichever way she jumps, she goes wrong by the difference
  between them, to within 3 cm along and across, unless a wall stops her. (pair.stet, exam.stet,
  legs.stet)
- **The report has exactly one entry for each jump, in order.** A jump adds one at the end, and a
  run or a swap adds none. The list for a pupil's plots and grade has all of her jumps, in order,
  and none of the other's. Drawing those lists is only tested. (exam.stet, report.stet)
- **They swap at the start of each round and at each landing on a purple mat, and at no other
  time.** The six crossings come in order, and only landing on the finish ends one. (exam.stet)
- **Practice never makes her habit worse for the legs that she's using.** Each landing brings a
  wrong habit a fifth of the way to them, give or take rounding, and never past them. Rounding can
  still add a centimeter to a miss. Once the habit fits, she goes exactly the way that she means to,
  unless a wall or the edge of a run stops her. (legs.stet)
- **Between moves, the runner is always on a piece of this round's apparatus.** She stays where she
  lands, and after a fall she's back where she took off. All of a piece's top holds her, and nothing
  more than 8 cm past an edge does. (exam.stet, course.stet)
- **Each hoop gives each runner one star,** the first time that she lands in it. A tally counts the
  stars and falls in its list. A+, A and B take 8, 4 and 0 marks, and more stars or fewer falls
  never lower a grade. (exam.stet, report.stet)
- **Playing back a saved game takes every saved turn, once and in order.** That the page saves the
  right turns, and reads them back, is only tested. (history.stet)
- **No handler calls `game.start_over` without a yes from a dialog.** That doesn't stop other code
  in game.stet from erasing the game, and it rests on Stet's experimental model of pages. (app.stet)

The claims share some geometry with the code, so a slip there would leave them true. It's only
tested, along with the rest of these:

- Adding and measuring ways.
- That a toehold on an edge counts, just where a run pulls up, and that each piece is drawn at the
  place and size that the rules give it.
- The line between a C and a D.
- That every star can be won without a fall, and that wild pointing never leaves her stuck.
- That a reload loses nothing, in any of the six crossings, and that jumps made while storage was
  full are saved later. Every page test also checks that the saved turns play back to the game on
  screen, whenever the player may take a turn (the `tested claim` in game.stet).
- That the card shows the right jumps for the right pupil. Every row of the table and every mark on
  the plots is read back, for a game of 74 jumps in which the pupils fare differently. In three games of
  wild aim, every mark is measured to be inside its own plot.
- The rest of the page: that a click makes one move, even when it's doubled or fingers and keys
  overlap, the figures on the sidelines, showing each swap, starting over, keys and their focus,
  touch, and fitting on a phone.

The drawings were checked by eye. No test listens to the sound.

## The code

In site/src, rules/ has the game, with no vars or views. game.stet holds the test that's under way,
gym/ draws it and takes the player's aim, and card/ is the report card.

The page uses Stet's look, data_table, dialog, tooltips and icons. It leaves out three parts:

- shortcuts, since its only keys steer the gym while that has the focus, and aren't commands.
- tabs, since the report card is a sheet of paper over the game, which suits a dialog.
- toasts, since the coach's remarks have to stay in view while you aim.

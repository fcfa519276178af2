# Borrowed Legs

Borrowed Legs is a game in which you cross a school gym in a classmate's body. Pip is a tiny gymnast
and Greta is a lanky goalkeeper, and they've swapped bodies just before the obstacle test. You point
at a landing, and she jumps with the effort that her old legs would have needed, so you have to aim
wrong on purpose. Every landing teaches her a little, and then they swap again. A report card plots
where each of them meant to land against where she did.

## Starting it

The game is a page of HTML and SVG, written in Stet. You need Stet, and Node 22.15 or later. Run
this in the project's folder, and then open http://127.0.0.1:8080.

    stet run --watch

Stet's pages are experimental, and this one has been tried only in Chromium.

## Your first jump

1. Leave "Ordinary test" chosen, click "Swap bodies", and wait for the lightning to stop. Pip is now
   on Greta's long legs.
2. Press Space. A target comes up ahead of her, and says "Jump 2.00 m".
3. Those legs will take her farther than she expects, so aim short of where you want her. Press
   Left four times, and the target says "Jump 1.60 m".
4. Press Space again. The coach says "Pip meant 1.60 m and went 2.55 m. Landed on the mat.", and Pip
   is now "20% used to them".

Carry on from piece to piece until she reaches the finish. Stay off the floor, and land in the hoops
for stars. You can also click or tap where she should jump, or on her own piece to have her run
there. If it's too hard, turn on "Show where she'll land". If it's too easy, start over and choose
"Sports day", which puts hurdles and banners in her way.

## What's proved, and what's only tested

The proofs cover how a move is worked out and recorded, in every game. Above all, a pupil learns
only from her own jumps, a swap leaves habits with the mind and strength with the body, and the
report has each jump once and in order.

Turning your click into a spot, saving, showing the results and the fairness of the courses are only
tested. Nor is it proved that the page never stops with an error.

    stet prove          # proves the claims
    stet test --scripts # runs the tests, which also need Chromium

The rest of this page is the fine print. **A rule is proved only where it says so,** and the files
that it names have the claims. They're in site/src/rules, apart from app.stet, words.stet and
gym/sides.stet, which are under site/src. [The limits of the checks](#the-limits-of-the-checks) come
after the rules.

## The rules

### Aiming

- A mouse aims by pointing, and a click goes. A finger slides to aim and lifts to go, and with two
  fingers down, the later one aims. The arrow keys aim, finely with Shift, and Enter or Space goes.
- Pointing at her own piece is a run, and never a jump. Wherever its top or side is found in the
  picture, the spot that's aimed at is one that she runs to, and no other aim is changed.
  *Proved in gym/sides.stet, piece.stet and exam.stet.*
- In the top 8 cm of that side, where her toes would hold, she heads for the very spot. Lower down,
  she heads for the nearest spot on the piece's top, and the target shows there. Shadows, a bench's
  legs and other pieces' sides are floor, and wherever another piece shows it's a jump.
- "Show where she'll land" costs no marks, and outlasts a reload. It marks a hit on an obstacle
  beforehand, and says how far too low or high she'd be.
- The target's label and the forecast's words are drawn in front of everything, and kept inside the
  picture. The label moves up when it would be cut off, or would meet the forecast.
- A double click or a double tap makes one move at most, whenever she becomes ready, and none if it
  closes a dialog. That's two presses that go down within half a second and 30 px of each other. A
  press in the gym that made no move may be tried again at once. Taps that are more than half a
  second apart are separate, so the second may answer "Tear it up".

### How they misjudge

A body has *legs*, which have a strength and a pull to one side. A mind has a *habit*, which is the
legs that it expects.

| Body | Height | Strength (its longest jump, before any pull) | Pull |
|-|-|-|-|
| Pip's, the tiny one | 1.40 m | 3.20 m | None |
| Greta's, the lanky one | 2.00 m | 5.00 m | 20 cm to her left for each meter forward |

The lanky body's pull comes on top of its strength, so she can go a little over 5.00 m.

- She means to land where you point, or as far toward it as she believes she can reach. The jump
  goes wrong by the difference between her habit and the legs that she's using, to within 3 cm along
  and across, unless something stops her. *Proved in pair.stet and legs.stet.*
- Her habit is the one that she began with, changed by each of her own jumps in turn, and by nothing
  that the other pupil does. *Proved in pair.stet and exam.stet.*
- Each jump closes a fifth of the gap between her habit and the legs, give or take rounding, even if
  she falls or is stopped. It never overshoots, so practice never makes her habit worse for those
  legs, though rounding can still add a centimeter to a miss. Once the habit fits, she goes exactly
  where she means to, unless a wall, an obstacle or the edge of a run stops her.
  *Proved in legs.stet and pair.stet.*
- A run is misjudged too, but teaches nothing. Its line leads to where a jump would have come down
  with no obstacles. She goes as far along it as her piece allows, in steps of a fortieth of its
  length, give or take a centimeter. *Proved in piece.stet, spot.stet and exam.stet.*
- If a run would have ended beyond a wall, its line leads to the nearest spot on that wall. Saved
  games depend on that.

### Rounds, stars and grades

There are three rounds, and each body crosses the gym once in each. The pupils are in borrowed legs
for the first round, and back in their own, which now feel wrong, for the second. The third has
purple mats. A purple mat is what the report card calls a "charged mat".

- The six crossings come in order, and only landing on the finish ends one. *Proved in exam.stet.*
- They swap at the start of each round and at each landing on a purple mat, and at no other time. A
  swap puts each mind in the other body, and changes neither habit.
  *Proved in exam.stet and pair.stet.*
- Between moves, the runner is always on a piece. She stays where she lands, and after a fall she's
  back where she took off. All of a piece's top holds her, and nothing more than 8 cm past an edge
  does. *Proved in exam.stet and piece.stet.*
- Each hoop has one star in each crossing, for the first landing in it. A swap on a purple mat
  doesn't bring it back. *Proved in exam.stet.*
- A star earns a mark and a fall loses one. An A+ takes 8 marks, an A 4 and a B 0, and more stars or
  fewer falls never lower a grade. *Proved in report.stet.*
- A C takes -5 marks, and anything lower is a D.

### Walls and obstacles

Each of the gym's four sides is a wall. An obstacle is a hurdle or a banner, and spans the gym at
one distance along it. Only sports day has obstacles.

- If a jump would have gone L whole centimeters with nothing in its way, then a share t of the way
  along, her feet are L × t × (1 − t) cm up. She clears a hurdle if her feet are at least 60 cm up,
  and passes under a banner if her head is at most 2.40 m up. That depends only on her flight and
  her body, whoever is in it. *Proved in obstacle.stet and pair.stet.*
- She meets each obstacle whose line that flight reaches, in order, going either way. The first that
  she fails stops her, even if a wall would have too, and no other does. She comes down where her
  line crosses it, rounded toward her take-off and kept inside the gym. How far too low or high she
  was is rounded up to a centimeter. *Proved in obstacle.stet and pair.stet.*
- Nobody gets past an obstacle without clearing it, and no run takes her past one.
  *Proved in exam.stet.*
- She hits the wall if she would have come down beyond any side, and no obstacle stops her. Coming
  down exactly on the boundary is an ordinary fall.
  *Proved in pair.stet, layout.stet and exam.stet.*
- A jump that's stopped is one jump and one fall, so it wins no star, swaps nobody and ends no
  crossing. Being stopped changes neither how far she meant to go, nor how far she would have gone.
  *Proved in exam.stet and pair.stet.*
- Its Result is "Hit the wall", "Hit the hurdle" or "Hit the banner", by what stopped it, and no
  other jump's is. *Proved in words.stet.*
- Its Actual, its Off by and the floor plan go by where she came down. The coach and its marks'
  captions say how far she "would have gone", and for an obstacle, how far too low or high she was.
- Both plots under "How far she went" use the distance that she would have gone, and mark it with a
  diamond in the color of the legs that she had. A pupil's key explains the diamonds only if she has
  one, and names only the things that she has hit.
- What she says aloud is about what stopped her, and never about going too far or short.
- The picture looks straight along each obstacle. A hurdle is drawn in pale sections, with a bold
  one in the runner's lane that shows its height against her. A banner is one cloth that hangs from
  the ceiling over her lane, with only its shadow below. On the floor plans, a hurdle is a solid
  orange line and a banner a dashed blue one.
- On a jump that meets an obstacle, she stays upright and flies at exactly the rules' height, with
  no somersault or dive. If an obstacle or an end wall stops that jump, she drops from there. At the
  back wall or the near side, she flies her whole arc down to the floor.

### The report card

- The report has exactly one entry for each jump, in order. A jump adds one at the end, and a run or
  a swap adds none. The list for a pupil's plots and grade has all of her jumps, in order, and none
  of the other's. *Proved in exam.stet and report.stet.*
- The card opens at any time, with the focus on "Close". Its plots don't number their marks, but a
  mouse that rests on one shows which jump it is. Their keys can be told apart only without forced
  colors.

### Sports day

The opening card offers the ordinary test, which is the default, or sports day. That has the same
three rounds, swaps, learning and grades, on a numbered course.

- Type a course number from 1 to 999, or press "Surprise me" to have one filled in. Ordinary spaces
  around it and zeros before it are ignored. Any other entry, even one with a no-break space, is
  refused with a sentence, and starts no game. For a blank, that sentence waits until you've tried
  to begin.
- The gym shows the course as soon as it's chosen, and the coach and the report card show its
  number. A reload, "Start over" and "Play again" all keep it. A refused entry isn't kept, so a
  reload then shows the ordinary test. Back may bring one back, and it's still refused.
- A number always gives the same three layouts. Each has the usual start and finish, three hoops,
  and two to four obstacles, with at least one hurdle and one banner. The third has two purple mats.
  Pieces never overlap.
- No piece reaches a wall, and no obstacle crosses anywhere that she can stand. That's checked
  whenever a layout is made, and the proofs rest on that check.
- Course 1's first round has the ordinary test's pieces, with hurdles at 380 and 1750 cm, and
  banners at 675 and 2090.
- Every course is fair. Each crossing can be finished with every star and no fall, even if your
  pointing is 10 cm off, and no landing leaves her stranded. The safe jump needn't be the one that
  the course was designed around. Where that would mean pointing at her own piece's side, there's
  another that's as safe.

### Links to a course

- On sports day, the report card has "Copy link" beside the course number, before, during and after
  the game. It copies the page's own address, ending in `?course=417` for course 417, and says "Link
  copied". The link has no other query, no `#` part, and nothing else about the game or the player.
  If the browser won't copy, the card says so, and shows the link as text that's already selected.
- A link leads to the opening card, with sports day chosen, its number filled in and that course in
  the gym. Until "Swap bodies", you may still pick another or the ordinary test.
- A link's number is read just as a typed one is, and a bad one is never taken for the ordinary
  test. *Proved in choice.stet.*
- A link to `007` is one to course 7, though the field shows the number as it was written. A bad or
  empty one is refused at once, with the usual sentence. If `course` comes twice, the first counts.
  The rest of the address is ignored, and one with no `course` changes nothing.
- A link is used once, and then leaves the address bar. So a reload or Back keeps what you've chosen
  or played since.
- A link works the same however early it was loaded. A browser may load it before it's asked for,
  and it does nothing until its page is shown. One that's never followed changes nothing.
- A link never tears up a game unasked. If its tab has one that's begun or over, even on the same
  course, it asks as "Start over" does. Yes leads to the link's opening card, and no drops the link
  and keeps the game.

### Saved games

- A game belongs to its tab, and ends with it. It outlasts a reload. If Back brings up a page that
  has fallen behind that game, your next move only brings it up to date.
- No move changes a game's course. A saved game is played back on the course that its number gives,
  or on the ordinary test if it has none. Every saved turn is taken, once and in order.
  *Proved in exam.stet, history.stet and sports_day.stet.*
- Starting over needs a yes from a dialog, whether a button or a link asks for it.
  *Proved in app.stet, which rests on Stet's experimental model of pages.*

### Small screens

- On an upright phone, the opening card always comes up with the page at its top, so you may have to
  scroll to "Swap bodies". Enter presses it from there. Each crossing begins with the whole gym in
  view.
- On a phone that's held sideways, and for the later story cards, the page scrolls to the card's
  button as the card comes up. A link's course is filled in after that, and may push it lower.
- In a window under about 840 px wide, each row of "Every jump" becomes a card that names its facts,
  so at the usual text size nothing scrolls sideways from 320 px up. The plots' labels are never
  under 10 px at those widths.

## The limits of the checks

The proofs take three things on trust, and could miss a slip there. These are only tested:

- Distances are added and measured rightly.
- Each round is played on its own layout.
- She comes down at the right place along a wall, and a run that would have ended beyond one heads
  for the right place on it.

These are the steps next to a proved rule that are only tested:

- Her own piece is found in the picture, the spot is the nearest, and it's handed to the game.
- A toehold on an edge counts, and each piece is drawn at the place and size that the rules give it.
- A link's number is found in the address, and that choice is handed to the game.
- Only starting over erases a game or changes its course, and a link that you've said no to doesn't.

The other rules rest on tests, and this is how far the larger ones go.

- **Courses.** The tests make all 999, and check that no two layouts are alike. A checksum pins them
  all. In the ordinary test too, every star can be won without a fall, and wild pointing never
  leaves her stuck.
- **Fairness.** On each course, a player who is always 10 cm off wins all 18 stars with no fall,
  pointing only at what the narrowest window shows. From every piece, in both bodies and at three
  stages of learning, she can run up from its rim and jump on, for each of twelve directions of
  slip. Those are samples of the habits, spots and slips, and not all of them.
- **Obstacles.** Hits agree with a model that follows her a centimeter at a time. Obstacles are
  drawn in their places, and cover no piece.
- **The target.** Its label and the forecast's words are measured for a grid of aims, in a wide
  window and the narrowest.
- **Links.** A script in test/ has Chromium really prerender a link. The tests use a stand-in for a
  browser that won't copy. That the link is then selected, ready for Ctrl+C, was checked by hand.
- **Saving.** Three recorded games keep their landings, habits, stars, falls and grades. A reload
  loses nothing in any of the six crossings, and jumps made while storage was full are saved later.
  Every page test also checks that the saved turns play back to the game on screen, whenever the
  player may take a turn (the `tested claim` in game.stet).
- **The report card.** Every row of the table and every mark on the plots is read back, for a game
  of 74 jumps in which the pupils fare differently, and every mark for a game of wild aim. In three
  such games, every mark is measured to be inside its own plot. The table is measured at ten widths
  from 320 px up, and the plots' labels at fourteen.
- **The rest of the page.** The tests cover what the coach and the pupils say, the figures on the
  sidelines, showing each swap, the keyboard's focus, and that a click makes one move even when
  fingers and keys overlap.

The drawings were checked by eye. No test listens to the sound.

## The code

In site/src, rules/ has the game, with no vars or views. game.stet holds the test that's under way,
gym/ draws it and takes the player's aim, and card/ is the report card. link.stet follows and makes
links to a course, and starting_over.stet asks before a game is torn up.

In rules/, a course has a layout for each round, and a layout has pieces and obstacles. The ordinary
test's are in ordinary.stet, and sports_day.stet builds the others from their numbers, a safe jump
at a time. A saved game holds only that number and its turns, so any change to a layout would
rewrite games already played. A turn holds the spot that was meant, after gym/sides.stet has read
the aim, so how a piece is drawn never changes a saved game.

The page tests share steps.tests, boxes.tests and gym/pixels.tests, and rules/players.tests plays
whole games for any test. The spec functions, rules/flights.tests and the figures that tests work
out for themselves are independent checks, so keep them apart from the code that they check.

The page uses Stet's look, data_table, dialog, tooltips and icons. It leaves out three parts:

- It has no shortcuts, since its only keys steer the gym while that has the focus, and aren't
  commands.
- It has no tabs, since the report card is a sheet of paper over the game, which suits a dialog.
  Sports day is a choice in a form, which suits radio buttons.
- It has no toasts, since the coach's remarks have to stay in view while you aim, and so does a link
  that you have to copy by hand.

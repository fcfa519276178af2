# Borrowed Legs

Pip is a tiny gymnast and Greta is a lanky goalkeeper, and they've swapped bodies just before the
obstacle test. You point at a landing, and she jumps with the effort that her old legs would have
needed, so you have to aim wrong on purpose. Every landing teaches her a little. Then they swap
back, and their own legs feel wrong. In the third round, the purple mats swap them in mid-course.
A report card plots where each of them meant to land against where she did. On sports day, they do
it all on one of 999 numbered courses, with hurdles and banners in the way.

It's a page of HTML and SVG, written in Stet. Stet's pages are experimental, and this one has been
tried only in Chromium.

    stet run --watch    # serves it at http://127.0.0.1:8080
    stet prove          # proves the claims
    stet test --scripts # runs the tests, which need Node 22.15 or later, and Chromium

## How to play

- **Click** to jump. Click on the piece that she's standing on to run there. With a finger, slide to
  aim and lift to go. With the keyboard, the arrows aim (finely with Shift), and Enter or Space goes.
  With two fingers down, the later one aims.
- **Her own piece's side counts as the piece.** Pointing at it is a run toward the nearest spot on
  its top, where the target then shows. Within 8 cm of the top, where her toes would hold, she runs
  toward the very spot. Shadows, a bench's legs and other pieces' sides are floor, and wherever
  another piece shows it's a jump.
- **A double click or a double tap** makes one move at most, whenever she becomes ready, and none if
  it closes a dialog. That's two presses that go down within half a second and 30 px of each other.
  A press in the gym that made no move may be tried again at once. Taps that are more than half a
  second apart are separate, so the second may answer "Tear it up".
- **Stay off the floor,** and land in the hoops for stars. A star earns a mark and a fall loses one.
  After a fall, she goes back to where she took off. An A+ takes 8 marks, an A 4, a B 0 and a C -5.
  Anything lower is a D.
- **If it's too hard,** turn on "Show where she'll land". That costs no marks, and outlasts a
  reload.
- **The target's label and the forecast's words** are drawn in front of everything, and kept inside
  the picture. The label moves up when it would be cut off, or would meet the forecast.
- **The report card** opens at any time, with the focus on "Close". Its plots don't number their
  marks, but a mouse that rests on one shows which jump it is. In a window under about 840 px wide,
  each row of "Every jump" becomes a card that names its facts, so at the usual text size nothing
  scrolls sideways from 320 px up. The plots' labels are never under 10 px at those widths. Their
  keys can be told apart only without forced colors.
- **On an upright phone,** the opening card always comes up with the page at its top, so you may
  have to scroll to "Swap bodies". Enter presses it from there. Each crossing begins with the whole
  gym in view.
- **A game belongs to its tab,** and ends with it. It outlasts a reload. If Back brings up a page
  that has fallen behind that game, your next move only brings it up to date.

## How they misjudge

A body has *legs*: a strength, and a pull to one side. A mind has a *habit*: the legs that it
expects. She tries for no more than she believes she can reach, and goes wrong by the difference
between the two. Each jump, even a fall, closes a fifth of that gap.

| Body | Strength (its longest jump, before any pull) | Pull |
|-|-|-|
| Pip's, the tiny one | 3.20 m | None |
| Greta's, the lanky one | 5.00 m | 20 cm to her left for each meter forward |

The lanky body's pull comes on top of its strength, so she can go a little over 5.00 m.

A run is misjudged too, but it teaches nothing, and isn't on the report. One that would leave her
piece goes along its line and stops at the edge, within a fortieth of the run's length, give or take
rounding. If it would have ended beyond a wall, its line runs to the nearest spot on that wall.
Saved games depend on that.

## Hitting the wall

A jump hits the wall when it would otherwise have come down beyond any of the gym's four sides, and
no obstacle stops it. Coming down exactly on the boundary is an ordinary fall.

- It's one jump and one fall, and teaches her as much as any other.
- Its Result is "Hit the wall". Actual, Off by and the floor plan go by where she came down.
- The coach and its marks' captions say how far she "would have gone", and both plots under "How far
  she went" use that distance. Its marks there are diamonds in the color of the legs that she had.
  A pupil's key explains them only if she has one.
- What she says aloud is about the wall, and never about going too far or short.

## Sports day

The opening card offers the ordinary test, which is the default, or sports day. That has the same
three rounds, swaps, learning and grades, on a numbered course with hurdles and banners.

- **Choosing.** Type a course number from 1 to 999, or press "Surprise me" to have one filled in.
  Ordinary spaces around it and zeros before it are ignored. Any other entry, even one with a
  no-break space, is refused with a sentence, and starts no game. The gym shows the course as soon
  as it's chosen, and the coach and the report card show its number. A reload, "Start over" and
  "Play again" all keep it. A refused entry isn't kept, so a reload then shows the ordinary test.
- **Courses.** A number always gives the same three layouts. Each has the usual start and finish,
  three hoops, and two to four obstacles, with at least one hurdle and one banner. The third has two
  purple mats. Pieces never overlap or reach a wall. Course 1's first round has the ordinary test's
  pieces, with hurdles at 380 and 1750 cm, and banners at 675 and 2090.
- **Every course is fair.** Each crossing can be finished with every star and no fall, even if your
  pointing is 10 cm off, and no landing leaves her stranded.
- **An obstacle** spans the gym at one distance along it. None crosses anywhere that she can stand,
  so runs never meet one.
- **Her flight.** If a jump would have gone L whole centimeters with nothing in its way, then a
  share t of the way along, her feet are L × t × (1 − t) cm up. She meets each obstacle whose line
  that flight reaches, in order, going either way.
- **She clears a hurdle** if her feet are at least 60 cm up, and **passes under a banner** if her
  head is at most 2.40 m up. The tiny body is 1.40 m tall and the lanky one 2.00 m, whoever is in it.

The first obstacle that she fails stops her, even if a wall would have too. She comes down where her
line crosses it, rounded toward her take-off and kept inside the gym.

- It's one jump and one fall, and teaches her as much as any other. It wins no star, swaps nobody
  and ends no crossing.
- Its Result is "Hit the hurdle" or "Hit the banner". The coach and the captions add how far too low
  or high she was, rounded up to a centimeter.
- The table and the plots treat it as they do a wall. Her key names only the things that she has
  hit, and what she says aloud is about the obstacle.
- "Show where she'll land" marks the hit beforehand, and says how far too low or high she'd be.

The picture looks straight along each obstacle. A hurdle is drawn in pale sections, with a bold one
in the runner's lane that shows its height against her. A banner is one cloth that hangs from the
ceiling over her lane, with only its shadow below. On a jump that meets either, she stays upright
and flies at exactly the rules' height, with no somersault or dive. On the floor plans, a hurdle is
a solid orange line and a banner a dashed blue one.

## Sending a link to a course

- **Copying.** On sports day, the report card has "Copy link" beside the course number, before,
  during and after the game. It copies the page's own address, ending in `?course=417` for course
  417, and says "Link copied". The link has no other query, no `#` part, and nothing else about the
  game or the player. If the browser won't copy, the card says so, and shows the link as text that's
  already selected.
- **Opening.** A link leads to the opening card, with sports day chosen, its number filled in and
  that course in the gym. Until "Swap bodies", you may still pick another or the ordinary test.
- **Its number is read as a typed one is.** So `007` is course 7, though the field shows it as
  it was written, and a bad or empty one is refused at once with the usual sentence. If `course`
  comes twice, the first counts. The rest of the address is ignored, and one with no `course`
  changes nothing.
- **A link is used once,** and then leaves the address bar. So a reload or Back keeps what you've
  chosen or played since. A reload drops a refused number. Back may bring one back, and it's still
  refused.
- **A link works the same however early it was loaded.** A browser may load it before it's asked
  for, and it does nothing until its page is shown. One that's never followed changes nothing.
- **A link never tears up a game unasked.** If its tab has one that's begun or over, even on the
  same course, it asks as "Start over" does. Yes leads to the link's opening card, and no drops the
  link and keeps the game.

## The rules, and what's proved

The rules below are proved for every game. The proofs cover how a move is worked out and recorded.
Turning your click into a spot, saving, and showing the results are only tested. Nor is it proved
that the page never stops with an error. The claims are in site/src/rules, apart from those in
words.stet, app.stet and gym/sides.stet.

- **A pupil's aim is adjusted only from her own jumps.** Her habit is the one that she began with,
  changed by each of her jumps in turn, and by nothing that the other pupil does. She means to land
  where you point, or as far toward it as she believes she can reach. (pair.stet, exam.stet)
- **Habits stay with the mind, and strength with the body.** A swap puts each mind in the other
  body, and changes neither habit. A jump goes wrong by the difference between her habit and the
  legs that she's using, to within 3 cm along and across, unless a wall or an obstacle stops her.
  (pair.stet, exam.stet, legs.stet)
- **The report has exactly one entry for each jump, in order.** A jump adds one at the end, and a
  run or a swap adds none. The list for a pupil's plots and grade has all of her jumps, in order,
  and none of the other's. (exam.stet, report.stet)
- **A jump's Result is "Hit the wall" exactly when a wall stopped it,** and that's always a fall.
  No wall or obstacle changes how far she meant to go, or how far she would have gone. (pair.stet,
  exam.stet, words.stet)
- **Nobody gets past an obstacle without clearing it,** by the heights above, and no run takes her
  past one. Whether she clears it depends only on her flight and her body. (obstacle.stet,
  pair.stet, exam.stet)
- **The first obstacle that she fails stops her, and no other does.** She comes down where her line
  crosses it, if that's inside the gym. How far too low or high she was is rounded up to a
  centimeter. It's always a fall, wins no star, and teaches her as any jump does. Its Result names
  the hurdle or the banner, and no other jump's does. (obstacle.stet, pair.stet, exam.stet,
  words.stet)
- **A run goes as far along its line as her piece allows,** in steps of a fortieth of its length,
  give or take a centimeter. That line leads to where a jump would have come down with no obstacles,
  so a run is misjudged too. (course.stet, spot.stet, exam.stet)
- **They swap at the start of each round and at each landing on a purple mat, and at no other
  time.** The six crossings come in order, and only landing on the finish ends one. (exam.stet)
- **Practice never makes her habit worse for the legs that she's using.** Each jump closes a fifth
  of the gap, give or take rounding, and never overshoots. Rounding can still add a centimeter to a
  miss. Once the habit fits, she goes exactly where she means to, unless a wall, an obstacle or the
  edge of a run stops her. (legs.stet, pair.stet)
- **Between moves, the runner is always on a piece.** She stays where she lands, and after a fall
  she's back where she took off. All of a piece's top holds her, and nothing more than 8 cm past an
  edge does. (exam.stet, course.stet)
- **Pointing at her own piece is never a jump.** Wherever its top or side is found in the picture,
  the spot that's aimed at is one that she runs to, and no other aim is changed. Finding it there,
  that the spot is the nearest, and handing it to the game are only tested. (gym/sides.stet,
  course.stet, exam.stet)
- **Each hoop has one star in each crossing,** for the first landing in it. A swap on a purple mat
  doesn't bring it back. (exam.stet)
- **A grade goes by stars less falls.** An A+ takes 8, an A 4 and a B 0, and more stars or fewer
  falls never lower a grade. (report.stet)
- **No move changes a game's course.** A saved game is played back on the course that its number
  gives, or on the ordinary test if it has none. Every saved turn is taken, once and in order.
  (exam.stet, history.stet, sports_day.stet)
- **A link's number is read just as a typed one is,** and a bad one is never taken for the ordinary
  test. Finding it in the address, and handing that choice to the game, are only tested.
  (choice.stet)
- **Starting over needs a yes from a dialog,** whether a button or a link asks for it. This rests on
  Stet's experimental model of pages. It's only tested that nothing else erases a game or changes
  its course, such as a link that you've said no to. (app.stet)

That no piece reaches a wall, and no obstacle crosses a piece, is checked whenever a layout is made,
and the proofs rest on that check. The tests make all 999 courses.

These are only tested. The proofs take the first three on trust, and could miss a slip there.

- Adding and measuring distances.
- That each round is played on its own layout.
- Where along a wall she comes down, and where a run heads if it would have ended beyond one.
- That a toehold on an edge counts, and that each piece is drawn at the place and size that the
  rules give it.
- The line between a C and a D.
- That every star can be won without a fall, and that wild pointing never leaves her stuck.
- That each of the 999 courses has the pieces and obstacles that it should, that none of them
  overlap, and that no two layouts are alike. A checksum pins them all.
- That every course is fair. On each one, a player who is always 10 cm off wins all 18 stars with no
  fall, pointing only at what the narrowest window shows. From every piece, in both bodies and at
  three stages of learning, she can run up from its rim and jump on, for each of twelve directions
  of slip. Where the usual jump would mean pointing at her own piece's side, there's another that's
  as safe. Those are samples of the habits, spots and slips, and not all of them.
- That hits agree with a model that follows her a centimeter at a time, that she's drawn at the
  height that the rules give her, and that obstacles are drawn in their places and cover no piece.
- That the target's label and the forecast's words are whole, with nothing drawn over them. That's
  measured for a grid of aims, in a wide window and the narrowest.
- That a banner hangs from the ceiling, with nothing but its shadow below.
- Choosing a course, and refusing other entries.
- What the coach and the pupils say.
- Opening a link, in a new tab or over a game, and that a copied one names the card's course and
  nothing else. The tests use a stand-in for a browser that won't copy. That the link is then
  selected, ready for Ctrl+C, was checked by hand.
- That a page that was loaded early is like any other once it's shown. A script in test/ has
  Chromium really prerender a link, and runs with `stet test --scripts`.
- That three recorded games keep their landings, habits, stars, falls and grades.
- That a reload loses nothing, in any of the six crossings, and that jumps made while storage was
  full are saved later. Every page test also checks that the saved turns play back to the game on
  screen, whenever the player may take a turn (the `tested claim` in game.stet).
- That the card shows the right jumps for the right pupil. Every row of the table and every mark on
  the plots is read back, for a game of 74 jumps in which the pupils fare differently, and every
  mark for a game of wild aim. In three such games, every mark is measured to be inside its own plot.
- That every fact of every jump is in view, which is measured at ten widths from 320 px up, and
  that the plots' labels are 10 px or more, at fourteen.
- The rest of the page: that a click makes one move, even when it's doubled or fingers and keys
  overlap, the figures on the sidelines, showing each swap, starting over, keys and their focus,
  touch, fitting on a phone, and where a phone's page is scrolled to.

The drawings were checked by eye. No test listens to the sound.

## The code

In site/src, rules/ has the game, with no vars or views. game.stet holds the test that's under way,
gym/ draws it and takes the player's aim, and card/ is the report card. link.stet follows and makes
links to a course.

rules/sports_day.stet builds each layout from its number, a safe jump at a time. A saved game holds
only that number and its turns, so any change to what it builds would rewrite games already played.
A turn holds the spot that was meant, after gym/sides.stet has read the aim, so how a piece is drawn
never changes a saved game.

The page uses Stet's look, data_table, dialog, tooltips and icons. It leaves out three parts:

- shortcuts, since its only keys steer the gym while that has the focus, and aren't commands.
- tabs, since the report card is a sheet of paper over the game, which suits a dialog. Sports
  day is a choice in a form, which suits radio buttons.
- toasts, since the coach's remarks have to stay in view while you aim, and so does a link that
  you have to copy by hand.

# Reviews

Nothing below is still open. The bugs are fixed, and README.md has the owner's answers.

## 2027-01-08, of commit 803d10c

I found one bug, a small one. I tried the built page in Chromium, by mouse, touch and keyboard, in
windows from 320 to 2560 px wide.

### Bug: a double tap can make two moves, and cost a fall

It happens when the first half goes down just before she's ready, and lifts just after.

- **Input.** In a new tab, 390 × 844 with touch, tap "Swap bodies". About 1.3 s later, as the swap
  ends, double-tap the start mat at (305, 340), in the gym's centimeters. Both taps are on the same
  pixel. The finger goes down at 0 ms, up at 130, down at 370 and up at 500.
- **Right answer.** One run at most, and no jump. README.md says "A double click or a double tap
  makes one move at most". The same double tap 0.7 s later does make just one run.
- **What it did.** She ran, and then jumped off the mat. The coach said "Pip meant 0.28 m and went
  0.44 m. Fell on the floor." and "0 stars, 1 fall". The saved turns point at (305, 340) and then
  (350, 340). So Pip loses a mark for a jump that the player never asked for.

A mouse does it too. At 1024 × 768, with presses at 0 and 320 ms that each last 110 ms, she ran
twice. The first press has to fall in about the last tenth of a second before she's ready.

### For the owner to decide

- **Should a slow double tap on "Play again" be able to tear up the report?** On a 412 × 730 phone
  that's scrolled to the foot of the page, "Tear it up" appears under the finger. With 450 ms between
  the taps, a finished game was erased. With 350 ms or less, or with a mouse, the question stayed.
- **Should a no-break space count as a space?** `?course=417%C2%A0` is refused, though the field
  then seems to hold just 417.
- **Should a body's strength cap the whole jump?** README.md calls 5.00 m the lanky body's longest,
  but its pull comes on top. As the first move, pointing at (700, 400) gives "went 5.09 m".

### What else I tried, and found right

- **The rules, proved ones included.** I wrote a separate model in JavaScript, and loaded ten of its
  whole games into the page, on nine courses, counting the ordinary test. Most had wild aim, and the
  longest had 850 jumps. All 1,673 rows, every mark's caption and every grade agreed.
- **The courses.** All 999 have the right numbers of hoops, purple mats and obstacles. In the model,
  a player who often points wildly finished every one.
- **Links.** I opened 22 odd addresses, with repeats, bad escapes, markup and 3,000 zeros. I pasted
  a copied link back, with and without the clipboard API, and had the clipboard refuse at 320 px.
- **Saved games.** I followed a link over a game, said yes and no, and went Back and Forward, once
  with the question open. I reloaded in mid-jump, and played with storage full and blocked, where
  the page warns and plays on. A save that's been cut short gives a new game.

I didn't try another browser or a real phone, or listen to the sound.

## 2027-01-08, a second review, of commit a2a693d

I looked where the review above didn't, and found two small bugs. I tried the site that
`stet release` builds, in Chromium. No code has changed since that review, so its bug is still open.

### Bug: a link loses its course if the browser has loaded it ahead of time

Chromium can load a page before it's asked for, which is called prerendering. I brought that on from
a page with a link. Chrome may also do it for an address that's typed or bookmarked, which I didn't
try.

- **Input.** In a new tab, open a page on the same site that has `<a href="/?course=417">` and
  `<script type="speculationrules">{"prerender":[{"urls":["/?course=417"]}]}</script>`. Wait two
  seconds, follow the link, and click "Swap bodies". DevTools' protocol turns prerendering off, so
  detach it during the wait. It has worked if the navigation's `activationStart` is above 0.
- **Right answer.** Course 417 begins. The ticket says that "Swap bodies" begins the linked course,
  and that "A link gives exactly the course that typing its number gives".
- **What it did.** The card showed "Sports day" and 417, and the coach "Course 417". The click
  started no game, and switched the card to "Ordinary test" without a word. A second click began
  the ordinary test. A reload in place of the first click lost the course too, since the link had
  left the address bar.

### Bug: her leg hides a digit of the forecast, so 27 cm reads as 2 cm

- **Input.** Open `?course=1`, swap bodies, and turn on "Show where she'll land". Click (330, 345),
  in the gym's centimeters, so that she runs to the mat's edge by the hurdle. Then aim at (460, 380).
- **Right answer.** "27 cm too low" can be read. README.md says that the forecast "says how far too
  low or high she'd be", and the coach gives 27 cm once she has jumped.
- **What it did.** The picture reads "2  cm too low". The 7 is behind her white sock, which blends
  with the label's white outline, so a bad miss looks like a near one. After that fall, aiming at
  (440, 330) shows 30 cm as "3". The page's text is right, so it takes a screenshot to see it. I saw
  it at 1280 × 800 with a mouse, and at 390 × 844 with a finger.

### For the owner to decide

- **Should a click on the side of her own piece be a run?** README.md says to click on the piece,
  but only its top counts. On the vaulting box in the ordinary test's first round, a click on the
  wooden side at (1630, 360) was a jump and a fall. A mouse is shown "Jump" first, but a tap isn't.
- **Should a link show its course on a short phone?** `?course=417` opens scrolled down to "Swap
  bodies". At 390 × 664 only 33 px of the gym show, and at 360 × 640 none.
- **Should the page fit with larger text, and in high contrast?** With the browser's font at 24 px
  in a 320 px window, the finished report card is 34 px too wide, and the last story card 53 px. In
  forced colors, the keys for "borrowed legs", "her own", "intended" and "actual" are all one ring.
- **Should Back drop a refused number?** README.md says so, but after `?course=abc`, another page
  and Back, the browser's cache brings back "abc". It's still refused.

### What else I tried, and found right

- **Random play.** I tried 1,440 clicks, taps, keys and resizes, many in mid-move, from 36 saved
  positions. There was no error, and each time a reload gave the same places, stars and sidelines.
- **Interruptions.** I opened the report card, and cancelled and accepted "Start over", in mid-jump.
  Right and middle clicks, and drags into and out of the gym, moved nobody.
- **Fairness.** Every piece of all 999 courses has a safe way on at ten more stages of learning than
  the tests use. Entering each of the 999 numbers showed its course within 35 ms.
- **The report card.** I paged through a game of 84 jumps and one of 194, from 320 to 500 px wide,
  and nothing scrolled sideways. It's readable in dark mode. It prints the table's current page.
- **Sound.** Tones start when they should, none start when it's off, and two tabs share the switch.

I didn't try another browser, a real phone or a screen reader, or listen to the sound.

# Reviews

## 2027-01-08, of commit 803d10c

I found one bug, a small one. I tried the built page in Chromium, by mouse, touch and keyboard, in
windows from 320 to 2560 px wide.

### Bug: a double tap can make two moves, and cost a fall

It happens when the first half goes down just before she's ready, and lifts just after.

- **Input.** In a new tab, 390 × 844 with touch, tap "Swap bodies". About 1.3 s later, as the swap
  ends, double-tap the start mat at (305, 340), in the gym's centimeters. Both taps are on the same
  pixel. The finger goes down at 0 ms, up at 130, down at 370 and up at 500.
- **Right answer.** One run at most, and no jump. README.md says "A double click or a double tap
  makes one move at most". The same double tap 0.7 s later does make just one run.
- **What it did.** She ran, and then jumped off the mat. The coach said "Pip meant 0.28 m and went
  0.44 m. Fell on the floor." and "0 stars, 1 fall". The saved turns point at (305, 340) and then
  (350, 340). So Pip loses a mark for a jump that the player never asked for.

A mouse does it too. At 1024 × 768, with presses at 0 and 320 ms that each last 110 ms, she ran
twice. The first press has to fall in about the last tenth of a second before she's ready.

### For the owner to decide

- **Should a slow double tap on "Play again" be able to tear up the report?** On a 412 × 730 phone
  that's scrolled to the foot of the page, "Tear it up" appears under the finger. With 450 ms between
  the taps, a finished game was erased. With 350 ms or less, or with a mouse, the question stayed.
- **Should a no-break space count as a space?** `?course=417%C2%A0` is refused, though the field
  then seems to hold just 417.
- **Should a body's strength cap the whole jump?** README.md calls 5.00 m the lanky body's longest,
  but its pull comes on top. As the first move, pointing at (700, 400) gives "went 5.09 m".

### What else I tried, and found right

- **The rules, proved ones included.** I wrote a separate model in JavaScript, and loaded ten of its
  whole games into the page, on nine courses, counting the ordinary test. Most had wild aim, and the
  longest had 850 jumps. All 1,673 rows, every mark's caption and every grade agreed.
- **The courses.** All 999 have the right numbers of hoops, purple mats and obstacles. In the model,
  a player who often points wildly finished every one.
- **Links.** I opened 22 odd addresses, with repeats, bad escapes, markup and 3,000 zeros. I pasted
  a copied link back, with and without the clipboard API, and had the clipboard refuse at 320 px.
- **Saved games.** I followed a link over a game, said yes and no, and went Back and Forward, once
  with the question open. I reloaded in mid-jump, and played with storage full and blocked, where
  the page warns and plays on. A save that's been cut short gives a new game.

I didn't try another browser or a real phone, or listen to the sound.

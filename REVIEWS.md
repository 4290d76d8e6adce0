# Reviews

## 2027-01-09, at 9882a1f

One small bug, in the layout. I found none in the rules, the letters or what's saved.

**What I tried,** on the built page in Chromium:
- 27 single shows and nine whole festivals, ridden well and badly, against a separate model of the rules.
  All 666 letters had the model's stars, scenes and P.S., and each night had its audience and legs. An
  epic in real time kept to 60 pictures a second.
- Odd addresses, a reload or Back between nights, two tabs, and storage that's full, blocked or damaged.
- Keys, mouse and touch: losing the focus, dragging off the pedal, and tapping on as a show ends.
- About 100 window sizes, with and without a touch screen.

### Bug: on a touch screen, the best score is printed over the page's title

- **Input.** On a touch screen, in a window of 712 by 1138 (a tablet, upright), open `/`. Tap the pedal
  once, and let the show stall until it ends. In a test, call `add_touch_screen()` before `visit`.
- **Right answer.** "The Pedal Cinema" and "Film No. 1 · Best short: 12 stars" sit side by side, as they
  do without a touch screen. README.md lays the page out for any window from 320 by 500 up.
- **What it did.** The two overlap by 18 pixels, so "12" can't be read. In a festival, the best also
  covers the end of "Night 1 of 5 · 0 stars so far". With "Festival No. 9934 · Best festival: 270 stars",
  they overlap by 9 pixels at 820 by 1106, 35 at 960 by 670 and 44 at 700 by 1080, and by 5 at that last
  size even without a touch screen.

### For the owner to decide

README.md or the ticket allows each of these, so none counts as a bug. The rides are in short No. 1. They
pedal and coast by turns for the seconds given, and then let go for good.

1. **One tap can erase a festival, with no warning.** Finish a night of festival 3, press New film, tap the
   pedal once and wait. The benches empty in about six seconds, which finishes a night of the new
   festival. Festival 3 then opens at night 1, and can't be got back. A friend's link does the same. A tab
   that still has the old festival can go on, but loses it in mid-ride if another tab finishes night 1 of
   that number. I lost three nights and 104 stars that way.
2. **A P.S. can be inside the band of a scene that its letter calls too slow or too fast.** After 0.5, 0.5
   and 2, Col. Gruff says that the speech "dragged on for a week", and clocks it at 13.8. Its band is 13 to
   17. In my model's uneven rides, that was so for over half of the letters that fault their P.S.'s scene,
   so the average often won't tell the rider how far off they were.
3. **A letter can praise a scene that its writer mostly disliked.** After 2, 1.5 and 2.5, PC Singh writes "I
   can find nothing to charge the speech at the station with". By my model, he found fault with 15 of
   his 21 looks at its action. After 0.5, 0.5 and 2.5, the Vicar calls it "perfectly paced", and clocks it
   at 18.9.
4. **Someone who leaves before their scene has no P.S.,** which is README.md's open question. If you never
   let go, seven of the twelve letters have none. I read SPEC.md as README.md does.

# Reviews

## 2027-01-09, at 9882a1f

One small bug, in the layout. I found none in the rules, the letters or what's saved.

**What I tried,** on the built page in Chromium:
- 27 single shows and nine whole festivals, ridden well and badly, against a separate model of the rules.
  All 666 letters had the model's stars, scenes and P.S., and each night had its audience and legs. An
  epic in real time kept to 60 pictures a second.
- Odd addresses, a reload or Back between nights, two tabs, and storage that's full, blocked or damaged.
- Keys, mouse and touch: losing the focus, dragging off the pedal, and tapping on as a show ends.
- About 100 window sizes, with and without a touch screen.

### Bug: on a touch screen, the best score is printed over the page's title

- **Input.** On a touch screen, in a window of 712 by 1138 (a tablet, upright), open `/`. Tap the pedal
  once, and let the show stall until it ends. In a test, call `add_touch_screen()` before `visit`.
- **Right answer.** "The Pedal Cinema" and "Film No. 1 · Best short: 12 stars" sit side by side, as they
  do without a touch screen. README.md lays the page out for any window from 320 by 500 up.
- **What it did.** The two overlap by 18 pixels, so "12" can't be read. In a festival, the best also
  covers the end of "Night 1 of 5 · 0 stars so far". With "Festival No. 9934 · Best festival: 270 stars",
  they overlap by 9 pixels at 820 by 1106, 35 at 960 by 670 and 44 at 700 by 1080, and by 5 at that last
  size even without a touch screen.

### For the owner to decide

README.md or the ticket allows each of these, so none counts as a bug. The rides are in short No. 1. They
pedal and coast by turns for the seconds given, and then let go for good.

1. **One tap can erase a festival, with no warning.** Finish a night of festival 3, press New film, tap the
   pedal once and wait. The benches empty in about six seconds, which finishes a night of the new
   festival. Festival 3 then opens at night 1, and can't be got back. A friend's link does the same. A tab
   that still has the old festival can go on, but loses it in mid-ride if another tab finishes night 1 of
   that number. I lost three nights and 104 stars that way.
2. **A P.S. can be inside the band of a scene that its letter calls too slow or too fast.** After 0.5, 0.5
   and 2, Col. Gruff says that the speech "dragged on for a week", and clocks it at 13.8. Its band is 13 to
   17. In my model's uneven rides, that was so for over half of the letters that fault their P.S.'s scene,
   so the average often won't tell the rider how far off they were.
3. **A letter can praise a scene that its writer mostly disliked.** After 2, 1.5 and 2.5, PC Singh writes "I
   can find nothing to charge the speech at the station with". By my model, he found fault with 15 of
   his 21 looks at its action. After 0.5, 0.5 and 2.5, the Vicar calls it "perfectly paced", and clocks it
   at 18.9.
4. **Someone who leaves before their scene has no P.S.,** which is README.md's open question. If you never
   let go, seven of the twelve letters have none. I read SPEC.md as README.md does.

## 2027-01-09, a second review, at 35e138c

Three bugs in what the page shows, of which the first matters most. I found none in the rules or the sound.

**What I tried,** on the released page in Chromium, looking where the review above didn't:
- Six whole films, at rates from 240 pictures a second down to one every five seconds. Each frame was
  painted in turn, and in every picture the dot's color fitted the gauges and the guest list, but for
  question 2 below.
- A whole festival on a phone's screen. I looked at stills of 22 of the 30 kinds and places of scene, and at
  the last paper's table, narrow and wide.
- The piano's output while it plays, is muted and is paused, and a browser with no audio.
- Where the page is scrolled after each button, and night 5 at 28 sizes of touch screen.
- Turning a phone in mid-push, two mouse buttons, a key held past the end, and a frozen tab.
- Larger default fonts, forced colors, and a graphics reset.

### Bug 1: on a phone, choosing a film leaves most of the cinema's screen out of sight

- **Input.** On a touch screen of 375 by 553, open `/`. Scroll down just far enough to see all of New film,
  tap it, and hold the pedal.
- **Right answer.** The new film's title and the opening notice are in sight, and then the film is.
  README.md says that they can be read before the first push in such a window, and the ticket in 3d0d1f2
  asked for that "without scrolling".
- **What it did.** The page stays 150 pixels down. The pedal is in sight, but the title and the words on how
  to pedal are above the window. The show then runs with the top two thirds of the film hidden, so only
  the actors' legs show. Pause is out of sight too, and so is the closing notice's headline. The player has
  to scroll back by hand each time. The title is also hidden at 320 by 500 and 390 by 664, and at 375 by
  553 without a touch screen. The Festival button leaves the page about 95 pixels down.

### Bug 2: on a small touch screen, the pedal runs off the foot of the window

- **Input.** On a touch screen of 320 by 500, open `/`, and scroll to the top.
- **Right answer.** The pedal is whole, as it is without a touch screen. README.md names this size.
- **What it did.** Its bottom 8 pixels are cut off, and 12 while it's held. At 320 by 568, 360 by 560 and
  375 by 553, it's 7 and 11. It can still be used, and as the page opens the browser scrolls to make it whole.

### Bug 3: after a graphics reset, the village and the portraits stay blank

- **Input.** Open `/`, and have the browser lose and restore its canvases, as it does when its graphics
  process restarts. I forced that with DevTools' `Browser.crashGpuProcess`.
- **Right answer.** The whole picture comes back, as the film, the benches and the strip do.
- **What it did.** The sky, houses and grass are gone, and so are the guest list's portraits, even after New
  film. Resizing the window brings back the village, but not the portraits.

### More on the overlap in the review above

It's still there, and it also happens with no touch screen if the browser's default font is 20 pixels.
At 1024 by 700, let night 1 of festival 9934 stall, and the billing covers 44 pixels of the title.

### For the owner to decide

1. **One letter can make a "Village divided over film".** My night 5 had only the Vicar, who gave three
   stars. The paper had that headline, and then "Everyone stayed to the end". The headline goes by the
   average alone, as the festival's ticket asked.
2. **The Speed gauge can show a speed in the band while the dot says that it's outside.** From 17.001 to
   17.099 it reads "17.0 fps", and a speech's band is 13 to 17. The gauge rounds down, though a P.S. rounds
   to the nearest. It was so in about one picture in 500.

# The Pedal Cinema

A one-button game on a canvas. Your bicycle drives both the reel and the lamp of a village cinema.
Play each scene of a stick-figure film at a flattering speed, rest your legs where you can, and then
read what twelve villagers wrote about it. Or ride a festival, where the reviews decide who comes back.

It's written in Stet, whose pages are experimental. It has been tried only in Chromium.

    stet run --watch    # serves it at http://127.0.0.1:8080 (needs Node 22.15 or later)
    stet test --scripts # the page's tests and the scripts in test/ need Chromium
    stet prove
    stet release        # writes the site to site/dist

## How to play

- **Hold Space, or the big button, to pedal.** Let go, and the flywheel coasts. Escape pauses, and so
  does leaving the window. If you tab to another button, Space presses that one.
- **Keep the dot in the band.** The strip previews the film, with each scene's best speeds under its
  pictures. A chase wants 22 to 27 frames a second, and a sunset 5 to 10. A scene opens on a title
  card, where any speed of 2 or more will do.
- **Watch the dot's color.** It's green in the band. Outside the band, it's white on a title card and
  red after that. Below 2 frames a second it's red, on a card too. Past the card and in the band, it's
  amber if the lamp is too dim for anyone who's seated and awake, and the Lamp gauge then says "dim".
  The Speed gauge rounds down and the dot goes by the exact speed, so the gauge can read 17.0 when the
  dot has just left a band that ends at 17.
- **Coast for as long as you dare.** Legs recover faster the longer they're still, and not at all
  between quick taps. If they run out you get a cramp, and can't pedal for about three seconds.
- **Know your audience.** The guest list says who forgives a slow scene, who laughs at a fast one and
  who needs a bright lamp, which takes a fast wheel. The bar under each bench is the patience that's
  left. Someone who's dozing sees nothing, and so holds nothing against you.
- **Read the reviews.** Anyone who walks out gives one star. The rest give two to five, by how much
  of what they saw they could find no fault with. A review tells of its writer's first nap, of the
  worst fault that they saw for a second or more, and of where they left if they did. It praises the
  scene that pleased them most, among those that it doesn't otherwise mention and that they didn't
  mostly find fault with. No sentence of praise or fault is in one paper twice, though two writers may
  tell of a nap or of leaving in the same words. The headline goes by the average of the stars, even
  if there's only one letter.
- **Read the P.S.** Under the sign-off, it names the scene that its writer came for, which is the longest
  in frames of the kind that they love. A tie goes to the earlier. It gives the wheel's average speed over
  the looks that they took at that scene, awake and past its title card, with any stalls. That has one
  decimal, and a half goes up. If they took no such look, it stops after the scene's name. Someone who
  left before that scene began has no P.S., even if the benches emptied and it never played. A P.S. is
  neither praise nor fault, so it may name a scene that the letter has already mentioned, and two in a
  paper may read the same. Being an average, it may be inside the band of a scene that the letter faults.
- **Count the walkouts.** A red mark on the strip says how many had left by then. It moves up to clear
  the dot, and where two would touch, the later one stands for both.

There are 9,999 films at each of three lengths. The address names the film, so a friend can ride the
same one. The browser keeps your best total for each length, and whether the piano is muted.

## A festival

A festival is up to five nights, where the reviews fill the benches. There are 9,999, and an address
such as `?film=7&length=festival` names one. Film numbers count on from 9999 to 1.

| Night of festival N | 1 | 2 | 3 | 4 | 5 |
|-|-|-|-|-|-|
| Film | short N | short N+1 | feature N+2 | feature N+3 | epic N+4 |
| Legs | 100% | 90% | 80% | 75% | 70% |

- **Legs** start at the night's limit, which the gauge marks, and never recover past it. Any cramp takes
  10 points off the next night's limit, and no later one's. A cramp still ends at 25% on the gauge.
- **Who comes.** The villagers queue in the guest list's order, going round from the Nth, and the first
  six come on night 1. Someone who gives one star never comes back. Two stars keep them home for one
  night, and three or more bring them tomorrow. Each five-star review also brings the next in the queue.
- **Someone who's away** has an empty bench, and the guest list says why. They aren't a walkout, write
  nothing, and don't count in the Audience gauge.
- **The paper** scores a night out of five stars for each who came, and its headline goes by their
  average. It names who's new tomorrow, who's staying home, and all who have gone for good so far.
  Night 5 has no tomorrow, so its paper names only those who have gone.
- **The end** comes after night 5, or once nobody is due tomorrow, even if some are only staying home.
  The last paper lists the nights, and Start over then begins that festival afresh. The browser keeps
  the best total of an ended festival, apart from the three other bests.
- **A night counts the moment that its show ends.** Until then, starting over, reloading or choosing
  something else only abandons that attempt.
- **The browser keeps one festival,** the last in which you finished a night, so finishing a night of
  another gives up the first. If the kept one hasn't ended, its address or the Festival button opens its
  next night, even from another festival. Otherwise they open night 1, the button using the current
  number. The button leaves that night alone if it's already on. During a festival, the current number
  is the festival's, and not its film's.
- **If two tabs have the same night,** the first to finish it counts. The other drops its attempt, and
  opens what that festival's address now would.

## Small windows

These rules go for any window that's at least 320 by 500 upright, or 560 by 300 sideways, with a touch
screen or without. A smaller window may have to be scrolled.

- **The stage, its notice, the strip, Pause and the whole pedal all fit,** whether or not it's held. The
  film's title and the opening notice can be read before the first push, and while the film runs the
  strip's labels are whole and in type of 9 pixels or more.
- **Fitting without scrolling is promised only at the usual default font of 16 pixels.**
- **Choosing a show brings all of that into sight,** and Space pedals at once. That goes for Short, Feature,
  Epic, Festival, New film, Next night and Start over. Choosing the length that's already on leaves its
  show alone, so if that's over, the paper stays and the notice offers Start over. If a large font leaves
  too little room, the page scrolls just far enough to show the pedal.
- **Words are whole and apart at any default font from 16 to 20 pixels,** and the page never scrolls
  sideways. That covers the title, the night's line, the billing, the buttons, and each gauge's name and
  reading. Where the header has no room for the choice of film, that goes under the pedal.

## The rules, and how they're kept

A *picture* is one repaint of the stage by the browser. A *look* is what a villager takes in, five times
a second: the scene, whether it's on its title card, the wheel's speed and the lamp's brightness. Times
are by the show's own clock.

These gaps apply to all the rules below:
- The proofs cover what the game works out, such as which scene a letter praises. Turning that into words,
  digits and paint is only tested, and so is putting each letter beside its writer.
- Except where a rule says so, it's only tested that the page gives the rules the right film, villagers,
  show and festival.
- Proofs that something never changes don't stop the page from swapping in another whole show or festival,
  as Start over does. Most cover any method that's added later, but not a plain function in the same file.
- Proofs about the page itself rely on Stet's model of a page, which is experimental. None says that the
  page can't stop with an error.

**Frames pass in order, with none skipped.**
- Proved: the film moves just as far as the wheel drives it, one frame at a time, and ends only when its
  last frame has had its full turn.
- Proved: only the loop that paints the stage moves the film. It paints the current frame, and waits for
  the browser's next picture, before it moves the film again. The first and last frames are painted too.
- Only tested: that the page has just one such loop, that each frame looks right, and that nothing covers
  it. Tests read a title card and 30 frames of a chase back from the screen, and a speech, a sunset and a
  kiss from the strip. How the figures move has only been looked at.

**A slow browser never counts against the rider.** The whole show slows, audience and all. The pedal is
read once for each picture, though, so a tap that falls between two pictures is missed.
- Proved: each picture moves the show on by the time that it's given, up to 60 ms, unless a new frame or
  the show's end comes first.
- Only tested: that the page gives it the time that has really passed.

**A spectator's decision to leave comes from their tastes, and the speed and brightness that they saw.**
- Proved: everyone who's seated and awake takes each look, and nobody takes one once the film has ended.
- Proved: their patience depends only on their tastes and their own looks, and they leave just when it
  runs out. Nobody leaves in their sleep, as they nod off, or over a look that they found no fault with.
- Proved: they find fault just when the film is under 2 frames a second, or is past its title card and
  slower, faster or darker than their tastes forgive. A fault of "too slow", "too fast" or "too dark" is
  true. Nobody faults a scene that's in its band with the lamp at 65% or more.
- Proved: a brighter lamp never costs patience, and a scene's place in the film makes no difference.
- Only tested: how much each villager forgives, how much patience a look costs or earns, who dozes when,
  and that the screen is painted as bright as the lamp.

**Someone who has left never comes back to that showing, and a pause changes nothing about the film or
the audience.**
- Proved: everyone who's seated has been there for the whole show so far, and nobody joins it late.
- Proved: nothing in the show changes while it's paused, or as it pauses and resumes. The proof leaves
  out waking the sound as it resumes.
- Only tested: that Escape, the Pause button and hiding the tab do pause it, and do nothing else to it.
  No test covers a window that only loses the focus.

**A review never mentions a scene that played after its writer left.**
- Proved: all that a review says, with its P.S., is about the scene that its writer left in or an earlier
  one. No two scenes of a film have both the same kind and the same place.
- Proved: each praise or fault is something that they did feel in that scene. A nap is one that began
  there, and lasts six seconds unless the show ends first.
- Only tested: that the printed sentences name those scenes and no others. One test reads every sentence
  that can be written. Another watches who leaves when on the page, and holds the letters to that.

**A review tells of its writer's first nap and their worst fault, and a leaver's says where they left.**
Each kind of fault in each scene is weighed by the patience that it cost in all. It counts once it adds
up to a second, and a tie goes to the one seen first. If none counts, a leaver blames their last look.
- Proved: all of that but the tie, and that a review blames one fault at most.
- Proved: a leaver's review says that they walked out over that fault just when it was in the scene where
  they left. Otherwise it tells of the fault and the leaving separately.
- Only tested: the tie, and that the sentences come in the film's order.

**No review praises a scene that its writer found fault with for most of what they saw of its action.**
That's more than half of the looks that they took at it, awake and past its title card, with all kinds
of fault counted together. Exactly half is allowed.
- Proved: that rule.

**A review never praises a scene that it also complains of, walks out of, or reports a nap in.** A nap and
a complaint may be about the same scene. A nap that the review doesn't mention doesn't cost a scene its
praise, and nor does a P.S.
- Proved: a review praises one scene at most, and says nothing else of it above the sign-off.
- Proved: of the scenes that these two rules leave, it praises the one that pleased its writer most.
  Each kind of enjoyment in a scene, such as laughing at its speed, is weighed separately by its
  strength and length, and counts once it adds up to a second. There's no praise only if none counts.
- Only tested: that a tie goes to the one seen first.

**The speed in a P.S. comes only from what its own writer saw of the scene that it names.**
- Proved: a P.S. names the longest scene of the kind that its writer loves, and the earliest of those
  that tie. Everyone who has such a scene writes one, unless they left before it.
- Proved: its speed is the average of the writer's own looks at that scene past its title card, to the
  nearest tenth, with a half going up. It has no speed just when they took no such look.

**A P.S. changes no stars, no other sentence, and nothing about who comes or leaves.** This isn't proved.
A P.S. is worked out once the show is over, by a function that can change nothing, and only the paper
uses it. Tests hold the stars and the other sentences to their exact values.

**During the show, the dot is never green or white while someone who's seated and awake would complain
of what's on the screen.** Before the first push and after the end, it goes by the band and the card
alone.
- Proved: that rule, and that each color is chosen just when How to play says.
- Only tested: that the Lamp gauge says "dim" when the dot is amber.

**Only those who walk out give one star, and they all do.**
- Proved: that rule, in the letters and in a festival's scores. A letter from someone who found no fault
  has five stars.
- Only tested: the steps in between, and that a festival counts the same two to five stars as the letters.

**Pedaling tires the legs, and drives the wheel and the lamp.**
- Proved: pedaling always tires the legs, and resting never does. They don't recover in the first third
  of a second of a rest. A cramp comes just when they run out, and stops the pedaling until they're at 25%.
- Proved: a wheel that's pedaled speeds up, as far as its top speed, and one that isn't slows down. The
  lamp follows the wheel. It fades out at a standstill, and never settles dimmer for a faster wheel.
- Only tested: that a rest does restore the legs, how fast any of this happens, and how bright each speed
  is.

**Whoever walks out of a finished night comes to no later one, and nobody who's absent sees, judges or
reviews any of a night.**
- Proved: nobody who has walked out is seated on a later night, or gives it stars.
- Proved: a night seats just those who are due, each with their own tastes, and nobody else gives it stars.
- Checked on every call: a night is added only to a festival that hasn't ended, and has stars from just
  those who were due. A saved festival isn't read if it has stars from someone who had walked out before.
- Only tested: the rest of who's due, which films play, when a festival ends, and its total.

**In one run of a festival, each finished night counts exactly once, and can't be ridden again to change
its result.** For this, the browser counts the nights that have been finished under each festival number.
- Proved: a night is added to a festival only as its show ends, and isn't changed or dropped afterward.
- Proved: the first result for a night is accepted. A second is refused, and changes nothing that's kept.
- Proved: a festival's number opens the kept festival if it's that one and hasn't ended, and night 1
  otherwise. The best total rises just when a festival ends with a higher one.
- Only tested: that the page does add and save each night as it ends, and opens the right one after a
  reload, a button or another tab's night.
- Not promised: two tabs that finish within a few milliseconds could lose one save, since a browser has
  no lock on its storage. If the storage is full, a festival goes on until the page is reloaded, and the
  nights that weren't saved can then be ridden again.

**The legs never exceed the night's limit.**
- Proved: that rule, and that the limit stays the same all through a show. A night's legs start at the
  table's figure, less 10 just if the night before had a cramp.
- Only tested: that a long rest does reach the limit, and the gauge's mark.

**No sentence of praise or fault is in a paper twice, and no walkout mark touches another or the dot.**
Both are only tested. The first is tried for every seat, scene, praise and fault, and the second all
through generated rides.

**Whenever you choose a show, you can see all that you need to ride it.** This and the rest of Small
windows are only tested. Tests press each button in each phase, and measure about 200 windows with a touch
screen and without. A script measures the words in some 170 windows, at fonts from 16 to 20. Touch screens
are emulated, and a device's own typefaces may be wider than those that were measured.

**After a graphics reset, every picture comes back by itself, and the show is unaffected.** This is only
tested, by a script that crashes Chromium's graphics process before a show, in a pause and at the end.

**No film is promised to let the rider keep everyone.** The studio doesn't leave out a plot for being
hard.

The rest is only tested: the films' plots, the controls and the saved scores. One test
makes all 29,997 films. On films 1 to 3, simulated riders check that one who plans their rests can keep
the whole village, and that one who taps through an epic can't. Page tests read the strip's bands,
labels and trace, and two of the benches, back from the canvases. The piano's notes are tested, but
nobody has listened to it.

## The code

- site/src/rules/ has the game, with no vars or views. show.stet ties a show together, festival.stet
  has a run of them, and ledger.stet has what the browser keeps of festivals.
- site/src/paint/ draws it. movie.stet paints any frame of a film, for both the screen and the strip.
- site/src/cinema.stet has the page's state, and the files beside it are its views and its sound.
- test/ has Node scripts for what a Stet test can't do, which is to change the browser's default font
  and to reset its graphics.

The page uses Stet's look and icons. It leaves out these:
- widgets/shortcuts runs a command on a key press, and the pedal has to know when a key is let go.
- widgets/dialog would take the focus while the player is still tapping Space, so the pause notice and
  the reviews are in the page.
- extra/data_table would bring the opt-out markup.attribute_text, and a festival's five nights need no
  sorting or paging. So they're a plain table, and the guests and the reviews are cards in seat order.
- widgets/tooltips would open over the stage in mid-ride, so the two icon buttons have plain titles,
  which tell nothing that a keyboard can't find out.

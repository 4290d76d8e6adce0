# The Pedal Cinema

This is a one-button game for a web browser. Your bicycle drives both the reel and the lamp of a village
cinema. You try to play each scene of a stick-figure film at a flattering speed, and to rest your legs
without losing the audience. Then you read what the twelve villagers wrote about it. You can also ride a
festival, where the reviews decide who comes back.

It's written in Stet, whose pages are experimental, and it has been tried only in Chromium.

## Your first show

You need Stet, and Node 22.15 or later. Run this in the project's folder:

    stet run --watch

Open <http://127.0.0.1:8080/?film=1&length=short>, then hold Space down and don't let go. That's much
too fast, so everyone has walked out after 15 seconds. Let go, and press **Read the reviews**. The paper
begins like this:

> **Film plays to empty benches**
>
> “The Revenge of Doctor Pudding”: Nobody stayed to the end, and the reviews add up to 12 stars out of 60.
>
> **Col. Gruff** ★☆☆☆☆
>
> The speech at the station was so fast that it might have been an auction. I went home during the pie
> fight in the high street. *We pedaled better in the army.*
>
> P.S. I came for the speech at the station, and clocked it at 27.8 frames a second.

To do better, press **Start over** and watch the strip under the stage. It shows each scene's best
speeds as a band, and your speed as a dot. Pedal until the dot is near the top of the band, and then let
go and coast for as long as you dare, because only a long rest restores your legs. The guest list says
who will forgive what.

## What is proved, in short

Stet proves these things for every possible ride, and the rules below have the rest:
- The film's frames pass in order, and none is skipped.
- A spectator leaves only because of their own tastes and what they saw, and doesn't come back.
- A review never mentions a scene that played after its writer left, and it makes nothing up.
- Whoever walks out of a festival's night comes to no later one, and a night's second result is refused.

The proofs cover what the game works out, such as which scene a letter praises. Turning that into words,
digits and paint is only tested, and so is putting each letter beside its writer. So are the layout, the
controls, the sound and the saving.

## The rules

A *picture* is one repaint of the stage by the browser. A *look* is what a villager takes in, five times
a second: the scene, whether it's on its title card, the wheel's speed and the lamp's brightness. A
scene's *action* is the part after its title card. Times are by the show's own clock.

Whatever isn't called proved is only tested. These gaps apply to all of the proofs:
- Except where a rule says so, it's only tested that the page gives the rules the right film, villagers,
  show and festival.
- Proofs that something never changes don't stop the page from swapping in another whole show or
  festival, as Start over does. Most cover any method that's added later, but not a plain function in
  the same file.
- Proofs about the page itself rely on Stet's model of a page, which is experimental. None says that the
  page can't stop with an error.

### The film

**There are 9,999 films at each of three lengths.** The address names the film, so a friend can ride the
same one. If one part of an address is bad, the other still counts. Each kind of scene has a band of
best speeds, such as 22 to 27 frames a second for a chase, and 5 to 10 for a sunset. No film is promised
to let the rider keep everyone, since the studio doesn't leave out a plot for being hard.
- Only tested: one test makes all 29,997 films. On films 1 to 3, simulated riders check that one who
  plans their rests can keep the whole village, and that one who taps through an epic can't.

**Frames pass in order, with none skipped.**
- Proved: the film moves just as far as the wheel drives it, one frame at a time, and ends only when its
  last frame has had its full turn.
- Proved: only the loop that paints the stage moves the film. It paints the current frame, and waits for
  the browser's next picture, before it moves the film again. The first and last frames are painted too.
- Only tested: that the page has just one such loop, that each frame looks right, and that nothing
  covers it. Tests read a title card and 30 frames of a chase back from the screen, and a speech, a
  sunset and a kiss from the strip. How the figures move has only been looked at.

**A slow browser never counts against the rider.** The whole show slows, audience and all. The pedal is
read once for each picture, though, so a tap that falls between two pictures is missed.
- Proved: each picture moves the show on by the time that it's given, up to 60 ms, unless a new frame or
  the show's end comes first.
- Only tested: that the page gives it the time that has really passed.

### Riding

**Holding Space or the big button pedals, which tires the legs and drives the wheel and the lamp.** When
you let go, the flywheel coasts. If you tab to another button, Space presses that one. Legs recover
faster the longer they're still. Running out brings a cramp of about three seconds.
- Proved: pedaling always tires the legs, and resting never does. They don't recover in the first third
  of a second of a rest, so tapping is no rest. A cramp comes just when they run out, and stops the
  pedaling until they're at 25% on the gauge, whatever a festival's limit is.
- Proved: a wheel that's pedaled speeds up, as far as its top speed, and one that isn't slows down. The
  lamp follows the wheel. It fades out at a standstill, and never settles dimmer for a faster wheel.
- Only tested: that a rest does restore the legs, how fast any of this happens, and how bright each
  speed is.

**A pause changes nothing about the film or the audience.** Escape and the Pause button pause the show,
and so does leaving the window.
- Proved: nothing in the show changes while it's paused, or as it pauses and resumes. The proof leaves
  out waking the sound as it resumes.
- Only tested: that Escape, the Pause button and hiding the tab do pause it, and do nothing else to it.
  No test covers a window that only loses the focus.

**During the show, the dot is never green or white while someone who's seated and awake would complain
of what's on the screen.** It's green in the band. Outside the band, it's white on a title card and red
after that. Below 2 frames a second it's red, on a card too. Past the card and in the band, it's amber
if the lamp is too dim for anyone who's seated and awake, and the Lamp gauge then says "dim". Before the
first push and after the end, it goes by the band and the card alone. The dot goes by the exact speed
and the Speed gauge rounds down, so the gauge can read 17.0 when the dot has just left a band that ends
at 17.
- Proved: that rule, and when each color is chosen.
- Only tested: the gauges, and the strip's bands, labels and trace, which tests read back from the
  canvas.

**A red mark on the strip says how many had left by then, and never touches another mark or the dot.**
It moves up to clear the dot, and where two would touch, the later one stands for both.
- Only tested: that's tried all through generated rides.

### The audience

**A spectator's decision to leave comes from their tastes, and the speed and brightness that they saw.**
They find fault just when the film is under 2 frames a second, or is past its title card and slower,
faster or darker than their tastes forgive. The guest list gives those tastes, and the bar under each
bench is the patience that's left. Someone who's dozing sees nothing, and so holds nothing against you.
- Proved: everyone who's seated and awake takes each look, and nobody takes one once the film has ended.
- Proved: their patience depends only on their tastes and their own looks, and they leave just when it
  runs out. Nobody leaves in their sleep, as they nod off, or over a look that they found no fault with.
- Proved: they find fault just when the rule says, and a fault of "too slow", "too fast" or "too dark"
  is true. Nobody faults a scene that's in its band with the lamp at 65% or more.
- Proved: a brighter lamp never costs patience, and a scene's place in the film makes no difference.
- Only tested: how much each villager forgives, how much patience a look costs or earns, who dozes when,
  and that the screen is painted as bright as the lamp. Tests read two of the benches back.

**Someone who has left never comes back to that showing.**
- Proved: everyone who's seated has been there for the whole show so far, and nobody joins it late.

### The paper

**Only those who walk out give one star, and they all do.** The rest give two to five, by how much of
what they saw they could find no fault with. The headline goes by the average over those who came, even
if that's one person.
- Proved: who gives one star, in the letters and in a festival's scores. A letter from someone who found
  no fault has five stars.
- Only tested: the steps in between, the headline, and that a festival counts the same two to five stars
  as the letters.

**A review never mentions a scene that played after its writer left.**
- Proved: all that a review says, with its P.S., is about the scene that its writer left in or an
  earlier one. No two scenes of a film have both the same kind and the same place.
- Proved: each praise or fault is something that they did feel in that scene. A nap is one that began
  there, and lasts six seconds unless the show ends first.
- Only tested: that the printed sentences name those scenes and no others. One test reads every sentence
  that can be written. Another watches who leaves when on the page, and holds the letters to that.

**A review tells of its writer's first nap and their worst fault, and a leaver's says where they left.**
Each kind of fault in each scene is weighed by the patience that it cost in all. It counts once it adds
up to a second, and a tie goes to the one seen first. If none counts, a leaver blames their last look. A
nap and a complaint may be about the same scene.
- Proved: all of that but the tie, and that a review blames one fault at most.
- Proved: a leaver's review says that they walked out over that fault just when it was in the scene
  where they left. Otherwise it tells of the fault and the leaving separately.
- Only tested: that the sentences come in the film's order.

**A review praises the scene that pleased its writer most, among those that it doesn't otherwise mention
and that they didn't mostly find fault with.** So it never praises a scene that it complains of, walks
out of or reports a nap in. A nap that it doesn't mention doesn't cost a scene its praise, and nor does
a P.S. "Mostly" is more than half of their looks at the scene's action, with all kinds of fault counted
together, so exactly half is allowed. Each kind of enjoyment in a scene, such as laughing at its speed,
is weighed separately by its strength and length. It counts once it adds up to a second, and a tie goes
to the one seen first.
- Proved: all of that but the tie. A review praises one scene at most, and none only if nothing counts.

**No sentence of praise or fault is in one paper twice.** Two writers may tell of a nap or of leaving in
the same words.
- Only tested: that's tried for every seat, scene, praise and fault.

**A P.S. names the scene that its writer came for, and the speed at which they themselves saw it.** It's
under the sign-off. The scene is the longest in frames of the kind that they love, and a tie goes to the
earlier. The speed is the wheel's average over their own looks at that scene's action, with any stalls.
It has one decimal, and a half goes up. If they took no such look, the P.S. stops after the scene's
name. Everyone who has such a scene writes one, unless they left before it began, even if the benches
emptied and it never played.
- Proved: who writes a P.S., which scene it names, whether it has a speed, and what that is.

**A P.S. changes no stars, no other sentence, and nothing about who comes or leaves.** It's neither
praise nor fault, so it may name a scene that the letter has already mentioned, and two in a paper may
read the same. Being an average, it may be inside the band of a scene that the letter faults.
- Only tested: tests hold the stars and the other sentences to their exact values. A P.S. is worked out
  once the show is over, by a function that can change nothing, and only the paper uses it.

### A festival

**A festival is up to five nights.** There are 9,999, and an address such as `?film=7&length=festival`
names one. Film numbers count on from 9999 to 1. It ends after night 5, or once nobody is due tomorrow,
even if some are only staying home. The last paper lists the nights, and Start over then begins that
festival afresh.

| Night of festival N | 1 | 2 | 3 | 4 | 5 |
|-|-|-|-|-|-|
| Film | short N | short N+1 | feature N+2 | feature N+3 | epic N+4 |
| Legs | 100% | 90% | 80% | 75% | 70% |

- Only tested: all of that, and a festival's total.

**The legs start at the night's limit, which the gauge marks, and never exceed it.** Any cramp takes 10
points off the next night's limit, and no later one's.
- Proved: all of that but the mark, and that the limit stays the same all through a show.
- Only tested: that a long rest does reach the limit, and the gauge's mark.

**Who comes is decided by the reviews.** The villagers queue in the guest list's order, going round from
the Nth, and the first six come on night 1. Someone who gives one star never comes back. Two stars keep
them home for one night, and three or more bring them tomorrow. Each five-star review also brings the
next in the queue.
- Proved: nobody who has walked out of a finished night is seated on a later one, or gives it stars.
- Checked on every call: a night is added only to a festival that hasn't ended, and has stars from just
  those who were due. A saved festival isn't read if it has stars from someone who had walked out
  before.
- Only tested: the rest of who's due.

**Someone who's away sees, judges and reviews none of that night.** They have an empty bench, and the
guest list says why. They aren't a walkout, and don't count in the Audience gauge. The paper scores a
night out of five stars for each who came. It names who's new tomorrow, who's staying home, and all who
have gone for good so far. Night 5 has no tomorrow, so its paper names only those who have gone.
- Proved: a night seats just those who are due, each with their own tastes, and nobody else gives it
  stars.

**In one run of a festival, a night counts exactly once, at the moment that its show ends.** It can't be
ridden again to change its result. Until it ends, starting over, reloading or choosing something else
only abandons that attempt. If two tabs have the same night, the first to finish it counts. The other
drops its attempt, and opens what that festival's address now would. For this, the browser counts the
nights that have been finished under each festival number.
- Proved: a night is added to a festival only as its show ends, and isn't changed or dropped afterward.
- Proved: the first result for a night is accepted. A second is refused, and changes nothing that's
  kept.
- Only tested: that the page does add and save each night as it ends.
- Not promised: two tabs that finish within a few milliseconds could lose one save, since a browser has
  no lock on its storage. If the storage is full, a festival goes on until the page is reloaded, and the
  nights that weren't saved can then be ridden again.

### What the browser keeps

**It keeps one festival, the last in which you finished a night.** So finishing a night of another gives
up the first. If the kept one hasn't ended, its address or the Festival button opens its next night,
even from another festival. Otherwise they open night 1, the button using the current number. The button
leaves that night alone if it's already on. During a festival, the current number is the festival's, and
not its film's.
- Proved: a festival's number opens the kept festival if it's that one and hasn't ended, and night 1
  otherwise.
- Only tested: that the page opens the right night after a reload, a button or another tab's night.

**It keeps your best total for each length, a separate best for an ended festival, and whether the piano
is muted.**
- Proved: the best festival rises just when a festival ends with a higher total.
- Only tested: the rest. The piano's notes are tested too, but nobody has listened to it.

### The window

These rules are only tested. Those about fitting go for any window that's at least 320 by 500 upright,
or 560 by 300 sideways, with a touch screen or without. A smaller window may have to be scrolled. Touch
screens are emulated in the tests, and a device's own typefaces may be wider than those that were
measured.

**The stage, its notice, the strip, Pause and the whole pedal all fit, whether or not it's held.** The
film's title and the opening notice can be read before the first push, and while the film runs the
strip's labels are whole and in type of 9 pixels or more. Fitting without scrolling is promised only at
the usual default font of 16 pixels. Tests measure about 200 windows, with a touch screen and without.

**Choosing a show brings all of that into sight, and Space pedals at once.** That goes for Short,
Feature, Epic, Festival, New film, Next night and Start over, which tests press in each phase. If a
large font leaves too little room, the page scrolls just far enough to show the pedal. Choosing the
length that's already on leaves its show alone, even if that's over. The paper then stays, and the
notice offers Start over.

**Words are whole and apart at any default font from 16 to 20 pixels, and the page never scrolls
sideways.** That covers the title, the night's line, the billing, the buttons, and each gauge's name and
reading. Where the header has no room for the choice of film, that goes under the pedal. A script
measures the words in some 170 windows.

**After a graphics reset, every picture comes back by itself, and the show is unaffected.** A script
crashes Chromium's graphics process before a show, in a pause and at the end.

## Working on it

    stet prove          # proves the claims
    stet test --scripts # runs the tests and the scripts in test/, which both need Chromium
    stet release        # writes the site to site/dist

The Node scripts in test/ do what a Stet test can't, which is to change the browser's default font and
to reset its graphics. **They start Chromium without its sandbox,** so a page that exploited a bug in
Chromium would have your permissions. They open only this site, on the loopback address. `stet test
--only` doesn't find them, so to run one alone, build the site and tell the script where it is:

    stet build --dev
    SITE=site/tmp/site test/words_apart.mjs

The code is laid out like this, and a file's tests are beside it:
- site/src/rules/ has the game, with no vars or views. show.stet ties a show together, festival.stet has
  a run of them, and ledger.stet has what the browser keeps of festivals.
- In that folder, review.stet and postscript.stet choose what a letter says, wording.stet has its words,
  and letter.stet puts it together. The page's other prose comes from front_page.stet,
  festival_report.stet and guest_notes.stet.
- site/src/paint/ draws the game. movie.stet paints any frame of a film, for both the screen and the
  strip.
- site/src/cinema.stet has the show that's on, and each way of changing it. The address, the pedal,
  scrolling, the paper, the sound and the two `saved_` stores each have a file beside it. The rest are
  views, and app.stet has the claims that cover the whole page.
- site/layout.css names the three layouts, and says when each applies.
- The page's tests share site/src/helpers.tests. In rules/, looks.tests feeds looks to a spectator,
  riders.tests rides a show, ratings.tests finishes a festival's nights, and writers.tests has the
  people who write.

The page uses Stet's look and icons. It leaves out these parts:
- widgets/shortcuts runs a command on a key press, and the pedal has to know when a key is let go.
- widgets/dialog would take the focus while the player is still tapping Space, so the pause notice and
  the reviews are in the page.
- extra/data_table would bring the opt-out markup.attribute_text, and a festival's five nights need no
  sorting or paging. So they're a plain table, and the guests and the reviews are cards in seat order.
- widgets/tooltips would open over the stage in mid-ride, so the two icon buttons have plain titles,
  which tell nothing that a keyboard can't find out.

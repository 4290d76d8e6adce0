# The Pedal Cinema

A one-button game on a canvas. Your bicycle drives both the reel and the lamp of a village cinema.
Play each scene of a stick-figure film at a flattering speed, rest your legs where you can, and then
read what twelve villagers wrote about it. Or ride a festival, where the reviews decide who comes back.

It's written in Stet, whose pages are experimental. It has been tried only in Chromium.

    stet run --watch    # serves it at http://127.0.0.1:8080 (needs Node 22.15 or later)
    stet test           # the page's tests need Chromium
    stet prove
    stet release        # writes the site to site/dist

## An open question

Should someone who walks out before the scene that they came for have a P.S.? The ticket would have
them name it with no speed, but a review never mentions a scene that played after its writer left. That
rule is kept, so they have no P.S., even if the benches emptied and the scene never played at all.

## How to play

- **Hold Space, or the big button, to pedal.** Let go, and the flywheel coasts. Escape pauses, and so
  does leaving the window. If you tab to another button, Space presses that one.
- **Keep the dot in the band.** The strip previews the film, with each scene's best speeds under its
  pictures. A chase wants 22 to 27 frames a second, and a sunset 5 to 10. A scene opens on a title
  card, where any speed of 2 or more will do.
- **Watch the dot's color.** It's green in the band. Outside the band, it's white on a title card and
  red after that. Below 2 frames a second it's red, on a card too. Past the card and in the band, it's
  amber if the lamp is too dim for anyone who's seated and awake, and the Lamp gauge then says "dim".
- **Coast for as long as you dare.** Legs recover faster the longer they're still, and not at all
  between quick taps. If they run out you get a cramp, and can't pedal for about three seconds.
- **Know your audience.** The guest list says who forgives a slow scene, who laughs at a fast one and
  who needs a bright lamp, which takes a fast wheel. The bar under each bench is the patience that's
  left. Someone who's dozing sees nothing, and so holds nothing against you.
- **Read the reviews.** Anyone who walks out gives one star. The rest give two to five, by how much
  of what they saw they could find no fault with. A review tells of its writer's first nap, of the
  worst fault that they saw for a second or more, and of where they left if they did. It praises the
  scene that pleased them most, among those that it doesn't otherwise mention. No sentence of praise
  or fault is in one paper twice, though two writers may tell of a nap or of leaving in the same words.
- **Read the P.S.** Under the sign-off, it names the scene that its writer came for, which is the longest
  in frames of the kind that they love. A tie goes to the earlier. It gives the wheel's average speed over
  the looks that they took at that scene, awake and past its title card, with any stalls. That has one
  decimal, and a half goes up. If they took no such look, it stops after the scene's name. Someone who
  left before that scene began has no P.S. It's neither praise nor fault, so it may name a scene that the
  letter has already mentioned, and two in a paper may read the same.
- **Count the walkouts.** A red mark on the strip says how many had left by then. It moves up to clear
  the dot, and where two would touch, the later one stands for both.

There are 9,999 films at each of three lengths. The address names the film, so a friend can ride the
same one. The browser keeps your best total for each length, and whether the piano is muted.

## A festival

A festival is up to five nights, where the reviews fill the benches. There are 9,999, and an address
such as `?film=7&length=festival` names one. Film numbers count on from 9999 to 1.

| Night of festival N | 1 | 2 | 3 | 4 | 5 |
|-|-|-|-|-|-|
| Film | short N | short N+1 | feature N+2 | feature N+3 | epic N+4 |
| Legs | 100% | 90% | 80% | 75% | 70% |

- **Legs** start at the night's limit, which the gauge marks, and never recover past it. Any cramp takes
  10 points off the next night's limit, and no later one's. A cramp still ends at 25% on the gauge.
- **Who comes.** The villagers queue in the guest list's order, going round from the Nth, and the first
  six come on night 1. Someone who gives one star never comes back. Two stars keep them home for one
  night, and three or more bring them tomorrow. Each five-star review also brings the next in the queue.
- **Someone who's away** has an empty bench, and the guest list says why. They aren't a walkout, write
  nothing, and don't count in the Audience gauge.
- **The paper** scores a night out of five stars for each who came, and its headline goes by their
  average. It names who's new tomorrow, who's staying home, and all who have gone for good so far.
  Night 5 has no tomorrow, so its paper names only those who have gone.
- **The end** comes after night 5, or once nobody is due tomorrow, even if some are only staying home.
  The last paper lists the nights, and Start over then begins that festival afresh. The browser keeps
  the best total of an ended festival, apart from the three other bests.
- **A night counts the moment that its show ends.** Until then, starting over, reloading or choosing
  something else only abandons that attempt.
- **The browser keeps one festival,** the last in which you finished a night. If it hasn't ended, its
  address or the Festival button opens its next night, even from another festival. Otherwise they open
  night 1, the button using the current number. The button leaves that night alone if it's already on.
  During a festival, the current number is the festival's, and not its film's.
- **If two tabs have the same night,** the first to finish it counts. The other drops its attempt, and
  opens what that festival's address now would.

## Small windows

The stage, the strip and the pedal all fit in a window that's at least 320 by 500 upright, or 560 by
300 sideways. In any such window, the film's title and the opening notice can be read before the first
push, and while the film runs the strip's labels are whole and in type of 9 pixels or more. A smaller
window may have to be scrolled.

## The rules, and how they're kept

The proofs about the page's own calls rely on Stet's model of a page, which is experimental. No proof
says that the page can't panic: its indexes and sums are checked at run time where they aren't proved.

**Frames pass in order, with none skipped.**
- Proved: each run of the show moves the film on by one frame or by none. The film moves just as far
  as the wheel drives it, and runs out only when its last frame has had its full turn.
- Proved: only the loop that paints the stage runs the show. After each run it paints the show as it
  stands, and waits for the browser's next picture, before it runs the show again.
- Proved: no other method of the show that the page can call moves the film or changes the audience.
  That doesn't cover a plain function in show.stet, or replacing the whole show, as Start over does.
  The rule that nobody comes back, below, does cover plain functions.
- Proved: while the film runs, each picture has one frame painted on it, which is the one in the gate.
  The first and last frames get a picture too, and the notices before and after don't replace them.
- Proved: a run uses all the time that it's given, up to 60 ms, unless it reaches a new frame or the
  show's end. So a slow browser slows the show.
- The proof stops at the call that paints a card, or the scene's own set at a given step of its action.
  Only tested: what that puts on the canvas, that nothing else covers it, that the page has just one
  such loop, and that the loop gives the show the time that has passed. Tests read a title card and 30
  frames of a chase back from the screen, and a speech, a sunset and a kiss from the strip. How the
  figures move has only been looked at.

**A slow browser never counts against the rider.** The whole show slows, and the audience judges the
wheel's speed by the show's own clock, which is the one that the proofs above and below go by.

**A spectator's decision to leave comes from their tastes, and the speed and brightness that they saw.**
- Proved: five times in each second of the show, everyone who's seated and awake gets a sight: the
  scene in the gate, whether it's on its title card, the wheel's speed and the lamp's brightness.
  Nothing else in a run changes a spectator, and nobody gets a sight once the last frame has gone.
- Proved: their goodwill is always what their tastes make of the sights that they've seen, and they
  leave just when it's gone. Nobody leaves in their sleep, or as they nod off, or over a sight that
  they had no complaint about.
- Proved: they complain just when the film is under 2 frames a second, or is past its title card and
  slower, faster or darker than their tastes forgive. A complaint of "too slow", "too fast" or "too
  dark" is true. Nobody complains of a scene that's at its best speed with the lamp at 65% or more. A
  brighter lamp never costs goodwill, and a scene's place in the film makes no difference.
- Only tested: the numbers in the tables of tastes and impressions, who dozes when, that the page gives
  each villager their own tastes, and that the screen is painted as bright as the lamp.

**Someone who has left never comes back to that showing, and a pause changes nothing about the film or
the audience.**
- Proved, of all code that has a show: everyone who's seated has been there for every look so far, and
  as many seats are empty as the last look left empty. Spectators arrive only with a new show, and get
  a sight only in a run. Code that rewrote the record of looks too, or put back an earlier copy of the
  whole show, would get past this.
- Proved: pausing, letting go of the pedal and pressing it again leave the show just as it was, and so
  does the loop while the show is paused. The proof of a press stops where it wakes the sound.
- Only tested: that Escape, the Pause button and hiding the tab do nothing to the show but pause it.
  No test covers a window that only loses the focus, which shares its code with a hidden tab.

**A review never mentions a scene that played after its writer left.**
- Proved: someone who leaves keeps the scene that was then playing as their last, and never changes
  again. Every remark in their review is about that scene or an earlier one, and reports something
  that they did feel there, a nap that they did take, or that they left there.
- Proved: a nap is recorded just when someone falls asleep, in the scene that's then on the screen, and
  lasts for 30 looks, which is six seconds, unless the show ends first.
- Proved: above its sign-off, a written review has as many sentences made for it as it has remarks, each
  from a remark and its own scene, and looks up the name of no other scene. No two scenes of a film have
  both the same kind and the same place.
- Proved: a leaver's P.S. is about their last scene or an earlier one, and a written P.S. looks up the
  name of no scene but its own.
- Only tested: the words themselves, and printing each review beside its writer. One test reads every
  sentence that can be written, and finds just its own scene's name in it. Another watches who leaves
  when on the page, and holds the printed letters to that.

**A leaver's review says where they left, and tells of the worst fault that they saw for a second or
more.** Faults are weighed over the whole show, by scene and kind of fault, just as a stayer's are. A
tie goes to the one seen first. If no fault lasted five looks, a leaver blames their last look.
- Proved: a leaver's review has one remark that says where they left, and blames just one fault. No
  fault that lasted five looks cost them more, and it's a briefer one only if none lasted that long.
- Proved: a fault in the scene where they left is told as part of the walkout. One in an earlier scene
  is a complaint, and the remark about leaving then has no fault.
- Only tested: the tie, that the sentences come in the film's order, and the wording and printing.

**A review never praises a scene that it also complains of, walks out of, or reports a nap in.**
A nap and a complaint may be about the same scene. A slip or a nap that the review doesn't mention
doesn't cost a scene its praise, and nor does a P.S., which isn't a remark. Each kind of enjoyment in a
scene is weighed separately.
- Proved: no review has another kind of remark about the scene that it praises.
- Proved: a review praises one scene at most, and it's the one that pleased its writer most among
  those that it doesn't otherwise mention. A kind of enjoyment is weighed by how strong it was and how
  long it lasted, and counts once it adds up to five looks, which is a second. There's no praise only
  if none of those scenes has one that counts.
- Proved: a review tells of its writer's first nap, if they took one. It tells of the worst fault
  that counts, if there is one, weighed in the same way.
- Only tested: that a tie for the praise or the fault goes to the one seen first, and the wording and
  printing, as above.

**The speed in a P.S. comes only from what its own writer saw of the scene that it names.**
- Proved: a P.S. names the longest scene of the kind that its writer loves, and the earliest of those
  that tie. Everyone who has such a scene writes one, unless they left before it.
- Proved: its speed is the average of the writer's own sights of that scene past its title card, to the
  nearest tenth, with a half going up. It has none just when there were no such sights. Rounding aside,
  it's never faster or slower than they ever saw that scene go.
- Only tested: the words and the digits, and printing each P.S. whole under its own writer's sign-off.

**A P.S. changes no stars, no other sentence, and nothing about who comes or leaves.** This has no claim
of its own. A P.S. is worked out once the show is over, by a function that can only read the writer and
the film, and only the paper uses it. Tests hold the stars and the other sentences to their exact values.

**During the show, the dot is never green or white while someone who's seated and awake would complain
of what's on the screen.** Before the first push and after the end, it goes by the band and the card
alone.
- Proved: that holds of the color that's chosen for the dot, and each color is chosen just when How to
  play says.
- Only tested: that the dot is painted in that color, and that the Lamp gauge says "dim" with amber.

**The stars.** It's proved that only those who walk out give one star, and that they all do, and that
someone who found no fault gives five. The steps in between are only tested.

**The bicycle.**
- Proved: pushing the pedals always tires the rider, and resting never does. Legs don't recover in the
  first third of a second of a rest. A cramp comes just when they run out, and stops the pedaling
  until they're a quarter restored.
- Proved: a wheel that's pushed speeds up, as far as its top speed, and one that isn't slows down. The
  lamp moves toward the glow for the wheel's speed, which is none at rest and never less for a faster
  wheel.
- Only tested: how fast any of that happens, and how bright each speed is.

**Whoever walks out of a finished night comes to no later one, and nobody who's absent sees, judges or
reviews any of a night.**
- Proved: a night's record gives one star to just those who left its show, and has no stars from anyone
  who had no seat in it. Nobody with one star is seated in a later night's show, or has stars in a later
  night's record. A saved festival that breaks that last rule isn't read.
- Proved: a night's show seats just those who are due, each with their own tastes. It has one spectator
  for each of those seats, and no method adds or changes a seat.
- Checked on every call: a night is added only to a festival that hasn't ended, and has stars from just
  those who were due.
- Only tested: working out who's due, apart from the walkouts, and the end and the total. Those are
  compared with a plain model. Examples test the films, the empty benches, the guest list and the paper.

**In one run of a festival, each finished night counts exactly once, and can't be ridden again to change
its result.** The browser keeps a tally of the nights that have been finished under each number.
- Proved: no method of a festival changes or drops a finished night. Only the loop that runs the show
  adds one, and only as the show ends.
- Proved: a night is saved just when it takes its festival past the saved tally, which then catches up
  and never goes down. So a second result for that night is refused, and changes nothing that's saved.
- Proved: a festival's number opens the kept one if it's that one and hasn't ended, and night 1
  otherwise. Saving a night raises the best total just when it ends its festival with a higher one.
- Only tested: that the page does add and save each night as it ends, and opens the right one after a
  reload, a button or another tab's night.
- A browser has no lock on its storage, so two tabs that finish within a few milliseconds could lose one
  save. If the storage is full, a festival goes on until the page is reloaded.

**The legs never exceed the night's limit.**
- Proved: no bicycle has more than its limit, and no method of a bicycle or a show moves the limit. A
  festival's night starts at the table's figure, less 10 just if the night before had a cramp.
- Only tested: that a long rest does reach the limit, and the gauge's mark.

**No sentence of praise or fault is in a paper twice, and no walkout mark touches another or the dot.**
Both are only tested. The first is tried for every seat, scene, praise and fault, and the second all
through generated rides.

**No film is promised to let the rider keep everyone.** The studio doesn't leave out a plot for being
hard.

The rest is only tested: the films' plots, the controls, the layout and the saved scores. One test
makes all 29,997 films. On films 1 to 3, simulated riders check that one who plans their rests can keep
the whole village, and that one who taps through an epic can't. Page tests read the strip's bands,
labels and trace, and two of the benches, back from the canvases. The piano's notes are tested, but
nobody has listened to it.

## The code

- site/src/rules/ has the game, with no vars or views. show.stet ties a show together, festival.stet
  has a run of them, and ledger.stet has what the browser keeps of festivals.
- site/src/paint/ draws it. movie.stet paints any frame of a film, for both the screen and the strip.
- site/src/cinema.stet has the page's state, and the files beside it are its views and its sound.

The page uses Stet's look and icons, and extra/data_table for a festival's nights. It leaves out these:
- widgets/shortcuts runs a command on a key press, and the pedal has to know when a key is let go.
- widgets/dialog would take the focus while the player is still tapping Space, so the pause notice and
  the reviews are in the page.
- extra/data_table isn't used for the guests or the reviews, which are cards in seat order.
- widgets/tooltips would open over the stage in mid-ride, so the two icon buttons have plain titles,
  which tell nothing that a keyboard can't find out.

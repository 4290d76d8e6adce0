# The Pedal Cinema

A one-button game on a canvas. Your bicycle drives both the reel and the lamp of a village cinema.
Play each scene of a stick-figure film at a flattering speed, rest your legs where you can, and then
read what twelve villagers wrote about it.

It's written in Stet, whose pages are experimental. It has been tried only in Chromium.

    stet run --watch    # serves it at http://127.0.0.1:8080 (needs Node 22.15 or later)
    stet test           # the page's tests need Chromium
    stet prove
    stet release        # writes the site to site/dist

## How to play

- **Hold Space, or the big button, to pedal.** Let go, and the flywheel coasts. Escape pauses, and so
  does leaving the window.
- **Keep the dot in the band.** The strip previews the film, with each scene's best speeds under its
  pictures. A chase wants 22 to 27 frames a second, and a sunset 5 to 10. A scene opens on a title
  card, where any speed of 2 or more will do.
- **Coast for as long as you dare.** Legs recover faster the longer they're still, and not at all
  between quick taps. If they run out you get a cramp, and can't pedal for about three seconds.
- **Know your audience.** The guest list says who forgives a slow scene, who laughs at a fast one and
  who needs a bright lamp, which takes a fast wheel. The bar under each bench is the patience that's
  left. Someone who's dozing sees nothing, and so holds nothing against you.
- **Read the reviews.** Anyone who walks out gives one star. The rest give two to five, by how much
  of what they saw they could find no fault with. A review tells of its writer's first nap, and of
  where they walked out or else of the worst fault that they saw for a second or more. It praises the
  scene that pleased them most, among those that it doesn't otherwise mention.

There are 9,999 films at each of three lengths. The address names the film, so a friend can ride the
same one. The browser keeps your best total for each length, and whether the piano is muted.

## The rules, and how they're kept

**Frames pass in order, with none skipped.**
- Proved: each turn of the reel, and each call that runs the show, moves the film on by one frame or
  by none. The film moves just as far as the wheel drives it, and can't run out before its last frame.
- The page paints after each such call, so a slow browser slows the show and doesn't drop frames. That
  loop is only tested.

**A spectator's decision to leave comes from their tastes, and the speed and brightness that they saw.**
- Proved: their goodwill is always what their tastes make of the sights that they've seen, and they
  leave when it's gone. A sight is the scene, the wheel's speed and the lamp's brightness at that
  moment, and only someone who's seated and awake gets it.
- Proved: nobody leaves in their sleep, or over a sight that they had no complaint about. A complaint
  of "too slow", "too fast" or "too dark" is true. Nobody complains of a scene that's at its best
  speed with the lamp at 65% or more.
- Only tested: that the audience looks at the screen as the show runs, how much each taste forgives,
  and who dozes when.

**A review never mentions a scene that played after its writer left.**
- Proved: someone who leaves keeps the scene that was then playing as their last, and never changes
  again. Every remark in their review is about that scene or an earlier one, and reports something
  that they did feel there, or a nap that they did take.
- Only tested: putting remarks into words, giving every scene a name of its own, and printing each
  review beside its writer.

**A review never praises a scene that it also complains of, walks out of, or reports a nap in.**
A nap and a complaint may be about the same scene. A slip or a nap that the review doesn't mention
doesn't cost a scene its praise.
- Proved: no review has another kind of remark about the scene that it praises.
- Proved: a review praises one scene at most, and it's the one that pleased its writer most among
  those that it doesn't otherwise mention. Each kind of enjoyment in a scene is weighed separately, by
  how strong it was and how long it lasted, and counts once it adds up to five looks, which is a
  second. There's no praise only if none of those scenes has one that counts.
- Only tested: which nap and which fault are mentioned, that a tie for the praise goes to the earlier
  scene, and the wording and printing, as above.

It's also proved that pushing the pedals always tires the rider, that resting never does, and that a
wheel that isn't pushed slows down.

The rest is only tested: the films, the stars of those who stay, the controls, the layout and the
saved scores. Simulated riders check that one who plans their rests can keep the whole village, and
that one who taps through an epic can't. Page tests read the screen's brightness, the strip's bands and
trace, and two of the benches back from the canvases. The stick figures have only been looked at. The
piano's notes are tested, but nobody has listened to it.

## The code

- site/src/rules/ has the game, with no vars or views. show.stet ties it together.
- site/src/paint/ draws it. movie.stet paints any frame of a film, for both the screen and the strip.
- site/src/cinema.stet has the page's state, and the files beside it are its views and its sound.

The page uses Stet's look and icons. It leaves out these parts:
- widgets/shortcuts runs a command on a key press, and the pedal has to know when a key is let go.
- widgets/dialog would take the focus while the player is still tapping Space, so the pause notice and
  the reviews are in the page.
- extra/data_table is for rows to sort and filter. The guests and the reviews are cards in seat order.
- widgets/tooltips would open over the stage in mid-ride, so the two icon buttons have plain titles.

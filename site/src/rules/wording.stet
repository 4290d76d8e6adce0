// The words of the villagers' letters. A sentence is given just the scene that it's about, so it
// can't name another.
import ./film { Film, Kind, Scene }
import ./postscript { Postscript }
import ./review { Point, Review }
import ./tastes { Impression }

// Each seat has its own way to put any praise or fault, so no paper has such a sentence twice.
type OneForEachSeat = [Text; 12]

// The writer's seat chooses among ways of saying a thing, so that neighbors don't sound alike.
pub fn write_out(review: Review, film: Film, seat: Int) -> Text {
  // It names no scene but those that its remarks are about, and has a sentence for each remark.
  claim before Scene.name(named) { review.remarks.any(it => film.scenes.get(it.scene) == named) }
  claim before sentence(point, scene, _) {
    review.remarks.any(it => it.point == point and film.scenes.get(it.scene) == scene)
  }

  claim sentence.calls.size == review.remarks.size

  if review.remarks.is_empty() { return "A film was shown, and I was there." }

  in_order = review.remarks.sorted_by(remark => remark.scene)
  in_order.map(remark => sentence(remark.point, film.scenes[remark.scene], seat)).join(" ")
}

pub fn write_postscript(postscript: Postscript, film: Film) -> Text {
  claim before Scene.name(named) { film.scenes.get(postscript.scene) == named }

  opening = "P.S. I came for {film.scenes[postscript.scene].name()}"
  tenths = postscript.tenths else return "{opening}."
  "{opening}, and clocked it at {tenths / 10}.{tenths % 10} frames a second."
}

fn sentence(point: Point, scene: Scene, seat: Int) -> Text {
  name = scene.name()
  match point {
    :praise(:tickled) => giggles(name)[seat]
    :praise(_) => praises(scene.kind, name)[seat]
    :complaint(impression) => faults(impression, scene.kind, name)[seat]
    :nap => one_of(seat, [
      "I rested my eyes during {name}.",
      "I am told that I snored in {name}.",
      "I had a lovely dream during {name}.",
      "I nodded off in {name}.",
    ])
    :walkout(impression) => "{faults(impression, scene.kind, name)[seat]} {exit(seat)}."
    :departure => "{exit(seat)} during {name}."
  }
}

fn exit(seat: Int) -> Text {
  one_of(seat, ["I went home", "I fetched my coat", "I left", "I walked out"])
}

fn giggles(name: Str) -> OneForEachSeat {
  subject = capitalized(name)
  [
    "{subject} went at such a lick that I got hiccups.",
    "Whoever sped up {name} is a comic genius.",
    "At that gallop, {name} was the best joke of the year.",
    "I giggled all the way through {name}, and what a pace!",
    "{subject} is a scream at full tilt.",
    "I never knew that speed could make {name} so funny.",
    "{subject} whizzed by, and I fell off the bench laughing.",
    "Please always play {name} at that hilarious speed.",
    "My ribs still ache from the way that {name} scampered along.",
    "{subject} went like a rocket, and I laughed till I squeaked.",
    "A brisk dose of {name} is the best medicine.",
    "I wept with laughter as {name} flew past.",
  ]
}

fn praises(kind: Kind, name: Str) -> OneForEachSeat {
  subject = capitalized(name)
  [first, second, third] = praises_of_kind(kind, name)
  [
    first,
    second,
    third,
    "I can find nothing to charge {name} with, and commend it.",
    "{subject} was art, and I do not say so lightly.",
    "{subject} was done to a turn.",
    "{subject} was the best thing I have ever seen.",
    "They don't often make them as lovely as {name}.",
    "{subject} was well worth the walk across the fields.",
    "I loved {name}, and I want to see it again.",
    "I would prescribe {name} to anyone in low spirits.",
    "I shall be smiling about {name} all week.",
  ]
}

fn praises_of_kind(kind: Kind, name: Str) -> [Text; 3] {
  subject = capitalized(name)
  match kind {
    :chase => [
      "{subject} had me on the edge of the bench.",
      "I shouted \"Behind you!\" all through {name}.",
      "I was out of breath just watching {name}.",
    ]
    :pie_fight => [
      "I laughed at {name} until it hurt.",
      "{subject} was a triumph of custard.",
      "I ducked twice during {name}.",
    ]
    :speech => [
      "{subject} made me want to vote for someone.",
      "I agreed with every word of {name}.",
      "{subject} was perfectly paced.",
    ]
    :kiss => [
      "I needed two handkerchiefs for {name}.",
      "{subject} took me back to a certain summer.",
      "My heart is still at {name}.",
    ]
    :sunset => [
      "I could have watched {name} all night.",
      "{subject} was better than the real thing.",
      "You could feel the warmth of {name}.",
    ]
  }
}

fn faults(impression: Impression, kind: Kind, name: Str) -> OneForEachSeat {
  subject = capitalized(name)
  match impression {
    :too_fast => [
      "{subject} was so fast that {when_hurried(kind)}.",
      "What was the hurry in {name}?",
      "I blinked, and missed half of {name}.",
      "{subject} went too fast for a built-up area.",
      "One does not hurry a thing like {name}.",
      "{subject} was too fast, and came out half baked.",
      "{subject} went too fast, even for me.",
      "{subject} was so fast that I dropped three stitches.",
      "{subject} went by too fast, like a hare with the dogs out.",
      "I got dizzy, because {name} was much too fast.",
      "It can't be healthy to hurry through {name} like that.",
      "{subject} was over so fast that we were barely introduced.",
    ]
    :too_slow => [
      "{subject} dragged on for a week.",
      "{subject} was so slow that {when_dragged(kind)}.",
      "I have seen cheese ripen faster than {name}.",
      "{subject} was so slow that I nearly booked it for loitering.",
      "How {name} dragged, like a wet Sunday!",
      "{subject} was too slow, and I say that as one who waits for dough.",
      "{subject} was so slow that I had a birthday.",
      "I knitted a whole sleeve while {name} dragged along.",
      "{subject} was too slow, and my turnips grow quicker.",
      "A snail would have found {name} too slow.",
      "{subject} was so slow that I wanted to take its pulse.",
      "{subject} dragged like a dance with the wrong partner.",
    ]
    :too_dark => [
      "{subject} was as dark as a coal hole.",
      "I'm told that {name} had a picture, but it was too dim for me.",
      "I could hardly see {name}.",
      "{subject} was too dim for me to identify anyone.",
      "I like a shadow, but {name} was simply too dark.",
      "{subject} was as dark as a burnt loaf.",
      "{subject} was too dark, and not in a good spooky way.",
      "I wiped my spectacles twice, and {name} was still too dim.",
      "{subject} was as dark as the inside of a cow.",
      "I needed a flashlight for {name}, which was much too dark.",
      "{subject} was too dim to be good for the eyes.",
      "I don't mind low lights, but I could hardly see {name}.",
    ]
    :stalled => [
      "The projector stopped dead in {name}.",
      "{subject} ground to a halt.",
      "We sat in the dark, waiting for {name} to move.",
      "{subject} came to a halt, and caused an obstruction.",
      "{subject} was stuck on one frame, and I did not come to see a photograph.",
      "{subject} stopped dead, and sank like a cake.",
      "{subject} got stuck, and nobody fixed it.",
      "I thought I had passed on when {name} stopped dead.",
      "{subject} got stuck like a cart in a ditch.",
      "Everybody got stuck in {name}, like musical statues.",
      "{subject} stopped dead, and could not be revived.",
      "{subject} came to a halt just as I was getting interested.",
    ]
    else => panic("only a complaint is a fault")
  }
}

table when_hurried(kind: Kind) -> Str {
  :chase     => "I saw nothing but legs"
  :pie_fight => "I couldn't tell who had been hit"
  :speech    => "it might have been an auction"
  :kiss      => "it looked like two hens pecking"
  :sunset    => "the sun fell like a dropped plate"
}

table when_dragged(kind: Kind) -> Str {
  :chase     => "I could have caught him myself"
  :pie_fight => "the pies went stale in the air"
  :speech    => "I aged between the words"
  :kiss      => "I feared they were stuck"
  :sunset    => "I took it for a painting"
}

fn one_of(seat: Int, choices: [Text]) -> Text { choices[seat % choices.size] }

fn capitalized(words: Str) -> Text { words[..1].upper_ascii() + words[1..] }

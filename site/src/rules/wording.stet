// The villagers' words. A sentence is given just the scene that it's about, so it can't name
// another.
import ./film { Film, Kind, Scene }
import ./review { Point, Review }
import ./tastes { Impression, Pace, Tastes }

// The writer's seat chooses among ways of saying a thing, so that neighbors don't sound alike.
pub fn write_out(review: Review, film: Film, seat: Int) -> Text {
  // It names no scene but those that its remarks are about, and has a sentence for each remark.
  claim before Scene.name(named) { review.remarks.any(it => film.scenes.get(it.scene) == named) }
  claim before sentence(point, scene, _) {
    review.remarks.any(it => it.point == point and film.scenes.get(it.scene) == scene)
  }

  claim sentence.calls.size == review.remarks.size

  if review.remarks.is_empty() { return "A film was shown, and I was there." }

  in_order = review.remarks.sorted_by(remark => remark.scene)
  in_order.map(remark => sentence(remark.point, film.scenes[remark.scene], seat)).join(" ")
}

fn sentence(point: Point, scene: Scene, seat: Int) -> Text {
  name = scene.name()
  match point {
    :praise(:tickled) => one_of(seat, [
      "{capitalized(name)} went at such a lick that I got hiccups.",
      "Whoever sped up {name} is a comic genius.",
    ])
    :praise(_) => one_of(seat, praises(scene.kind, name))
    :complaint(impression) => one_of(seat, faults(impression, scene.kind, name))
    :nap => one_of(seat, [
      "I rested my eyes during {name}.",
      "I am told that I snored in {name}.",
      "I had a lovely dream during {name}.",
      "I nodded off in {name}.",
    ])
    :walkout(impression) => "{one_of(seat, faults(impression, scene.kind, name))} {exit(seat)}."
    :departure => "{exit(seat)} during {name}."
  }
}

fn exit(seat: Int) -> Text {
  one_of(seat, ["I went home", "I fetched my coat", "I left", "I walked out"])
}

fn praises(kind: Kind, name: Str) -> List<Text> {
  subject = capitalized(name)
  match kind {
    :chase => [
      "{subject} had me on the edge of the bench.",
      "I shouted \"Behind you!\" all through {name}.",
      "I was out of breath just watching {name}.",
    ]
    :pie_fight => [
      "I laughed at {name} until it hurt.",
      "{subject} was a triumph of custard.",
      "I ducked twice during {name}.",
    ]
    :speech => [
      "{subject} made me want to vote for someone.",
      "I agreed with every word of {name}.",
      "{subject} was perfectly paced.",
    ]
    :kiss => [
      "I needed two handkerchiefs for {name}.",
      "{subject} took me back to a certain summer.",
      "My heart is still at {name}.",
    ]
    :sunset => [
      "I could have watched {name} all night.",
      "{subject} was better than the real thing.",
      "You could feel the warmth of {name}.",
    ]
  }
}

fn faults(impression: Impression, kind: Kind, name: Str) -> List<Text> {
  subject = capitalized(name)
  match impression {
    :too_fast => [
      "{subject} was so fast that {when_hurried(kind)}.",
      "What was the hurry in {name}?",
      "I blinked, and missed half of {name}.",
    ]
    :too_slow => [
      "{subject} dragged on for a week.",
      "{subject} was so slow that {when_dragged(kind)}.",
      "I have seen cheese ripen faster than {name}.",
    ]
    :too_dark => [
      "{subject} was as dark as a coal hole.",
      "I'm told that {name} had a picture, but it was too dim for me.",
      "I could hardly see {name}.",
    ]
    :stalled => [
      "The projector stopped dead in {name}.",
      "{subject} ground to a halt.",
      "We sat in the dark, waiting for {name} to move.",
    ]
    else => panic("only a complaint is a fault")
  }
}

table when_hurried(kind: Kind) -> Str {
  :chase     => "I saw nothing but legs"
  :pie_fight => "I couldn't tell who had been hit"
  :speech    => "it might have been an auction"
  :kiss      => "it looked like two hens pecking"
  :sunset    => "the sun fell like a dropped plate"
}

table when_dragged(kind: Kind) -> Str {
  :chase     => "I could have caught him myself"
  :pie_fight => "the pies went stale in the air"
  :speech    => "I aged between the words"
  :kiss      => "I feared they were stuck"
  :sunset    => "I took it for a painting"
}

// What the guest list says about someone, so that the rider can plan for them.
pub fn describe(tastes: Tastes) -> Text {
  var habits: List<Text> = [pace_habit(tastes.pace)]
  if tastes.eyes == :weak { habits.push("Needs a bright lamp.") }
  if tastes.is_sleepy { habits.push("Dozes easily.") }
  if tastes.temper == :prickly { habits.push("Quick to leave.") }
  "Loves {plural(tastes.favorite)}, yawns at {plural(tastes.bugbear)}. {habits.join(" ")}"
}

table pace_habit(pace: Pace) -> Str {
  :brisk     => "Laughs if it's fast."
  :exacting  => "Wants the exact speed."
  :easygoing => "Forgives a wobble."
  :leisurely => "Doesn't mind it slow."
}

table plural(kind: Kind) -> Str {
  :chase     => "chases"
  :pie_fight => "pie fights"
  :speech    => "speeches"
  :kiss      => "kisses"
  :sunset    => "sunsets"
}

// The most that twelve villagers can give is 60 stars.
pub fn headline(stars: Int, seated: Int) -> Str {
  if seated == 0 { return "Film plays to empty benches" }
  match stars {
    54..=60 => "Cyclist carried home in triumph"
    42..=53 => "A fine night at the pictures"
    33..=41 => "Village divided over film"
    else => "Questions asked about cyclist"
  }
}

pub fn summary(stars: Int, seated: Int, seats: Int) -> Text {
  stayers = if seated == seats {
    "Everyone"
  } else if seated == 0 {
    "Nobody"
  } else {
    "{seated} of {seats}"
  }

  "{stayers} stayed to the end, and the reviews add up to {stars} stars out of {5 * seats}."
}

fn one_of(seat: Int, choices: [Text]) -> Text { choices[seat % choices.size] }

fn capitalized(words: Str) -> Text { words[..1].upper_ascii() + words[1..] }

// How a spectator's last impression shows, on their face and in what they call out.
import ./film { Kind }
import ./review { Stars }
import ./spectator { Spectator }

pub type Face = calm | smile | laugh | frown | squint | yawn | asleep

pub table Reaction | face: Face | cry: Str      | status: Str {
  watching         | :calm      | ""            | "Watching"
  smiling          | :smile     | ""            | "Enjoying it"
  chuckling        | :laugh     | ""            | "Chuckling"
  laughing         | :laugh     | "Ha ha!"      | "Laughing"
  cheering         | :laugh     | "Get him!"    | "Cheering"
  agreeing         | :smile     | "Hear, hear!" | "Agreeing"
  swooning         | :smile     | "Aww!"        | "Swooning"
  admiring         | :smile     | "Ooh!"        | "Admiring"
  yawning          | :yawn      | ""            | "Yawning"
  dozing           | :asleep    | ""            | "Dozing"
  impatient        | :frown     | "Faster!"     | "Too slow"
  dizzy            | :frown     | "Slower!"     | "Too fast"
  squinting        | :squint    | "Too dark!"   | "Too dark"
  heckling         | :frown     | "Pedal!"      | "Heckling"
  gone             | :frown     | "Hmph!"       | "Went home"
}

pub fn Reaction.is_unhappy(self) -> Bool { @face is :frown | :squint }

pub fn reaction_of(spectator: Spectator) -> Reaction {
  if spectator.has_left() { return :gone }
  if spectator.is_asleep() { return :dozing }
  sight = spectator.seen.last() else return :watching
  match spectator.tastes.judge(sight) {
    :stalled => :heckling
    :too_dark => :squinting
    :too_slow => :impatient
    :too_fast => :dizzy
    :waiting | :content => :watching
    :bored => :yawning
    :tickled => :laughing
    :pleased => if sight.kind == :pie_fight { :chuckling } else { :smiling }
    :delighted => delight_at(sight.kind)
  }
}

table delight_at(kind: Kind) -> Reaction {
  :chase     => :cheering
  :pie_fight => :laughing
  :speech    => :agreeing
  :kiss      => :swooning
  :sunset    => :admiring
}

// The face that goes with a review.
pub table face_for(stars: Stars) -> Face {
  5     => :laugh
  4     => :smile
  3     => :calm
  1..=2 => :frown
}

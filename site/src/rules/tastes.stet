// What a spectator makes of one look at the screen.
import ./bicycle { Percent, Speed, fps }
import ./film { Kind }

// One look at the screen. `scene` is the scene's position in the film.
pub data Sight { scene: Int, kind: Kind, is_card: Bool, speed: Speed, brightness: Percent }

// A pace says how many frames a second someone forgives, below and above a scene's best speeds.
pub table Pace | forgives_below: Int | forgives_above: Int {
  brisk        | 0                   | 6
  exacting     | 0                   | 0
  easygoing    | 2                   | 2
  leisurely    | 4                   | 0
}

pub table Eyes | needs: Percent {
  keen         | 25
  ordinary     | 40
  weak         | 65
}

// Someone arrives with their full patience, and can't hold more.
pub table Temper | full_patience: Int {
  prickly        | 200
  fair           | 280
  saintly        | 380
}

pub data Tastes {
  favorite: Kind,
  bugbear: Kind,
  pace: Pace,
  eyes: Eyes = :ordinary,
  temper: Temper = :fair,
  is_sleepy: Bool = false,
}

pub table Impression | patience_change: Int | drowsiness: Int {
  stalled            | -12                  | 0
  too_dark           | -8                   | 4
  too_slow           | -10                  | 3
  too_fast           | -10                  | -4
  waiting            | 0                    | 0
  content            | 0                    | 1
  bored              | 1                    | 3
  tickled            | 2                    | -4
  pleased            | 3                    | -1
  delighted          | 6                    | -4
}

pub fn Impression.is_complaint(self) -> Bool {
  claim result == (self is :stalled | :too_dark | :too_slow | :too_fast)

  @patience_change < 0
}

pub fn Impression.is_enjoyment(self) -> Bool {
  // Boredom earns a point of patience, and anything that's enjoyed earns more.
  claim result == (@patience_change > 1)

  self is :tickled | :pleased | :delighted
}

// Below this speed, the picture is as good as stopped.
const stall_speed = 2 * fps

pub fn Sight.is_stalled(self) -> Bool { @speed < stall_speed }

pub fn Sight.is_at_best_speed(self) -> Bool { @kind.slowest * fps <= @speed <= @kind.fastest * fps }

pub fn Tastes.judge(self, sight: Sight) -> Impression {
  // A complaint is always true of what was seen.
  claim if result == :too_slow { sight.speed < sight.kind.slowest * fps }
  claim if result == :too_fast { sight.speed > sight.kind.fastest * fps }
  claim if result == :too_dark { sight.brightness < @eyes.needs }
  claim (result == :stalled) == (sight.speed < 2 * fps)

  // Nobody is impossible to please: a scene at its best speed, well lit, gets no complaint.
  spec slowest = sight.kind.slowest * 1000
  spec fastest = sight.kind.fastest * 1000
  claim if slowest <= sight.speed <= fastest and sight.brightness >= 65 {
    not result.is_complaint()
  }

  // They complain of all that their tastes don't forgive. A title card only has to keep moving.
  spec is_forgiven = slowest - @pace.forgives_below * 1000 <= sight.speed
    and sight.speed <= fastest + @pace.forgives_above * 1000
    and sight.brightness >= @eyes.needs
  claim result.is_complaint() == (sight.speed < 2000 or not (sight.is_card or is_forgiven))

  // Enjoyment is true of what was seen, too.
  claim if result.is_enjoyment() { not sight.is_card }
  claim if result == :tickled { @pace == :brisk and sight.speed > fastest }
  claim if result is :pleased | :delighted { slowest <= sight.speed <= fastest }
  claim if result == :delighted { sight.kind == @favorite }

  if sight.is_stalled() { return :stalled }
  if sight.is_card { return :waiting }
  if sight.speed < (sight.kind.slowest - @pace.forgives_below) * fps { return :too_slow }
  if sight.speed > (sight.kind.fastest + @pace.forgives_above) * fps { return :too_fast }
  if sight.brightness < @eyes.needs { return :too_dark }

  // People who like things brisk find a hurried scene funny.
  if @pace == :brisk and sight.speed > sight.kind.fastest * fps { return :tickled }
  if not sight.is_at_best_speed() { return :content }
  if sight.kind == @favorite { return :delighted }
  if sight.kind == @bugbear { :bored } else { :pleased }
}

// Nobody holds it against a scene that it comes early or late, or that it's better lit.
pub proof fn judged_on_its_merits(tastes: Tastes, sight: Sight, scene: Int, brighter: Percent) {
  require brighter >= sight.brightness

  claim tastes.judge(Sight { ..sight, scene }) == tastes.judge(sight)
  claim tastes.judge(Sight { ..sight, brightness: brighter }).patience_change
    >= tastes.judge(sight).patience_change
}

// The terms in which review.stet's claims are written. None of this runs. It says what a review
// should be in its own way, and calls none of the code that chooses one, so that a slip in that
// code can't change both. The two share only what tastes.stet makes of a look.
import ./review { Remark }
import ./spectator { Spectator }
import ./tastes { Impression, Sight }

// How many of these sights were of that scene, and made that impression. Five make a second.
pub spec fn looks_at(
  writer: Spectator,
  sights: [Sight],
  scene: Int,
  impression: Impression,
) -> Int {
  sights.count(sight => sight.scene == scene and writer.tastes.judge(sight) == impression)
}

pub spec fn felt(writer: Spectator, scene: Int, impression: Impression) -> Bool {
  writer.seen.any(sight => sight.scene == scene and writer.tastes.judge(sight) == impression)
}

// This sight had a fault, and that fault adds up to a second in its scene.
pub spec fn is_lasting_fault(writer: Spectator, sight: Sight) -> Bool {
  impression = writer.tastes.judge(sight)
  impression.is_complaint() and looks_at(writer, writer.seen, sight.scene, impression) >= 5
}

// A fault has two measures, this and `weight_of`, which agree once it has lasted a second. Its cost
// is README.md's own: the patience that it took in all, however brief it was. The claim that nobody
// blames a lesser fault goes by cost, so that it can't share a slip with the weights.
pub spec fn cost_of(writer: Spectator, scene: Int, fault: Impression) -> Int {
  looks_at(writer, writer.seen, scene, fault) * -fault.patience_change
}

// Weight is what `most_memorable` ranks by, for faults and enjoyment alike. It's how far the looks
// moved the writer's patience, either way. If they don't add up to a second, it's nothing.
pub spec fn weight_of(
  writer: Spectator,
  sights: [Sight],
  scene: Int,
  impression: Impression,
) -> Int {
  looks = looks_at(writer, sights, scene, impression)
  if looks >= 5 { looks * impression.patience_change.abs() } else { 0 }
}

// The weight of this sight's scene and impression.
pub spec fn weight_like(writer: Spectator, sights: [Sight], sight: Sight) -> Int {
  weight_of(writer, sights, sight.scene, writer.tastes.judge(sight))
}

// It lasted a second, and no other fault that did weighs more.
pub spec fn is_worst_fault(writer: Spectator, scene: Int, impression: Impression) -> Bool {
  looks_at(writer, writer.seen, scene, impression) >= 5 and every rival in writer.seen {
    if is_lasting_fault(writer, rival) {
      weight_like(writer, writer.seen, rival) <= weight_of(writer, writer.seen, scene, impression)
    }
  }
}

// The last look takes the blame only if no fault lasted a second.
pub spec fn is_last_resort(writer: Spectator, impression: Impression) -> Bool {
  writer.seen.last() is some(last_straw)
    and impression == writer.tastes.judge(last_straw)
    and writer.seen.all(sight => not is_lasting_fault(writer, sight))
}

// Of their looks past the scene's title card, more had a fault of some kind than had none. This is
// the rule that the code's `is_spoiled` is proved to follow.
pub spec fn was_mostly_faulted(writer: Spectator, scene: Int) -> Bool {
  looks = writer.seen.filter(sight => sight.scene == scene and not sight.is_card)
  looks.count(sight => writer.tastes.judge(sight).is_complaint())
    > looks.count(sight => not writer.tastes.judge(sight).is_complaint())
}

// This sight's enjoyment adds up to a second, in a scene that's neither mostly faulted nor
// otherwise mentioned.
pub spec fn could_praise(writer: Spectator, sight: Sight, remarks: [Remark]) -> Bool {
  impression = writer.tastes.judge(sight)
  impression.is_enjoyment()
    and looks_at(writer, writer.seen, sight.scene, impression) >= 5
    and not was_mostly_faulted(writer, sight.scene)
    and remarks.all(remark => remark.scene != sight.scene or remark.point is :praise(_))
}

// The remark is praise, of something that weighs no less than the rival's enjoyment.
pub spec fn is_praise_as_strong(remark: Remark, writer: Spectator, rival: Sight) -> Bool {
  remark.point is :praise(impression)
    and weight_of(writer, writer.seen, remark.scene, impression)
      >= weight_like(writer, writer.seen, rival)
}

// The remark tells of something that did happen to its writer in that scene.
pub spec fn is_truthful(remark: Remark, writer: Spectator) -> Bool {
  match remark.point {
    :nap => writer.naps.has(remark.scene)
    :praise(impression) => impression.is_enjoyment() and felt(writer, remark.scene, impression)
    :complaint(impression) | :walkout(impression) =>
      impression.is_complaint() and felt(writer, remark.scene, impression)
    :departure => writer.has_left() and remark.scene == writer.last_scene
  }
}

// A nap is the first, and a fault is the worst. It's a walkout just if it was in the scene that its
// writer left, and a complaint otherwise.
pub spec fn is_worth_telling(remark: Remark, writer: Spectator) -> Bool {
  match remark.point {
    :nap => writer.naps.first() == remark.scene
    :walkout(impression) => remark.scene == writer.last_scene
      and (is_worst_fault(writer, remark.scene, impression) or is_last_resort(writer, impression))
    :complaint(impression) => is_worst_fault(writer, remark.scene, impression)
      and (not writer.has_left() or remark.scene < writer.last_scene)
    :praise(_) | :departure => true
  }
}

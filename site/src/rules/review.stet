// What a review says about which scenes. wording.stet puts it into words.
//
// It tells of its writer's first nap, their low point and where they left, and then of the high
// point among the other scenes. The code is in that order. Its `claim`, `spec`, `prove` and
// `invariant` lines are for the prover and never run, and review_terms.stet explains the words that
// they use.
import ./review_terms {
  cost_of, could_praise, is_lasting_fault, is_praise_as_strong, is_truthful, is_worst_fault,
  is_worth_telling, looks_at, was_mostly_faulted, weight_like,
}
import ./spectator { Spectator }
import ./tastes { Impression, Sight }

pub type Stars = Int where 1 <= it <= 5

pub type Point =
  | praise(Impression)
  | complaint(Impression)
  | nap
  // They left in this scene, and blame a fault in it.
  | walkout(Impression)
  // They left in this scene, but their complaint is of an earlier one.
  | departure

pub data Remark { scene: Int, point: Point }

pub type Review { pub readonly stars: Stars, pub readonly remarks: List<Remark> }
  // No review praises a scene that it also complains of, walks out of, or reports a nap in.
  claim every praise in @remarks {
    every other in @remarks {
      if praise.point is :praise(_) and other.scene == praise.scene { other.point is :praise(_) }
    }
  }

// A feeling that lasted for fewer looks than this, which is a second, isn't worth writing about.
const fewest_looks = 5

pub fn review_by(writer: Spectator) -> Review {
  // A review never mentions a scene that played after its writer left.
  claim every remark in result.remarks { 0 <= remark.scene <= writer.last_scene }

  // Nothing in it is made up.
  claim every remark in result.remarks { is_truthful(remark, writer) }

  // Anyone who walked out says where, and only they give a single star.
  claim writer.has_left() == result.remarks.any(remark => remark.point is :walkout(_) | :departure)
  claim result.remarks.count(remark => remark.point is :walkout(_) | :departure) <= 1
  claim writer.has_left() == (result.stars == 1)
  claim if writer.seen.all(sight => not writer.tastes.judge(sight).is_complaint()) {
    result.stars == 5
  }

  // It tells of the first nap, and of the worst fault that lasted a second. A leaver always gives a
  // reason.
  claim writer.naps.is_empty() or result.remarks.any(remark => remark.point is :nap)
  claim result.remarks.count(remark => remark.point is :nap) <= 1
  claim result.remarks.count(remark => remark.point is :complaint(_) | :walkout(_)) <= 1
  claim every remark in result.remarks { is_worth_telling(remark, writer) }
  claim every sight in writer.seen {
    if writer.has_left() or is_lasting_fault(writer, sight) {
      result.remarks.any(remark => remark.point is :complaint(_) | :walkout(_))
    }
  }

  // The rider is never sent to mend one fault, when another that lasted a second cost more.
  claim every remark in result.remarks {
    if remark.point is :complaint(blamed) | :walkout(blamed) {
      every rival in writer.seen {
        if is_lasting_fault(writer, rival) {
          cost_of(writer, rival.scene, writer.tastes.judge(rival))
            <= cost_of(writer, remark.scene, blamed)
        }
      }
    }
  }

  // No review praises a scene that its writer found fault with for most of what they saw of its
  // action.
  claim every remark in result.remarks {
    if remark.point is :praise(_) { not was_mostly_faulted(writer, remark.scene) }
  }

  // Praise takes a second's enjoyment, and goes to the best of the scenes that are neither mostly
  // faulted nor otherwise mentioned. It's only left out if there's no such scene.
  claim result.remarks.count(remark => remark.point is :praise(_)) <= 1
  claim every remark in result.remarks {
    if remark.point is :praise(impression) {
      looks_at(writer, writer.seen, remark.scene, impression) >= 5
    }
  }

  claim every sight in writer.seen {
    if could_praise(writer, sight, result.remarks) {
      result.remarks.any(remark => is_praise_as_strong(remark, writer, sight))
    }
  }

  var remarks = List<Remark>()
  if writer.naps.first() is some(scene) { remarks.push(Remark { scene, point: :nap }) }
  if writer.has_left() {
    // If no fault lasted a second, a leaver blames their last look.
    sight = low_point(writer) else writer.seen[writer.seen.size - 1]
    fault = writer.tastes.judge(sight)
    if sight.scene == writer.last_scene {
      remarks.push(Remark { scene: sight.scene, point: :walkout(fault) })
    } else {
      remarks.push(Remark { scene: sight.scene, point: :complaint(fault) })
      remarks.push(Remark { scene: writer.last_scene, point: :departure })
    }
  } else if low_point(writer) is some(sight) {
    remarks.push(Remark { scene: sight.scene, point: :complaint(writer.tastes.judge(sight)) })
  }

  // Praise is chosen last, so that it can keep clear of the scenes above.
  if high_point(writer, remarks) is some(sight) {
    remarks.insert(0, Remark { scene: sight.scene, point: :praise(writer.tastes.judge(sight)) })
  }

  Review { stars: stars_from(writer), remarks }
}

// The fault that cost most, of those that lasted a second.
fn low_point(writer: Spectator) -> Sight? {
  claim if result is some(worst) {
    is_worst_fault(writer, worst.scene, writer.tastes.judge(worst))
  }

  claim every sight in writer.seen {
    if is_lasting_fault(writer, sight) { result is not none }
  }

  faults = writer.seen.filter(sight => writer.tastes.judge(sight).is_complaint())

  // Leaving out the other impressions takes nothing from the weight of a fault.
  prove every sight in faults {
    weight_like(writer, faults, sight) == weight_like(writer, writer.seen, sight)
  }

  most_memorable(writer, faults)
}

// The best of the scenes that weren't spoiled, and that none of the other remarks is about.
fn high_point(writer: Spectator, others: [Remark]) -> Sight? {
  proved require every other in others { other.point is not :praise(_) }
  claim if result is some(best) {
    looks_at(writer, writer.seen, best.scene, writer.tastes.judge(best)) >= 5
      and not was_mostly_faulted(writer, best.scene)
  }

  claim every sight in writer.seen {
    if could_praise(writer, sight, others) {
      result is some(best)
        and weight_like(writer, writer.seen, best) >= weight_like(writer, writer.seen, sight)
    }
  }

  spoiled = List.filled_by(writer.last_scene + 1, scene => is_spoiled(writer, scene))
  enjoyed = writer.seen.filter(sight => {
    writer.tastes.judge(sight).is_enjoyment()
      and others.all(other => other.scene != sight.scene)
      and not spoiled[sight.scene]
  })

  // Leaving out some scenes takes nothing from the weight of the rest.
  prove every sight in enjoyed {
    weight_like(writer, enjoyed, sight) == weight_like(writer, writer.seen, sight)
  }

  most_memorable(writer, enjoyed)
}

// A scene is spoiled for someone who mostly found fault with its action. Every kind of fault counts
// toward that, and exactly half of the looks isn't enough.
fn is_spoiled(writer: Spectator, scene: Int) -> Bool {
  claim result == was_mostly_faulted(writer, scene)

  looks = writer.action_seen(scene)
  2 * looks.count(sight => writer.tastes.judge(sight).is_complaint()) > looks.size
}

// Picks a sight from whichever scene and impression moved the writer's patience the most in all.
// A tie goes to the one that was seen first.
fn most_memorable(writer: Spectator, sights: [Sight]) -> Sight? {
  claim if result is some(sight) { sights.has(sight) }
  spec top = if result is some(sight) { weight_like(writer, sights, sight) } else { 0 }
  claim result is none or top > 0
  claim every sight in sights { weight_like(writer, sights, sight) <= top }

  var looks = Map<(Int, Impression), Int>()
  for at, sight in sights {
    invariant every scene: Int {
      every impression: Impression {
        (looks.get((scene, impression)) else 0) == looks_at(writer, sights[..at], scene, impression)
      }
    }

    looks.get_or_insert((sight.scene, writer.tastes.judge(sight)), 0) += 1
  }

  var best: Sight? = none, best_weight = 0
  for at, sight in sights {
    invariant best_weight == if best is some(it) { weight_like(writer, sights, it) } else { 0 }
    invariant best is none or best_weight > 0
    invariant every it in sights[..at] { weight_like(writer, sights, it) <= best_weight }

    impression = writer.tastes.judge(sight)
    count = looks.get((sight.scene, impression)) else 0
    weight = count * impression.patience_change.abs()
    if count >= fewest_looks and weight > best_weight {
      best = sight
      best_weight = weight
    }
  }

  best
}

// Someone who stayed rates the show by how much of it they could find no fault with.
pub fn stars_from(writer: Spectator) -> Stars {
  if writer.has_left() { return 1 }
  judged = writer.seen.count(sight => writer.tastes.judge(sight) != :waiting)
  faults = writer.seen.count(sight => writer.tastes.judge(sight).is_complaint())
  stars_for(100 * faults / max(judged, 1))
}

table stars_for(percent_faulty: Int) -> Stars {
  0..=5   => 5
  6..=12  => 4
  13..=22 => 3
  else    => 2
}

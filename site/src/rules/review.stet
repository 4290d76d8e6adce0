// What a review says about which scenes. wording.stet puts it into words.
import ./spectator { Spectator }
import ./tastes { Impression, Sight }

pub type Stars = Int where 1 <= it <= 5

pub type Point = praise(Impression) | complaint(Impression) | nap | walkout(Impression)

pub data Remark { scene: Int, point: Point }

pub data Review { stars: Stars, remarks: List<Remark> }

// A fault that lasted for fewer looks than this, which is a second, isn't worth writing about.
const fewest_looks = 5

pub fn review_by(writer: Spectator) -> Review {
  // A review never mentions a scene that played after its writer left.
  claim every remark in result.remarks { 0 <= remark.scene <= writer.last_scene }

  // Nothing in it is made up.
  claim every remark in result.remarks { is_truthful(remark, writer) }

  // Anyone who walked out says where, and only they give a single star.
  claim writer.has_left() == result.remarks.any(remark => remark.point is :walkout(_))
  claim writer.has_left() == (result.stars == 1)

  var remarks = List<Remark>()
  if high_point(writer) is some(sight) {
    remarks.push(Remark { scene: sight.scene, point: :praise(writer.tastes.judge(sight)) })
  }

  if writer.naps.first() is some(scene) { remarks.push(Remark { scene, point: :nap }) }
  if writer.has_left() {
    sight = writer.seen[writer.seen.size - 1]
    remarks.push(Remark { scene: sight.scene, point: :walkout(writer.tastes.judge(sight)) })
  } else if low_point(writer) is some(sight) {
    remarks.push(Remark { scene: sight.scene, point: :complaint(writer.tastes.judge(sight)) })
  }

  Review { stars: stars_from(writer), remarks }
}

spec fn is_truthful(remark: Remark, writer: Spectator) -> Bool {
  match remark.point {
    :nap => writer.naps.has(remark.scene)
    :praise(impression) => impression.is_enjoyment() and felt(writer, remark.scene, impression)
    :complaint(impression) | :walkout(impression) =>
      impression.is_complaint() and felt(writer, remark.scene, impression)
  }
}

spec fn felt(writer: Spectator, scene: Int, impression: Impression) -> Bool {
  writer.seen.any(sight => sight.scene == scene and writer.tastes.judge(sight) == impression)
}

fn high_point(writer: Spectator) -> Sight? {
  most_memorable(writer, writer.seen.filter(sight => writer.tastes.judge(sight).is_enjoyment()))
}

fn low_point(writer: Spectator) -> Sight? {
  most_memorable(writer, writer.seen.filter(sight => writer.tastes.judge(sight).is_complaint()))
}

// Picks a sight from whichever scene and impression moved the writer's goodwill the most in all.
fn most_memorable(writer: Spectator, sights: [Sight]) -> Sight? {
  claim if result is some(sight) { sights.has(sight) }

  var looks = Map<(Int, Impression), Int>()
  for sight in sights {
    looks.get_or_insert((sight.scene, writer.tastes.judge(sight)), 0) += 1
  }

  var best: Sight? = none, best_weight = 0
  for sight in sights {
    impression = writer.tastes.judge(sight)
    count = looks.get((sight.scene, impression)) else 0
    weight = count * impression.goodwill.abs()
    if count >= fewest_looks and weight > best_weight {
      best = sight
      best_weight = weight
    }
  }

  best
}

// Someone who stayed rates the show by how much of it they could find no fault with.
pub fn stars_from(writer: Spectator) -> Stars {
  if writer.has_left() { return 1 }
  judged = writer.seen.count(sight => writer.tastes.judge(sight) != :waiting)
  faults = writer.seen.count(sight => writer.tastes.judge(sight).is_complaint())
  stars_for(100 * faults / max(judged, 1))
}

table stars_for(percent_faulty: Int) -> Stars {
  0..=5   => 5
  6..=12  => 4
  13..=22 => 3
  else    => 2
}

// What a letter adds about the scene that its writer came for. wording.stet puts it into words.
import ./bicycle { fps }
import ./film { Film, Kind, Scene }
import ./spectator { Spectator }
import ./tastes { Sight }

// `scene` is a position in the film, and `tenths` is a speed in tenths of a frame a second.
pub data Postscript { scene: Int, tenths: Int? }

const tenth = fps / 10

pub fn postscript_by(writer: Spectator, film: Film) -> Postscript? {
  // It names the scene that its writer came for. Everyone who has such a scene writes a P.S.,
  // unless they left before it.
  claim if result is some(it) { is_longest(film.scenes, writer.tastes.favorite, it.scene) }
  claim every scene in 0..film.scenes.size {
    has_missed = writer.has_left() and scene > writer.last_scene
    if is_longest(film.scenes, writer.tastes.favorite, scene) and not has_missed {
      result is not none
    }
  }

  // Its speed is the average of its writer's own looks at that scene's action, if they took any.
  claim if result is some(it) {
    looks = looks_at_action(writer, it.scene)
    if it.tenths is some(tenths) { is_average(tenths, looks) } else { looks.is_empty() }
  }

  // Nobody names a scene that played after they left.
  claim if result is some(it) and writer.has_left() { it.scene <= writer.last_scene }

  // Nobody clocks a scene that they didn't see, or at more or less than they ever saw it go.
  claim if result is some(it) and it.tenths is some(tenths) {
    writer.seen.any(sight => sight.scene == it.scene and sight.speed >= tenths * 100 - 50)
      and writer.seen.any(sight => sight.scene == it.scene and sight.speed < tenths * 100 + 50)
  }

  scene = try longest_of(film, writer.tastes.favorite)

  // A review never mentions a scene that played after its writer left, and a P.S. is part of one.
  if writer.has_left() and scene > writer.last_scene { return none }

  Postscript { scene, tenths: average_speed(writer.action_seen(scene)) }
}

// A tie goes to the earlier scene.
fn longest_of(film: Film, kind: Kind) -> Int? {
  claim if result is some(at) {
    is_longest(film.scenes, kind, at)
  } else {
    film.scenes.all(scene => scene.kind != kind)
  }

  var longest: Int? = none, most_frames = 0
  for at, scene in film.scenes {
    invariant if longest is some(it) {
      is_longest(film.scenes[..at], kind, it) and most_frames == film.scenes[it].length()
    } else {
      most_frames == 0 and film.scenes[..at].all(it => it.kind != kind)
    }

    if scene.kind == kind and scene.length() > most_frames {
      longest = at
      most_frames = scene.length()
    }
  }

  longest
}

// It's worked out in whole numbers, since a float could fall just short of a half.
fn average_speed(looks: [Sight]) -> Int? {
  if looks.is_empty() { return none }
  total = looks.sum(sight => Int(sight.speed))
  (total + looks.size * tenth / 2) / (looks.size * tenth)
}

// The rest are the terms of the claims above. They never run, and call none of this code.

// No other scene of that kind is longer, and no earlier one is as long.
spec fn is_longest(scenes: [Scene], kind: Kind, at: Int) -> Bool {
  scenes.get(at) is some(scene) and scene.kind == kind and every i, rival in scenes {
    lead = (scene.end - scene.start) - (rival.end - rival.start)
    rival.kind != kind or lead > 0 or (lead == 0 and at <= i)
  }
}

spec fn looks_at_action(writer: Spectator, scene: Int) -> [Sight] {
  writer.seen.filter(sight => sight.scene == scene and not sight.is_card)
}

// The true average is at most half a tenth below this, and less than half a tenth above it.
spec fn is_average(tenths: Int, looks: [Sight]) -> Bool {
  total = looks.sum(sight => Int(sight.speed))
  (tenths * 100 - 50) * looks.size <= total < (tenths * 100 + 50) * looks.size
}

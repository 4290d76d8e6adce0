// What a letter adds about the scene that its writer came for. wording.stet puts it into words.
import ./bicycle { fps }
import ./film { Film, Kind }
import ./spectator { Spectator }
import ./tastes { Sight }

// `scene` is a position in the film, and `tenths` is a speed in tenths of a frame a second.
pub data Postscript { scene: Int, tenths: Int? }

const tenth = fps / 10

pub fn postscript_by(writer: Spectator, film: Film) -> Postscript? {
  scene = try longest_of(film, writer.tastes.favorite)

  // A review never mentions a scene that played after its writer left, and a P.S. is part of one.
  if writer.has_left() and scene > writer.last_scene { return none }

  looks = writer.seen.filter(sight => sight.scene == scene and not sight.is_card)
  Postscript { scene, tenths: average_speed(looks) }
}

// A tie goes to the earlier scene.
fn longest_of(film: Film, kind: Kind) -> Int? {
  var longest: Int? = none, most_frames = 0
  for at, scene in film.scenes {
    if scene.kind == kind and scene.length() > most_frames {
      longest = at
      most_frames = scene.length()
    }
  }

  longest
}

// It's worked out in whole numbers, since a float could fall just short of a half.
fn average_speed(looks: [Sight]) -> Int? {
  if looks.is_empty() { return none }
  total = looks.sum(sight => Int(sight.speed))
  (total + looks.size * tenth / 2) / (looks.size * tenth)
}

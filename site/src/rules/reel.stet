// The reel pulls a film through the projector's gate, one frame at a time.
import ./bicycle { Speed, fps, ticks_per_second }
import ./film { Film, Scene }

// Each tick adds the speed to the pull, and this much of it moves the film on by a frame.
const pull_per_frame = fps * ticks_per_second

pub type Reel {
  pub readonly film: Film,
  pub readonly frame: Int = 0,
  pub readonly scene_index: Int = 0,
  pub readonly has_run_out: Bool = false,
  pull: Int = 0,
}
  // The scene that the reel names is the one that has its frame.
  claim 0 <= @scene_index < @film.scenes.size
  claim @film.scenes[@scene_index].start <= @frame < @film.scenes[@scene_index].end
  // The film can't end before its last frame.
  claim if @has_run_out { @frame == @film.frame_count() - 1 }
  claim 0 <= @pull < pull_per_frame

pub fn Reel.new(take film: Film) -> Reel {
  claim result.frame == 0 and result.scene_index == 0 and not result.has_run_out
  claim result.distance() == 0 and identical(result.film, film)

  Reel { film }
}

pub fn Reel.scene(self) -> Scene { @film.scenes[@scene_index] }

// How far the film has run, in frames, with the part of one that's been pulled so far.
pub fn Reel.position(self) -> F64 { F64(@frame) + F64(@pull) / F64(pull_per_frame) }

// How far the wheel has driven the film, in hundred-thousandths of a frame.
pub spec fn Reel.distance(self) -> Int { @frame * 100_000 + @pull }

pub fn Reel.turn(edit self, speed: Speed) {
  // Frames pass in order, with none skipped, and so do scenes.
  claim @frame == old @frame or @frame == old @frame + 1
  claim @scene_index == old @scene_index or @scene_index == old @scene_index + 1

  // The film moves exactly as far as the wheel drives it.
  claim @distance() == old @distance() + if @has_run_out { 0 } else { speed }
  claim identical(@film, old @film)

  // It runs out just when its last frame has had its full turn in the gate.
  spec length = (old @film).scenes[(old @film).scenes.size - 1].end * 100_000
  claim @has_run_out == (old @has_run_out or old @distance() + speed >= length)

  if @has_run_out { return }
  if @pull + speed < pull_per_frame {
    @pull += speed
  } else if @frame + 1 < @scene().end {
    @frame += 1
    @pull += speed - pull_per_frame
  } else if @scene_index + 1 < @film.scenes.size {
    @scene_index += 1
    @frame += 1
    @pull += speed - pull_per_frame
  } else {
    @has_run_out = true
  }
}

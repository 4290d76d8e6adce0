// The player piano runs off the same belt as the reel, so its notes are tied to the film's frames.
import ./bicycle { Speed, fps }
import ./film { Kind, Scene }

// Notes are MIDI numbers, where 60 is middle C, and 0 is a rest. The bass plays on every other
// beat.
data Tune { frames_per_beat: Int, melody: List<Int>, bass: List<Int> }

const gallop = Tune {
  frames_per_beat: 3,
  melody: [69, 72, 76, 72, 69, 72, 76, 77, 76, 74, 71, 68, 71, 74, 76, 0],
  bass: [45, 52, 45, 52, 40, 52, 44, 52],
}

const rag = Tune {
  frames_per_beat: 4,
  melody: [75, 76, 79, 0, 81, 79, 76, 72, 74, 77, 0, 71, 74, 72, 0, 67],
  bass: [48, 55, 52, 55, 43, 53, 48, 55],
}

const march = Tune {
  frames_per_beat: 5,
  melody: [67, 0, 67, 69, 71, 0, 67, 0, 72, 71, 69, 66, 67, 0, 62, 0],
  bass: [43, 50, 43, 47, 48, 50, 43, 50],
}

const serenade = Tune {
  frames_per_beat: 4,
  melody: [69, 72, 77, 76, 74, 0, 70, 74, 72, 70, 67, 64, 65, 0, 0, 0],
  bass: [41, 48, 46, 53, 48, 55, 41, 48],
}

const lullaby = Tune {
  frames_per_beat: 3,
  melody: [76, 79, 81, 79, 76, 74, 72, 0, 74, 76, 74, 69, 72, 0, 0, 0],
  bass: [48, 55, 45, 52, 41, 48, 48, 55],
}

table tune_for(kind: Kind) -> Tune {
  :chase     => gallop
  :pie_fight => rag
  :speech    => march
  :kiss      => serenade
  :sunset    => lullaby
}

// The notes that are struck as this frame passes.
pub fn notes_at(scene: Scene, frame: Int) -> List<Int> {
  tune = tune_for(scene.kind)
  if (frame - scene.start) % tune.frames_per_beat != 0 { return [] }
  beat = (frame - scene.start) / tune.frames_per_beat
  bass = if beat % 2 == 0 { tune.bass[beat / 2 % tune.bass.size] } else { 0 }
  [tune.melody[beat % tune.melody.size], bass].filter(note => note != 0)
}

// The piano is in tune at a scene's best speeds. It goes flat below them, and sharp above.
pub fn hertz(note: Int, kind: Kind, speed: Speed) -> F64 {
  off_by = speed - Int(speed).clamp(kind.slowest * fps, kind.fastest * fps)
  semitones = F64(note - 69) + F64(off_by) / F64(3 * fps)
  440 * (semitones / 12).exp2()
}

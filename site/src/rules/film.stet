// A film is a run of scenes, and each kind of scene plays best in its own range of speeds.

// The speeds are in frames a second.
pub table Kind | label: Str  | slowest: Int | fastest: Int {
  chase        | "Chase"     | 22           | 27
  pie_fight    | "Pie fight" | 17           | 22
  speech       | "Speech"    | 13           | 17
  kiss         | "Kiss"      | 8            | 12
  sunset       | "Sunset"    | 5            | 10
}

pub table Place | phrase: Str {
  street        | "in the high street"
  forest        | "in the woods"
  rooftops      | "on the rooftops"
  pier          | "on the pier"
  station       | "at the station"
  windmill      | "by the windmill"
}

// Each scene opens on a title card, which gives the rider a moment to change speed.
pub const card_frames = 24

// A scene has the frames from `start` up to, but not including, `end`.
pub data Scene { kind: Kind, place: Place, start: Int, end: Int }

pub fn Scene.length(self) -> Int { @end - @start }

pub fn Scene.is_card(self, frame: Int) -> Bool { frame < @start + card_frames }

// This is what the reviews call the scene, as in "the kiss on the pier".
pub fn Scene.name(self) -> Text { "the {@kind.label.lower_ascii()} {@place.phrase}" }

pub type Film { pub readonly title: Text, pub readonly scenes: List<Scene> }
  // The scenes follow one another from frame 0, with no gap and no overlap.
  claim @scenes.size > 0 and @scenes[0].start == 0
  claim every scene in @scenes { scene.start < scene.end }
  claim every i in 1..@scenes.size { @scenes[i].start == @scenes[i - 1].end }
  // A review names a scene by its kind and its place, so no two scenes share both.
  claim every later in 0..@scenes.size {
    every scene in @scenes[..later] {
      scene.kind != @scenes[later].kind or scene.place != @scenes[later].place
    }
  }

// Starts a film with its first scene.
pub fn Film.new(title: Str, kind: Kind, place: Place, frames: Int) -> Film {
  require frames > 0

  Film { title, scenes: [Scene { kind, place, start: 0, end: frames }] }
}

pub fn Film.splice(edit self, kind: Kind, place: Place, frames: Int) {
  require frames > 0
  proved require every scene in @scenes { scene.kind != kind or scene.place != place }

  start = @frame_count()
  @scenes.push(Scene { kind, place, start, end: start + frames })
}

pub fn Film.frame_count(self) -> Int { @scenes[@scenes.size - 1].end }

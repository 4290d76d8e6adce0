// Looks at the screen, for tests that need no show. Speeds are the rules' own, so 15_000 is 15
// frames a second.
import ./bicycle { Percent, Speed }
import ./film { Kind }
import ./spectator { Spectator }
import ./tastes { Sight }

// A look at a scene past its title card.
pub fn action_of(scene: Int, kind: Kind, speed: Speed, brightness: Percent = 100) -> Sight {
  Sight { scene, kind, is_card: false, speed, brightness }
}

pub fn card_of(scene: Int, kind: Kind, speed: Speed) -> Sight {
  Sight { scene, kind, is_card: true, speed, brightness: 100 }
}

pub fn sit_through(edit spectator: Spectator, sight: Sight, looks: Int) {
  for _ in 0..looks { spectator.watch(sight) }
}

// The browser keeps the best total of a single show, for each length.
import json { Json }
import storage
import ./cinema
import ./paper
import ./rules/studio { Length }

// The most stars that a show of each length has earned, by the length's name.
data Bests { stars: Map<Text, Int> = Map() }
Bests is Json

live slot = storage.slot("pedal-cinema-bests", Bests {})

pub fn best_of(length: Length) -> Int? { @slot.value.stars.get(length.name) }

// Saving may run other handlers, so it's kept out of `cinema.advance`, whose calls a proof counts.
task save_best {
  run while cinema.phase == :over

  :single(length) = cinema.bill else return
  (name, earned) = (length.name, paper.stars)
  @slot.change(it => it.stars[name] = max(earned, it.stars.get(name) else 0))
}

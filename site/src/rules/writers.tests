// The people who write in the tests of reviews and letters.
import ./letter { letter_from }
import ./review { Stars }
import ./spectator { Spectator }
import ./studio { compose }
import ./tastes { Impression, Tastes }
import ./villagers { villagers }

// These are seats. In a full house, they're also positions in the audience.
pub const gruff = 0
pub const okoro = 1
pub const vicar = 2
pub const singh = 3
pub const odile = 4
pub const pip = 6
pub const gran = 7
pub const ned = 8
pub const mimi = 9
pub const lin = 10
pub const rosa = 11

pub fn spectator_for(seat: Int) -> Spectator { Spectator(villagers[seat].tastes, seat) }

pub const critic = Tastes { favorite: :kiss, bugbear: :sunset, pace: :exacting, temper: :prickly }

// What someone writes about short film No. 1. Its speech is scene 0, its pie fight 1 and its
// kiss 5.
pub fn stars_and_words(writer: Spectator) -> (Stars, Text) {
  letter = letter_from(writer, compose(1, :short))
  (letter.stars, letter.body)
}

// What a fault in a scene cost someone in all.
pub fn cost(writer: Spectator, scene: Int, fault: Impression) -> Int {
  looks = writer.seen.count(sight => sight.scene == scene and writer.tastes.judge(sight) == fault)
  -fault.patience_change * looks
}

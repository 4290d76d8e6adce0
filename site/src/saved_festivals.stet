// The browser keeps a ledger of festivals, which all of its tabs share.
import storage
import ./cinema
import ./rules/ledger { Ledger }

live slot = storage.slot("pedal-cinema-festivals", Ledger(), on.outside_change: hear_another_tab())

pub live ledger = @slot.value

// Saving may run other handlers, so it's kept out of `cinema.advance`, whose calls a proof counts.
task save_night {
  run while cinema.phase == :over

  finished = copy cinema.festival else return

  // It's refused if another tab finished this night first, and this one hadn't heard yet.
  if not @slot.change(it => it.count(finished)) { cinema.give_way_to_another_tab() }
}

// A paper that's up stays up, until the player asks for another show.
fn hear_another_tab() {
  if cinema.phase != :over and cinema.is_behind_another_tab() { cinema.give_way_to_another_tab() }
}

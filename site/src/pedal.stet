// Who's holding the pedal down.
import ./cinema
import ./sound

// Several things can hold the pedal at once, and it's down until they've all let go.
pub type Holder = key(Text) | pointer(Int)

var holders = Set<Holder>()

pub live is_down = not @holders.is_empty()

// Pedaling also starts the show, or goes on with it after a pause.
pub fn press(holder: Holder) {
  // Waking the sound may run other handlers, so the proof goes only as far as that.
  claim before sound.wake() { identical(cinema.show, old cinema.show) }

  if cinema.phase == :over { return }
  @holders.add(holder)
  cinema.start_or_resume()
  sound.wake()
}

pub fn release(holder: Holder) {
  claim identical(cinema.show, old cinema.show)

  @holders.swap_remove(holder)
}

pub fn release_all() { @holders = Set<Holder>() }

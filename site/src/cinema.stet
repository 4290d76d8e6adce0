// The page's state: which film is on, how the show is going, and who's holding the pedal down.
import ./rules/review { Review, review_by }
import ./rules/show { Show }
import ./rules/studio { FilmNumber, Length, compose }
import ./rules/villagers { villagers }
import ./rules/wording

pub type Phase = waiting | running | paused | over

// Several things can hold the pedal at once, and it's down until they've all let go.
pub type Holder = key(Text) | pointer(Int)

pub var number: FilmNumber = 1
pub var length = Length.short
pub var show = open_doors(@number, @length)
pub var phase = Phase.waiting
var holders = Set<Holder>()

pub live is_pedaling = not @holders.is_empty()

pub live reviews: List<Review> = if @phase == :over { @show.audience.map(review_by) } else { [] }
live stars = @reviews.sum(review => Int(review.stars))
pub live headline: Text = wording.headline(@stars, @show.seated_count())
pub live summary = wording.summary(@stars, @show.seated_count(), @show.audience.size)

fn open_doors(film_number: FilmNumber, film_length: Length) -> Show {
  Show(compose(film_number, film_length), villagers.map(villager => villager.tastes))
}

// Pedaling also starts the show, or goes on with it after a pause.
pub fn press(holder: Holder) {
  if @phase == :over { return }
  @holders.add(holder)
  @phase = :running
}

pub fn release(holder: Holder) { @holders.swap_remove(holder) }

pub fn pause() {
  @holders = Set<Holder>()
  if @phase == :running { @phase = :paused }
}

pub fn rewind() {
  @show = open_doors(@number, @length)
  @holders = Set<Holder>()
  @phase = :waiting
  Window.focus("pedal")
}

// The stage calls this before each picture that it paints, so it paints every frame of the film.
pub fn advance(elapsed_ms: Int) {
  if @phase != :running { return }
  @show.run(elapsed_ms, @is_pedaling)
  if @show.is_over() {
    @holders = Set<Holder>()
    @phase = :over
  }
}

// A key that's let go in another window is never reported, so leaving the window pauses the show.
task pause_when_away {
  loop {
    await Window.wait_for(["blur", "visibilitychange"])
    pause()
  }
}

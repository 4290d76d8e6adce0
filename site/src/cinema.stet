// The page's state: which film is on, how the show is going, and who's holding the pedal down.
import json { Json }
import router
import storage
import ./rules/review { Review, review_by }
import ./rules/show { Show }
import ./rules/studio { FilmNumber, Length, another_number, compose, last_number }
import ./rules/villagers { every_seat, village_tastes }
import ./rules/wording
import ./sound

pub type Phase = waiting | running | paused | over

// Several things can hold the pedal at once, and it's down until they've all let go.
pub type Holder = key(Text) | pointer(Int)

// The most stars that a show of each length has earned, by the length's name.
data Bests { stars: Map<Text, Int> = Map() }
Bests is Json

// The address names the film, so that a friend can ride the same one.
pub var number: FilmNumber = number_in_address() else 1
pub var length = Length.from_name(router.query("length") else "") else Length.short
pub var show = open_doors(@number, @length)
pub var phase = Phase.waiting
var holders = Set<Holder>()

pub live is_pedaling = not @holders.is_empty()

pub live reviews: List<Review> = if @phase == :over { @show.audience.map(review_by) } else { [] }
live stars = @reviews.sum(review => Int(review.stars))
pub live headline: Text = wording.headline(@stars, @show.seated_count(), @show.audience.size)
pub live summary = wording.summary(@stars, @show.seated_count(), @show.audience.size)

live bests = storage.slot("pedal-cinema-bests", Bests {})
pub live best_stars: Int? = @bests.value.stars.get(@length.name)

fn number_in_address() -> FilmNumber? { FilmNumber.of(try (try router.query("film")).to_int()) }

fn open_doors(film_number: FilmNumber, film_length: Length) -> Show {
  Show(compose(film_number, film_length), village_tastes, every_seat)
}

// Pedaling also starts the show, or goes on with it after a pause.
pub fn press(holder: Holder) {
  // Waking the sound may run other handlers, so the proof goes only as far as that.
  claim before sound.wake() { identical(@show, old @show) }

  if @phase == :over { return }
  @holders.add(holder)
  @phase = :running
  sound.wake()
}

pub fn release(holder: Holder) {
  claim identical(@show, old @show)

  @holders.swap_remove(holder)
}

pub fn pause() {
  // A pause changes nothing about the film or the audience, as it begins, lasts or ends.
  claim identical(@show, old @show)

  @holders = Set<Holder>()
  if @phase == :running { @phase = :paused }
}

pub fn rewind() {
  @show = open_doors(@number, @length)
  @holders = Set<Holder>()
  @phase = :waiting
  Window.focus("pedal")
}

pub fn choose_length(choice: Length) {
  if choice == @length {
    Window.focus("pedal")
  } else {
    @length = choice
    change_reels()
  }
}

pub fn choose_new_film() {
  @number = another_number(@number, Random.below(last_number - 1))
  change_reels()
}

fn change_reels() {
  router.replace("?film={@number}&length={@length.name}")
  rewind()
}

// The stage calls this before each picture that it paints, so it paints every frame of the film.
pub fn advance(elapsed_ms: Int) {
  // A run moves the film by a frame at most, so a second one could pass a frame that's unpainted.
  claim Show.run.calls.size <= 1
  claim if old @phase != :running { identical(@show, old @show) }

  if @phase != :running { return }
  frame = @show.reel.frame
  @show.run(elapsed_ms, @is_pedaling)
  if @show.reel.frame != frame { sound.accompany(@show) }
  if @show.is_over() { bring_up_the_lights() }
}

fn bring_up_the_lights() {
  @holders = Set<Holder>()
  @phase = :over
}

// Saving may run other handlers, so it's kept out of `advance`, whose calls a proof has to count.
task keep_the_best {
  run while @phase == :over

  (name, earned) = (@length.name, @stars)
  @bests.change(it => it.stars[name] = max(earned, it.stars.get(name) else 0))
}

// A key that's let go in another window is never reported, so leaving the window pauses the show.
task pause_when_away {
  loop {
    await Window.wait_for(["blur", "visibilitychange"])
    pause()
  }
}

// The page's state: which film is on, how the show is going, and who's holding the pedal down.
import json { Json }
import router
import storage
import ./rules/festival { Festival, Night }
import ./rules/front_page
import ./rules/ledger { Ledger }
import ./rules/letter { Letter, letter_from }
import ./rules/show { Show }
import ./rules/studio { FilmNumber, Length, another_number, compose, last_number }
import ./rules/villagers { every_seat, village_tastes }
import ./sound

pub type Phase = waiting | running | paused | over

// A festival has tonight among its finished nights from the moment that the show is over.
pub type Bill = single(Length) | festival(Festival)

// Several things can hold the pedal at once, and it's down until they've all let go.
pub type Holder = key(Text) | pointer(Int)

// The most stars that a show of each length has earned, by the length's name.
data Bests { stars: Map<Text, Int> = Map() }
Bests is Json

live ledger = storage.slot("pedal-cinema-festivals", Ledger(), on.outside_change: catch_up())

// The address names the film or the festival, so that a friend can ride the same one.
pub var number: FilmNumber = number_in_address() else 1
pub var bill = bill_in_address(@number)
pub var show = open_doors(@number, @bill)
pub var phase = Phase.waiting
var holders = Set<Holder>()

pub live is_pedaling = not @holders.is_empty()

pub live festival: Festival? = if @bill is :festival(it) { it } else { none }
pub live night = (@festival?.nights.size else 0) + if @phase == :over { 0 } else { 1 }

pub live letters: List<Letter> = if @phase == :over {
  @show.audience.map(it => letter_from(it, @show.reel.film))
} else {
  []
}

live stars = @letters.sum(letter => Int(letter.stars))
pub live headline: Text = front_page.headline(@stars, @show.seated_count(), @show.audience.size)
pub live summary = front_page.summary(@stars, @show.seated_count(), @show.audience.size)

live bests = storage.slot("pedal-cinema-bests", Bests {})

pub live best_stars: Int? = match @bill {
  :single(length) => @bests.value.stars.get(length.name)
  :festival(_) => @ledger.value.best_total
}

pub fn Bill.name(self) -> Text {
  match self {
    :single(length) => length.name
    :festival(_) => "festival"
  }
}

fn number_in_address() -> FilmNumber? { FilmNumber.of(try (try router.query("film")).to_int()) }

fn bill_in_address(film_number: FilmNumber) -> Bill {
  name = router.query("length") else ""
  if name == "festival" { return :festival(@ledger.value.open(film_number)) }
  :single(Length.from_name(name) else Length.short)
}

fn open_doors(film_number: FilmNumber, tonight: Bill) -> Show {
  match tonight {
    :single(length) => Show(compose(film_number, length), village_tastes, every_seat)
    :festival(it) => it.open_doors()
  }
}

// Pedaling also starts the show, or goes on with it after a pause.
pub fn press(holder: Holder) {
  // Waking the sound may run other handlers, so the proof goes only as far as that.
  claim before sound.wake() { identical(@show, old @show) }

  if @phase == :over { return }
  @holders.add(holder)
  @phase = :running
  sound.wake()
}

pub fn release(holder: Holder) {
  claim identical(@show, old @show)

  @holders.swap_remove(holder)
}

pub fn pause() {
  // A pause changes nothing about the film or the audience, as it begins, lasts or ends.
  claim identical(@show, old @show)

  @holders = Set<Holder>()
  if @phase == :running { @phase = :paused }
}

// In a festival, this opens the first night that hasn't been finished, or else begins it afresh.
pub fn rewind() {
  if @bill is :festival(it) and (it.has_ended() or @ledger.value.is_ahead_of(it)) { reopen() }
  @show = open_doors(@number, @bill)
  @holders = Set<Holder>()
  @phase = :waiting
  get_ready_to_ride()
}

// All that it takes to ride is at the top of the page.
fn get_ready_to_ride() {
  Window.scroll("html", 0, 0)

  // A large font can push the pedal out of the window. The focus alone would then bring it to the
  // middle, and hide the stage.
  Window.scroll_into_view("pedal")
  Window.focus("pedal")
}

fn reopen() { @bill = :festival(@ledger.value.open(@number)) }

// A night that another tab has finished can't be ridden again here.
fn catch_up() {
  if @phase != :over and @bill is :festival(it) and @ledger.value.is_ahead_of(it) { rewind() }
}

pub fn choose_length(choice: Length) {
  if @bill == :single(choice) {
    get_ready_to_ride()
  } else {
    @bill = :single(choice)
    change_reels()
  }
}

pub fn choose_festival() {
  choice = @ledger.value.unfinished() else @ledger.value.open(@number)
  if @bill == :festival(choice) and @phase != :over {
    get_ready_to_ride()
  } else {
    @number = choice.number
    @bill = :festival(choice)
    change_reels()
  }
}

pub fn choose_new_film() {
  @number = another_number(@number, Random.below(last_number - 1))
  if @bill is :festival(_) { reopen() }
  change_reels()
}

fn change_reels() {
  router.replace("?film={@number}&length={@bill.name()}")
  rewind()
}

// The stage calls this before each picture that it paints, so it paints every frame of the film.
pub fn advance(elapsed_ms: Int) {
  // A run moves the film by a frame at most, so a second one could pass a frame that's unpainted.
  claim Show.run.calls.size <= 1
  claim if old @phase != :running { identical(@show, old @show) }

  // A night is added once, as its show ends.
  claim Festival.add.calls.size <= 1
  claim if Festival.add called {
    old @phase == :running and @phase == :over and @show.is_over()
  }

  if @phase != :running { return }
  frame = @show.reel.frame
  @show.run(elapsed_ms, @is_pedaling)
  if @show.reel.frame != frame { sound.accompany(@show) }
  if @show.is_over() { bring_up_the_lights() }
}

fn bring_up_the_lights() {
  @holders = Set<Holder>()
  @phase = :over
  if edit @bill is :festival(it) { it.add(Night.of(@show)) }
}

// Saving may run other handlers, so it's kept out of `advance`, whose calls a proof has to count.
task keep_the_score {
  run while @phase == :over

  match copy @bill {
    :single(length) => {
      (name, earned) = (length.name, @stars)
      @bests.change(it => it.stars[name] = max(earned, it.stars.get(name) else 0))
    }
    :festival(finished) => {
      // It's refused if another tab finished this night first, and this one hadn't heard yet.
      if not @ledger.change(it => it.count(finished)) {
        reopen()
        rewind()
      }
    }
  }
}

// A key that's let go in another window is never reported, so leaving the window pauses the show.
task pause_when_away {
  loop {
    await Window.wait_for(["blur", "visibilitychange"])
    pause()
  }
}

// The page's state: which film is on, and how the show is going.
import json { Json }
import storage
import ./address
import ./paper
import ./pedal
import ./rules/bill { Bill }
import ./rules/festival { Festival, Night }
import ./rules/ledger { Ledger }
import ./rules/show { Show }
import ./rules/studio { FilmNumber, Length, another_number, last_number }
import ./scrolling
import ./sound

pub type Phase = waiting | running | paused | over

// The most stars that a show of each length has earned, by the length's name.
data Bests { stars: Map<Text, Int> = Map() }
Bests is Json

live ledger = storage.slot("pedal-cinema-festivals", Ledger(), on.outside_change: catch_up())

pub var number: FilmNumber = address.read_number()
pub var bill = address.read_bill(@ledger.value)
pub var show = @bill.open_doors(@number)
pub var phase = Phase.waiting

pub live festival: Festival? = if @bill is :festival(it) { it } else { none }
pub live night = (@festival?.nights.size else 0) + if @phase == :over { 0 } else { 1 }

live bests = storage.slot("pedal-cinema-bests", Bests {})

pub live best_stars: Int? = match @bill {
  :single(length) => @bests.value.stars.get(length.name)
  :festival(_) => @ledger.value.best_total
}

pub fn start_or_resume() {
  if @phase is :waiting | :paused { @phase = :running }
}

pub fn pause() {
  // A pause changes nothing about the film or the audience, as it begins, lasts or ends.
  claim identical(@show, old @show)

  pedal.release_all()
  if @phase == :running { @phase = :paused }
}

// In a festival, this opens the first night that hasn't been finished, or else begins it afresh.
pub fn rewind() {
  if @bill is :festival(it) and (it.has_ended() or @ledger.value.is_ahead_of(it)) { reopen() }
  @show = @bill.open_doors(@number)
  pedal.release_all()
  @phase = :waiting
  scrolling.go_to_ride()
}

fn reopen() { @bill = :festival(@ledger.value.open(@number)) }

// A night that another tab has finished can't be ridden again here.
fn catch_up() {
  if @phase != :over and @bill is :festival(it) and @ledger.value.is_ahead_of(it) { rewind() }
}

pub fn choose_length(choice: Length) {
  if @bill == :single(choice) {
    scrolling.go_to_ride()
  } else {
    @bill = :single(choice)
    change_reels()
  }
}

pub fn choose_festival() {
  choice = @ledger.value.unfinished() else @ledger.value.open(@number)
  if @bill == :festival(choice) and @phase != :over {
    scrolling.go_to_ride()
  } else {
    @number = choice.number
    @bill = :festival(choice)
    change_reels()
  }
}

pub fn choose_new_film() {
  @number = another_number(@number, Random.below(last_number - 1))
  if @bill is :festival(_) { reopen() }
  change_reels()
}

fn change_reels() {
  address.write(@number, @bill)
  rewind()
}

// The stage calls this before each picture that it paints, so it paints every frame of the film.
pub fn advance(elapsed_ms: Int) {
  // A run moves the film by a frame at most, so a second one could pass a frame that's unpainted.
  claim Show.run.calls.size <= 1
  claim if old @phase != :running { identical(@show, old @show) }

  // A night is added once, as its show ends.
  claim Festival.add.calls.size <= 1
  claim if Festival.add called {
    old @phase == :running and @phase == :over and @show.is_over()
  }

  if @phase != :running { return }
  frame = @show.reel.frame
  @show.run(elapsed_ms, pedal.is_down)
  if @show.reel.frame != frame { sound.accompany(@show) }
  if @show.is_over() { bring_up_the_lights() }
}

fn bring_up_the_lights() {
  pedal.release_all()
  @phase = :over
  if edit @bill is :festival(it) { it.add(Night.of(@show)) }
}

// Saving may run other handlers, so it's kept out of `advance`, whose calls a proof has to count.
task keep_the_score {
  run while @phase == :over

  match copy @bill {
    :single(length) => {
      (name, earned) = (length.name, paper.stars)
      @bests.change(it => it.stars[name] = max(earned, it.stars.get(name) else 0))
    }
    :festival(finished) => {
      // It's refused if another tab finished this night first, and this one hadn't heard yet.
      if not @ledger.change(it => it.count(finished)) {
        reopen()
        rewind()
      }
    }
  }
}

// A key that's let go in another window is never reported, so leaving the window pauses the show.
task pause_when_away {
  loop {
    await Window.wait_for(["blur", "visibilitychange"])
    pause()
  }
}

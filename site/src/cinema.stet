// The page's state: what's on tonight, and how its show is going. Only this file can change that.
import ./address
import ./pedal
import ./rules/bill { Bill }
import ./rules/festival { Festival, Night }
import ./rules/show { Show }
import ./rules/studio { FilmNumber, Length, another_number, last_number }
import ./saved_festivals
import ./scrolling
import ./sound

pub type Phase = waiting | running | paused | over

pub var number: FilmNumber = address.read_number()
pub var bill = address.read_bill(saved_festivals.ledger)
pub var show = @bill.open_doors(@number)
pub var phase = Phase.waiting

pub live festival: Festival? = if @bill is :festival(it) { it } else { none }
pub live night = (@festival?.nights.size else 0) + if @phase == :over { 0 } else { 1 }

pub fn start_or_resume() {
  if @phase is :waiting | :paused { @phase = :running }
}

pub fn pause() {
  // A pause changes nothing about the film or the audience, as it begins, lasts or ends.
  claim identical(@show, old @show)

  pedal.release_all()
  if @phase == :running { @phase = :paused }
}

// A key that's let go in another window is never reported, so leaving the window pauses the show.
task pause_when_away {
  loop {
    await Window.wait_for(["blur", "visibilitychange"])
    pause()
  }
}

// The stage calls this before each picture that it paints, so it paints every frame of the film.
pub fn advance(elapsed_ms: Int) {
  // A run moves the film by a frame at most, so a second one could pass a frame that's unpainted.
  claim Show.run.calls.size <= 1
  claim if old @phase != :running { identical(@show, old @show) }

  // A night is added once, as its show ends.
  claim Festival.add.calls.size <= 1
  claim if Festival.add called {
    old @phase == :running and @phase == :over and @show.is_over()
  }

  if @phase != :running { return }
  frame = @show.reel.frame
  @show.run(elapsed_ms, pedal.is_down)
  if @show.reel.frame != frame { sound.accompany(@show) }
  if @show.is_over() { bring_up_the_lights() }
}

fn bring_up_the_lights() {
  pedal.release_all()
  @phase = :over
  if edit @bill is :festival(it) { it.add(Night.of(@show)) }
}

// The notice's button calls one of the next three. This one is for a pause, and for the end of a
// single show.
pub fn restart_show() { open_doors() }

pub fn open_next_night() {
  if is_behind_another_tab() { give_way_to_another_tab() } else { open_doors() }
}

// If another tab has begun it afresh already, this joins that run.
pub fn begin_festival_afresh() { open_festival_as_saved() }

// Whether another tab has finished the night that this one would ride next.
pub fn is_behind_another_tab() -> Bool {
  @bill is :festival(it) and saved_festivals.ledger.is_ahead_of(it)
}

// A night that another tab has finished can't be ridden again here, so any attempt is dropped.
pub fn give_way_to_another_tab() { open_festival_as_saved() }

// This opens what the festival's address now would.
fn open_festival_as_saved() {
  @bill = :festival(saved_festivals.ledger.open(@number))
  open_doors()
}

pub fn choose_length(choice: Length) {
  if @bill == :single(choice) { scrolling.go_to_ride() } else { put_on(@number, :single(choice)) }
}

pub fn choose_festival() {
  choice = saved_festivals.ledger.unfinished() else saved_festivals.ledger.open(@number)
  if @bill == :festival(choice) and @phase != :over {
    scrolling.go_to_ride()
  } else {
    put_on(choice.number, :festival(choice))
  }
}

pub fn choose_new_film() {
  choice = another_number(@number, Random.below(last_number - 1))
  match @bill {
    :single(length) => put_on(choice, :single(length))
    :festival(_) => put_on(choice, :festival(saved_festivals.ledger.open(choice)))
  }
}

fn put_on(new_number: FilmNumber, take new_bill: Bill) {
  @number = new_number
  @bill = new_bill
  address.write(@number, @bill)
  open_doors()
}

// Seats a new audience for what's on the bill, and waits for the first push.
fn open_doors() {
  @show = @bill.open_doors(@number)
  pedal.release_all()
  @phase = :waiting
  scrolling.go_to_ride()
}

import icons { Icon }
import ./cinema
import ./dashboard { Dashboard }
import ./gazette { Gazette }
import ./guests { Guests }
import ./pedal
import ./program { Program }
import ./rules/festival { Festival, night_count }
import ./rules/reel { Reel }
import ./rules/show { Show }
import ./rules/spectator { Spectator }
import ./sound
import ./theater { Theater }

// Only the loop that paints the stage can move the film, so its claims cover the whole page.
claim never uses Reel.turn except [Show.run]
claim never uses Show.run except [cinema.advance]
claim never uses cinema.advance except [theater.project]

// Spectators arrive only with a new show, and look at the screen only in a run.
claim never uses Spectator.new except [Show.new]
claim never uses Spectator.watch except [Show.run]

// A festival gains a night only when the loop that runs the show finds that it's over.
claim never uses Festival.add except [cinema.advance]

view Page() {
  <main
    on.keydown={key_down(event)}
    on.keyup={pedal.release(:key(event.key))}
    on.pointerup={sound.resume()}
  >
    <hgroup>
      <h1>"The Pedal Cinema"</h1>
      if cinema.festival is some(festival) {
        <p class="progress">
          "Night {cinema.night} of {night_count} · {festival.total()} stars so far"
        </p>
      }
    </hgroup>
    <Program/>
    <Switches/>
    <Theater/>
    <Dashboard/>
    if cinema.phase == :over { <Gazette/> } else { <Guests/> }
  </main>
}

// Each of these hands the focus back to the pedal, so that Space goes on pedaling after a click.
view Switches() {
  <div class="switches" on.click={Window.focus("pedal")}>
    <button
      class="ghost icon"
      aria-label="Pause"
      title="Pause (Esc)"
      disabled={cinema.phase != :running}
      on.click={cinema.pause()}
    >
      <Icon name={icons.pause}/>
    </button>
    <button
      class="ghost icon"
      aria-label="Sound"
      title="Sound"
      aria-pressed={sound.is_on}
      on.click={sound.toggle()}
    >
      <Icon name={if sound.is_on { icons.volume_2 } else { icons.volume_x }}/>
    </button>
  </div>
}

fn key_down(event: KeyEvent) {
  if event.ctrl or event.meta or event.alt { return }
  match event.key {
    " " if not is_space_taken() => {
      event.prevent_default()
      if not event.repeat { pedal.press(:key(event.key)) }
    }
    "Escape" => cinema.pause()
    else => return
  }
}

// Space presses any other button that has the focus, and scrolls the paper if that has it.
fn is_space_taken() -> Bool {
  Window.find("button:enabled:not(#pedal), #gazette", "id").any(((_, has_focus)) => has_focus)
}

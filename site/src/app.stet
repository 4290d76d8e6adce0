import ./cinema
import ./dashboard { Dashboard }
import ./gazette { Gazette }
import ./guests { Guests }
import ./program { Program }
import ./theater { Theater }

view Page() {
  <main on.keydown={key_down(event)} on.keyup={cinema.release(:key(event.key))}>
    <h1>"The Pedal Cinema"</h1>
    <Program/>
    <Theater/>
    <Dashboard/>
    if cinema.phase == :over { <Gazette/> } else { <Guests/> }
  </main>
}

fn key_down(event: KeyEvent) {
  if event.ctrl or event.meta or event.alt { return }
  match event.key {
    " " => {
      event.prevent_default()
      if not event.repeat { cinema.press(:key(event.key)) }
    }
    "Escape" => cinema.pause()
    else => return
  }
}

// The rider's gauges, and the pedal.
import ./cinema
import ./pedal
import ./rules/bicycle { fps, top_speed }
import ./rules/signal { signal_of }
import ./scrolling

live speed = cinema.show.bicycle.speed
live lamp = cinema.show.bicycle.brightness
live is_dim = signal_of(cinema.show) == :amber
live legs = cinema.show.bicycle.legs()
live leg_limit: Int? = if cinema.festival is none { none } else { cinema.show.bicycle.limit }
live has_cramp = cinema.show.bicycle.has_cramp
live seated = cinema.show.seated_count()
live seats = cinema.show.audience.size

pub view Dashboard() {
  <section class="dashboard" aria-label="Bicycle">
    <Gauge
      label="Legs"
      reading={if @has_cramp { "Cramp!" } else { "{@legs}%" }}
      percent={@legs}
      limit={@leg_limit}
      class="legs"
      class.low={@has_cramp or @legs < 25}
    />
    <Gauge
      label="Speed"
      reading="{@speed / fps}.{@speed % fps * 10 / fps} fps"
      percent={@speed * 100 / top_speed}
      class="speed"
    />
    if cinema.phase == :over {
      <button class="big" on.click={scrolling.go_to_reviews()}>"Read the reviews"</button>
    } else {
      <Pedal/>
    }
    <Gauge
      label="Lamp"
      reading={if @is_dim { "{@lamp}% dim" } else { "{@lamp}%" }}
      percent={@lamp}
      class="lamp"
    />
    <Gauge
      label="Audience"
      reading="{@seated} of {@seats}"
      percent={@seated * 100 / @seats}
      class="audience"
    />
  </section>
}

view Gauge(label: Str, reading: Str, percent: Int, limit: Int? = none, ...div) {
  <div class="gauge" ...>
    <span>{label}</span>
    <strong>{reading}</strong>
    <div class="track">
      <div class="fill" style.width="{percent}%"></div>
      if limit is some(most) {
        <div class="limit" role="img" aria-label="Limit {most}%" style.width="{100 - most}%"></div>
      }
    </div>
  </div>
}

view Pedal() {
  <button
    id="pedal"
    class.down={pedal.is_down}
    class="big"
    autofocus
    on.pointerdown={if event.button == 0 { pedal.press(:pointer(event.id)) }}
    // With this handler, the button hears the pointer lift even if it has slid off.
    on.pointermove={}
    on.pointerup={pedal.release(:pointer(event.id))}
    on.pointercancel={pedal.release(:pointer(event.id))}
    on.keydown.enter={if not event.repeat { pedal.press(:key(event.key)) }}
    on.contextmenu.prevent={}
  >
    "Hold to pedal"
  </button>
}

// The notice over the stage, which says what to do whenever the film isn't running.
import ./cinema
import ./paper
import ./rules/festival { night_count }
import ./rules/festival_report

pub view Poster() {
  <div class="poster" role="status" class.is-empty={cinema.phase == :running}>
    match cinema.phase {
      :waiting => {
        if cinema.festival is none {
          <h2>"You are the projector"</h2>
        } else {
          <h2>"Night {cinema.night} of {night_count}, legs at {cinema.show.bicycle.limit}%"</h2>
        }
        <p class="tonight" class.is-festival={cinema.festival is not none}>
          "Tonight: " <cite>{cinema.show.reel.film.title}</cite>
        </p>
        <p>
          "Hold " <kbd>"Space"</kbd> " or the big button to pedal, and let go to coast. "
          <kbd>"Esc"</kbd> " pauses."
        </p>
        <p>
          "Keep the dot inside each scene’s band on the strip. "
          "Legs recover only on a long coast, so rest wherever the audience will let you."
        </p>
      }
      :paused => {
        <h2>"Intermission"</h2>
        <p>"Everyone is waiting politely. Pedal to go on."</p>
        <button on.click={cinema.restart_show()}>"Start over"</button>
      }
      :over => {
        <h2>{paper.headline}</h2>
        <p>{paper.summary}</p>
        if cinema.festival is some(it) and festival_report.ending(it) is some(words) {
          <p>{words}</p>
        }
        <Encore/>
      }
      :running => {}
    }
  </div>
}

view Encore() {
  match cinema.bill {
    :single(_) => <button on.click={cinema.restart_show()}>"Start over"</button>
    :festival(it) if it.has_ended() => <button on.click={cinema.begin_festival_afresh()}>
      "Start over"
    </button>
    :festival(_) => <button on.click={cinema.open_next_night()}>"Next night"</button>
  }
}

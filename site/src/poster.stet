// The notice over the stage, which says what to do whenever the film isn't running.
import ./cinema

pub view Poster() {
  <div class="poster" role="status" class.is-empty={cinema.phase == :running}>
    match cinema.phase {
      :waiting => {
        <h2>"You are the projector"</h2>
        <p class="tonight">"Tonight: " <cite>{cinema.show.reel.film.title}</cite></p>
        <p>
          "Hold " <kbd>"Space"</kbd> " or the big button to pedal, and let go to coast. "
          <kbd>"Esc"</kbd> " pauses."
        </p>
        <p>
          "Keep the dot inside each scene’s band on the strip. "
          "Legs recover only on a long coast, so rest wherever the audience will let you."
        </p>
      }
      :paused => {
        <h2>"Intermission"</h2>
        <p>"Everyone is waiting politely. Pedal to go on."</p>
        <Encore/>
      }
      :over => {
        <h2>{cinema.headline}</h2>
        <p>{cinema.summary}</p>
        <Encore/>
      }
      :running => {}
    }
  </div>
}

view Encore() {
  <button on.click={cinema.rewind()}>"Start over"</button>
}

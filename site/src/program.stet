// The controls for choosing tonight's film.
import icons { Icon }
import ./cinema
import ./rules/studio { Length }

pub view Program() {
  <div class="program">
    <p class="billing">
      "Film No. {cinema.number}"
      if cinema.best_stars is some(stars) {
        " · Best {cinema.length.label.lower_ascii()}: {stars} stars"
      }
    </p>
    <div class="segmented" role="group" aria-label="Length">
      for length in Length.all {
        <button aria-pressed={length == cinema.length} on.click={cinema.choose_length(length)}>
          {length.label}
        </button>
      }
    </div>
    <button on.click={cinema.choose_new_film()}><Icon name={icons.clapperboard}/>"New film"</button>
  </div>
}

// The controls for choosing tonight's film.
import icons { Icon }
import ./cinema
import ./rules/studio { Length }
import ./saved_bests
import ./saved_festivals

live best_stars: Int? = match cinema.bill {
  :single(length) => saved_bests.best_of(length)
  :festival(_) => saved_festivals.ledger.best_total
}

pub view Program() {
  <div class="program">
    <p class="billing">
      if cinema.festival is none { "Film" } else { "Festival" }
      " No. {cinema.number}"
      if @best_stars is some(stars) { " · Best {cinema.bill.name()}: {stars} stars" }
    </p>
    <div class="segmented" role="group" aria-label="Length">
      for length in Length.all {
        <button
          aria-pressed={cinema.bill == :single(length)}
          on.click={cinema.choose_length(length)}
        >
          {length.label}
        </button>
      }
      <button aria-pressed={cinema.festival is not none} on.click={cinema.choose_festival()}>
        "Festival"
      </button>
    </div>
    <button on.click={cinema.choose_new_film()}><Icon name={icons.clapperboard}/>"New film"</button>
  </div>
}

// The next morning's paper, with everyone's review.
import ./cinema
import ./festival_news { FestivalNews }
import ./paper
import ./portrait { Portrait }
import ./rules/letter { Letter }
import ./rules/reaction { face_for }
import ./rules/villagers { villagers }

pub view Gazette() {
  <section id="gazette" class="light" tabindex="-1" aria-label="The reviews">
    <header>
      <p class="masthead">"The Little Wobbling Gazette"</p>
      <h2>{paper.headline}</h2>
      <p class="summary">"“{cinema.show.reel.film.title}”: {paper.summary}"</p>
    </header>
    if cinema.festival is some(festival) { <FestivalNews festival={festival}/> }
    <div class="letters">
      for letter in paper.letters { <PrintedLetter letter={letter}/> }
    </div>
  </section>
}

view PrintedLetter(letter: Letter) {
  live writer = villagers[letter.seat]

  <article>
    <Portrait villager={@writer} face={face_for(letter.stars)}/>
    <h3>
      {@writer.name}
      <span class="stars" role="img" aria-label={letter.stars.with_noun("star", "stars")}>
        "{"★".repeat(letter.stars)}{"☆".repeat(5 - letter.stars)}"
      </span>
    </h3>
    <p>"{letter.body} " <i>{@writer.sign_off}</i></p>
    if letter.postscript is some(words) { <footer>{words}</footer> }
  </article>
}

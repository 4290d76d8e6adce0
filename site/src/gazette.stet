// The next morning's paper, with everyone's review.
import ./cinema
import ./festival_news { FestivalNews }
import ./portrait { Portrait }
import ./rules/postscript { Postscript }
import ./rules/reaction { face_for }
import ./rules/review { Review }
import ./rules/villagers { villagers }
import ./rules/wording

pub view Gazette() {
  <section id="gazette" class="light" tabindex="-1" aria-label="The reviews">
    <header>
      <p class="masthead">"The Little Wobbling Gazette"</p>
      <h2>{cinema.headline}</h2>
      <p class="summary">"“{cinema.show.reel.film.title}”: {cinema.summary}"</p>
    </header>
    if cinema.festival is some(festival) { <FestivalNews festival={festival}/> }
    <div class="letters">
      for i, review in cinema.reviews key i {
        <Letter
          seat={cinema.show.audience[i].seat}
          review={review}
          postscript={cinema.postscripts[i]}
        />
      }
    </div>
  </section>
}

view Letter(seat: Int, review: Review, postscript: Postscript?) {
  live villager = villagers[seat]

  <article>
    <Portrait villager={@villager} face={face_for(review.stars)}/>
    <h3>
      {@villager.name}
      <span class="stars" role="img" aria-label={review.stars.with_noun("star", "stars")}>
        "{"★".repeat(review.stars)}{"☆".repeat(5 - review.stars)}"
      </span>
    </h3>
    <p>"{wording.write_out(review, cinema.show.reel.film, seat)} " <i>{@villager.sign_off}</i></p>
    if postscript is some(it) {
      <footer>{wording.write_postscript(it, cinema.show.reel.film)}</footer>
    }
  </article>
}

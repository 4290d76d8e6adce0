import ./review { Remark, review_by }
import ./riders { Rider, play }
import ./studio { Length }

test "a review tells its evening in order" {
  var film = Film("Test", :speech, :street, 100)
  film.splice(:chase, :forest, 100)
  film.splice(:kiss, :pier, 100)
  remarks: List<Remark> = [
    Remark { scene: 1, point: :praise(:pleased) },
    Remark { scene: 0, point: :nap },
    Remark { scene: 2, point: :walkout(:too_fast) },
  ]
  expect write_out(Review { stars: 1, remarks }, film, 0)
    == "I rested my eyes during the speech in the high street. "
      + "The chase in the woods had me on the edge of the bench. "
      + "The kiss on the pier was so fast that it looked like two hens pecking. I went home."
}

test "the written reviews of whole shows name the scene of a walkout, and none after it" {
  show = play(each(1, 2), each(Length.short, Length.epic), each(Rider.all))
  film = show.reel.film
  for seat, writer in show.audience {
    words = write_out(review_by(writer), film, seat).lower_ascii()
    if writer.has_left() { expect words.contains(film.scenes[writer.last_scene].name()) }
    for scene in film.scenes[writer.last_scene + 1..] { expect not words.contains(scene.name()) }
  }
}

expect describe(Tastes { favorite: :kiss, bugbear: :chase, pace: :leisurely, eyes: :weak })
  == "Loves kisses, yawns at chases. Doesn't mind it slow. Needs a bright lamp."

expect headline(12, 0) == "Film plays to empty benches"
expect headline(54, 12) == "Cyclist carried home in triumph"
expect headline(32, 7) == "Questions asked about cyclist"

expect summary(58, 12, 12)
  == "Everyone stayed to the end, and the reviews add up to 58 stars out of 60."

expect summary(30, 7, 12)
  == "7 of 12 stayed to the end, and the reviews add up to 30 stars out of 60."

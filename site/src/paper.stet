// What the paper says of the show, once that's over.
import ./cinema
import ./rules/front_page
import ./rules/letter { Letter, letter_from }

pub live letters: List<Letter> = if cinema.phase == :over {
  cinema.show.audience.map(writer => letter_from(writer, cinema.show.reel.film))
} else {
  []
}

pub live stars = @letters.sum(letter => Int(letter.stars))

live stayed = cinema.show.seated_count()
live came = cinema.show.audience.size

pub live headline: Text = front_page.headline(@stars, @stayed, @came)
pub live summary = front_page.summary(@stars, @stayed, @came)

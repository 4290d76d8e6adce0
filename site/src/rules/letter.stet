// A letter to the paper: someone's review and their P.S., in words.
import ./film { Film }
import ./postscript { postscript_by }
import ./review { Stars, review_by }
import ./spectator { Spectator }
import ./wording { write_out, write_postscript }

// `seat` is its writer's. The paper puts their sign-off between the body and the P.S.
pub data Letter { key seat: Int, stars: Stars, body: Text, postscript: Text? }

pub fn letter_from(writer: Spectator, film: Film) -> Letter {
  review = review_by(writer)
  Letter {
    seat: writer.seat,
    stars: review.stars,
    body: write_out(review, film, writer.seat),
    postscript: postscript_by(writer, film).map(it => write_postscript(it, film)),
  }
}

// What's on tonight: a single film of some length, or a festival.
import ./festival { Festival }
import ./show { Show }
import ./studio { FilmNumber, Length, compose }
import ./villagers { every_seat, village_tastes }

// A festival has tonight among its finished nights from the moment that the show is over.
pub type Bill = single(Length) | festival(Festival)

pub fn Bill.name(self) -> Text {
  match self {
    :single(length) => length.name
    :festival(_) => "festival"
  }
}

pub fn Bill.open_doors(self, number: FilmNumber) -> Show {
  match self {
    :single(length) => Show(compose(number, length), village_tastes, every_seat)
    :festival(it) => it.open_doors()
  }
}

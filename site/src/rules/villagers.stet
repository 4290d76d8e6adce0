// The regulars, in the order of their seats.
import ./tastes { Tastes }

pub type Hat = bare | cap | bun | top_hat | bonnet | beret | pigtails | helmet

pub data Villager {
  key name: Text,
  tastes: Tastes,
  // Their reviews end with this.
  sign_off: Text,
  hat: Hat,
  coat: Literal,
  skin: Literal,
  is_child: Bool = false,
}

pub const every_seat: List<Int> = List.filled_by(villagers.size, seat => seat)
pub const village_tastes: List<Tastes> = villagers.map(villager => villager.tastes)

pub const villagers: List<Villager> = [
  Villager {
    name: "Col. Gruff",
    tastes: Tastes { favorite: :speech, bugbear: :kiss, pace: :exacting, temper: :prickly },
    sign_off: "We pedaled better in the army.",
    hat: :top_hat,
    coat: "#a8453c",
    skin: "#eab592",
  },
  Villager {
    name: "Mrs. Okoro",
    tastes: Tastes { favorite: :kiss, bugbear: :pie_fight, pace: :leisurely },
    sign_off: "I shall be telling my sister.",
    hat: :bonnet,
    coat: "#d9973a",
    skin: "#99623f",
  },
  Villager {
    name: "Vicar",
    tastes: Tastes {
      favorite: :speech,
      bugbear: :chase,
      pace: :leisurely,
      temper: :saintly,
      is_sleepy: true,
    },
    sign_off: "There is a sermon in this.",
    hat: :bare,
    coat: "#55527a",
    skin: "#f0c5a4",
  },
  Villager {
    name: "PC Singh",
    tastes: Tastes { favorite: :chase, bugbear: :sunset, pace: :exacting, eyes: :keen },
    sign_off: "That concludes my report.",
    hat: :helmet,
    coat: "#3f65b0",
    skin: "#bd8558",
  },
  Villager {
    name: "Odile",
    tastes: Tastes { favorite: :sunset, bugbear: :pie_fight, pace: :exacting, temper: :prickly },
    sign_off: "They order these things better in Paris.",
    hat: :beret,
    coat: "#8d4f96",
    skin: "#f3d0b5",
  },
  Villager {
    name: "Baker Bo",
    tastes: Tastes { favorite: :pie_fight, bugbear: :speech, pace: :easygoing, is_sleepy: true },
    sign_off: "Mind you, I'm up at four.",
    hat: :cap,
    coat: "#d8cdb4",
    skin: "#dfae80",
  },
  Villager {
    name: "Pip",
    tastes: Tastes {
      favorite: :chase,
      bugbear: :kiss,
      pace: :brisk,
      eyes: :keen,
      temper: :prickly,
    },
    sign_off: "I am seven and a half.",
    hat: :cap,
    coat: "#e0643e",
    skin: "#f0c5a4",
    is_child: true,
  },
  Villager {
    name: "Gran",
    tastes: Tastes {
      favorite: :kiss,
      bugbear: :chase,
      pace: :leisurely,
      eyes: :weak,
      temper: :saintly,
      is_sleepy: true,
    },
    sign_off: "Wrap up warm, dear.",
    hat: :bun,
    coat: "#b9759a",
    skin: "#ecc3a8",
  },
  Villager {
    name: "Farmer Ned",
    tastes: Tastes { favorite: :sunset, bugbear: :speech, pace: :easygoing, is_sleepy: true },
    sign_off: "Rain by Thursday.",
    hat: :cap,
    coat: "#5c8a4c",
    skin: "#d99a72",
  },
  Villager {
    name: "Mimi",
    tastes: Tastes { favorite: :pie_fight, bugbear: :speech, pace: :brisk, eyes: :keen },
    sign_off: "Can I have a go on the bike?",
    hat: :pigtails,
    coat: "#e3b93f",
    skin: "#8a5636",
    is_child: true,
  },
  Villager {
    name: "Dr. Lin",
    tastes: Tastes { favorite: :speech, bugbear: :sunset, pace: :easygoing, eyes: :weak },
    sign_off: "Do stretch afterward.",
    hat: :bare,
    coat: "#3f9191",
    skin: "#e6bd8f",
  },
  Villager {
    name: "Rosa",
    tastes: Tastes { favorite: :kiss, bugbear: :speech, pace: :brisk, temper: :saintly },
    sign_off: "Nice calves, by the way.",
    hat: :bun,
    coat: "#cf4f66",
    skin: "#c98f66",
  },
]

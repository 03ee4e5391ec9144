// Any dance that can be played.
import ./address
import ./homemade { Homemade }
import ./program { DanceNumber }
import ./puzzle { Puzzle }

pub type Dance = numbered(DanceNumber) | homemade(Homemade)

pub fn Dance.title(self) -> Text {
  match self {
    :numbered(number) => program.title(number)
    :homemade(dance) => dance.title
  }
}

pub fn Dance.puzzle(self) -> Puzzle {
  match self {
    :numbered(number) => program.puzzle(number)
    :homemade(dance) => dance.puzzle
  }
}

// What goes above its title.
pub fn Dance.billing(self) -> Text {
  match self {
    :numbered(number) => program.billing(number)
    :homemade(_) => "Homemade dance"
  }
}

// The name `h` is short so that little can be cut from an address before it's known for one.
pub fn Dance.href(self) -> Href {
  match self {
    :numbered(number) => "?dance={number}"
    :homemade(dance) => "?h={address.code_of(dance)}"
  }
}

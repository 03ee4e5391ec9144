// Any dance that can be played.
import ./address
import ./homemade { Homemade }
import ./program { DanceNumber }

pub type Dance = numbered(DanceNumber) | homemade(Homemade)

pub fn Dance.title(self) -> Text {
  match self {
    :numbered(number) => program.title(number)
    :homemade(dance) => dance.title
  }
}

// What goes above its title.
pub fn Dance.billing(self) -> Text {
  match self {
    :numbered(number) => program.billing(number)
    :homemade(_) => "Homemade dance"
  }
}

// The name `h` is short so that little can be cut from an address before it's known for one.
pub fn Dance.href(self) -> Href {
  match self {
    :numbered(number) => "?dance={number}"
    :homemade(dance) => "?h={address.code_of(dance)}"
  }
}

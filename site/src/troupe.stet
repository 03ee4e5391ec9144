// Each ring is named for a plant, whose color it wears. The colors are in style.css.
pub table Troupe | title: Str {
  poppy          | "Poppy"
  lupin          | "Lupin"
  broom          | "Broom"
  iris           | "Iris"
  fern           | "Fern"
  rose           | "Rose"
  sage           | "Sage"
  tansy          | "Tansy"
  elder          | "Elder"
  hazel          | "Hazel"
}

pub fn of(ring: Int) -> Troupe { Troupe.all[ring] }
pub fn title(ring: Int) -> Text { of(ring).title }

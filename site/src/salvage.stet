// Reads JSON a part at a time, so that damage to one part costs no other.
import json { Json, RawJson }

// An object whose fields haven't been read yet.
pub type Parts = Map<Text, RawJson>

pub fn parts_of(text: Str) -> Parts? { json.try_decode<Parts>(text) }

// It's none if the part is missing or damaged.
pub fn part<T: Json>(parts: Parts, name: Str) -> T? {
  json.try_decode<T>((try parts.get(name)).text())
}

// The items of a list, without those that are damaged.
pub fn intact_items<T: Json + Owned>(parts: Parts, name: Str) -> List<T> {
  items = part<List<RawJson>>(parts, name) else return []
  items.filter_map(item => json.try_decode<T>(item.text()))
}

// The positions in a list of `size` items. Rings and landmarks are known by theirs.
pub fn indexes(size: Size) -> List<Size> { List.filled_by(size, i => Size(i)) }

expect indexes(3) == [0, 1, 2] and indexes(0).is_empty()

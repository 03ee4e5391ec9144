import ./game { Game }
import ./geometry { Coordinate, Point }
import ./samples { row_of_three }

fn with_broom_at(center: Point) -> Layout {
  var game = Game(row_of_three())
  game.place(2, center)
  game.layout()
}

test "each link gives its partners and their gap" {
  shown =
    links(with_broom_at(Point { x: 370, y: 400 })).map(link => "{link.names()}: {link.state()}")
  expect shown == ["Poppy & Lupin: 50 cm apart", "Lupin & Broom: 6 cm overlap"]
}

test "each trouble is told once" {
  expect troubles(with_broom_at(Point { x: 0, y: -400 })) == ["Broom hits the tower."]
  expect troubles(with_broom_at(Point { x: 540, y: 0 })) == ["Broom runs into the houses."]
  expect troubles(with_broom_at(Point { x: -500, y: 150 })) == ["Poppy bumps into Broom."]
  expect troubles(with_broom_at(Point { x: -500, y: 95 }))
    == ["Poppy and Broom touch, but aren't partners."]
}

test "the report shows something amiss exactly when the game isn't solved" (x: u8, y: u8) {
  var game = Game(row_of_three())
  game.place(2, Point { x: 250 + Int(x), y: 300 + Int(y) })
  game.send_dancer(2, 0)
  game.send_dancer(2, 1)
  layout = game.layout()
  is_all_well = troubles(layout).is_empty() and links(layout).all(link => link.contact == :touching)
  expect is_all_well == game.is_solved()
}

fn crowded_with_broom_at(x: Coordinate, y: Coordinate) -> List<Bool> {
  [0, 1, 2].map(ring => is_crowded(with_broom_at(Point { x, y }), ring))
}

test "a ring is marked for running into anything, but not for missing its partner" {
  expect crowded_with_broom_at(500, -500) == [false, false, false]
  expect crowded_with_broom_at(0, -400) == [false, false, true]  // The tower.
  expect crowded_with_broom_at(540, 0) == [false, false, true]   // A wall.
  expect crowded_with_broom_at(370, 400) == [false, true, true]  // Its partner.
  expect crowded_with_broom_at(-500, 95) == [true, false, true]  // Just touching a stranger.
}

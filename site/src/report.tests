import ./geometry { Point }
import ./samples { row_of_three }

fn with_broom_at(center: Point) -> Game {
  var game = Game(row_of_three())
  game.place(2, center)
  game
}

test "each link gives its partners and their gap" {
  shown =
    links(with_broom_at(Point { x: 370, y: 400 })).map(link => "{link.names()}: {link.state()}")
  expect shown == ["Poppy & Lupin: 50 cm apart", "Lupin & Broom: 6 cm overlap"]
}

test "each trouble is told once" {
  expect troubles(with_broom_at(Point { x: 0, y: -400 })) == ["Broom hits the tower."]
  expect troubles(with_broom_at(Point { x: 540, y: 0 })) == ["Broom runs into the houses."]
  expect troubles(with_broom_at(Point { x: -500, y: 150 })) == ["Poppy bumps into Broom."]
  expect troubles(with_broom_at(Point { x: -500, y: 95 }))
    == ["Poppy and Broom touch, but aren't partners."]
}

test "the report shows something amiss exactly when the game isn't solved" (x: u8, y: u8) {
  var game = with_broom_at(Point { x: 250 + Int(x), y: 300 + Int(y) })
  game.send_dancer(2, 0)
  game.send_dancer(2, 1)
  is_all_well = troubles(game).is_empty() and links(game).all(link => link.contact == :touching)
  expect is_all_well == game.is_solved()
}

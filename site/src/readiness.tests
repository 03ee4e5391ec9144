import ./samples { five_in_a_loop, garland }

fn broken_rules(square: Square) -> List<Rule> { Rule.all.filter(rule => not keeps(square, rule)) }

expect broken_rules(Square {}) == [:linked, :upsettable]
expect is_ready(garland()) and plan_of(garland()).partners.size == 6

test "two rings aren't enough, and a third has to be linked" {
  var square = garland()
  square.stations.truncate(2)
  expect broken_rules(square) == [:linked, :upsettable] and unlinked(square).is_empty()
  square.stations.push(garland().stations[3])
  expect broken_rules(square) == [:linked] and unlinked(square) == [2]
}

test "maypoles count only on a pair of partners" (first: u8, second: u8) {
  (a, b) = (Int(first) % 6, Int(second) % 6)
  var square = garland()
  for i in 0..6 { square.stations[i].has_maypole = i == a or i == b }
  expect is_ready(square) == ((a - b).abs() is 1 | 5)
}

test "five rings in a loop break only the rule against odd cycles" {
  expect broken_rules(five_in_a_loop()) == [:even]
  expect odd_loop(five_in_a_loop()) == [0, 1, 2, 3, 4]
}

// Finds what's under the pointer.
import ./game { Game }
import ./geometry { Point, tolerance }

// Where rings overlap, the nearest center wins, so that no ring can be buried out of reach.
pub fn ring_at(game: Game, point: Point) -> Int? {
  covering = List.filled_by(game.rings.size, i => i).filter(i => {
    circle = game.rings[i].circle()
    circle.center.squared_distance(point) <= (circle.radius + tolerance).pow(2)
  })

  covering.min_by(
    i => (game.rings[i].center.squared_distance(point), game.has_maypole(i), game.rings[i].dancers)
  )
}

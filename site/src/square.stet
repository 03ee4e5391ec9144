// A finished square as it's arranged in the workshop, and what it takes to make a dance of it. It
// stores no partners, since they're just the rings that touch.
import json { Json }
import ./geometry { Circle, Point, Radius, half_side }
import ./judge { Landmark, Obstacle, Pair, Plan, tower }
import ./layout { Layout }
import ./linkage
import ./ring { Count, Ring, radius_for }

pub const fewest_rings = 3
pub const most_rings = 10
pub const most_props = 8

const new_ring_dancers = 7

// A ring in its place.
pub data Station { ring: Ring, has_maypole: Bool = false }
pub Station is Json

// A tree, a well or a stall, of a size that some numbered dance may have.
pub type Prop = Obstacle where is_prop(it)

table is_prop_size(kind: Landmark, radius: Int) -> Bool {
  :tree           | 80..=119 => true
  :well or :stall | 60..=79  => true
  _               | _        => false
}

fn is_prop(obstacle: Obstacle) -> Bool { is_prop_size(obstacle.kind, obstacle.circle.radius) }

pub data Square { stations: List<Station> = [], props: List<Prop> = [] }
  where stations.size <= most_rings and props.size <= most_props

pub Square is Json

// Something that can be moved, known by its position in one of those lists.
pub type Piece = ring(Size) | prop(Size)

pub type Clash = between(Piece, Piece) | with_tower(Piece) | with_houses(Piece)

pub fn Clash.has(self, piece: Piece) -> Bool {
  match self {
    :between(a, b) => piece == a or piece == b
    :with_tower(a) | :with_houses(a) => piece == a
  }
}

// A dance's square, with its rings as they stand.
pub fn Square.of(layout: Layout) -> Square {
  Square {
    stations: List.filled_by(layout.rings.size, i => Station {
      ring: layout.rings[i],
      has_maypole: layout.has_maypole(i),
    }),
    props: layout.plan.obstacles
      .filter(obstacle => obstacle.kind != :tower)
      .map(obstacle => Prop(obstacle)),
  }
}

pub fn Square.rings(self) -> List<Ring> { @stations.map(station => station.ring) }

pub fn Square.pieces(self) -> List<Piece> {
  List.filled_by(@stations.size, i => Piece.ring(i))
    + List.filled_by(@props.size, i => Piece.prop(i))
}

pub fn Square.circle(self, piece: Piece) -> Circle {
  match piece {
    :ring(i) => @stations[i].ring.circle()
    :prop(i) => @props[i].circle
  }
}

pub fn Square.has_room_for_ring(self) -> Bool { @stations.size < most_rings }
pub fn Square.has_room_for_prop(self) -> Bool { @props.size < most_props }

pub fn Square.add_ring(edit self) {
  require @has_room_for_ring()

  center = @emptiest_spot(radius_for(new_ring_dancers))
  @stations.push(Station { ring: Ring { center, dancers: new_ring_dancers } })
}

pub fn Square.add_prop(edit self, kind: Landmark) {
  require @has_room_for_prop() and kind != :tower

  radius: Radius = if kind == :tree { 100 } else { 70 }
  @props.push(Obstacle { kind, circle: Circle { center: @emptiest_spot(radius), radius } })
}

// Something new goes where it's least in the way.
fn Square.emptiest_spot(self, radius: Radius) -> Point {
  taken = @pieces().map(piece => @circle(piece)) + [tower.circle]
  limit = half_side - radius - 20
  var best = Point {}, most_room = Int.min_value()
  for y in -limit..=limit by limit / 12 {
    for x in -limit..=limit by limit / 12 {
      circle = Circle { center: Point { x, y }, radius }
      room = taken.map(other => circle.gap(other)).min() else panic("the tower is always there")
      if room > most_room { (best, most_room) = (circle.center, room) }
    }
  }

  best
}

// The later ones move up, and so rings take the earlier names.
pub fn Square.remove(edit self, piece: Piece) {
  match piece {
    :ring(i) => _ = @stations.remove(i)
    :prop(i) => _ = @props.remove(i)
  }
}

pub fn Square.place(edit self, piece: Piece, center: Point) {
  match piece {
    :ring(i) => @stations[i].ring.center = center
    :prop(i) => @props[i].circle.center = center
  }
}

// It does nothing if the ring would have too few dancers or too many.
pub fn Square.add_dancers(edit self, ring: Size, more: Int) {
  @stations[ring].ring.dancers = Count.of(@stations[ring].ring.dancers + more) else return
}

pub fn Square.plan(self) -> Plan {
  var partners = List<Pair>()
  for first in 0..@stations.size {
    for second in first + 1..@stations.size {
      if @circle(:ring(first)).contact(@circle(:ring(second))) == :touching {
        partners.push(Pair { first, second })
      }
    }
  }

  var obstacles: List<Obstacle> = [tower]
  for prop in @props { obstacles.push(prop) }
  Plan { partners, obstacles }
}

pub fn Square.layout(self) -> Layout {
  Layout { plan: @plan(), maypoles: @stations.map(station => station.has_maypole), rings: @rings() }
}

pub fn Square.clashes(self) -> List<Clash> {
  pieces = @pieces()
  var found = List<Clash>()
  for i, piece in pieces {
    circle = @circle(piece)
    if circle.wall_gap() < 0 { found.push(:with_houses(piece)) }
    if circle.contact(tower.circle) == :overlapping { found.push(:with_tower(piece)) }
    for other in pieces[i + 1..] {
      if circle.contact(@circle(other)) == :overlapping { found.push(:between(piece, other)) }
    }
  }

  found
}

pub fn Square.strays(self) -> List<Size> { linkage.strays(@plan(), @stations.size) }
pub fn Square.odd_loop(self) -> List<Size>? { linkage.odd_loop(@plan(), @stations.size) }

// What a square has to have, before a start can be set for it.
pub type Rule = linked | clear | anchored | even

pub fn Square.keeps(self, rule: Rule) -> Bool {
  match rule {
    :linked => @stations.size >= fewest_rings and @strays().is_empty()
    :clear => @clashes().is_empty()
    :anchored => @plan().partners
      .any(pair => @stations[pair.first].has_maypole and @stations[pair.second].has_maypole)
    :even => @odd_loop() is none
  }
}

pub fn Square.is_ready(self) -> Bool { Rule.all.all(rule => @keeps(rule)) }

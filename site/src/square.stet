// A finished square as it's arranged in the workshop, and what it takes to make a dance of it. It
// stores no partners, since they're just the rings that touch.
import json { Json }
import ./geometry { Circle, Point, Radius, half_side }
import ./judge { Landmark, LandmarkKind, Pair, Plan, tower }
import ./layout { Layout }
import ./leeway
import ./linkage
import ./ring { Count, Ring, radius_for }

pub const fewest_rings = 3
pub const most_rings = 10
pub const most_landmarks = 8

const new_ring_dancers = 7

// A ring in its place.
pub data Station { ring: Ring, has_maypole: Bool = false }
pub Station is Json

// A tree, a well or a stall, of a size that some numbered dance may have.
pub type SmallLandmark = Landmark where is_small(it)

table is_small_size(kind: LandmarkKind, radius: Int) -> Bool {
  :tree           | 80..=119 => true
  :well or :stall | 60..=79  => true
  _               | _        => false
}

fn is_small(landmark: Landmark) -> Bool { is_small_size(landmark.kind, landmark.circle.radius) }

pub data Square { stations: List<Station> = [], landmarks: List<SmallLandmark> = [] }
  where stations.size <= most_rings and landmarks.size <= most_landmarks

// Drafts have been saved with this name for the landmarks.
pub Square is Json { landmarks as "props" }

// Something that can be moved, known by its position in one of those lists.
pub type Piece = ring(Size) | landmark(Size)

pub type Clash = between(Piece, Piece) | with_tower(Piece) | with_houses(Piece)

pub fn Clash.has(self, piece: Piece) -> Bool {
  match self {
    :between(a, b) => piece == a or piece == b
    :with_tower(a) | :with_houses(a) => piece == a
  }
}

// A dance's square, with its rings as they stand.
pub fn Square.of(layout: Layout) -> Square {
  Square {
    stations: List.filled_by(layout.rings.size, i => Station {
      ring: layout.rings[i],
      has_maypole: layout.has_maypole(i),
    }),
    landmarks: layout.plan.landmarks
      .filter(landmark => landmark.kind != :tower)
      .map(landmark => SmallLandmark(landmark)),
  }
}

pub fn Square.rings(self) -> List<Ring> { @stations.map(station => station.ring) }

pub fn Square.pieces(self) -> List<Piece> {
  List.filled_by(@stations.size, i => Piece.ring(i))
    + List.filled_by(@landmarks.size, i => Piece.landmark(i))
}

pub fn Square.circle(self, piece: Piece) -> Circle {
  match piece {
    :ring(i) => @stations[i].ring.circle()
    :landmark(i) => @landmarks[i].circle
  }
}

pub fn Square.has_room_for_ring(self) -> Bool { @stations.size < most_rings }
pub fn Square.has_room_for_landmark(self) -> Bool { @landmarks.size < most_landmarks }

pub fn Square.add_ring(edit self) {
  require @has_room_for_ring()

  center = @emptiest_spot(radius_for(new_ring_dancers))
  @stations.push(Station { ring: Ring { center, dancers: new_ring_dancers } })
}

pub fn Square.add_landmark(edit self, kind: LandmarkKind) {
  require @has_room_for_landmark() and kind != :tower

  radius: Radius = if kind == :tree { 100 } else { 70 }
  @landmarks.push(Landmark { kind, circle: Circle { center: @emptiest_spot(radius), radius } })
}

// Something new goes where it's least in the way.
fn Square.emptiest_spot(self, radius: Radius) -> Point {
  taken = @pieces().map(piece => @circle(piece)) + [tower.circle]
  limit = half_side - radius - 20
  var best = Point {}, most_room = Int.min_value()
  for y in -limit..=limit by limit / 12 {
    for x in -limit..=limit by limit / 12 {
      circle = Circle { center: Point { x, y }, radius }
      room = taken.map(other => circle.gap(other)).min() else panic("the tower is always there")
      if room > most_room { (best, most_room) = (circle.center, room) }
    }
  }

  best
}

// The later ones move up, and so rings take the earlier names.
pub fn Square.remove(edit self, piece: Piece) {
  match piece {
    :ring(i) => _ = @stations.remove(i)
    :landmark(i) => _ = @landmarks.remove(i)
  }
}

pub fn Square.place(edit self, piece: Piece, center: Point) {
  match piece {
    :ring(i) => @stations[i].ring.center = center
    :landmark(i) => @landmarks[i].circle.center = center
  }
}

// It does nothing if the ring would have too few dancers or too many.
pub fn Square.add_dancers(edit self, ring: Size, more: Int) {
  @stations[ring].ring.dancers = Count.of(@stations[ring].ring.dancers + more) else return
}

pub fn Square.plan(self) -> Plan {
  claim every pair in result.partners { pair.first < pair.second < @stations.size }

  // Rings are partners exactly when they touch.
  claim every a in 0..@stations.size {
    every b in 0..@stations.size { result.are_partners(a, b) == (a != b and touch(self, a, b)) }
  }

  var partners = List<Pair>()
  for first in 0..@stations.size {
    invariant lists_pairs_before(self, partners, first, 0)

    for second in first + 1..@stations.size {
      invariant lists_pairs_before(self, partners, first, second)

      if @circle(:ring(first)).contact(@circle(:ring(second))) == :touching {
        partners.push(Pair { first, second })
      }
    }
  }

  var landmarks: List<Landmark> = [tower]
  for landmark in @landmarks { landmarks.push(landmark) }
  Plan { partners, landmarks }
}

spec fn touch(square: Square, a: Int, b: Int) -> Bool {
  square.stations[a].ring.circle().contact(square.stations[b].ring.circle()) == :touching
}

spec fn lists_pairs_before(square: Square, pairs: [Pair], first: Int, second: Int) -> Bool {
  (every pair in pairs {
    pair.first < pair.second < square.stations.size and touch(square, pair.first, pair.second)
  })
    and every a in 0..square.stations.size {
      every b in a + 1..square.stations.size {
        if (a < first or (a == first and b < second)) and touch(square, a, b) {
          pairs.has(Pair { first: a, second: b })
        }
      }
    }
}

pub fn Square.layout(self) -> Layout {
  Layout { plan: @plan(), maypoles: @stations.map(station => station.has_maypole), rings: @rings() }
}

pub fn Square.clashes(self) -> List<Clash> {
  claim result.is_empty() == is_clear(self)

  pieces = @pieces()
  var found = List<Clash>()
  for i in 0..pieces.size { found.append(@clashes_from(pieces, i)) }

  found
}

// A clash between two pieces is found from the earlier.
fn Square.clashes_from(self, pieces: [Piece], i: Size) -> List<Clash> {
  proved require pieces == @pieces() and i < pieces.size
  claim result.is_empty() == stands_clear(self, i)

  (piece, circle) = (pieces[i], @circle(pieces[i]))
  var found = List<Clash>()
  if circle.wall_gap() < 0 { found.push(:with_houses(piece)) }
  if circle.contact(tower.circle) == :overlapping { found.push(:with_tower(piece)) }
  spec is_clear_so_far = found.is_empty()
  for j in i + 1..pieces.size {
    invariant found.is_empty()
      == (is_clear_so_far
        and every k in i + 1..j { circle.contact(nth_circle(self, k)) != :overlapping })

    if circle.contact(@circle(pieces[j])) == :overlapping { found.push(:between(piece, pieces[j])) }
  }

  found
}

// No ring or landmark overlaps anything, or runs into the houses.
spec fn is_clear(square: Square) -> Bool {
  every i in 0..square.stations.size + square.landmarks.size { stands_clear(square, i) }
}

spec fn stands_clear(square: Square, i: Int) -> Bool {
  circle = nth_circle(square, i)
  circle.wall_gap() >= 0
    and circle.contact(tower.circle) != :overlapping
    and every j in i + 1..square.stations.size + square.landmarks.size {
      circle.contact(nth_circle(square, j)) != :overlapping
    }
}

spec fn nth_circle(square: Square, i: Int) -> Circle {
  if i < square.stations.size {
    square.stations[i].ring.circle()
  } else {
    square.landmarks[i - square.stations.size].circle
  }
}

pub fn Square.unlinked(self) -> List<Size> { linkage.unlinked(@plan(), @stations.size) }
pub fn Square.odd_loop(self) -> List<Size>? { linkage.odd_loop(@plan(), @stations.size) }

pub fn Square.tied_partners(self) -> List<Pair> {
  @plan().partners
    .filter(pair => @stations[pair.first].has_maypole and @stations[pair.second].has_maypole)
}

// What a square has to have, before a start can be set for it.
pub type Rule = linked | clear | anchored | even

pub fn Square.keeps(self, rule: Rule) -> Bool {
  match rule {
    :linked => @stations.size >= fewest_rings and @unlinked().is_empty()
    :clear => @clashes().is_empty()
    // Whether dancers have room to move is asked only once there are enough rings.
    :anchored => @tied_partners().any(
      pair => @stations.size < fewest_rings or leeway.can_upset(@rings(), pair.first, pair.second)
    )
    :even => @odd_loop() is none
  }
}

pub fn Square.is_ready(self) -> Bool {
  claim if result { 3 <= @stations.size <= 10 and @landmarks.size <= 8 }
  claim if result {
    linkage.are_all_linked(@plan(), @stations.size) and is_clear(self)
  }

  // Two partners have maypoles, and moving dancers could leave them apart or overlapping.
  claim if result {
    any pair in @plan().partners {
      @stations[pair.first].has_maypole
        and @stations[pair.second].has_maypole
        and any start: List<Ring> { leeway.is_upset(@rings(), start, pair.first, pair.second) }
    }
  }

  Rule.all.all(rule => @keeps(rule))
}

// The rule about maypoles turns away no square that has a start, wherever its other rings stand.
pub proof fn any_start_will_do(square: Square, start: [Ring], pair: Pair) {
  require square.tied_partners().has(pair)
  require leeway.is_upset(square.rings(), start, pair.first, pair.second)
  claim square.keeps(:anchored)
}

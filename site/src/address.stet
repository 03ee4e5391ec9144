// The code in a homemade dance's address, which holds all of it. Links that have been sent have to
// go on working, so a change to this format needs a new version, and a reader for the old one.
//
// It's these bytes, in base32, which has no punctuation for a chat program to drop:
// - the version
// - the number of rings, and for each, a 1 if it has a maypole or else a 0, and then its center and
//   dancers in the finished square, and the same at the start
// - the number of landmarks, and for each, its kind, center and radius
// - the size of the title, and its UTF-8
//
// A center is x and then y, each as two bytes, high first, counted from the west or north wall.
import codec
import ./geometry { Circle, Coordinate, Point, Radius, half_side }
import ./homemade { Homemade, Title }
import ./judge { Landmark, LandmarkKind }
import ./ring { Count, Ring }
import ./square { SmallLandmark, Square, Station, most_landmarks, most_rings }

const version = 1
const base32 = codec.Base32Options { hex: false, padded: false }

// A kind is written as its position here.
const kinds: List<LandmarkKind> = [:tree, :well, :stall]

pub fn code_of(dance: Homemade) -> Text { write(dance.title, dance.square, dance.puzzle.start) }

// It takes the parts apart from a dance, so that tests can write addresses that hold no dance.
pub fn write(title: Title, square: Square, start: [Ring]) -> Text {
  require start.size == square.stations.size
  claim result.size <= 452

  var bytes: List<u8> = [version, u8(start.size)]
  for i, station in square.stations {
    bytes.push(if station.has_maypole { 1 } else { 0 })
    put_place(edit bytes, station.ring.center, station.ring.dancers)
    put_place(edit bytes, start[i].center, start[i].dancers)
  }

  bytes.push(u8(square.landmarks.size))
  for landmark in square.landmarks {
    bytes.push(u8(kinds.find(landmark.kind) else panic("a small landmark is never the tower")))
    put_place(edit bytes, landmark.circle.center, landmark.circle.radius)
  }

  bytes.push(u8(title.size))
  bytes.extend(title)
  codec.base32_with(bytes, base32)
}

fn put_place(edit bytes: List<u8>, center: Point, size: Int) {
  bytes.put_be16(u16(center.x + half_side))
  bytes.put_be16(u16(center.y + half_side))
  bytes.push(u8(size))
}

// Every part says how long it is, so a code that's cut short holds nothing.
pub fn dance_in(code: Str) -> Homemade? {
  bytes = try codec.from_base32_exact(code, base32)
  var reader = Reader { rest: bytes }
  if try reader.byte() != version { return none }

  var stations = List<Station>(), start = List<Ring>(), landmarks = List<SmallLandmark>()
  for _ in 0..try reader.up_to(most_rings) {
    has_maypole = try reader.up_to(1) == 1
    stations.push(Station { ring: try reader.ring(), has_maypole })
    start.push(try reader.ring())
  }

  for _ in 0..try reader.up_to(most_landmarks) { landmarks.push(try reader.landmark()) }
  title_size = try reader.byte()
  if title_size != reader.rest.size { return none }
  Homemade.of(try Title.of(try reader.rest.utf8()), Square { stations, landmarks }, start)
}

type Reader { rest: [u8] }

fn Reader.byte(edit self) -> Int? {
  first = try @rest.first()
  @rest = @rest[1..]
  first
}

fn Reader.up_to(edit self, most: Int) -> Int? {
  number = try @byte()
  if number <= most { number } else { none }
}

fn Reader.coordinate(edit self) -> Coordinate? {
  high = try @byte()
  Coordinate.of(256 * high + (try @byte()) - half_side)
}

fn Reader.center(edit self) -> Point? { Point { x: try @coordinate(), y: try @coordinate() } }

fn Reader.ring(edit self) -> Ring? {
  Ring { center: try @center(), dancers: try Count.of(try @byte()) }
}

fn Reader.landmark(edit self) -> SmallLandmark? {
  kind = try kinds.get(try @byte())
  SmallLandmark.of(Landmark {
    kind,
    circle: Circle { center: try @center(), radius: try Radius.of(try @byte()) },
  })
}

// A finished square as it's arranged in the workshop. It stores no partners, since they're just the
// rings that touch.
import json { Json }
import ./geometry { Circle }
import ./judge { Landmark, LandmarkKind }
import ./layout { Layout }
import ./ring { Ring }

pub const most_rings = 10
pub const most_landmarks = 8

// A ring in its place.
pub data Station { ring: Ring, has_maypole: Bool = false }
pub Station is Json

// A tree, a well or a stall, of a size that some numbered dance may have.
pub type SmallLandmark = Landmark where is_small(it)

table is_small_size(kind: LandmarkKind, radius: Int) -> Bool {
  :tree           | 80..=119 => true
  :well or :stall | 60..=79  => true
  _               | _        => false
}

fn is_small(landmark: Landmark) -> Bool { is_small_size(landmark.kind, landmark.circle.radius) }

pub data Square { stations: List<Station> = [], landmarks: List<SmallLandmark> = [] }
  where stations.size <= most_rings and landmarks.size <= most_landmarks

// Drafts have been saved with this name for the landmarks.
pub Square is Json { landmarks as "props" }

// Something that can be moved, known by its position in one of those lists.
pub type Piece = ring(Size) | landmark(Size)

// A dance's square, with its rings as they stand.
pub fn Square.of(layout: Layout) -> Square {
  Square {
    stations: List.filled_by(layout.rings.size, i => Station {
      ring: layout.rings[i],
      has_maypole: layout.has_maypole(i),
    }),
    landmarks: layout.plan.landmarks
      .filter(landmark => landmark.kind != :tower)
      .map(landmark => SmallLandmark(landmark)),
  }
}

pub fn Square.rings(self) -> List<Ring> { @stations.map(station => station.ring) }

pub fn Square.pieces(self) -> List<Piece> {
  List.filled_by(@stations.size, i => Piece.ring(i))
    + List.filled_by(@landmarks.size, i => Piece.landmark(i))
}

pub fn Square.circle(self, piece: Piece) -> Circle {
  match piece {
    :ring(i) => @stations[i].ring.circle()
    :landmark(i) => @landmarks[i].circle
  }
}

// The geometry of one piece of a road, seen from above.
//
// An azimuth is in radians, clockwise from north. A curvature is one over the radius, and is
// positive where the road turns right.
import math { pi, tau }

pub data Point { north: F64, east: F64 }

pub Point is vector

pub fn Point.distance_to(self, other: Point) -> F64 {
  (other.north - @north).hypot(other.east - @east)
}

pub fn Point.azimuth_to(self, other: Point) -> F64 {
  (other.east - @east).atan2(other.north - @north)
}

fn unit_step(azimuth: F64) -> Point { Point { north: azimuth.cos(), east: azimuth.sin() } }

// Returns the smaller angle between two azimuths, from 0 to pi.
pub fn angle_between(first: F64, second: F64) -> F64 {
  turn = (second - first).floor_mod(tau)
  if turn > pi { tau - turn } else { turn }
}

// A place on the road, and the direction of travel there.
pub data Pose { point: Point, azimuth: F64 }

// A positive offset is to the right of the direction of travel.
pub fn Pose.beside(self, offset: F64) -> Point {
  ahead = unit_step(@azimuth)
  @point + Point { north: -ahead.east, east: ahead.north } * offset
}

pub type Shape = line | arc(curvature: F64) | clothoid(start_curvature: F64, end_curvature: F64)

// These are as seen when facing higher stations.
pub type Side = left | right

// An arc turns, and a spiral never turns both ways. The reader only makes such shapes, since a
// piece has one `rot`, and an arc's radius is finite.
pub fn Shape.keeps_to_one_side(self) -> Bool {
  match self {
    :line => true
    :arc(curvature) => curvature > 0.0 or curvature < 0.0
    :clothoid(first, last) => (first >= 0.0 and last >= 0.0) or (first <= 0.0 and last <= 0.0)
  }
}

// Returns the side that it turns toward, or none if it's straight.
pub fn Shape.inside(self) -> Side? {
  // A spiral's curvatures can't cancel out, so their sum is only 0 if both are.
  claim if @keeps_to_one_side() {
    (result is none)
      == (self is :line or (self is :clothoid(first, last) and first == 0.0 and last == 0.0))
  }

  curvature = match self {
    :line => 0.0
    :arc(curvature) => curvature
    :clothoid(first, last) => first + last
  }

  if curvature > 0.0 { :right } else if curvature < 0.0 { :left } else { none }
}

pub data Piece { start: Pose, length: F64, shape: Shape }

// Every pose is worked out from the piece's start, and never from an earlier stake, so that no
// error builds up and the spacing can't affect it.
pub fn Piece.pose_at(self, distance: F64) -> Pose {
  chord = match @shape {
    :line => unit_step(@start.azimuth) * distance
    :arc(curvature) => {
      // Going along the chord stays accurate for a huge radius, unlike going by way of the center.
      half_turn = curvature * distance / 2.0
      unit_step(@start.azimuth + half_turn) * (2.0 * half_turn.sin() / curvature)
    }
    :clothoid(first, last) => @integrate(distance, max(first.abs(), last.abs()))
  }

  Pose { point: @start.point + chord, azimuth: @azimuth_at(distance) }
}

pub fn Piece.end(self) -> Pose { @pose_at(@length) }

fn Piece.azimuth_at(self, distance: F64) -> F64 {
  mean_curvature = match @shape {
    :line => 0.0
    :arc(curvature) => curvature
    :clothoid(first, last) => first + (last - first) * (distance / @length) / 2.0
  }

  @start.azimuth + mean_curvature * distance
}

// The nodes and weights of five-point Gauss-Legendre quadrature, on the interval from -1 to 1.
const gauss_rule: List<(F64, F64)> = [
  (-0.906179845938664, 0.23692688505618908),
  (-0.5384693101056831, 0.47862867049936647),
  (0.0, 0.5688888888888889),
  (0.5384693101056831, 0.47862867049936647),
  (0.906179845938664, 0.23692688505618908),
]

// With panels that turn by no more than this, the error is about 1e-12 of the distance.
const max_panel_turn = 0.25

// Integrates the direction of travel, which gives the chord from the piece's start. Unlike the
// Fresnel series, this also suits a clothoid between two nearly equal radii.
fn Piece.integrate(self, distance: F64, sharpest_curvature: F64) -> Point {
  extra_panels = (sharpest_curvature * distance / max_panel_turn).floor().to_int(low: 0)
    else panic("a clothoid is only followed forward, and through a finite turn")
  half_width = distance / F64(extra_panels + 1) / 2.0
  var sum = Point { north: 0.0, east: 0.0 }
  for panel in 0..=extra_panels {
    middle = F64(2 * panel + 1) * half_width
    for (node, weight) in gauss_rule {
      sum += unit_step(@azimuth_at(middle + node * half_width)) * weight
    }
  }

  sum * half_width
}

// Reads a CoordGeom, which is the road as seen from above.
//
// Directions come from coordinates. Exporters disagree on where the `dir` attributes are measured
// from, so those aren't read.
import math { pi, tau }
import /src/centerline { Centerline, Segment }
import /src/plan { Piece, Point, Pose }
import /src/stations { Measure, is_too_short, min_length }
import /src/xml { Element }
import ./points { NamedPoints }
import ./values { allow_only, attribute, number, optional_number }

pub fn read_centerline(
  geometry: Element,
  start_station: Measure,
  points: NamedPoints,
) -> Centerline {
  // Nothing is skipped: apart from Features, each child is understood, and becomes a segment.
  claim if succeeds {
    (every child in geometry.children { child.name == "Feature" or is_known_piece(child) })
      and result.segments.size == geometry.children.count(child => child.name != "Feature")
  }

  // Each segment comes from its own element, in the file's order.
  claim if succeeds {
    are_read_from(
      result.segments,
      values.without_features(geometry.children),
      start_station,
      points,
    )
  }

  var segments = List<Segment>()
  for at, element in geometry.children {
    invariant are_read_from(
      segments,
      values.without_features(geometry.children[..at]),
      start_station,
      points,
    )

    if values.is_feature(element) { continue }
    segment = read_segment(element, segments.last()?.end_station else start_station, points)
    if segments.last() is some(previous) and segment.start_station <= previous.start_station {
      fail element.error("has a staStart that isn't after the previous piece's")
    }

    segments.push(segment)
  }

  if segments.is_empty() { fail geometry.error("has no lines, curves or spirals") }
  Centerline { segments }
}

spec fn are_read_from(
  segments: [Segment],
  elements: [Element],
  start_station: Measure,
  points: NamedPoints,
) -> Bool {
  segments.size == elements.size and every i, element in elements {
    previous_end = if i == 0 { start_station } else { segments[i - 1].end_station }
    read_segment(element, previous_end, points) returns segment and identical(segments[i], segment)
  }
}

// This spells the names out again, so that a slip in a reader's list can't change it too.
pub spec fn is_known_piece(piece: Element) -> Bool {
  piece.name is "Line" | "Curve" | "Spiral" and every child in piece.children {
    match (piece.name[..], child.name[..]) {
      (_, "Feature") | ("Curve", "PI") => true
      (_, "Start" | "End") | ("Curve", "Center") | ("Spiral", "PI") => values.is_leaf(child)
      else => false
    }
  }
}

fn read_segment(element: Element, previous_end: Measure, points: NamedPoints) -> Segment {
  claim if succeeds { is_known_piece(element) }

  // The segment has its element's kind, ends and station.
  claim if succeeds {
    match result.piece.shape {
      :line => element.name == "Line"
      :arc(_) => element.name == "Curve"
      :clothoid(_, _) => element.name == "Spiral"
    }
  }

  claim if succeeds {
    identical(result.piece.start.point, points.read(element, "Start"))
      and identical(result.stated_end, points.read(element, "End"))
      and result.start_station == (optional_number(element, "staStart") else previous_end)
      and result.end_station == result.start_station + result.piece.length
  }

  // A length that's stated is the one that's used.
  claim if succeeds and element.attributes.has("length") {
    result.piece.length == number(element, "length")
  }

  piece = match element.name {
    "Line" => read_line(element, points)
    "Curve" => read_arc(element, points)
    "Spiral" => read_clothoid(element, points)
    else => fail values.unsupported(element)
  }

  // Adding up rounded lengths would drift from the designer's stations, so a stated one is used.
  start_station = optional_number(element, "staStart") else previous_end
  end_station = Measure.of(start_station + piece.length)
    else fail element.error("ends beyond station one billion")
  Segment { piece, start_station, end_station, stated_end: points.read(element, "End") }
}

fn read_line(line: Element, points: NamedPoints) -> Piece {
  allow_only(line, ["Start", "End"])
  start = points.read(line, "Start")
  end = read_point_apart(line, "End", start, points)
  length = checked_length(line, optional_number(line, "length") else start.distance_to(end))
  Piece { start: Pose { point: start, azimuth: start.azimuth_to(end) }, length, shape: :line }
}

fn read_arc(curve: Element, points: NamedPoints) -> Piece {
  allow_only(curve, ["Start", "Center", "End", "PI"])

  // A curve of type "chord" is stationed along chords, and not along the arc.
  if curve.attributes.has("crvType") { require_type(curve, "crvType", "arc") }
  side = read_side(curve)
  start = points.read(curve, "Start")
  center = read_point_apart(curve, "Center", start, points)
  radius = optional_number(curve, "radius") else center.distance_to(start)
  if is_too_short(radius) { fail curve.error("needs a radius of at least {min_length}") }

  outward = center.azimuth_to(start)
  sweep = (side * (center.azimuth_to(points.read(curve, "End")) - outward)).floor_mod(tau)

  // Rounding can put the End of an arc of no length just behind its Start.
  if sweep.to_degrees() > 359.0 and not curve.attributes.has("length") {
    fail curve.error("needs a stated length, since it could be a whole circle or have no length")
  }

  Piece {
    start: Pose { point: start, azimuth: outward + side * pi / 2.0 },
    length: checked_length(curve, optional_number(curve, "length") else radius * sweep),
    shape: :arc(side / radius),
  }
}

fn read_clothoid(spiral: Element, points: NamedPoints) -> Piece {
  allow_only(spiral, ["Start", "PI", "End"])
  require_type(spiral, "spiType", "clothoid")
  side = read_side(spiral)
  length = checked_length(spiral, number(spiral, "length"))
  first = read_curvature(spiral, "radiusStart")
  last = read_curvature(spiral, "radiusEnd")

  // From a half turn on, the tangents no longer meet ahead, so the PI doesn't give the direction.
  if (first + last) / 2.0 * length >= pi {
    fail spiral.error("turns by 180 degrees or more, which isn't supported")
  }

  start = points.read(spiral, "Start")
  azimuth = start.azimuth_to(read_point_apart(spiral, "PI", start, points))
  Piece {
    start: Pose { point: start, azimuth },
    length,
    shape: :clothoid(side * first, side * last),
  }
}

fn require_type(piece: Element, name: Str, supported: Str) {
  kind = attribute(piece, name)
  if kind != supported {
    fail piece.error("has the {name} \"{kind}\", and only \"{supported}\" is supported")
  }
}

// Returns 1 for a right turn, and -1 for a left turn.
fn read_side(piece: Element) -> F64 {
  match attribute(piece, "rot") {
    "cw" => 1.0
    "ccw" => -1.0
    else => fail piece.error("needs its rot to be cw or ccw")
  }
}

fn read_curvature(spiral: Element, name: Str) -> F64 {
  text = attribute(spiral, name)
  if text == "INF" { return 0.0 }
  if text.to_float() is some(radius) and radius >= min_length { return 1.0 / radius }
  fail spiral.error("needs its {name} to be INF, or at least {min_length}")
}

fn checked_length(piece: Element, length: F64) -> F64 {
  if is_too_short(length) { fail piece.error("needs a length of at least {min_length}") }
  length
}

// Reads the point that gives a piece its direction.
fn read_point_apart(piece: Element, name: Str, start: Point, points: NamedPoints) -> Point {
  point = points.read(piece, name)
  if is_too_short(point.distance_to(start)) {
    fail piece.error("has no direction, since its {name} is at its Start")
  }

  point
}

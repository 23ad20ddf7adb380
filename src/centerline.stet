// A road seen from above: a chain of pieces, each at its station.
import ./mismatch { Mismatch, Tolerances, check, is_within_or_listed, is_within }
import ./plan { Piece, Point, Pose, Shape, angle_between }
import ./stations { Landmark, Measure, Station, Stretch, nearest_station }

// `stated_end` is where the file says that the piece ends, which may not be where it leads.
pub data Segment { piece: Piece, start_station: Measure, end_station: Measure, stated_end: Point }
  where start_station <= end_station, piece.shape.keeps_to_one_side()

pub data Centerline { segments: List<Segment> }
  where segments.size > 0,
    every i in 1..segments.size { segments[i - 1].start_station < segments[i].start_station },
    nearest_station(segments[0].start_station)
      <= nearest_station(segments[segments.size - 1].end_station)

pub fn Centerline.start_station(self) -> Measure { @segments[0].start_station }

pub fn Centerline.end_station(self) -> Measure { @segments[@segments.size - 1].end_station }

// The road's ends are staked at these stations.
pub fn Centerline.rounded_start(self) -> Station { nearest_station(@start_station()) }

pub fn Centerline.rounded_end(self) -> Station { nearest_station(@end_station()) }

// Unlike the stations, this leaves out any jumps.
pub fn Centerline.total_length(self) -> F64 { @segments.sum(segment => segment.piece.length) }

// A joint's station belongs to the piece that starts there.
pub fn Centerline.index_at(self, station: Station) -> Size {
  claim result < @segments.size
  claim every i in 1..@segments.size {
    (i <= result) == (nearest_station(@segments[i].start_station) <= station)
  }

  proof pieces_start_in_order(self)
  @segments[1..].partition_point(later => nearest_station(later.start_station) <= station)
}

pub fn Centerline.segment_at(self, station: Station) -> read Segment {
  @segments[@index_at(station)]
}

pub fn Centerline.pose_at(self, station: Station) -> Pose {
  segment = @segment_at(station)

  // Rounding to four places, or a tolerated jump in the stations, can put a station just outside
  // its piece. It then gets the piece's nearer end.
  distance = (F64(station) - segment.start_station).clamp(0.0, segment.piece.length)
  segment.piece.pose_at(distance)
}

pub spec fn Centerline.is_smooth(self, tolerances: Tolerances) -> Bool {
  (every segment in @segments { reaches_its_end(segment, tolerances) })
    and every i in 1..@segments.size { joins(@segments[i - 1], @segments[i], tolerances) }
}

spec fn reaches_its_end(segment: Segment, tolerances: Tolerances) -> Bool {
  is_within(segment.piece.end().point.distance_to(segment.stated_end), tolerances.gap)
}

spec fn joins(before: Segment, after: Segment, tolerances: Tolerances) -> Bool {
  end = before.piece.end()
  is_within(end.point.distance_to(after.piece.start.point), tolerances.gap)
    and is_within(before.stated_end.distance_to(after.piece.start.point), tolerances.gap)
    and is_within(
      angle_between(end.azimuth, after.piece.start.azimuth).to_degrees(),
      tolerances.angle,
    )
    and is_within((after.start_station - before.end_station).abs(), tolerances.gap)
}

pub spec fn Centerline.is_listed_in(self, found: [Mismatch], tolerances: Tolerances) -> Bool {
  (every segment in @segments { end_is_listed(found, segment, tolerances) })
    and every i in 1..@segments.size {
      joint_is_listed(found, @segments[i - 1], @segments[i], tolerances)
    }
}

spec fn end_is_listed(found: [Mismatch], segment: Segment, tolerances: Tolerances) -> Bool {
  miss = segment.piece.end().point.distance_to(segment.stated_end)
  is_within_or_listed(found, :missed_end, segment.end_station, miss, tolerances.gap)
}

spec fn joint_is_listed(
  found: [Mismatch],
  before: Segment,
  after: Segment,
  tolerances: Tolerances,
) -> Bool {
  end = before.piece.end()
  gap = end.point.distance_to(after.piece.start.point)
  stated_gap = before.stated_end.distance_to(after.piece.start.point)
  kink = angle_between(end.azimuth, after.piece.start.azimuth).to_degrees()
  jump = (after.start_station - before.end_station).abs()
  is_within_or_listed(found, :gap, before.end_station, gap, tolerances.gap)
    and (not is_within(gap, tolerances.gap)
      or is_within_or_listed(found, :gap, before.end_station, stated_gap, tolerances.gap))
    and is_within_or_listed(found, :kink, before.end_station, kink, tolerances.angle)
    and is_within_or_listed(found, :station_jump, before.end_station, jump, tolerances.gap)
}

pub fn Centerline.mismatches(self, tolerances: Tolerances) -> List<Mismatch> {
  claim result.is_empty() == @is_smooth(tolerances)
  claim @is_listed_in(result, tolerances)

  var found = List<Mismatch>()
  for i, segment in @segments {
    invariant every j in 0..i { end_is_listed(found, @segments[j], tolerances) }
    invariant every j in 1..i {
      joint_is_listed(found, @segments[j - 1], @segments[j], tolerances)
    }

    if i > 0 {
      found.append(joint_mismatches(@segments[i - 1], segment, tolerances))
    }

    miss = segment.piece.end().point.distance_to(segment.stated_end)
    found.append(check(:missed_end, segment.end_station, miss, tolerances.gap))
  }

  found
}

// This measures from where the earlier piece really leads, since that's where its stakes will be.
fn joint_mismatches(before: Segment, after: Segment, tolerances: Tolerances) -> List<Mismatch> {
  claim result.is_empty() == joins(before, after, tolerances)
  claim joint_is_listed(result, before, after, tolerances)

  end = before.piece.end()
  start = after.piece.start
  station = before.end_station
  var gap = check(:gap, station, end.point.distance_to(start.point), tolerances.gap)

  // The piece's End can be a whole tolerance further from the next piece.
  if gap.is_empty() {
    gap = check(:gap, station, before.stated_end.distance_to(start.point), tolerances.gap)
  }

  gap
    + check(
      :kink,
      station,
      angle_between(end.azimuth, start.azimuth).to_degrees(),
      tolerances.angle,
    )
    + check(:station_jump, station, (after.start_station - station).abs(), tolerances.gap)
}

// This says again what a curve is, so that a slip in `curves` or its helpers can't change it too.
pub spec fn Centerline.is_on_curve(self, station: Station) -> Bool {
  any i in 0..@segments.size { @is_on_curved_piece(i, station) }
}

spec fn Centerline.is_on_curved_piece(self, index: Int, station: Station) -> Bool {
  segment = @segments.get(index) else return false
  shape = segment.piece.shape
  is_straight = shape is :line or (shape is :clothoid(first, last) and first == 0.0 and last == 0.0)
  end = if index + 1 < @segments.size {
    @segments[index + 1].start_station
  } else {
    segment.end_station
  }

  not is_straight and nearest_station(segment.start_station) <= station < nearest_station(end)
}

// A piece starts there, or the road ends.
pub spec fn Centerline.is_boundary(self, station: Station) -> Bool {
  station == nearest_station(@end_station())
    or any segment in @segments { station == nearest_station(segment.start_station) }
}

proof fn pieces_start_in_order(centerline: Centerline) {
  claim every i, later in centerline.segments {
    every j in 0..i {
      nearest_station(centerline.segments[j].start_station) <= nearest_station(later.start_station)
    }
  } by {
    stations.rounding_keeps_order(centerline.segments[j].start_station, later.start_station)
  }
}

pub proof fn pieces_start_on_the_road(centerline: Centerline) {
  claim every segment in centerline.segments {
    nearest_station(centerline.start_station())
      <= nearest_station(segment.start_station)
      <= nearest_station(centerline.end_station())
  } by {
    stations.rounding_keeps_order(centerline.start_station(), segment.start_station)
    stations.rounding_keeps_order(segment.start_station, centerline.end_station())
  }
}

// Returns a stretch for each piece that's curved, in order.
pub fn Centerline.curves(self) -> List<Stretch> {
  claim stations.are_sorted_and_disjoint(result)
  claim every curve in result { @is_boundary(curve.start) and @is_boundary(curve.end) }
  claim every station: Station {
    @is_on_curve(station) == any curve in result { curve.has(station) }
  }

  var curves = List<Stretch>()
  for i, segment in @segments {
    invariant every curve in curves {
      i == @segments.size or curve.end <= nearest_station(@segments[i].start_station)
    }

    invariant every station: Station {
      (any j in 0..i { @is_on_curved_piece(j, station) })
        == any curve in curves { curve.has(station) }
    }

    proof stations.rounding_keeps_order(
      segment.start_station,
      @segments.get(i + 1)?.start_station else @end_station(),
    )
    if segment.piece.shape.inside() is not none { curves.push(@stretch(i)) }
  }

  curves
}

// A piece reaches to where the next one starts, even if the stations jump there.
pub fn Centerline.stretch(self, index: Size) -> Stretch {
  end = @segments.get(index + 1)?.start_station else @end_station()
  Stretch { start: nearest_station(@segments[index].start_station), end: nearest_station(end) }
}

// Returns a landmark for each joint.
pub fn Centerline.landmarks(self) -> List<Landmark> {
  claim result.size == @segments.size - 1
  claim every i in 1..@segments.size {
    result[i - 1].station == nearest_station(@segments[i].start_station)
  }

  List.filled_by(@segments.size - 1, i => Landmark {
    station: nearest_station(@segments[i + 1].start_station),
    label: joint_label(@segments[i].piece.shape, @segments[i + 1].piece.shape),
  })
}

// These are the surveyors' usual abbreviations, which README.md spells out.
fn joint_label(before: Shape, after: Shape) -> Str {
  match (before, after) {
    (:line, :line) => "POT"
    (:line, :arc(_)) => "PC"
    (:line, :clothoid(_, _)) => "TS"
    (:arc(_), :line) => "PT"
    (:arc(first), :arc(second)) => if (first > 0.0) == (second > 0.0) { "PCC" } else { "PRC" }
    (:arc(_), :clothoid(_, _)) => "CS"
    (:clothoid(_, _), :line) => "ST"
    (:clothoid(_, _), :arc(_)) => "SC"
    (:clothoid(_, _), :clothoid(_, _)) => "SS"
  }
}

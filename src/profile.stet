// A road seen from the side: straight slopes between vertices, with parabolas at the corners.
import ./mismatch { Mismatch, Tolerances, check, is_within_or_listed, is_within }
import ./stations { Landmark, Measure, min_length, nearest_station }

// A point where two slopes meet. Its curve begins `length_in` before it and ends `length_out`
// after it, measured in stations. Both are 0 if it has no curve.
pub data Vertex {
  station: Measure,
  elevation: Measure,
  length_in: F64 = 0.0,
  length_out: F64 = 0.0,
}

pub fn Vertex.has_curve(self) -> Bool { @length_in >= min_length and @length_out >= min_length }

fn Vertex.curve_start(self) -> F64 { @station - @length_in }

fn Vertex.curve_end(self) -> F64 { @station + @length_out }

pub data Profile { vertices: List<Vertex> }
  where vertices.size >= 2,
    not vertices[0].has_curve() and not vertices[vertices.size - 1].has_curve(),
    every i in 1..vertices.size { vertices[i - 1].station < vertices[i].station }

pub fn Profile.start_station(self) -> Measure { @vertices[0].station }

pub fn Profile.end_station(self) -> Measure { @vertices[@vertices.size - 1].station }

pub spec fn Profile.covers(self, station: F64, margin: F64) -> Bool {
  @vertices[0].station - margin <= station <= @vertices[@vertices.size - 1].station + margin
}

// Beyond the profile's ends, this continues the first or the last slope.
pub fn Profile.elevation_at(self, station: F64) -> F64 {
  slope = @vertices[1..@vertices.size - 1].partition_point(inner => inner.station <= station)
  behind = @vertices[slope]
  on_slope = behind.elevation + @grade(slope) * (station - behind.station)
  on_slope + @curve_rise(slope, station) + @curve_rise(slope + 1, station)
}

// Returns the rise over the run, on the slope from this vertex to the next.
fn Profile.grade(self, index: Int) -> F64 {
  behind = @vertices[index]
  ahead = @vertices[index + 1]
  (ahead.elevation - behind.elevation) / (ahead.station - behind.station)
}

fn Profile.grade_change(self, index: Int) -> F64 { @grade(index) - @grade(index - 1) }

// Returns how far one vertex's curve is above the straight slopes. Each side of the vertex is a
// parabola, and the two are the same one if their lengths are equal.
fn Profile.curve_rise(self, index: Int, station: F64) -> F64 {
  vertex = @vertices[index]
  if not vertex.has_curve() or not (vertex.curve_start() < station < vertex.curve_end()) {
    return 0.0
  }

  length = vertex.length_in + vertex.length_out
  at_vertex = @grade_change(index) * vertex.length_in * vertex.length_out / (2.0 * length)
  side = if station < vertex.station { vertex.length_in } else { vertex.length_out }
  fraction = 1.0 - (station - vertex.station).abs() / side
  at_vertex * fraction * fraction
}

pub spec fn Profile.is_smooth(self, tolerances: Tolerances) -> Bool {
  every i in 1..@vertices.size { @is_smooth_up_to(i, tolerances) }
}

// The vertex's curve doesn't run into the one before it, and there's no corner at the vertex.
spec fn Profile.is_smooth_up_to(self, index: Int, tolerances: Tolerances) -> Bool {
  is_within(@vertices[index - 1].curve_end() - @vertices[index].curve_start(), tolerances.gap)
    and (index == @vertices.size - 1
      or is_rounded(@vertices[index])
      or is_within(@grade_change(index).abs() * 100.0, tolerances.grade))
}

// Its curve reaches at least a table's last place to each side. This doesn't ask `has_curve`, so
// that a slip there can't let a corner through.
spec fn is_rounded(vertex: Vertex) -> Bool {
  vertex.length_in >= 0.0001 and vertex.length_out >= 0.0001
}

pub spec fn Profile.is_listed_in(self, found: [Mismatch], tolerances: Tolerances) -> Bool {
  every i in 1..@vertices.size { @vertex_is_listed(found, i, tolerances) }
}

spec fn Profile.vertex_is_listed(
  self,
  found: [Mismatch],
  index: Int,
  tolerances: Tolerances,
) -> Bool {
  vertex = @vertices[index]
  overlap = @vertices[index - 1].curve_end() - vertex.curve_start()
  is_within_or_listed(found, :overlap, vertex.curve_start(), overlap, tolerances.gap)
    and (index == @vertices.size - 1
      or is_rounded(vertex)
      or is_within_or_listed(
        found,
        :grade_break,
        vertex.station,
        @grade_change(index).abs() * 100.0,
        tolerances.grade,
      ))
}

pub fn Profile.mismatches(self, tolerances: Tolerances) -> List<Mismatch> {
  claim result.is_empty() == @is_smooth(tolerances)
  claim @is_listed_in(result, tolerances)

  var found = List<Mismatch>()
  for i in 1..@vertices.size {
    invariant every j in 1..i { @vertex_is_listed(found, j, tolerances) }

    vertex = @vertices[i]
    overlap = @vertices[i - 1].curve_end() - vertex.curve_start()
    found.append(check(:overlap, vertex.curve_start(), overlap, tolerances.gap))
    if i < @vertices.size - 1 and not vertex.has_curve() {
      percent = @grade_change(i).abs() * 100.0
      found.append(check(:grade_break, vertex.station, percent, tolerances.grade))
    }
  }

  found
}

// Returns the ends of each curve, and each inner vertex that has no curve. Any that are too far out
// to be stations can't be on the road, and are left out.
pub fn Profile.landmarks(self) -> List<Landmark> {
  var points = List<(F64, Str)>()
  for vertex in @vertices[1..@vertices.size - 1] {
    if vertex.has_curve() {
      points.push((vertex.curve_start(), "PVC"))
      points.push((vertex.curve_end(), "PVT"))
    } else {
      points.push((vertex.station, "PVI"))
    }
  }

  points.filter_map(((station, label)) => {
    Landmark { station: nearest_station(try Measure.of(station)), label }
  })
}

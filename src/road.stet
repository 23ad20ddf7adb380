// An alignment whose pieces are known to fit. A table can only be made from one of these.
import ./alignment { Alignment }
import ./centerline
import ./lean
import ./mismatch { Mismatch, Tolerances }
import ./plan { Point }
import ./stations { Length, Station, nearest_station }

// A distance from the centerline, which is positive to the right when facing higher stations.
pub type Offset = Length
  where -1_000_000_000 <= it <= 1_000_000_000, "has to be within a billion of 0"

pub data Rejected { mismatches: List<Mismatch> }

pub type Road { pub readonly alignment: Alignment, pub readonly tolerances: Tolerances }
  claim @alignment.fits(@tolerances)
  claim is_all_there(@alignment, @tolerances)

  // No curve is fully banked the wrong way.
  claim every bank in @alignment.banks() {
    lean.has_no_opposed_full_bank(bank, @alignment.centerline, @tolerances.gap)
  }

// However many pieces there are, and whatever stations they state, they add up to the stated length
// within ten gap tolerances. The 0.00001 is for rounding, even at a tolerance of a billion.
pub spec fn is_all_there(alignment: Alignment, tolerances: Tolerances) -> Bool {
  stated = alignment.stated_length else return true
  total = alignment.centerline.segments.sum(segment => segment.piece.length)
  (total - stated).abs() <= 10.0 * tolerances.gap + 0.00001
}

pub fn Road.new(alignment: Alignment, tolerances: Tolerances) -> Road {
  claim succeeds == alignment.fits(tolerances)
  claim if succeeds {
    identical(result.alignment, alignment) and identical(result.tolerances, tolerances)
  }

  claim if fails Rejected(rejected) { alignment.is_listed_in(rejected.mismatches, tolerances) }

  mismatches = alignment.mismatches(tolerances)
  if not mismatches.is_empty() {
    fail Rejected { mismatches: mismatches.sorted_by(mismatch => mismatch.station) }
  }

  // The check of the length rounds both sides, and `is_all_there` doesn't.
  if alignment.stated_length is some(stated) {
    spec total = alignment.centerline.segments.sum(segment => segment.piece.length)
    proof mismatch.rounding_an_allowance_is_harmless((total - stated).abs(), tolerances.gap * 10.0)
  }

  Road { alignment, tolerances }
}

pub fn Road.start(self) -> Station {
  claim (F64(result) - @alignment.centerline.segments[0].start_station).abs() <= 0.000051

  @alignment.centerline.rounded_start()
}

pub fn Road.end(self) -> Station {
  claim @alignment.centerline.segments.last() is some(last)
    and (F64(result) - last.end_station).abs() <= 0.000051

  @alignment.centerline.rounded_end()
}

// The azimuth and the elevation are the centerline's, at any offset.
pub data Stake { point: Point, azimuth: F64, elevation: F64? }

pub fn Road.stake(self, station: Station, offset: Offset) -> Stake {
  claim identical(result.elevation, @elevation_at(station))

  pose = @alignment.centerline.pose_at(station)
  Stake {
    point: pose.beside(F64(offset)),
    azimuth: pose.azimuth,
    elevation: @elevation_at(station),
  }
}

// There's none on the centerline, which is on neither side.
pub fn Road.cross_slope(self, station: Station, offset: Offset) -> F64? {
  claim (result is none) == (offset == 0 or @alignment.pavement is none)

  // No slope is steeper than the greater of the crown and its own curve's rate.
  claim if result is some(slope) and @alignment.pavement is some(pavement) {
    if pavement.bank_at(station) is some(bank) {
      slope.abs() <= max(pavement.crown, bank.rate)
    } else {
      slope == -pavement.crown
    }
  }

  if offset == 0 { return none }
  @alignment.pavement?.slope_at(station, if offset < 0 { :left } else { :right })
}

pub fn Road.pavement_elevation(self, station: Station, offset: Offset) -> F64? {
  claim (result is none) == (@elevation_at(station) is none)

  center = try @elevation_at(station)
  slope = @cross_slope(station, offset) else return center
  along_slope(center, slope, offset)
}

fn along_slope(center: F64, slope: F64, offset: Offset) -> F64 {
  center + slope / 100.0 * F64(offset.abs())
}

proof fn steeper_rises_more(center: F64, lower: F64, higher: F64, offset: Offset) {
  require -20.0 <= lower <= higher <= 20.0

  claim not (along_slope(center, higher, -offset) < along_slope(center, lower, offset))

  prove lower / 100.0 * F64(offset.abs()) <= higher / 100.0 * F64(offset.abs())
}

// A curve that leaned outward would throw traffic off it.
pub proof fn outside_is_never_lower(road: Road, station: Station, inward: Offset) {
  claim if road.alignment.pavement?.bank_at(station) is some(bank)
      and (inward > 0) == (bank.inside is :right)
      and road.pavement_elevation(station, inward) is some(inside)
      and road.pavement_elevation(station, -inward) is some(outside) {
    not (outside < inside)
  }

  if road.alignment.pavement?.bank_at(station) is some(bank)
      and (inward > 0) == (bank.inside is :right)
      and road.elevation_at(station) is some(center)
      and road.cross_slope(station, inward) is some(inside)
      and road.cross_slope(station, -inward) is some(outside) {
    steeper_rises_more(center, inside, outside, inward)
  }
}

// Two roads that only differ in their pavement have the same stakes.
pub proof fn crown_moves_no_stake(plain: Road, crowned: Road, station: Station, offset: Offset) {
  require identical(plain.alignment.centerline, crowned.alignment.centerline),
    identical(plain.alignment.profile, crowned.alignment.profile),
    identical(plain.tolerances, crowned.tolerances)

  claim identical(plain.stake(station, offset), crowned.stake(station, offset))
}

// A profile's ends seldom match the centerline's exactly, so it reaches as much further as the gap
// tolerance, and the rounding of a station.
pub fn Road.elevation_at(self, station: Station) -> F64? {
  // An elevation is never guessed: it's the profile's, and from no further out than that.
  claim if result is some(elevation) {
    @alignment.profile is some(design)
      and identical(elevation, design.elevation_at(F64(station)))
      and design.covers(F64(station), margin: @tolerances.gap + 0.00005)
  }

  // Nor is one left out where the profile has it.
  claim if @alignment.profile is some(design) and design.covers(F64(station), margin: 0.0) {
    result is not none
  }

  profile = try @alignment.profile
  reach = @tolerances.gap + 0.00005
  if not (profile.start_station() - reach <= F64(station) <= profile.end_station() + reach) {
    return none
  }

  profile.elevation_at(F64(station))
}

// Returns the names of the landmarks that are on the road, by station.
pub fn Road.labels(self) -> Map<Station, List<Text>> {
  claim result.has(@start()) and result.has(@end())
  claim every station, _ in result { @start() <= station <= @end() }
  claim every segment in @alignment.centerline.segments {
    result.has(nearest_station(segment.start_station))
  }

  proof centerline.pieces_start_on_the_road(@alignment.centerline)
  var landmarks = @alignment.centerline.landmarks()
  if @alignment.profile is some(profile) { landmarks.append(profile.landmarks()) }
  if @alignment.pavement is some(pavement) { landmarks.append(pavement.landmarks()) }
  var labels = Map<Station, List<Text>>()
  labels[@start()] = ["BEGIN"]
  labels.get_or_insert(@end(), []).push("END")
  for at, landmark in landmarks {
    invariant labels.has(@start()) and labels.has(@end())
    invariant every station, _ in labels { @start() <= station <= @end() }
    invariant every i in 0..at {
      if @start() <= landmarks[i].station <= @end() { labels.has(landmarks[i].station) }
    }

    if @start() <= landmark.station <= @end() {
      labels.get_or_insert(landmark.station, []).push(landmark.label)
    }
  }

  labels
}

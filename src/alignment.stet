// One road as its file describes it, before anything has checked that its pieces fit.
import ./bank { Bank }
import ./centerline { Centerline }
import ./lean
import ./mismatch { Mismatch, Tolerances, check, is_within }
import ./pavement { Pavement }
import ./profile { Profile }
import ./stations { Measure }

pub table Unit | name_in_text: Str | column_suffix: Str {
  meter        | "m"               | "_m"
  foot         | "ft"              | "_ft"
  survey_foot  | "US ft"           | "_usft"
  unstated     | "units"           | ""
}

// The stated length is never allowed to be out by more than this many gap tolerances.
const max_length_tolerances = 10

// A profile that isn't a design. It's used if the user named it, and was otherwise passed over.
// It has `rename_advice` if another profile shares its name.
pub data NonDesign { name: Text, state: Text, is_used: Bool, rename_advice: Text? }

pub data Alignment {
  unit: Unit,
  stated_start: Measure,
  stated_length: Measure?,
  centerline: Centerline,
  profile: Profile?,
  pavement: Pavement?,           // Only if the user gave a crown
  non_designs: List<NonDesign>,  // If the user named a profile, no other is listed
  unapplied: List<Text>,         // The names of its parts that shape the road beside the centerline
}

pub fn Alignment.banks(self) -> [Bank] {
  if @pavement is some(pavement) { pavement.banks } else { [] }
}

pub spec fn Alignment.fits(self, tolerances: Tolerances) -> Bool {
  @centerline.is_smooth(tolerances)
    and (if @profile is some(profile) { profile.is_smooth(tolerances) } else { true })
    and (if @pavement is some(pavement) { pavement.has_no_overlap(tolerances) } else { true })
    and (every bank in @banks() {
      lean.has_no_opposed_full_bank(bank, @centerline, tolerances.gap)
    })
    and @has_stated_start(tolerances)
    and @has_stated_length(tolerances)
}

spec fn Alignment.has_stated_start(self, tolerances: Tolerances) -> Bool {
  is_within((@centerline.segments[0].start_station - @stated_start).abs(), tolerances.gap)
}

// The stations may miss the length by the gap tolerance for each piece, up to ten. The pieces' own
// lengths may miss it by ten.
spec fn Alignment.has_stated_length(self, tolerances: Tolerances) -> Bool {
  stated = @stated_length else return true
  segments = @centerline.segments
  length = segments[segments.size - 1].end_station - segments[0].start_station
  total = segments.sum(segment => segment.piece.length)
  is_within((length - stated).abs(), (tolerances.gap * F64(min(segments.size, 10))).round_to(6))
    and is_within((total - stated).abs(), (tolerances.gap * 10.0).round_to(6))
}

// `found` has each mismatch of the plan, the profile and the banks, with its station and size.
pub spec fn Alignment.is_listed_in(self, found: [Mismatch], tolerances: Tolerances) -> Bool {
  @centerline.is_listed_in(found, tolerances)
    and (if @profile is some(profile) { profile.is_listed_in(found, tolerances) } else { true })
    and lean.are_listed_in(found, @banks(), @centerline, tolerances.gap)
    and if @pavement is some(pavement) { pavement.is_listed_in(found, tolerances) } else { true }
}

pub fn Alignment.mismatches(self, tolerances: Tolerances) -> List<Mismatch> {
  claim result.is_empty() == @fits(tolerances)
  claim @is_listed_in(result, tolerances)

  var found = @centerline.mismatches(tolerances) + @extent_mismatches(tolerances)
  if @profile is some(profile) { found.append(profile.mismatches(tolerances)) }
  if @pavement is some(pavement) { found.append(pavement.mismatches(tolerances)) }
  found.append(lean.mismatches(@banks(), @centerline, tolerances.gap))
  found
}

// A piece that's missing from either end leaves no gap, so only the stated extent can reveal it.
fn Alignment.extent_mismatches(self, tolerances: Tolerances) -> List<Mismatch> {
  claim result.is_empty() == (@has_stated_start(tolerances) and @has_stated_length(tolerances))

  start = @centerline.start_station()
  end = @centerline.end_station()
  at_start = check(:station_jump, @stated_start, (start - @stated_start).abs(), tolerances.gap)
  length = @stated_length else return at_start

  // Each piece's length was rounded. Those errors add up, but over many pieces they mostly cancel.
  segments = @centerline.segments
  allowed = (tolerances.gap * F64(min(segments.size, max_length_tolerances))).round_to(6)
  var at_end = check(:wrong_length, end, (end - start - length).abs(), allowed)

  // The stations include each tolerated jump, and those could make up for a missing length.
  if at_end.is_empty() {
    total = @centerline.total_length()
    most_allowed = (tolerances.gap * F64(max_length_tolerances)).round_to(6)
    at_end = check(:wrong_length, end, (total - length).abs(), most_allowed)
  }

  at_start + at_end
}

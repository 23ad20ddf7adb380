// Finds and words what the user should know about a table before anyone stakes from it.
import ./alignment { Alignment, NonDesign }
import ./bank { Bank }
import ./lean
import ./pavement { Pavement }
import ./plan { Side }
import ./road { Road, is_all_there }
import ./stations { Station, nearest_station }
import ./wording { at_line }

// Returns the warnings in the order that the user is told them.
pub fn for_road(road: Road) -> List<Text> {
  spec alignment = road.alignment
  claim every name in alignment.unapplied { result.has(unapplied_warning(alignment, name)) }
  claim every profile in alignment.non_designs { result.has(non_design_warning(profile)) }
  claim if alignment.pavement is some(pavement) { is_applied_or_warned_of(pavement, result) }

  // If a bank leans a curve outward, the user is told which bank.
  claim leans_are_warned_of(road, result)

  // The pieces add up to a stated length, or else the user is told what they add up to.
  claim (alignment.stated_length is not none and is_all_there(alignment, road.tolerances))
    or result.has(
      length_warning(alignment, alignment.centerline.segments.sum(segment => segment.piece.length))
    )

  // If any station on the road has no elevation, the user is told.
  claim missing_elevations_are_warned_of(road, result)

  about_unapplied_parts(road.alignment)
    + (road.alignment.pavement.map(about_pavement) else [])
    + about_leans(road)
    + about_units(road.alignment)
    + about_length(road.alignment)
    + road.alignment.non_designs.map(non_design_warning)
    + about_elevations(road)
}

fn about_unapplied_parts(alignment: Alignment) -> List<Text> {
  alignment.unapplied.map(name => unapplied_warning(alignment, name))
}

fn unapplied_warning(alignment: Alignment, name: Str) -> Text {
  // The warning names the part, and says that it isn't applied.
  claim result.starts_with("<{name}> isn't applied, so ")

  if alignment.pavement is not none {
    "<{name}> isn't applied, so the pavement's elevations don't allow for it"
  } else if name == "Superelevation" {
    "<{name}> isn't applied, so every elevation is the centerline's (see --crown)"
  } else {
    "<{name}> isn't applied, so every elevation is the centerline's"
  }
}

pub fn about_pavement(pavement: Pavement) -> List<Text> {
  claim is_applied_or_warned_of(pavement, result)

  banks = pavement.banks
  var found = pavement.blank_lines.map(blank_warning)

  // A gap tolerance that's as long as a bank lets another hide it altogether.
  for i in 1..banks.size {
    invariant every j in 1..i {
      if banks[j - 1].start() == banks[j].start() { found.has(tie_warning(banks[j].start())) }
    }

    if banks[i - 1].start() == banks[i].start() { found.push(tie_warning(banks[i].start())) }
  }

  found
}

fn blank_warning(line: Int) -> Text {
  at_line(line, "<Superelevation> has no stations and no rate, so it leaves the crown as it is")
}

fn tie_warning(station: Station) -> Text {
  "station {station}: more than one <Superelevation> begins here, and the last in the file governs"
}

// Each Superelevation governs at least where it begins, or else has a warning.
spec fn is_applied_or_warned_of(pavement: Pavement, warnings: [Text]) -> Bool {
  (every line in pavement.blank_lines { warnings.has(blank_warning(line)) })
    and every bank in pavement.banks {
      (pavement.bank_at(bank.start()) is some(governing) and identical(governing, bank))
        or warnings.has(tie_warning(bank.start()))
    }
}

fn about_leans(road: Road) -> List<Text> {
  claim leans_are_warned_of(road, result)

  var found = List<Text>()
  for bank in road.alignment.banks() {
    station = lean.first_lean(bank, road.alignment.centerline, road.tolerances.gap) else continue
    found.push(lean_warning(bank, station))
  }

  found
}

fn lean_warning(bank: Bank, station: Station) -> Text {
  claim is_lean_warning_of(result, bank)

  "{lean_warning_start(bank)} from station {station}, where the road turns the other way"
}

fn lean_warning_start(bank: Bank) -> Text {
  at_line(bank.line, "<Superelevation> leans a curve outward")
}

spec fn is_lean_warning_of(text: Str, bank: Bank) -> Bool {
  text.starts_with(lean_warning_start(bank))
}

spec fn leans_are_warned_of(road: Road, warnings: [Text]) -> Bool {
  every bank in road.alignment.banks() {
    if lean.needs_warning(bank, road.alignment.centerline, road.tolerances.gap) {
      any warning in warnings { is_lean_warning_of(warning, bank) }
    }
  }
}

// This goes by the slopes and by the piece that's under them, whatever a bank calls its inside.
pub proof fn no_curve_leans_unnoticed(road: Road, station: Station, outside: Side, inside: Side) {
  claim if for_road(road) returns warnings and road.alignment.pavement is some(pavement) {
    pieces = road.alignment.centerline
    index = pieces.index_at(station)
    if lean.turns_away_from(pieces.segment_at(station).piece.shape, outside)
        and pavement.slope_at(station, outside) < pavement.slope_at(station, inside) {
      pavement.bank_at(station) is some(bank)
        and if lean.shares_more_than(pieces, index, bank.start(), bank.end(), road.tolerances.gap) {
          any warning in warnings { is_lean_warning_of(warning, bank) }
        }
    }
  }
}

fn about_units(alignment: Alignment) -> List<Text> {
  if alignment.unit is :unstated { ["the file doesn't state its units"] } else { [] }
}

fn about_length(alignment: Alignment) -> List<Text> {
  claim alignment.stated_length is not none
    or result.has(
      length_warning(alignment, alignment.centerline.segments.sum(segment => segment.piece.length))
    )

  if alignment.stated_length is not none { return [] }
  [length_warning(alignment, alignment.centerline.total_length())]
}

fn length_warning(alignment: Alignment, total: F64) -> Text {
  length = "{total.to_fixed(4)} {alignment.unit.name_in_text}"
  "the alignment states no length, so its length couldn't be checked: its pieces add up to {length}"
}

fn non_design_warning(profile: NonDesign) -> Text {
  problem = "the profile \"{profile.name}\" has the state \"{profile.state}\", so it isn't a design"
  if profile.is_used {
    "{problem}, but it's staked as you asked"
  } else if profile.rename_advice is some(advice) {
    "{problem} and is passed over (to use it, {advice})"
  } else {
    "{problem} and is passed over (--profile can choose it)"
  }
}

fn about_elevations(road: Road) -> List<Text> {
  claim missing_elevations_are_warned_of(road, result)

  // It's enough to look at the ends, since a profile that covers both covers all that's between.
  prove every station: Station {
    if road.start() <= station <= road.end() {
      F64(road.start()) <= F64(station) <= F64(road.end())
    }
  } by {
    if road.start() <= station <= road.end() {
      stations.floats_keep_order(road.start(), station)  // The profile's start is before it,
      stations.floats_keep_order(station, road.end())    // and its end is after it.
    }
  }

  profile = road.alignment.profile
    else return ["the alignment has no design profile, so the elevations are left empty"]
  if road.elevation_at(road.start()) is not none and road.elevation_at(road.end()) is not none {
    return []
  }

  range = "{nearest_station(profile.start_station())} to {nearest_station(profile.end_station())}"
  ["the profile only covers stations {range}, so other elevations are left empty"]
}

spec fn missing_elevations_are_warned_of(road: Road, warnings: [Text]) -> Bool {
  every station: Station {
    if road.start() <= station <= road.end() and road.elevation_at(station) is none {
      any warning in warnings { warning.ends_with("elevations are left empty") }
    }
  }
}

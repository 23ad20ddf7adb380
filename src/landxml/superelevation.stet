// Reads an alignment's Superelevations, each of which banks one curve.
import /src/bank { Bank, Crown, Rate, Transition, stations_rise }
import /src/centerline { Centerline }
import /src/pavement { Pavement }
import /src/plan { Side }
import /src/stations { Station, nearest_station }
import /src/xml { Element }
import ./values { allow_only, child_number }

const value_names: List<Str> = [
  "BeginRunoutSta",
  "BeginRunoffSta",
  "FullSuperSta",
  "FullSuperelev",
  "RunoffSta",
  "StartofRunoutSta",
  "EndofRunoutSta",
]

pub fn read_pavement(alignment: Element, centerline: Centerline, crown: Crown) -> Pavement {
  claim if succeeds { result.crown == crown }

  // No Superelevation is skipped.
  claim if succeeds {
    every part in alignment.children {
      is_kept(part, result.banks, result.blank_lines, centerline, crown)
    }
  }

  // Nor is any made up.
  claim if succeeds {
    result.banks.size + result.blank_lines.size
      == alignment.children.count(part => part.name == "Superelevation")
  }

  var banks = List<Bank>(), blank_lines = List<Int>()
  for at, part in alignment.children {
    invariant every earlier in alignment.children[..at] {
      is_kept(earlier, banks, blank_lines, centerline, crown)
    }

    if part.name != "Superelevation" { continue }
    match read_bank(part, centerline, crown) {
      some(bank) => banks.push(bank)
      none => blank_lines.push(part.line)
    }
  }

  Pavement(crown, banks, blank_lines)
}

// A Superelevation has become a bank, or else it's listed for a warning.
spec fn is_kept(
  part: Element,
  banks: [Bank],
  blank_lines: [Int],
  centerline: Centerline,
  crown: Crown,
) -> Bool {
  part.name != "Superelevation"
    or (read_bank(part, centerline, crown) returns found and match found {
      some(bank) => any kept in banks { identical(kept, bank) }
      none => blank_lines.has(part.line)
    })
}

// Returns none if the element has none of the seven values.
fn read_bank(element: Element, centerline: Centerline, crown: Crown) -> Bank? {
  claim if succeeds {
    if result is some(bank) {
      has_values_of(bank, element) and bank.rate >= crown and bank.line == element.line
    } else {
      every child in element.children { child.name is "Feature" | "AdverseSE" }
    }
  }

  refuse_unsupported(element)
  if not element.children.any(child => value_names.has(child.name)) { return none }

  entry = Transition {
    normal: read_station(element, "BeginRunoutSta"),
    level: read_station(element, "BeginRunoffSta"),
    full: read_station(element, "FullSuperSta"),
  }

  exit = Transition {
    full: read_station(element, "RunoffSta"),
    level: read_station(element, "StartofRunoutSta"),
    normal: read_station(element, "EndofRunoutSta"),
  }

  if not stations_rise(entry, exit) {
    order = "BeginRunoutSta < BeginRunoffSta < FullSuperSta <= RunoffSta < StartofRunoutSta < EndofRunoutSta"
    fail element.error("needs its stations to rise, in the order {order}")
  }

  rate = read_rate(element, crown)
  inside = find_inside(element, centerline, entry.full, exit.full)
  Bank { entry, exit, rate, inside, line: element.line }
}

spec fn has_values_of(bank: Bank, element: Element) -> Bool {
  states_station(element, "BeginRunoutSta", bank.entry.normal)
    and states_station(element, "BeginRunoffSta", bank.entry.level)
    and states_station(element, "FullSuperSta", bank.entry.full)
    and states_station(element, "RunoffSta", bank.exit.full)
    and states_station(element, "StartofRunoutSta", bank.exit.level)
    and states_station(element, "EndofRunoutSta", bank.exit.normal)
    and child_number(element, "FullSuperelev") returns rate
    and bank.rate == rate.abs()
}

spec fn states_station(element: Element, name: Str, station: Station) -> Bool {
  child_number(element, name) returns stated and station == nearest_station(stated)
}

fn refuse_unsupported(element: Element) {
  values.refuse_stray_text(element)
  refuse_unknown_elements(element) catch inner {
    fail element.error("can't be applied: on line {inner.line}, {inner.message}")
  }

  for child in element.children {
    if child.name == "AdverseSE" and child.text.trim() != "non-adverse" {
      fail element.error(
        "has the <AdverseSE> \"{child.text.trim()}\", and only \"non-adverse\" is supported"
      )
    }
  }
}

fn refuse_unknown_elements(element: Element) {
  allow_only(element, value_names + ["AdverseSE"])
  for child in element.children {
    if not values.is_feature(child) { allow_only(child, []) }
    values.refuse_hidden_geometry(child)
  }
}

fn read_station(element: Element, name: Str) -> Station {
  nearest_station(child_number(element, name))
}

// Exporters disagree on what the sign means, so the side comes from the centerline.
fn read_rate(element: Element, crown: Crown) -> Rate {
  rate = Rate.of(child_number(element, "FullSuperelev").abs())
    else fail element.error("needs its <FullSuperelev> to be above 0%, and at most 20%")
  if rate < crown {
    fail element.error("has a <FullSuperelev> of {rate}%, which is below the crown of {crown}%")
  }

  rate
}

// The road is fully banked from `first` to `last`.
fn find_inside(element: Element, centerline: Centerline, first: Station, last: Station) -> Side {
  // The middle can be halfway between two stations. It's then on the lower one's piece.
  below = (first + last).div(2, :floor)
  above = (first + last).div(2, :ceiling)
  middle = "has the middle of its full bank, from station {first} to {last},"
  if below < centerline.rounded_start() or above > centerline.rounded_end() {
    fail element.error("{middle} off the road")
  }

  centerline.segment_at(below).piece.shape.inside()
    else fail element.error("{middle} on a line, which has no inside")
}

// Knows where each part of a road may stand, and refuses any that would be skipped.
import /src/xml { Element }
import ./values { allow_only }

// These don't move the centerline or its profile.
const beside_centerline: List<Str> = ["Superelevation", "Cant", "CrossSects"]

// These would be skipped if they stood beside an alignment, and not in it.
const road_parts: List<Str> = [
  "Superelevation", "StaEquation", "Profile", "CoordGeom", "Line", "Curve", "Spiral",
]

pub fn refuse_loose_parts(parent: Element) {
  claim succeeds == has_no_loose_part(parent)

  for child in parent.children {
    if road_parts.has(child.name) {
      fail child.error("is outside any <Alignment>, and the stakes could be wrong without it")
    }

    if child.name == "Alignments" { refuse_loose_parts(child) }
  }
}

// This spells the names out again, so that a slip in the reader's list can't change it too.
pub spec fn has_no_loose_part(parent: Element) -> Bool {
  every child in parent.children {
    match child.name {
      "Superelevation" | "StaEquation" | "Profile" | "CoordGeom" => false
      "Line" | "Curve" | "Spiral" => false
      "Alignments" => has_no_loose_part(child)
      else => true
    }
  }
}

pub fn refuse_unknown_parts(alignment: Element) {
  claim if succeeds {
    every part in alignment.children { is_known_part(part) }
  }

  // Start and AlignPIs only repeat what the CoordGeom says. A StaEquation is among those refused.
  allow_only(alignment, beside_centerline + ["CoordGeom", "Profile", "Start", "AlignPIs"])
  for child in alignment.children {
    if child.name == "Profile" { allow_only(child, ["ProfAlign", "ProfSurf"]) }
  }

  values.refuse_hidden_geometry(alignment)
}

// This spells the names out again, so that a slip in the reader's lists can't change it too.
pub spec fn is_known_part(part: Element) -> Bool {
  match part.name {
    "CoordGeom" | "Start" | "AlignPIs" | "Feature" => true
    "Superelevation" | "Cant" | "CrossSects" => true
    "Profile" => every child in part.children { child.name is "ProfAlign" | "ProfSurf" | "Feature" }
    else => false
  }
}

// Returns the names of the parts that shape the road, but that the table doesn't allow for.
pub fn unapplied(alignment: Element, has_pavement: Bool) -> List<Text> {
  beside_centerline
    .filter(name => not (has_pavement and name == "Superelevation"))
    .filter(name => alignment.children.any(child => child.name == name))
    .map(name => copy name)
}

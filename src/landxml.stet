// Finds one alignment in a LandXML document, and reads it. Other alignments, surfaces and the like
// only have to be well-formed XML.
import ./alignment { Alignment, NonDesign }
import ./bank { Crown }
import ./landxml/coord_geom
import ./landxml/names { Names, name_of }
import ./landxml/parts
import ./landxml/points { NamedPoints }
import ./landxml/prof_align
import ./landxml/superelevation
import ./landxml/units { read_unit }
import ./landxml/values { only_child }
import ./xml { Element }

// A name is only needed where the file has more than one to choose from, or for a profile that
// isn't a design. The pavement is only read if there's a crown.
pub data Choice { alignment: Text? = none, profile: Text? = none, crown: Crown? = none }

// The user's choice doesn't pick out exactly one of the file's alignments or profiles.
pub data BadChoice { message: Text }

pub fn read(bytes: [u8], choice: Choice) -> Alignment {
  // The result is read from the alignment that the user chose, or else from the file's only one.
  claim if succeeds {
    xml.parse(bytes, unwanted: ["Surfaces"]) returns root
      and any element in grandchildren(root, "Alignments", "Alignment") {
        is_chosen(element, grandchildren(root, "Alignments", "Alignment"), choice.alignment)
          and read_alignment(root, element, choice.profile) returns plain
          and with_pavement(plain, element, choice.crown) returns alignment
          and identical(result, alignment)
      }
  }

  // No part of a road stands outside the alignments, where it would be skipped.
  claim if succeeds {
    xml.parse(bytes, unwanted: ["Surfaces"]) returns root and parts.has_no_loose_part(root)
  }

  // A terrain model can have millions of elements.
  root = xml.parse(bytes, unwanted: ["Surfaces"])
  if root.name != "LandXML" {
    fail root.error("is the root element, so this isn't LandXML")
  }

  parts.refuse_loose_parts(root)
  alignments = grandchildren(root, "Alignments", "Alignment")
  element = choose(alignments, choice.alignment, Names("alignment", alignments))
    else fail root.error("has no <Alignment>")
  with_pavement(read_alignment(root, element, choice.profile), element, choice.crown)
}

fn read_alignment(root: Element, element: Element, profile_name: Text?) -> Alignment {
  // No geometry stands where it wouldn't be read.
  claim if succeeds {
    every part in element.children { parts.is_known_part(part) }
  }

  // The centerline is read from its CoordGeom, and there's no second one.
  claim if succeeds {
    element.children.count(part => part.name == "CoordGeom") == 1
      and every part in element.children {
        if part.name == "CoordGeom" {
          coord_geom.read_centerline(
            part,
            result.stated_start,
            NamedPoints(root),
          ) returns centerline and identical(result.centerline, centerline)
        }
      }
  }

  // The profile is read from the chosen ProfAlign, and is only missing if there's no design.
  claim if succeeds {
    candidates = candidate_profiles(element, profile_name)
    if result.profile is some(profile) {
      any source in candidates {
        is_chosen(source, candidates, profile_name)
          and prof_align.read_profile(source) returns read_profile
          and identical(profile, read_profile)
      }
    } else {
      candidates.is_empty() and profile_name is none
    }
  }

  // No elevation comes from a profile that isn't a design, unless the user named it.
  claim if succeeds and result.profile is some(profile) {
    any source in candidate_profiles(element, profile_name) {
      prof_align.read_profile(source) returns read_profile
        and identical(profile, read_profile)
        and (is_design_of(element, source)
          or profile_name is some(name) and name_of(source) == name)
    }
  }

  // A profile that isn't a design is listed for a warning, unless the user named another.
  claim if succeeds {
    lists_non_designs(result.non_designs, element.children, profile_name)
  }

  // The start and the length that the pieces are checked against are the file's.
  claim if succeeds {
    result.stated_start == values.number(element, "staStart")
      and result.stated_length == values.optional_number(element, "length")
  }

  // So is the unit.
  claim if succeeds { result.unit == read_unit(root) }

  // A part that shapes the road, but isn't applied, is named for a warning.
  claim if succeeds {
    every part in element.children {
      if part.name is "Superelevation" | "Cant" | "CrossSects" { result.unapplied.has(part.name) }
    }
  }

  parts.refuse_unknown_parts(element)
  names = Names("profile", grandchildren(element, "Profile", "ProfAlign"))
  profile = choose(candidate_profiles(element, profile_name), profile_name, names)
  geometry = only_child(element, "CoordGeom")
  stated_start = values.number(element, "staStart")
  Alignment {
    unit: read_unit(root),
    stated_start,
    stated_length: values.optional_number(element, "length"),
    centerline: coord_geom.read_centerline(geometry, stated_start, NamedPoints(root)),
    profile: if profile is some(chosen) { prof_align.read_profile(chosen) } else { none },
    pavement: none,
    non_designs: non_designs(element, profile_name, names),
    unapplied: parts.unapplied(element),
  }
}

fn with_pavement(take alignment: Alignment, element: Element, crown: Crown?) -> Alignment {
  // A crown changes nothing else that was read.
  claim if succeeds {
    identical(result, Alignment {
      ..old alignment,
      pavement: result.pavement,
      unapplied: result.unapplied,
    })
  }

  claim if crown is none { succeeds and identical(result, old alignment) }

  // The pavement has this alignment's Superelevations, and the other parts keep their warnings.
  claim if succeeds and crown is some(percent) {
    superelevation.read_pavement(element, result.centerline, percent) returns read_pavement
      and result.pavement is some(pavement)
      and identical(pavement, read_pavement)
      and result.unapplied == (old alignment).unapplied.filter(name => name != "Superelevation")
  }

  if crown is some(percent) {
    alignment.pavement = superelevation.read_pavement(element, alignment.centerline, percent)
    alignment.unapplied.retain(name => name != "Superelevation")
  }

  alignment
}

spec fn is_design_of(alignment: Element, profile: Element) -> Bool {
  any group in alignment.children {
    group.name == "Profile" and any child in group.children {
      child.name == "ProfAlign" and identical(child, profile) and is_design(child, group)
    }
  }
}

// `group` is the Profile around the ProfAlign.
spec fn is_design(profile: Element, group: Element) -> Bool {
  has_state(profile, "proposed")
    or (has_state(profile, "") and (has_state(group, "proposed") or has_state(group, "")))
}

spec fn lists_non_designs(listed: [NonDesign], groups: [Element], wanted: Text?) -> Bool {
  every group in groups {
    if group.name == "Profile" {
      every child in group.children { is_listed(listed, child, group, wanted) }
    }
  }
}

spec fn is_listed(listed: [NonDesign], child: Element, group: Element, wanted: Text?) -> Bool {
  child.name != "ProfAlign"
    or is_design(child, group)
    or (wanted is some(name) and name != name_of(child))
    or any entry in listed {
      entry.name == name_of(child) and entry.is_used == (wanted is not none)
    }
}

spec fn has_state(element: Element, state: Str) -> Bool {
  if element.attributes.get("state") is some(stated) { stated.trim() == state } else { state == "" }
}

spec fn is_chosen(element: Element, candidates: [Element], wanted: Text?) -> Bool {
  if wanted is some(name) {
    name_of(element) == name and candidates.count(other => name_of(other) == name) == 1
  } else {
    candidates.size == 1
  }
}

fn grandchildren(parent: Element, group_name: Str, name: Str) -> List<Element> {
  claim identical(result, parent.children.flat_map(group => if group.name == group_name {
    group.children.filter(child => child.name == name)
  } else {
    []
  }))

  var found = List<Element>()
  for group in parent.children {
    if group.name == group_name {
      found.append(group.children.filter(child => child.name == name))
    }
  }

  found
}

// A name can pick a ProfAlign of any state. Without one, only the designs are considered.
fn candidate_profiles(alignment: Element, wanted: Text?) -> List<Element> {
  claim identical(result, alignment.children.flat_map(group => if group.name == "Profile" {
    group.children.filter(child => {
      child.name == "ProfAlign" and (wanted is not none or is_design(child, group))
    })
  } else {
    []
  }))

  claim if wanted is none {
    every profile in result { is_design_of(alignment, profile) }
  }

  var found = List<Element>()
  for group in alignment.children {
    invariant if wanted is none {
      every profile in found { is_design_of(alignment, profile) }
    }

    if group.name == "Profile" {
      found.append(group.children.filter(child => {
        child.name == "ProfAlign" and (wanted is not none or non_design_state(child, group) is none)
      }))
    }
  }

  found
}

fn non_designs(alignment: Element, wanted: Text?, names: Names) -> List<NonDesign> {
  claim lists_non_designs(result, alignment.children, wanted)

  var found = List<NonDesign>()
  for i, group in alignment.children {
    if group.name != "Profile" { continue }
    for j, child in group.children {
      invariant lists_non_designs(found, alignment.children[..i], wanted)
      invariant every earlier in group.children[..j] { is_listed(found, earlier, group, wanted) }

      if child.name != "ProfAlign" or (wanted is some(name) and name != name_of(child)) { continue }
      state = non_design_state(child, group) else continue
      found.push(NonDesign {
        name: name_of(child),
        state,
        is_used: wanted is not none,
        rename_advice: names.rename_advice(name_of(child)),
      })
    }
  }

  found
}

// Returns a ProfAlign's state, which may be that of the Profile around it, or none for a design.
fn non_design_state(profile: Element, group: Element) -> Text? {
  claim (result is none) == is_design(profile, group)

  state = try (state_of(profile) else state_of(group))
  if state == "proposed" { none } else { state }
}

fn state_of(element: Element) -> Text? {
  state = (try element.attributes.get("state")).trim()
  if state.is_empty() { none } else { state }
}

// Returns none only if there's nothing to choose from, and no name was asked for.
fn choose(candidates: [Element], wanted: Text?, names: Names) -> Element? {
  claim if succeeds {
    if result is some(chosen) {
      is_chosen(chosen, candidates, wanted) and any other in candidates { identical(other, chosen) }
    } else {
      candidates.is_empty() and wanted is none
    }
  }

  name = wanted else {
    if candidates.size <= 1 { return candidates.first() }
    fail BadChoice { message: names.ask_to_choose(candidates) }
  }

  match candidates.filter(candidate => name_of(candidate) == name) {
    [only] => only
    [_, second, ..] => {
      advice = names.rename_advice(name) else panic("`names` has each of the candidates")
      fail second.error("has the same name as an earlier {names.kind}, so {advice}")
    }
    [] => fail BadChoice {
      message: "no {names.kind} is named \"{name}\": {names.offer(candidates)}",
    }
  }
}

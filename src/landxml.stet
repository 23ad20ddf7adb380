// Finds one alignment in a LandXML document, and reads it. Other alignments, surfaces and the like
// only have to be well-formed XML.
import ./alignment { Alignment }
import ./bank { Crown }
import ./landxml/candidates { Candidate, Candidates, has_no_choice, is_chosen, name_of }
import ./landxml/coord_geom
import ./landxml/parts
import ./landxml/points { NamedPoints }
import ./landxml/prof_align
import ./landxml/profiles { is_design_of, list_profiles, lists_non_designs, non_designs }
import ./landxml/superelevation
import ./landxml/units { read_unit }
import ./landxml/values { only_child }
import ./xml { Element }

// A name is only needed where the file has more than one to choose from, or for a profile that
// isn't a design. The pavement is only read if there's a crown.
pub data Choice { alignment: Text? = none, profile: Text? = none, crown: Crown? = none }

pub fn read(bytes: [u8], choice: Choice) -> Alignment {
  // The result is read from the alignment that the user chose, or else from the file's only one.
  claim if succeeds {
    xml.parse(bytes, unwanted: ["Surfaces"]) returns root and any source in list_alignments(root) {
      is_chosen(source.element, list_alignments(root), choice.alignment)
        and read_alignment(root, source.element, choice.profile) returns plain
        and with_pavement(plain, source.element, choice.crown) returns alignment
        and identical(result, alignment)
    }
  }

  // No part of a road stands outside the alignments, where it would be skipped.
  claim if succeeds {
    xml.parse(bytes, unwanted: ["Surfaces"]) returns root and parts.has_no_loose_part(root)
  }

  // A terrain model can have millions of elements.
  root = xml.parse(bytes, unwanted: ["Surfaces"])
  if root.name != "LandXML" {
    fail root.error("is the root element, so this isn't LandXML")
  }

  parts.refuse_loose_parts(root)
  alignments = Candidates("alignment", list_alignments(root))
  element = alignments.choose(choice.alignment) else fail root.error("has no <Alignment>")
  with_pavement(read_alignment(root, element, choice.profile), element, choice.crown)
}

fn list_alignments(root: Element) -> List<Candidate> {
  claim identical(result, root.children.flat_map(group => if group.name == "Alignments" {
    group.children
      .filter(child => child.name == "Alignment")
      .map(child => Candidate { element: child })
  } else {
    []
  }))

  var found = List<Candidate>()
  for group in root.children {
    if group.name != "Alignments" { continue }
    for child in group.children {
      if child.name == "Alignment" { found.push(Candidate { element: child }) }
    }
  }

  found
}

fn read_alignment(root: Element, element: Element, profile_name: Text?) -> Alignment {
  // No geometry stands where it wouldn't be read.
  claim if succeeds {
    every part in element.children { parts.is_known_part(part) }
  }

  // The centerline is read from its CoordGeom, and there's no second one.
  claim if succeeds {
    element.children.count(part => part.name == "CoordGeom") == 1
      and every part in element.children {
        if part.name == "CoordGeom" {
          coord_geom.read_centerline(
            part,
            result.stated_start,
            NamedPoints(root),
          ) returns centerline and identical(result.centerline, centerline)
        }
      }
  }

  // The profile is read from the chosen ProfAlign, and is only missing if there's no design.
  claim if succeeds {
    if result.profile is some(profile) {
      any source in list_profiles(element) {
        is_chosen(source.element, list_profiles(element), profile_name)
          and prof_align.read_profile(source.element) returns read_profile
          and identical(profile, read_profile)
      }
    } else {
      has_no_choice(list_profiles(element), profile_name)
    }
  }

  // No elevation comes from a profile that isn't a design, unless the user named it.
  claim if succeeds and result.profile is some(profile) {
    any source in list_profiles(element) {
      prof_align.read_profile(source.element) returns read_profile
        and identical(profile, read_profile)
        and (is_design_of(element, source.element)
          or profile_name is some(name) and name_of(source.element) == name)
    }
  }

  // A profile that isn't a design is listed for a warning, unless the user named another.
  claim if succeeds {
    lists_non_designs(result.non_designs, element.children, profile_name)
  }

  // The start and the length that the pieces are checked against are the file's.
  claim if succeeds {
    result.stated_start == values.number(element, "staStart")
      and result.stated_length == values.optional_number(element, "length")
  }

  // So is the unit.
  claim if succeeds { result.unit == read_unit(root) }

  // A part that shapes the road, but isn't applied, is named for a warning.
  claim if succeeds {
    every part in element.children {
      if part.name is "Superelevation" | "Cant" | "CrossSects" { result.unapplied.has(part.name) }
    }
  }

  parts.refuse_unknown_parts(element)
  all_profiles = Candidates("profile", list_profiles(element))
  profile = all_profiles.choose(profile_name)
  geometry = only_child(element, "CoordGeom")
  stated_start = values.number(element, "staStart")
  Alignment {
    unit: read_unit(root),
    stated_start,
    stated_length: values.optional_number(element, "length"),
    centerline: coord_geom.read_centerline(geometry, stated_start, NamedPoints(root)),
    profile: if profile is some(chosen) { prof_align.read_profile(chosen) } else { none },
    pavement: none,
    non_designs: non_designs(all_profiles, profile_name),
    unapplied: parts.unapplied(element),
  }
}

fn with_pavement(take alignment: Alignment, element: Element, crown: Crown?) -> Alignment {
  // A crown changes nothing else that was read.
  claim if succeeds {
    identical(result, Alignment {
      ..old alignment,
      pavement: result.pavement,
      unapplied: result.unapplied,
    })
  }

  claim if crown is none { succeeds and identical(result, old alignment) }

  // The pavement has this alignment's Superelevations, and the other parts keep their warnings.
  claim if succeeds and crown is some(percent) {
    superelevation.read_pavement(element, result.centerline, percent) returns read_pavement
      and result.pavement is some(pavement)
      and identical(pavement, read_pavement)
      and result.unapplied == (old alignment).unapplied.filter(name => name != "Superelevation")
  }

  if crown is some(percent) {
    alignment.pavement = superelevation.read_pavement(element, alignment.centerline, percent)
    alignment.unapplied.retain(name => name != "Superelevation")
  }

  alignment
}

// Finds one alignment in a LandXML document, and reads it. Other alignments, surfaces and the like
// only have to be well-formed XML.
import ./alignment { Alignment }
import ./bank { Crown }
import ./landxml/candidates { Candidate, Candidates, has_no_choice, is_chosen, name_of }
import ./landxml/coord_geom
import ./landxml/parts
import ./landxml/points { NamedPoints }
import ./landxml/prof_align
import ./landxml/profiles { is_design_of, list_profiles, lists_non_designs, non_designs }
import ./landxml/superelevation
import ./landxml/units { read_unit }
import ./landxml/values { only_child }
import ./xml { Element }

// A name is only needed where the file has more than one to choose from, or for a profile that
// isn't a design. The pavement is only read if there's a crown.
pub data Choice { alignment: Text? = none, profile: Text? = none, crown: Crown? = none }

pub fn read(bytes: [u8], choice: Choice) -> Alignment {
  // The result is read from the alignment that the user chose, or else from the file's only one.
  claim if succeeds {
    xml.parse(bytes, unwanted: ["Surfaces"]) returns root and any source in list_alignments(root) {
      is_chosen(source.element, list_alignments(root), choice.alignment)
        and read_alignment(root, source.element, choice) returns alignment
        and identical(result, alignment)
    }
  }

  // No part of a road stands outside the alignments, where it would be skipped.
  claim if succeeds {
    xml.parse(bytes, unwanted: ["Surfaces"]) returns root and parts.has_no_loose_part(root)
  }

  // A terrain model can have millions of elements.
  root = xml.parse(bytes, unwanted: ["Surfaces"])
  if root.name != "LandXML" {
    fail root.error("is the root element, so this isn't LandXML")
  }

  parts.refuse_loose_parts(root)
  alignments = Candidates("alignment", list_alignments(root))
  element = alignments.choose(choice.alignment) else fail root.error("has no <Alignment>")
  read_alignment(root, element, choice)
}

fn list_alignments(root: Element) -> List<Candidate> {
  claim identical(result, root.children.flat_map(group => if group.name == "Alignments" {
    group.children
      .filter(child => child.name == "Alignment")
      .map(child => Candidate { element: child })
  } else {
    []
  }))

  var found = List<Candidate>()
  for group in root.children {
    if group.name != "Alignments" { continue }
    for child in group.children {
      if child.name == "Alignment" { found.push(Candidate { element: child }) }
    }
  }

  found
}

fn read_alignment(root: Element, element: Element, choice: Choice) -> Alignment {
  // No geometry stands where it wouldn't be read.
  claim if succeeds {
    every part in element.children { parts.is_known_part(part) }
  }

  // The centerline is read from its CoordGeom, and there's no second one.
  claim if succeeds {
    element.children.count(part => part.name == "CoordGeom") == 1
      and every part in element.children {
        if part.name == "CoordGeom" {
          coord_geom.read_centerline(
            part,
            result.stated_start,
            NamedPoints(root),
          ) returns centerline and identical(result.centerline, centerline)
        }
      }
  }

  // The profile is read from the chosen ProfAlign, and is only missing if there's no design.
  claim if succeeds {
    if result.profile is some(profile) {
      any source in list_profiles(element) {
        is_chosen(source.element, list_profiles(element), choice.profile)
          and prof_align.read_profile(source.element) returns read_profile
          and identical(profile, read_profile)
      }
    } else {
      has_no_choice(list_profiles(element), choice.profile)
    }
  }

  // No elevation comes from a profile that isn't a design, unless the user named it.
  claim if succeeds and result.profile is some(profile) {
    any source in list_profiles(element) {
      prof_align.read_profile(source.element) returns read_profile
        and identical(profile, read_profile)
        and (is_design_of(element, source.element)
          or choice.profile is some(name) and name_of(source.element) == name)
    }
  }

  // A profile that isn't a design is listed for a warning, unless the user named another.
  claim if succeeds {
    lists_non_designs(result.non_designs, element.children, choice.profile)
  }

  // The start and the length that the pieces are checked against are the file's.
  claim if succeeds {
    result.stated_start == values.number(element, "staStart")
      and result.stated_length == values.optional_number(element, "length")
  }

  // So is the unit.
  claim if succeeds { result.unit == read_unit(root) }

  // There's a pavement just if there's a crown, and it has this alignment's Superelevations.
  claim if succeeds {
    if choice.crown is some(crown) {
      superelevation.read_pavement(element, result.centerline, crown) returns read_pavement
        and result.pavement is some(pavement)
        and identical(pavement, read_pavement)
    } else {
      result.pavement is none
    }
  }

  // A part that shapes the road, but isn't applied, is named for a warning.
  claim if succeeds {
    every part in element.children {
      if part.name is "Cant" | "CrossSects"
          or (part.name == "Superelevation" and choice.crown is none) {
        result.unapplied.has(part.name)
      }
    }
  }

  // Only the first fault is reported, so reordering these steps would change some messages.
  parts.refuse_unknown_parts(element)
  all_profiles = Candidates("profile", list_profiles(element))
  chosen_profile = all_profiles.choose(choice.profile)
  geometry = only_child(element, "CoordGeom")
  stated_start = values.number(element, "staStart")
  unit = read_unit(root)
  stated_length = values.optional_number(element, "length")
  centerline = coord_geom.read_centerline(geometry, stated_start, NamedPoints(root))
  profile = chosen_profile.map(source => prof_align.read_profile(source))
  pavement = choice.crown.map(crown => superelevation.read_pavement(element, centerline, crown))
  Alignment {
    unit,
    stated_start,
    stated_length,
    centerline,
    profile,
    pavement,
    non_designs: non_designs(all_profiles, choice.profile),
    unapplied: parts.unapplied(element, has_pavement: choice.crown is not none),
  }
}

// A crown adds the pavement, which takes the place of the warning for a Superelevation. It changes
// nothing else that's read, and can't make a faulty alignment readable.
pub proof fn crown_changes_nothing_else(root: Element, element: Element, choice: Choice) {
  claim if read_alignment(root, element, choice) returns crowned {
    read_alignment(root, element, Choice { ..choice, crown: none }) returns plain
      and identical(crowned, Alignment {
        ..plain,
        pavement: crowned.pavement,
        unapplied: crowned.unapplied,
      })
      and if choice.crown is not none {
        crowned.unapplied == plain.unapplied.filter(name => name != "Superelevation")
      }
  }
}

// Lists an alignment's profiles, and judges by their states which of them are designs.
import /src/alignment { NonDesign }
import /src/xml { Element }
import ./candidates { Candidate, Candidates, name_of }

pub fn list_profiles(alignment: Element) -> List<Candidate> {
  claim identical(result, alignment.children.flat_map(group => if group.name == "Profile" {
    group.children
      .filter(child => child.name == "ProfAlign")
      .map(child => Candidate { element: child, non_design_state: non_design_state(child, group) })
  } else {
    []
  }))

  claim every group in alignment.children {
    every child in group.children { has_if_non_design(result, child, group) }
  }

  claim every profile in result {
    if profile.non_design_state is none { is_design_of(alignment, profile.element) }
  }

  var found = List<Candidate>()
  for group in alignment.children {
    if group.name != "Profile" { continue }
    for child in group.children {
      if child.name == "ProfAlign" {
        found.push(Candidate { element: child, non_design_state: non_design_state(child, group) })
      }
    }
  }

  found
}

spec fn has_if_non_design(list: [Candidate], child: Element, group: Element) -> Bool {
  if group.name == "Profile" and child.name == "ProfAlign" and not is_design(child, group) {
    any profile in list {
      identical(profile.element, child) and profile.non_design_state is not none
    }
  }
}

// If the user named a profile, no other is listed.
pub fn non_designs(profiles: Candidates, wanted: Text?) -> List<NonDesign> {
  claim every profile in profiles.list {
    profile.non_design_state is none or is_listed_if_relevant(result, profile.element, wanted)
  }

  var found = List<NonDesign>()
  for profile in profiles.list {
    name = name_of(profile.element)
    state = profile.non_design_state else continue
    if wanted is some(wanted_name) and wanted_name != name { continue }
    found.push(NonDesign {
      name,
      state,
      is_used: wanted is not none,
      rename_advice: profiles.rename_advice(name),
    })
  }

  found
}

// Returns a ProfAlign's state, which may be that of the Profile around it, or none for a design.
fn non_design_state(profile: Element, group: Element) -> Text? {
  claim (result is none) == is_design(profile, group)

  state = try (state_of(profile) else state_of(group))
  if state == "proposed" { none } else { state }
}

fn state_of(element: Element) -> Text? {
  state = (try element.attributes.get("state")).trim()
  if state.is_empty() { none } else { state }
}

pub spec fn is_design_of(alignment: Element, profile: Element) -> Bool {
  any group in alignment.children {
    group.name == "Profile" and any child in group.children {
      child.name == "ProfAlign" and identical(child, profile) and is_design(child, group)
    }
  }
}

// `group` is the Profile around the ProfAlign.
spec fn is_design(profile: Element, group: Element) -> Bool {
  has_state(profile, "proposed")
    or (has_state(profile, "") and (has_state(group, "proposed") or has_state(group, "")))
}

spec fn has_state(element: Element, state: Str) -> Bool {
  if element.attributes.get("state") is some(stated) { stated.trim() == state } else { state == "" }
}

pub spec fn lists_non_designs(listed: [NonDesign], groups: [Element], wanted: Text?) -> Bool {
  every group in groups {
    if group.name == "Profile" {
      every child in group.children {
        if child.name == "ProfAlign" and not is_design(child, group) {
          is_listed_if_relevant(listed, child, wanted)
        }
      }
    }
  }
}

// A profile needn't be listed if the user named another.
spec fn is_listed_if_relevant(listed: [NonDesign], profile: Element, wanted: Text?) -> Bool {
  (wanted is some(name) and name != name_of(profile)) or any entry in listed {
    entry.name == name_of(profile) and entry.is_used == (wanted is not none)
  }
}

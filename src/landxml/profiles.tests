import /src/landxml { Choice, level, read, refusal, road }
import /src/samples { document }

table State | attribute: Str       | is_stated: Bool | is_design: Bool {
  missing   | ""                   | false           | true
  empty     | "state=''"           | false           | true
  blank     | "state=' '"          | false           | true
  proposed  | "state='proposed'"   | true            | true
  padded    | "state=' proposed '" | true            | true
  existing  | "state='existing'"   | true            | false
  abandoned | "state='abandoned'"  | true            | false
  unknown   | "state='Proposed'"   | true            | false
}

test "whatever the states, only a design or a named profile gives elevations" (
  groups: List<(State, List<State>)>,
) {
  // Each profile is level, and is named for its elevation.
  var profiles = "", count = 0, designs = List<Int>()
  for (outer, members) in groups.first_items(3) {
    profiles.add("<Profile {outer.attribute}>")
    for own in members.first_items(3) {
      profiles.add(level("{count}", count).replace("name=", "{own.attribute} name="))
      if (if own.is_stated { own } else { outer }).is_design { designs.push(count) }
      count += 1
    }

    profiles.add("</Profile>")
  }

  text = document(road("A", profiles))
  if designs.size <= 1 {
    alignment = read(text, Choice {})
    expect alignment.profile?.elevation_at(70.0) == designs.first().map(at => F64(at))
    expect alignment.non_designs.map(other => (other.name, other.is_used))
      == List
        .filled_by(count, at => at)
        .filter(at => not designs.has(at))
        .map(at => ("{at}", false))
  } else {
    names = designs.map(at => "\"{at}\"").join(", ")
    expect refusal(text) == "choose the profile with --profile: the file has {names}"
  }

  for at in 0..count {
    alignment = read(text, Choice { profile: "{at}" })
    expect alignment.profile?.elevation_at(70.0) == F64(at)
    expect alignment.non_designs.map(other => (other.name, other.is_used))
      == if designs.has(at) { [] } else { [("{at}", true)] }
  }
}

test "the state of an alignment or a piece isn't read" {
  text = document(road("A", "<Profile>{level("design", 1)}</Profile>"))
  tag = each("<Alignment name='A'", "<CoordGeom", "<Line")
  marked = text.replace(tag, "{tag} state='existing'")
  expect marked != text
  expect read(marked, Choice {}) == read(text, Choice {})
}

test "a profile that's passed over isn't read, even if it has the design's name" {
  old_road = "<ProfAlign name='A' state='existing'><CircCurve/></ProfAlign>"
  text = document(road("A", "<Profile>{old_road}{level("A", 1)}</Profile>"))
  expect read(text, Choice {}).profile?.elevation_at(70.0) == 1.0
  expect refusal(text, Choice { profile: "A" })
    == `<ProfAlign> has the same name as an earlier profile, so rename one of the profiles named "A", on line 1 and line 1`
}

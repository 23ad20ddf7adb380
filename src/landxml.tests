// The helpers here are shared with the tests in landxml/.
import ./samples { document }
import ./stations

pub const geometry = "<CoordGeom><Line><Start>0 0</Start><End>100 0</End></Line></CoordGeom>"

pub fn road(name: Str, more: Str = "") -> Text {
  "<Alignment name='{name}' staStart='50' length='100'>{geometry}{more}</Alignment>"
}

pub fn level(name: Str, elevation: Int) -> Text {
  "<ProfAlign name='{name}'><PVI>50 {elevation}</PVI><PVI>150 {elevation}</PVI></ProfAlign>"
}

pub fn refusal(text: Str, choice: Choice = Choice {}) -> Text {
  _ = read(text, choice) catch e {
    return match e {
      xml.Error(error) => error.message
      BadChoice(bad) => bad.message
    }
  }

  "accepted"
}

test "one of several alignments has to be chosen, and the others aren't read" {
  text = document(road("A") + road("B", "<StaEquation/>"))
  expect refusal(text) == `choose the alignment with --alignment: the file has "A", "B"`
  expect refusal(text, Choice { alignment: "A" }) == "accepted"
  expect refusal(text, Choice { alignment: "B" }).starts_with("<StaEquation> isn't supported")
  expect refusal(text, Choice { alignment: "C" })
    == `no alignment is named "C": the file has "A", "B"`
  expect refusal(document(road("A") + road("A")), Choice { alignment: "A" })
    == `<Alignment> has the same name as an earlier alignment, so rename one of the alignments named "A", on line 1 and line 1`
}

test "the chosen alignment has its own pieces and profile, whichever group it's in" {
  group = each(0..3)
  roads = List.filled_by(3, i => {
    road("{i}", "<Profile>{level("design", i)}</Profile>").replace("100 0", "100 {i}")
  })

  alignment =
    read(document(roads.join("</Alignments><Alignments>")), Choice { alignment: "{group}" })
  expect alignment.centerline.segments.map(segment => segment.stated_end.east) == [F64(group)]
  expect alignment.profile?.elevation_at(70.0) == F64(group)
}

test "one of several design profiles has to be chosen, and a ground profile isn't one" {
  text =
    document(road("A", "<Profile>{level("low", 1)}</Profile><Profile>{level("high", 2)}</Profile>"))
  expect refusal(text) == `choose the profile with --profile: the file has "low", "high"`
  expect read(text, Choice { profile: "high" }).profile?.elevation_at(70.0) == 2.0

  ground = document(road("A", "<Profile><ProfSurf name='ground'/></Profile>"))
  expect read(ground, Choice {}).profile is none
  expect refusal(ground, Choice { profile: "ground" })
    == `no profile is named "ground": the file has none`
}

table State | attribute: Str       | is_stated: Bool | is_design: Bool {
  missing   | ""                   | false           | true
  empty     | "state=''"           | false           | true
  blank     | "state=' '"          | false           | true
  proposed  | "state='proposed'"   | true            | true
  padded    | "state=' proposed '" | true            | true
  existing  | "state='existing'"   | true            | false
  abandoned | "state='abandoned'"  | true            | false
  unknown   | "state='Proposed'"   | true            | false
}

test "whatever the states, only a design or a named profile gives elevations" (
  groups: List<(State, List<State>)>,
) {
  // Each profile is level, and is named for its elevation.
  var profiles = "", count = 0, designs = List<Int>()
  for (outer, members) in groups.first_items(3) {
    profiles.add("<Profile {outer.attribute}>")
    for own in members.first_items(3) {
      profiles.add(level("{count}", count).replace("name=", "{own.attribute} name="))
      if (if own.is_stated { own } else { outer }).is_design { designs.push(count) }
      count += 1
    }

    profiles.add("</Profile>")
  }

  text = document(road("A", profiles))
  if designs.size <= 1 {
    alignment = read(text, Choice {})
    expect alignment.profile?.elevation_at(70.0) == designs.first().map(at => F64(at))
    expect alignment.non_designs.map(other => (other.name, other.is_used))
      == List
        .filled_by(count, at => at)
        .filter(at => not designs.has(at))
        .map(at => ("{at}", false))
  } else {
    names = designs.map(at => "\"{at}\"").join(", ")
    expect refusal(text) == "choose the profile with --profile: the file has {names}"
  }

  for at in 0..count {
    alignment = read(text, Choice { profile: "{at}" })
    expect alignment.profile?.elevation_at(70.0) == F64(at)
    expect alignment.non_designs.map(other => (other.name, other.is_used))
      == if designs.has(at) { [] } else { [("{at}", true)] }
  }
}

test "the state of an alignment or a piece isn't read" {
  text = document(road("A", "<Profile>{level("design", 1)}</Profile>"))
  tag = each("<Alignment name='A'", "<CoordGeom", "<Line")
  marked = text.replace(tag, "{tag} state='existing'")
  expect marked != text
  expect read(marked, Choice {}) == read(text, Choice {})
}

test "a profile that's passed over isn't read, even if it has the design's name" {
  old_road = "<ProfAlign name='A' state='existing'><CircCurve/></ProfAlign>"
  text = document(road("A", "<Profile>{old_road}{level("A", 1)}</Profile>"))
  expect read(text, Choice {}).profile?.elevation_at(70.0) == 1.0
  expect refusal(text, Choice { profile: "A" })
    == `<ProfAlign> has the same name as an earlier profile, so rename one of the profiles named "A", on line 1 and line 1`
}

test "a file with no alignment is refused" {
  expect refusal("<svg/>") == "<svg> is the root element, so this isn't LandXML"
  expect refusal(document("")) == "<LandXML> has no <Alignment>"
}

test "whichever character a file loses, it's refused or keeps every piece and vertex" {
  note = each("<!-- note -->", "<?note here?>", "<Feature><![CDATA[note]]></Feature>")
  lines = List.filled_by(3, i => "<Line><Start>{i} 0</Start><End>{i + 1} 0</End></Line>")
  points = List.filled_by(4, i => "<PVI>{i} 7</PVI>")
  profile = "<Profile><ProfAlign>{points.join(note)}</ProfAlign></Profile>"
  pieces = "<CoordGeom>{lines.join(note)}</CoordGeom>"
  whole = document("<Alignment staStart='0'>{pieces}{note}{profile}{note}</Alignment>")
  expect refusal(whole) == "accepted"

  for lost in 0..whole.size {
    alignment = read(whole[..lost] + whole[lost + 1..], Choice {}) catch xml.Error(_) { continue }
    expect (alignment.centerline.segments.size, alignment.profile?.vertices.size else 0) == (3, 4)
  }
}

test "the least length, radius and step are accepted anywhere" (place: i32, fraction: u16) {
  // These are exact decimals, so only the reader's floats can bring them closer.
  here = stations.Length.units(Int(place) * 4000 + Int(fraction))
  next = here + 0.0001
  line = "<Line><Start>{here} 0</Start><End>{next} 0</End></Line>"
  arc = "<Start>{here} 0</Start><Center>{next} 0</Center><End>{next + 0.0001} 0</End>"
  profile = "<Profile><ProfAlign><PVI>{here} 1</PVI><PVI>{next} 1</PVI></ProfAlign></Profile>"
  parts = each(
    "<CoordGeom>{line}</CoordGeom>",
    "<CoordGeom><Curve rot='cw'>{arc}</Curve></CoordGeom>",
    "{geometry}{profile}",
  )
  expect refusal(document("<Alignment staStart='0'>{parts}</Alignment>")) == "accepted"
}

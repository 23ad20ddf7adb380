import ./mismatch { Kind, default_tolerances, outlines }
import ./samples { document, road_of_lines }
import ./stations

const geometry = "<CoordGeom><Line><Start>0 0</Start><End>100 0</End></Line></CoordGeom>"

fn road(name: Str, more: Str = "") -> Text {
  "<Alignment name='{name}' staStart='50' length='100'>{geometry}{more}</Alignment>"
}

fn level(name: Str, elevation: Int) -> Text {
  "<ProfAlign name='{name}'><PVI>50 {elevation}</PVI><PVI>150 {elevation}</PVI></ProfAlign>"
}

fn refusal(text: Str, choice: Choice = Choice {}) -> Text {
  _ = read(text, choice) catch e {
    return match e {
      xml.Error(error) => error.message
      BadChoice(bad) => bad.message
    }
  }

  "accepted"
}

fn problems(text: Str) -> List<(Kind, F64, F64)> {
  outlines(read(text, Choice {}).mismatches(default_tolerances))
}

test "one of several alignments has to be chosen, and the others aren't read" {
  text = document(road("A") + road("B", "<StaEquation/>"))
  expect refusal(text) == `choose the alignment with --alignment: the file has "A", "B"`
  expect refusal(text, Choice { alignment: "A" }) == "accepted"
  expect refusal(text, Choice { alignment: "B" }).starts_with("<StaEquation> isn't supported")
  expect refusal(text, Choice { alignment: "C" })
    == `no alignment is named "C": the file has "A", "B"`
  expect refusal(document(road("A") + road("A")), Choice { alignment: "A" })
    == `<Alignment> has the same name as an earlier alignment, so rename one of the alignments named "A", on line 1 and line 1`
}

test "the chosen alignment has its own pieces and profile, whichever group it's in" {
  group = each(0..3)
  roads = List.filled_by(3, i => {
    road("{i}", "<Profile>{level("design", i)}</Profile>").replace("100 0", "100 {i}")
  })

  alignment =
    read(document(roads.join("</Alignments><Alignments>")), Choice { alignment: "{group}" })
  expect alignment.centerline.segments.map(segment => segment.stated_end.east) == [F64(group)]
  expect alignment.profile?.elevation_at(70.0) == F64(group)
}

test "one of several design profiles has to be chosen, and a ground profile isn't one" {
  text =
    document(road("A", "<Profile>{level("low", 1)}</Profile><Profile>{level("high", 2)}</Profile>"))
  expect refusal(text) == `choose the profile with --profile: the file has "low", "high"`
  expect read(text, Choice { profile: "high" }).profile?.elevation_at(70.0) == 2.0

  ground = document(road("A", "<Profile><ProfSurf name='ground'/></Profile>"))
  expect read(ground, Choice {}).profile is none
  expect refusal(ground, Choice { profile: "ground" })
    == `no profile is named "ground": the file has none`
}

table State | attribute: Str       | is_stated: Bool | is_design: Bool {
  missing   | ""                   | false           | true
  empty     | "state=''"           | false           | true
  blank     | "state=' '"          | false           | true
  proposed  | "state='proposed'"   | true            | true
  padded    | "state=' proposed '" | true            | true
  existing  | "state='existing'"   | true            | false
  abandoned | "state='abandoned'"  | true            | false
  unknown   | "state='Proposed'"   | true            | false
}

test "whatever the states, only a design or a named profile gives elevations" (
  groups: List<(State, List<State>)>,
) {
  // Each profile is level, and is named for its elevation.
  var profiles = "", count = 0, designs = List<Int>()
  for (outer, members) in groups.first_items(3) {
    profiles.add("<Profile {outer.attribute}>")
    for own in members.first_items(3) {
      profiles.add(level("{count}", count).replace("name=", "{own.attribute} name="))
      if (if own.is_stated { own } else { outer }).is_design { designs.push(count) }
      count += 1
    }

    profiles.add("</Profile>")
  }

  text = document(road("A", profiles))
  if designs.size <= 1 {
    alignment = read(text, Choice {})
    expect alignment.profile?.elevation_at(70.0) == designs.first().map(at => F64(at))
    expect alignment.non_designs.map(other => (other.name, other.is_used))
      == List
        .filled_by(count, at => at)
        .filter(at => not designs.has(at))
        .map(at => ("{at}", false))
  } else {
    names = designs.map(at => "\"{at}\"").join(", ")
    expect refusal(text) == "choose the profile with --profile: the file has {names}"
  }

  for at in 0..count {
    alignment = read(text, Choice { profile: "{at}" })
    expect alignment.profile?.elevation_at(70.0) == F64(at)
    expect alignment.non_designs.map(other => (other.name, other.is_used))
      == if designs.has(at) { [] } else { [("{at}", true)] }
  }
}

test "the state of an alignment or a piece isn't read" {
  text = document(road("A", "<Profile>{level("design", 1)}</Profile>"))
  tag = each("<Alignment name='A'", "<CoordGeom", "<Line")
  marked = text.replace(tag, "{tag} state='existing'")
  expect marked != text
  expect read(marked, Choice {}) == read(text, Choice {})
}

test "a profile that's passed over isn't read, even if it has the design's name" {
  old_road = "<ProfAlign name='A' state='existing'><CircCurve/></ProfAlign>"
  text = document(road("A", "<Profile>{old_road}{level("A", 1)}</Profile>"))
  expect read(text, Choice {}).profile?.elevation_at(70.0) == 1.0
  expect refusal(text, Choice { profile: "A" })
    == `<ProfAlign> has the same name as an earlier profile, so rename one of the profiles named "A", on line 1 and line 1`
}

test "a part of an alignment is either read, reported or refused" {
  expect read(
    document(road("A", "<Superelevation/><Feature/><Superelevation/>")),
    Choice {},
  ).unapplied == ["Superelevation"]
  expect refusal(document(road("A", each("<Line/>", "<Profile><Line/></Profile>"))))
    .starts_with("<Line> isn't supported")
  expect refusal(document(road("A", geometry))) == "<Alignment> has more than one <CoordGeom>"
}

test "geometry is refused anywhere but in a CoordGeom or a ProfAlign" {
  name = each(
    "Line",
    "Curve",
    "Spiral",
    "IrregularLine",
    "Chain",
    "StaEquation",
    "PVI",
    "ParaCurve",
    "UnsymParaCurve",
    "CircCurve",
    "Surfaces",
  )
  stray = each("<{name}/>", "<Profile>{level("A", 1)}<{name}/></Profile>")
  expect refusal(document(road("A", stray)))
    == "<{name}> isn't supported, and the stakes could be wrong without it"
}

test "a ProfAlign or a CoordGeom in the wrong place is refused" {
  expect refusal(document(road("A", level("A", 1)))).starts_with("<ProfAlign> isn't supported")
  expect refusal(document(road("A", "<Profile>{geometry}</Profile>")))
    .starts_with("<CoordGeom> isn't supported")
}

test "a part of a road is refused in the root or any Alignments, but not in anything else" {
  name = each("Superelevation", "StaEquation", "Profile", "CoordGeom", "Line", "Curve", "Spiral")
  (around, is_loose) = each(
    ("*", true),
    ("<Alignments>*</Alignments>", true),
    ("<Parcels><Parcel>*</Parcel></Parcels>", false),
    ("<Alignment name='B'>*</Alignment>", false),
    ("<Feature>*</Feature>", false),
  )
  tag = each("<Units>", "<Alignment ", "</Alignments>", "</LandXML>")
  text = document(road("A")).replace(tag, around.replace("*", "<{name}/>") + tag)
  expect refusal(text, Choice { alignment: "A" })
    == if is_loose {
      "<{name}> is outside any <Alignment>, and the stakes could be wrong without it"
    } else {
      "accepted"
    }
}

test "what only repeats the geometry changes nothing" {
  more = each("<Start>7 7</Start>", "<AlignPIs><AlignPI/></AlignPIs>", "<Feature/>")
  expect read(document(road("A", more)), Choice {}) == read(document(road("A")), Choice {})
}

test "a file with no alignment is refused" {
  expect refusal("<svg/>") == "<svg> is the root element, so this isn't LandXML"
  expect refusal(document("")) == "<LandXML> has no <Alignment>"
}

test "lengths are in meters or feet" {
  expect read(document(road("A"), "<Imperial linearUnit='USSurveyFoot'/>"), Choice {}).unit
    == :survey_foot
  expect read("<LandXML><Alignments>{road("A")}</Alignments></LandXML>", Choice {}).unit
    == :unstated
  feet = each("foot", "USSurveyFoot")
  expect refusal(document(road("A"), "<Imperial linearUnit='{feet}' elevationUnit='feet'/>"))
    == "accepted"
  expect refusal(document(road("A"), "<Metric linearUnit='kilometer'/>"))
    == "<Metric> needs its linearUnit to be meter, foot or USSurveyFoot"
  expect refusal(document(road("A"), "<Imperial linearUnit='foot' elevationUnit='meter'/>"))
    == "<Imperial> has different units for lengths and elevations, which isn't supported"
}

test "a piece that's missing from either end is a mismatch" {
  text = document(road("A"))
  expect problems(text) == []
  expect problems(text.replace("length='100'", "length='130'")) == [(:wrong_length, 150.0, 30.0)]
  expect problems(text.replace("<Line>", "<Line staStart='70'>")) == [(:station_jump, 50.0, 20.0)]
}

test "the first piece may start within the gap tolerance of the alignment, on either side" {
  text = document(road("A"))
  expect problems(text.replace("<Line>", "<Line staStart='{each("49.995", "50.005")}'>")) == []
  expect problems(text.replace("<Line>", "<Line staStart='{each("49.9949", "50.0051")}'>"))
    == [(:station_jump, 50.0, 0.0051)]
}

test "the stated length may be out by the gap tolerance for each piece, up to ten" {
  (count, allowed, too_much) = each(
    (1, 0.005, 0.0051),
    (2, 0.01, 0.0101),
    (10, 0.05, 0.0501),
    (20, 0.05, 0.0501),
    (100, 0.05, 0.0501),
  )
  side = each(1.0, -1.0)
  step = 100 / count
  expect problems(road_of_lines(count, 100.0 + side * allowed, step, first_station: 50)) == []
  expect problems(road_of_lines(count, 100.0 + side * too_much, step, first_station: 50))
    == [(:wrong_length, 150.0, too_much)]
}

test "with jumps in the stations, the pieces' own lengths may be out by ten tolerances" {
  count = each(10, 20)
  side = each(1.0, -1.0)
  step = 100 / count
  miss = each(0.05, 0.0501)

  // The last piece's station jumps toward the stated length, so the stations alone would pass.
  last = "<Start>{100 - step} 0"
  jump = side * 0.005
  text = road_of_lines(count, 100.0 + side * miss, step, first_station: 50)
    .replace("<Line>{last}", "<Line staStart='{F64(150 - step) + jump}'>{last}")
  expect problems(text).map(((kind, _, size)) => (kind, size))
    == if miss == 0.05 { [] } else { [(:wrong_length, 0.0501)] }
}

test "whichever character a file loses, it's refused or keeps every piece and vertex" {
  note = each("<!-- note -->", "<?note here?>", "<Feature><![CDATA[note]]></Feature>")
  lines = List.filled_by(3, i => "<Line><Start>{i} 0</Start><End>{i + 1} 0</End></Line>")
  points = List.filled_by(4, i => "<PVI>{i} 7</PVI>")
  profile = "<Profile><ProfAlign>{points.join(note)}</ProfAlign></Profile>"
  pieces = "<CoordGeom>{lines.join(note)}</CoordGeom>"
  whole = document("<Alignment staStart='0'>{pieces}{note}{profile}{note}</Alignment>")
  expect refusal(whole) == "accepted"

  for lost in 0..whole.size {
    alignment = read(whole[..lost] + whole[lost + 1..], Choice {}) catch xml.Error(_) { continue }
    expect (alignment.centerline.segments.size, alignment.profile?.vertices.size else 0) == (3, 4)
  }
}

test "geometry isn't skipped for being inside a Feature, or for having lost its <" {
  crest = "<Feature><ParaCurve length='20'>100 9</ParaCurve></Feature>"
  profile = level("A", 1).replace("<PVI>150", "{crest}<PVI>150")
  expect refusal(document(road("A", "<Profile>{profile}</Profile>")))
    == "<ParaCurve> isn't supported, and the stakes could be wrong without it"
  expect refusal(document(road("A", "StaEquation staInternal='100' staAhead='900'/>")))
    == "<Alignment> holds stray text, which could be damaged geometry"
}

// It has each element that's read or only holds notes, and none is written in the short form.
const annotated_road = """
  <Alignment staStart='0'><Start>0 0</Start><CoordGeom>
  <Line><Start>0 0<Feature></Feature></Start><End>0 100</End></Line>
  <Curve rot='ccw'><Start>0 100</Start><Center>50 100</Center><End>50 150</End><PI>0 150</PI></Curve>
  <Spiral spiType='clothoid' rot='cw' length='100' radiusStart='INF' radiusEnd='500'>
  <Start>50 150</Start><PI>116.701 150</PI><End>149.900046 153.330953</End></Spiral>
  <Feature><Property label='a' value='b'></Property><DocFileRef></DocFileRef><Feature></Feature></Feature>
  </CoordGeom><Profile><ProfAlign><PVI>0 1</PVI><ParaCurve length='8'>50 2</ParaCurve>
  <UnsymParaCurve lengthIn='2' lengthOut='6'>100 1</UnsymParaCurve><PVI>300 1</PVI>
  </ProfAlign></Profile></Alignment>
  """

test "unsupported geometry is refused wherever it stands, and however deep in Features" {
  expect refusal(document(annotated_road)) == "accepted"
  name = each("Chain", "StaEquation", "CircCurve", "vendor:Arc")
  depth = each(0..3)
  stray = "{"<Feature>".repeat(depth)}<{name}/>{"</Feature>".repeat(depth)}"
  for at in 1..annotated_road.size {
    if annotated_road[at] != '<' { continue }
    expect refusal(document(annotated_road[..at] + stray + annotated_road[at..]))
      == "<{name}> isn't supported, and the stakes could be wrong without it"
  }
}

test "geometry that has turned into text is refused wherever geometry can stand" {
  parent = each("Alignment", "CoordGeom", "Line", "Curve", "Spiral", "Profile", "ProfAlign")
  stray = each("Chain/>", "&lt;Chain/&gt;", "<![CDATA[<Chain/>]]>", "200 7")
  expect refusal(document(annotated_road.replace("</{parent}>", "{stray}</{parent}>")))
    == "<{parent}> holds stray text, which could be damaged geometry"
}

test "a part that doesn't place the centerline can hold anything" {
  inside = "words<Feature><Spiral>words</Spiral></Feature>"
  name = each("AlignPIs", "Superelevation", "Cant", "CrossSects")
  more = "<{name}>{inside}</{name}><Profile><ProfSurf>{inside}</ProfSurf></Profile>"
  expect refusal(document(road("A", more))) == "accepted"
}

test "a file that's said to be in both feet and meters is refused" {
  expect refusal(document(road("A"), "<Imperial linearUnit='foot'/><Metric linearUnit='meter'/>"))
    == "<Units> has both <Metric> and <Imperial>"
}

test "the least length, radius and step are accepted anywhere" (place: i32, fraction: u16) {
  // These are exact decimals, so only the reader's floats can bring them closer.
  here = stations.Length.units(Int(place) * 4000 + Int(fraction))
  next = here + 0.0001
  line = "<Line><Start>{here} 0</Start><End>{next} 0</End></Line>"
  arc = "<Start>{here} 0</Start><Center>{next} 0</Center><End>{next + 0.0001} 0</End>"
  profile = "<Profile><ProfAlign><PVI>{here} 1</PVI><PVI>{next} 1</PVI></ProfAlign></Profile>"
  parts = each(
    "<CoordGeom>{line}</CoordGeom>",
    "<CoordGeom><Curve rot='cw'>{arc}</Curve></CoordGeom>",
    "{geometry}{profile}",
  )
  expect refusal(document("<Alignment staStart='0'>{parts}</Alignment>")) == "accepted"
}

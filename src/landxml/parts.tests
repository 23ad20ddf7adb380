import /src/landxml { Choice, geometry, level, read, refusal, road }
import /src/samples { document }

// It has each element that's read or only holds notes, and none is written in the short form.
const annotated_road = """
  <Alignment staStart='0'><Start>0 0</Start><CoordGeom>
  <Line><Start>0 0<Feature></Feature></Start><End>0 100</End></Line>
  <Curve rot='ccw'><Start>0 100</Start><Center>50 100</Center><End>50 150</End><PI>0 150</PI></Curve>
  <Spiral spiType='clothoid' rot='cw' length='100' radiusStart='INF' radiusEnd='500'>
  <Start>50 150</Start><PI>116.701 150</PI><End>149.900046 153.330953</End></Spiral>
  <Feature><Property label='a' value='b'></Property><DocFileRef></DocFileRef><Feature></Feature></Feature>
  </CoordGeom><Profile><ProfAlign><PVI>0 1</PVI><ParaCurve length='8'>50 2</ParaCurve>
  <UnsymParaCurve lengthIn='2' lengthOut='6'>100 1</UnsymParaCurve><PVI>300 1</PVI>
  </ProfAlign></Profile></Alignment>
  """

test "a part of an alignment is either read, reported or refused" {
  expect read(
    document(road("A", "<Superelevation/><Feature/><Superelevation/>")),
    Choice {},
  ).unapplied == ["Superelevation"]
  expect refusal(document(road("A", each("<Line/>", "<Profile><Line/></Profile>"))))
    .starts_with("<Line> isn't supported")
  expect refusal(document(road("A", geometry))) == "<Alignment> has more than one <CoordGeom>"
}

test "geometry is refused anywhere but in a CoordGeom or a ProfAlign" {
  name = each(
    "Line",
    "Curve",
    "Spiral",
    "IrregularLine",
    "Chain",
    "StaEquation",
    "PVI",
    "ParaCurve",
    "UnsymParaCurve",
    "CircCurve",
    "Surfaces",
  )
  stray = each("<{name}/>", "<Profile>{level("A", 1)}<{name}/></Profile>")
  expect refusal(document(road("A", stray)))
    == "<{name}> isn't supported, and the stakes could be wrong without it"
}

test "a ProfAlign or a CoordGeom in the wrong place is refused" {
  expect refusal(document(road("A", level("A", 1)))).starts_with("<ProfAlign> isn't supported")
  expect refusal(document(road("A", "<Profile>{geometry}</Profile>")))
    .starts_with("<CoordGeom> isn't supported")
}

test "a part of a road is refused in the root or any Alignments, but not in anything else" {
  name = each("Superelevation", "StaEquation", "Profile", "CoordGeom", "Line", "Curve", "Spiral")
  (around, is_loose) = each(
    ("*", true),
    ("<Alignments>*</Alignments>", true),
    ("<Parcels><Parcel>*</Parcel></Parcels>", false),
    ("<Alignment name='B'>*</Alignment>", false),
    ("<Feature>*</Feature>", false),
  )
  tag = each("<Units>", "<Alignment ", "</Alignments>", "</LandXML>")
  text = document(road("A")).replace(tag, around.replace("*", "<{name}/>") + tag)
  expect refusal(text, Choice { alignment: "A" })
    == if is_loose {
      "<{name}> is outside any <Alignment>, and the stakes could be wrong without it"
    } else {
      "accepted"
    }
}

test "what only repeats the geometry changes nothing" {
  more = each("<Start>7 7</Start>", "<AlignPIs><AlignPI/></AlignPIs>", "<Feature/>")
  expect read(document(road("A", more)), Choice {}) == read(document(road("A")), Choice {})
}

test "geometry isn't skipped for being inside a Feature, or for having lost its <" {
  crest = "<Feature><ParaCurve length='20'>100 9</ParaCurve></Feature>"
  profile = level("A", 1).replace("<PVI>150", "{crest}<PVI>150")
  expect refusal(document(road("A", "<Profile>{profile}</Profile>")))
    == "<ParaCurve> isn't supported, and the stakes could be wrong without it"
  expect refusal(document(road("A", "StaEquation staInternal='100' staAhead='900'/>")))
    == "<Alignment> holds stray text, which could be damaged geometry"
}

test "unsupported geometry is refused wherever it stands, and however deep in Features" {
  expect refusal(document(annotated_road)) == "accepted"
  name = each("Chain", "StaEquation", "CircCurve", "vendor:Arc")
  depth = each(0..3)
  stray = "{"<Feature>".repeat(depth)}<{name}/>{"</Feature>".repeat(depth)}"
  for at in 1..annotated_road.size {
    if annotated_road[at] != '<' { continue }
    expect refusal(document(annotated_road[..at] + stray + annotated_road[at..]))
      == "<{name}> isn't supported, and the stakes could be wrong without it"
  }
}

test "geometry that has turned into text is refused wherever geometry can stand" {
  parent = each("Alignment", "CoordGeom", "Line", "Curve", "Spiral", "Profile", "ProfAlign")
  stray = each("Chain/>", "&lt;Chain/&gt;", "<![CDATA[<Chain/>]]>", "200 7")
  expect refusal(document(annotated_road.replace("</{parent}>", "{stray}</{parent}>")))
    == "<{parent}> holds stray text, which could be damaged geometry"
}

test "a part that doesn't place the centerline can hold anything" {
  inside = "words<Feature><Spiral>words</Spiral></Feature>"
  name = each("AlignPIs", "Superelevation", "Cant", "CrossSects")
  more = "<{name}>{inside}</{name}><Profile><ProfSurf>{inside}</ProfSurf></Profile>"
  expect refusal(document(road("A", more))) == "accepted"
}

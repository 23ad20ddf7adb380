fn read(points: Str) -> Profile { read_profile(xml.parse("<ProfAlign>{points}</ProfAlign>")) }

fn refusal(points: Str) -> Text {
  _ = read(points) catch e { return e.message }
  "accepted"
}

fn between_ends(points: Str) -> Text { "<PVI>0 10</PVI>{points}<PVI>500 12</PVI>" }

test "each kind of vertex is read" {
  profile = read(between_ends("""
    <ParaCurve length="80.">100. 13</ParaCurve><Feature/>
    <UnsymParaCurve lengthIn="20" lengthOut="60">300 -1.5</UnsymParaCurve>
    """))

  expect profile.vertices == [
    Vertex { station: 0.0, elevation: 10.0 },
    Vertex { station: 100.0, elevation: 13.0, length_in: 40.0, length_out: 40.0 },
    Vertex { station: 300.0, elevation: -1.5, length_in: 20.0, length_out: 60.0 },
    Vertex { station: 500.0, elevation: 12.0 },
  ]
}

test "a circular vertical curve is refused" {
  expect refusal(between_ends("<CircCurve length='80' radius='2000'>100 13</CircCurve>"))
    == "<CircCurve> isn't supported, and the stakes could be wrong without it"
}

test "geometry inside a vertex is refused" {
  name = each("PVI", "ParaCurve", "UnsymParaCurve")
  lengths = "length='8' lengthIn='2' lengthOut='6'"
  expect refusal(between_ends("<{name} {lengths}>100 13<CircCurve/></{name}>"))
    == "<CircCurve> isn't supported, and the stakes could be wrong without it"
}

test "a profile that's incomplete or out of order is refused" {
  expect refusal("<PVI>0 10</PVI>") == "<ProfAlign> needs at least two points"
  expect refusal(between_ends("<PVI>100 13 200 14</PVI>"))
    == "<PVI> needs a station and an elevation"
  expect refusal(between_ends("<PVI>100</PVI>")) == "<PVI> needs a station and an elevation"
  expect refusal(between_ends("<PVI>{each(-5, 0, 500, 600)} 1</PVI>"))
    == "<PVI> needs a station that's after the previous one"
  expect refusal(between_ends("<ParaCurve>100 13</ParaCurve>")) == "<ParaCurve> has no length"
  expect refusal(between_ends("<ParaCurve length='-2'>100 13</ParaCurve>"))
    == "<ParaCurve> has a negative length"
  expect refusal("<ParaCurve length='2'>0 10</ParaCurve><PVI>100 13</PVI>")
    == "<ProfAlign> can't begin or end with a curve, which needs a slope on each side"
  expect refusal("<PVI>0 10</PVI><ParaCurve length='2'>100 13</ParaCurve>")
    == "<ProfAlign> can't begin or end with a curve, which needs a slope on each side"
}

test "two points can be just 0.0001 apart, and no closer" {
  expect refusal("<PVI>1000 10</PVI><PVI>1000.0001 10</PVI>") == "accepted"
  expect refusal("<PVI>1000 10</PVI><PVI>1000.000099 10</PVI>")
    == "<PVI> needs a station that's after the previous one"
}

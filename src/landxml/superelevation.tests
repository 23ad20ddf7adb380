import /src/landxml
import /src/samples { bare_left_right_arcs, spiraled_right_curve, superelevation_of }

// Reads an element for that road, with a crown of 2.5%.
fn read(text: Str, road: Str = spiraled_right_curve()) -> Bank? {
  read_bank(xml.parse(text), landxml.read(road, landxml.Choice {}).centerline, 2.5)
}

// It's always the Superelevation's own name and line that come first.
fn refusal(text: Str, road: Str = spiraled_right_curve()) -> Text {
  _ = read("\n{text}", road) catch xml.Error(error) {
    return "{error.line} {error.message}".trim_prefix("2 <Superelevation> ")
  }

  "accepted"
}

const usual = superelevation_of("75 100 160 240 300 325", "6")

fn with_more(text: Str, more: Str) -> Text {
  text.replace("</Superelevation>", "{more}</Superelevation>")
}

fn fully_banked(stations: Str) -> Text { superelevation_of("-900 -800 {stations} 800 900", "6") }

test "the stations are rounded to four places, and the rate only loses its sign" {
  text =
    superelevation_of("75.00004 99.99996 160 240.12346 3e2 325", each(" 6.123456 ", "-6.123456"))
  expect read(text) == Bank {
    entry: Transition { normal: 75, level: 100, full: 160 },
    exit: Transition { full: 240.1235, level: 300, normal: 325 },
    rate: 6.123456,
    inside: :right,
    line: 1,
  }
}

test "its staStart, staEnd and notes change nothing, and nor does saying that it's not adverse" {
  more =
    each("", "<AdverseSE> non-adverse </AdverseSE>", "<Feature><Property label='a'/></Feature>")
  tag = "<Superelevation staStart='900' staEnd='unknown'>"
  expect read(with_more(usual, more).replace("<Superelevation>", tag)) == read(usual)
  expect read("{tag}{more}</Superelevation>") is none
}

test "a value that's missing, repeated or not a number is named" {
  line = usual.lines()[each(1..=7)]
  name = line[1..].cut('>').0
  expect refusal(usual.replace(line, "")) == "has no <{name}>"
  expect refusal("<Superelevation>{line}</Superelevation>").starts_with("has no <BeginRuno")
  expect refusal(with_more(usual, line)) == "has more than one <{name}>"
  for wrong in ["", "1+00", "6%", "6 7", "NaN", "INF", "1e10"] {
    expect refusal(usual.replace(line, "<{name}>{wrong}</{name}>"))
      == "needs its <{name}> to be a number within a billion of 0"
  }
}

test "the stations have to rise once they're rounded, but the two FS may be equal" {
  expect refusal(superelevation_of("75 100 200.00004 200 300 325", "6")) == "accepted"
  stations = each(
    "100 100.00004 160 240 300 325",
    "75 160 160 240 300 325",
    "75 100 200.0001 200 300 325",
    "75 100 160 240 240 325",
    "75 100 160 240 300 300",
    "325 300 240 160 100 75",
  )
  expect refusal(superelevation_of(stations, "6")).starts_with("needs its stations to rise")
}

test "the rate has to be from the crown to 20" {
  sign = each("", "-")
  out_of_range = "needs its <FullSuperelev> to be above 0%, and at most 20%"
  (rate, verdict) = each(
    ("0", out_of_range),
    ("0.06", "has a <FullSuperelev> of 0.06%, which is below the crown of 2.5%"),
    ("2.49999", "has a <FullSuperelev> of 2.49999%, which is below the crown of 2.5%"),
    ("2.5", "accepted"),
    ("20", "accepted"),
    ("20.00001", out_of_range),
  )
  expect refusal(usual.replace(">6<", ">{sign}{rate}<")) == verdict
}

test "what isn't understood is refused, even if there are no values" {
  text = each(usual, "<Superelevation></Superelevation>")
  kind = each("adverse", "", "Non-Adverse")
  expect refusal(with_more(text, "<AdverseSE>non-adverse</AdverseSE><AdverseSE>{kind}</AdverseSE>"))
    == "has the <AdverseSE> \"{kind}\", and only \"non-adverse\" is supported"
  expect refusal(with_more(text, "6")) == "holds stray text, which could be damaged geometry"
  expect refusal(with_more(text, "<Pivot/>")).contains("<Pivot> isn't supported")
}

test "an unknown element is refused wherever it stands, and however deep in Features" {
  depth = each(0..3)
  stray = "{"<Feature>".repeat(depth)}<Pivot/>{"</Feature>".repeat(depth)}"
  tag = each("<BeginRunoutSta>", "</BeginRunoutSta>")
  expect refusal(usual.replace(tag, stray + tag))
    == "can't be applied: on line 3, <Pivot> isn't supported, and the stakes could be wrong without it"
}

test "the inside is the side that the middle piece turns toward" {
  for stations in ["-10 10", "20 170", "99.9999 100"] {
    expect read(fully_banked(stations), bare_left_right_arcs())?.inside == :left
  }

  for stations in ["100 100", "30 180", "190 210"] {
    expect read(fully_banked(stations), bare_left_right_arcs())?.inside == :right
  }

  // A spiral has a side even at its straight end.
  for stations in ["100 100", "240 299"] {
    expect read(fully_banked(stations))?.inside == :right
    expect read(fully_banked(stations), spiraled_right_curve().replace("cw", "ccw"))?.inside
      == :left
  }
}

test "the middle of the full bank can't be on a line or off the road" {
  expect refusal(fully_banked("40 60"))
    == "has the middle of its full bank, from station 40.0000 to 60.0000, on a line, which has no inside"
  for stations in ["99.9999 100", "200 400"] {
    expect refusal(fully_banked(stations)).contains("on a line")
  }

  straight_spiral = spiraled_right_curve().replace(`radiusEnd="300"`, `radiusEnd="INF"`)
  expect refusal(fully_banked("120 140"), straight_spiral).contains("on a line")
  for stations in ["-0.0001 0", "200 200.0001", "-500 50", "500 600"] {
    expect refusal(fully_banked(stations), bare_left_right_arcs()).ends_with("off the road")
  }
}

import /src/mismatch { Tolerances }

const line = "<Line><Start>0 0</Start><End>0 100 7.5</End></Line>"

// A quarter circle to the left, from the end of `line`.
const curve =
  `<Curve rot="ccw"><Start>0 100</Start><Center>50 100</Center><End>50 150</End></Curve>`

// It heads north and turns right. The End is from the clothoid's series.
const spiral = """
  <Spiral spiType="clothoid" rot="cw" length="100" radiusStart="INF" radiusEnd="500">
  <Start>0 0</Start><PI>66.701 0</PI><End>99.900046 3.330953</End></Spiral>
  """

const named_points = """
  <LandXML>
  <CgPoints><CgPoint name="a">0 0</CgPoint><CgPoint name="twice">1 1</CgPoint></CgPoints>
  <CgPoints><CgPoints><CgPoint name="b">0 100 5</CgPoint></CgPoints></CgPoints>
  <CgPoints><CgPoint name="twice">2 2</CgPoint><CgPoint name="unused">?</CgPoint></CgPoints>
  </LandXML>
  """

fn read(pieces: Str) -> Centerline {
  read_centerline(
    xml.parse("<CoordGeom>{pieces}</CoordGeom>"),
    1000.0,
    NamedPoints(xml.parse(named_points)),
  )
}

fn fits(pieces: Str) -> Bool {
  read(pieces).mismatches(Tolerances { gap: 1e-6, angle: 1e-6, grade: 0.0 }).is_empty()
}

fn refusal(pieces: Str) -> Text {
  _ = read(pieces) catch e { return e.message }
  "accepted"
}

test "lines and arcs need only their coordinates" {
  centerline = read("{line}<Feature><Property/></Feature>{curve}")
  expect centerline.segments.map(segment => segment.start_station) == [1000.0, 1100.0]
  expect centerline.end_station().is_near(1100.0 + 25.0 * pi, 1e-9)
  expect fits(line + curve)
}

test "an arc can turn by more than half a circle" {
  expect read(curve.replace("ccw", "cw")).end_station().is_near(1000.0 + 75.0 * pi, 1e-9)
  expect not fits(line + curve.replace("ccw", "cw"))
}

test "a stated station is used" {
  expect read(line.replace("<Line", "<Line staStart='1000.002'")).start_station() == 1000.002
}

test "pieces keep the file's order, even if they repeat or would join in another" {
  segments = read("{curve}<Feature/>{spiral}{line}{line}<Feature/>").segments
  expect segments.map(segment => segment.stated_end.east) == [150.0, 3.330953, 100.0, 100.0]
}

test "a length, radius or side that contradicts the coordinates is a mismatch" {
  expect fits(spiral)
  expect fits(curve.replace("rot", "crvType='arc' radius='50' length='78.5398163' rot"))
  expect not fits(line.replace("<Line", "<Line length='100.1'"))
  expect not fits(curve.replace("rot", each("radius='51' rot", "length='78' rot")))
  expect not fits(spiral.replace("cw", "ccw"))
}

test "geometry that isn't supported is refused" {
  name = each("IrregularLine", "Chain", "vendor:Line")
  expect refusal("{line}<{name}/>{curve}")
    == "<{name}> isn't supported, and the stakes could be wrong without it"
  expect refusal(line.replace("<End>", "<{name}/><End>")).starts_with("<{name}> isn't supported")
  expect refusal(spiral.replace("clothoid", "bloss"))
    == `<Spiral> has the spiType "bloss", and only "clothoid" is supported`
  expect refusal(curve.replace("rot", "crvType='chord' rot"))
    == `<Curve> has the crvType "chord", and only "arc" is supported`
  expect refusal(spiral.replace("500", "15"))
    == "<Spiral> turns by 180 degrees or more, which isn't supported"
}

test "geometry inside a piece, or inside one of its points, is refused" {
  piece = each(line, curve, spiral, "<Line><Start pntRef='a'></Start><End>0 100</End></Line>")
  name = each("Line", "Curve", "Spiral", "Chain", "PntList2D")
  before = each("<End>", "</Start>", "</End>")
  expect refusal(piece.replace(before, "<{name}/>{before}"))
    == "<{name}> isn't supported, and the stakes could be wrong without it"
  expect read(piece.replace(before, "<Feature/>{before}")) == read(piece)
}

test "each kind of piece has only its own points" {
  expect read(curve.replace("<End>", "<PI>0 150</PI><End>")) == read(curve)
  expect refusal(line.replace("<End>", "<PI/><End>")).starts_with("<PI> isn't supported")
  expect refusal(each(line, spiral).replace("<End>", "<Center/><End>"))
    .starts_with("<Center> isn't supported")
}

test "a piece that's incomplete or out of range is refused" {
  expect refusal("") == "<CoordGeom> has no lines, curves or spirals"
  expect refusal(spiral.replace("spiType", "type")) == "<Spiral> has no spiType"
  expect refusal(curve.replace("Center", "PI")) == "<Curve> has no <Center>"
  expect refusal(line.replace("End", "Start")) == "<Line> has more than one <Start>"
  expect refusal(curve.replace("ccw", "left")) == "<Curve> needs its rot to be cw or ccw"
  expect refusal(line.replace("0 100 7.5", "0")) == "<End> needs a northing and an easting"
  expect refusal(line.replace("100", each("NaN", "1e10", "1,5")))
    == "<End> can only hold numbers within a billion of 0"
  expect refusal(line.replace("100", "0"))
    == "<Line> has no direction, since its End is at its Start"
  expect refusal(spiral.replace(`"100"`, `"-1"`)) == "<Spiral> needs a length of at least 0.0001"
  expect refusal(spiral.replace("INF", "0"))
    == "<Spiral> needs its radiusStart to be INF, or at least 0.0001"
  expect refusal(curve.replace("rot", "radius='-50' rot"))
    == "<Curve> needs a radius of at least 0.0001"
  expect refusal(line.replace("<Line", "<Line staStart='1e9'"))
    == "<Line> ends beyond station one billion"
  expect refusal(line + curve.replace("rot", "staStart='0' rot"))
    == "<Curve> has a staStart that isn't after the previous piece's"
}

test "a point can refer to a CgPoint" {
  expect read("<Line><Start pntRef='a'/><End pntRef='b'/></Line>") == read(line)
  expect read(line.replace("<End>", "<End pntRef='a'>")) == read(line)
  name = each("missing", "twice")
  expect refusal("<Line><Start pntRef='a'/><End pntRef='{name}'/></Line>")
    == "<End> refers to \"{name}\", which has to name exactly one <CgPoint>"
}

test "a spiral is refused from a turn of 180 degrees on" {
  // It turns by 50 over its last radius, in radians.
  expect refusal(spiral.replace("500", "15.916")) == "accepted"
  expect refusal(spiral.replace("500", "15.915"))
    == "<Spiral> turns by 180 degrees or more, which isn't supported"
}

test "an arc's or a spiral's direction is never guessed" {
  expect refusal(curve.replace("50 100", "0 100").replace("rot", "radius='50' rot"))
    == "<Curve> has no direction, since its Center is at its Start"
  expect refusal(spiral.replace("66.701", "0"))
    == "<Spiral> has no direction, since its PI is at its Start"
}

test "two pieces can't start at the same station" {
  expect refusal(line + curve.replace("rot", "staStart='1000' rot"))
    == "<Curve> has a staStart that isn't after the previous piece's"
}

test "a point with a second pair of coordinates is refused" {
  expect refusal(line.replace("7.5", "0 200")) == "<End> needs a northing and an easting"
}

test "spaces around an attribute's value are ignored" {
  expect read(curve.replace(`"ccw"`, `" ccw " staStart=" 1000 "`)) == read(curve)
}

test "an arc whose End was rounded to just behind its Start isn't taken for a circle" {
  sliver = curve.replace("50 150", "0 99.999999")
  expect refusal(line + sliver)
    == "<Curve> needs a stated length, since it could be a whole circle or have no length"
  expect fits(line + sliver.replace("rot", "length='314.1592644' rot"))
  expect fits(line + curve.replace("50 150", "0.0304586 98.2550252"))  // It turns by 358 degrees.
}

test "a piece whose ends are a rounding error apart is refused, or is about that short" (
  heading: u8,
  radius: u16,
  north_error: i8,
  east_error: i8,
) {
  start = Pose { point: Point { north: 0.0, east: 0.0 }, azimuth: F64(heading) }
  center = start.beside(F64(radius) + 1.0)
  ends = "<Start>0 0</Start><End>{north_error}e-5 {east_error}e-5</End>"
  arc = "{ends}<Center>{center.north} {center.east}</Center></Curve>"
  piece = each("<Line>{ends}</Line>", "<Curve rot='cw'>{arc}", "<Curve rot='ccw'>{arc}")
  centerline = read(piece) catch _ { return }
  expect centerline.segments[0].piece.length <= 0.002
}

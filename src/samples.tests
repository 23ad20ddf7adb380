// Documents that several modules' tests share, and the parts that they're built from.

pub const mill_road: Str = embed "../examples/mill-road.xml"
pub const banked_road: Str = embed "../examples/banked-road.xml"

const meters = "<Metric linearUnit='meter'/>"

pub const feet = "<Imperial linearUnit='foot'/>"
pub const survey_feet = "<Imperial linearUnit='USSurveyFoot'/>"

// This adds no line ends, so `alignments` begins on line 1.
pub fn document(alignments: Str, units: Str = meters) -> Text {
  "<LandXML version='1.2'><Units>{units}</Units><Alignments>{alignments}</Alignments></LandXML>"
}

// A document with one Alignment, which is on line 2. The pieces begin on line 3, and `more` begins
// two lines after the last of them.
pub fn road_file(attributes: Str, pieces: Str, more: Str = "", units: Str = meters) -> Text {
  geometry = "<CoordGeom>\n{pieces}\n</CoordGeom>"
  document("\n<Alignment {attributes}>{geometry}\n{more}</Alignment>", units)
}

pub fn profile_of(points: Str) -> Text { "<Profile><ProfAlign>{points}</ProfAlign></Profile>" }

// `stations` is all six, with spaces between them. Each value is on a line of its own.
pub fn superelevation_of(stations: Str, rate: Str) -> Text {
  at = stations.words().list()
  """
    <Superelevation>
    <BeginRunoutSta>{at[0]}</BeginRunoutSta>
    <BeginRunoffSta>{at[1]}</BeginRunoffSta>
    <FullSuperSta>{at[2]}</FullSuperSta>
    <FullSuperelev>{rate}</FullSuperelev>
    <RunoffSta>{at[3]}</RunoffSta>
    <StartofRunoutSta>{at[4]}</StartofRunoutSta>
    <EndofRunoutSta>{at[5]}</EndofRunoutSta>
    </Superelevation>
    """
}

// A road that heads east from station 1005 for 100 meters, with `more` inside its Alignment. It
// states no length.
pub fn straight_road(more: Str = "", units: Str = meters) -> Text {
  road_file("staStart='1005'", "<Line><Start>500 200</Start><End>500 300</End></Line>", more, units)
}

// A road that heads north from `first_north`, in `count` lines that are each `step` long. `more`
// begins on line 2.
pub fn road_of_lines(
  count: Int,
  stated_length: F64,
  step: Int = 10,
  first_station: Int = 0,
  first_north: F64 = 0.0,
  more: Str = "",
) -> Text {
  norths = List.filled_by(count + 1, i => (first_north + F64(step * i)).round_to(6))
  lines = List.filled_by(count, i => {
    "<Line><Start>{norths[i]} 0</Start><End>{norths[i + 1]} 0</End></Line>"
  })

  attributes = "staStart='{first_station}' length='{stated_length}'"
  document("\n<Alignment {attributes}><CoordGeom>{lines.join("")}</CoordGeom>{more}</Alignment>")
}

// A line from station 0 to 100, with `more` inside its Alignment, from line 2.
pub fn road_with(more: Str) -> Text { road_of_lines(1, 100.0, step: 100, more: more) }

// Two profiles for that road, of which only `finished` is a design.
pub const old_road =
  "<ProfAlign name='OldRoad' state='existing'><PVI>0 49</PVI><PVI>100 50</PVI></ProfAlign>"

pub const finished = "<ProfAlign name='Finished'><PVI>0 50</PVI><PVI>100 52</PVI></ProfAlign>"

// A line, a spiral from station 100, an arc from 160, a spiral from 240, and a line from 300
// to 400. It turns right, and `more` begins on line 15.
pub fn spiraled_right_curve(more: Str = "") -> Text {
  pieces = """
    <Line length="100"><Start>1000 2000</Start><End>1100 2000</End></Line>
    <Spiral spiType="clothoid" rot="cw" length="60" radiusStart="INF" radiusEnd="300">
    <Start>1100 2000</Start>
    <PI>1140.020972459 2000</PI><End>1159.940027771 2001.998571883</End></Spiral>
    <Curve rot="cw" length="80" radius="300">
    <Start>1159.940027771 2001.998571883</Start>
    <Center>1129.990002777 2300.499821466</Center><End>1237.541704056 2020.441556900</End></Curve>
    <Spiral spiType="clothoid" rot="cw" length="60" radiusStart="300" radiusEnd="INF">
    <Start>1237.541704056 2020.441556900</Start>
    <PI>1256.230054843 2027.618506041</PI><End>1291.971702907 2045.624417021</End></Spiral>
    <Line length="100"><Start>1291.971702907 2045.624417021</Start><End>1381.278998227 2090.615605077</End></Line>
    """

  road_file(
    "staStart='0' length='400'",
    pieces,
    more + profile_of("<PVI>0 10</PVI><PVI>400 14</PVI>"),
  )
}

// A bank for that curve.
pub const six_percent = superelevation_of("75 100 160 240 300 325", "6")

// An arc to the left from station 0, and one to the right from 100 to 200, with no lines.
pub fn bare_left_right_arcs(more: Str = "") -> Text {
  pieces = """
    <Curve rot="ccw" length="100" radius="400">
    <Start>1000 2000</Start>
    <Center>1000 1600</Center><End>1098.961583702 1987.564968684</End></Curve>
    <Curve rot="cw" length="100" radius="500">
    <Start>1098.961583702 1987.564968684</Start>
    <Center>1222.663563329 2472.021179540</Center><End>1197.673978694 1972.646049342</End></Curve>
    """

  road_file(
    "staStart='0' length='200'",
    pieces,
    more + profile_of("<PVI>0 20</PVI><PVI>200 18</PVI>"),
  )
}

// A level road with a right arc from station 50, and a left arc from 150 to 210, between two lines.
// `more` begins on line 8.
pub fn right_left_arcs_between_lines(more: Str = "") -> Text {
  pieces = """
    <Line length="50"><Start>5000 2000</Start><End>5043.301270189 2025</End></Line>
    <Curve rot="cw" length="100" radius="200"><Start>5043.301270189 2025</Start><Center>4943.301270189 2198.205080757</Center><End>5114.098465509 2094.145876114</End></Curve>
    <Curve rot="ccw" length="60" radius="200"><Start>5114.098465509 2094.145876114</Start><Center>5284.895660829 1990.086671472</Center><End>5152.478465561 2139.972249154</End></Curve>
    <Line length="50"><Start>5152.478465561 2139.972249154</Start><End>5189.949859981 2173.076547971</End></Line>
    """

  road_file(
    "staStart='0' length='260'",
    pieces,
    more + profile_of("<PVI>0 50</PVI><PVI>260 50</PVI>"),
  )
}

// Documents that several modules' tests share.

// A road that heads east from station 1005 for 100 meters, with `more` inside its Alignment.
pub fn straight_road(more: Str = "") -> Text {
  """
    <LandXML><Units><Metric linearUnit="meter"/></Units><Alignments><Alignment staStart="1005">
    <CoordGeom><Line><Start>500 200</Start><End>500 300</End></Line></CoordGeom>
    {more}</Alignment></Alignments></LandXML>
    """
}

pub fn profile_of(points: Str) -> Text { "<Profile><ProfAlign>{points}</ProfAlign></Profile>" }

// A road from station 0 that heads north from `first_north`, in `count` lines of 10 meters.
pub fn road_of_lines(count: Int, stated_length: F64, first_north: F64 = 0.0) -> Text {
  lines = List.filled_by(count, i => {
    north = first_north + 10.0 * F64(i)
    "<Line><Start>{north.round_to(6)} 0</Start><End>{(north + 10.0).round_to(6)} 0</End></Line>"
  })

  """
    <LandXML><Units><Metric linearUnit="meter"/></Units><Alignments>
    <Alignment staStart="0" length="{stated_length}"><CoordGeom>{lines.join("")}</CoordGeom>
    </Alignment></Alignments></LandXML>
    """
}

// Documents that several modules' tests share.

// A road that heads east from station 1005 for 100 meters, with `more` inside its Alignment.
pub fn straight_road(more: Str = "") -> Text {
  """
    <LandXML><Units><Metric linearUnit="meter"/></Units><Alignments><Alignment staStart="1005">
    <CoordGeom><Line><Start>500 200</Start><End>500 300</End></Line></CoordGeom>
    {more}</Alignment></Alignments></LandXML>
    """
}

pub fn profile_of(points: Str) -> Text { "<Profile><ProfAlign>{points}</ProfAlign></Profile>" }

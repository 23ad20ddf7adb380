import /src/landxml { Choice, read, refusal, road }
import /src/samples { document }

test "lengths are in meters or feet" {
  expect read(document(road("A"), "<Imperial linearUnit='USSurveyFoot'/>"), Choice {}).unit
    == :survey_foot
  expect read("<LandXML><Alignments>{road("A")}</Alignments></LandXML>", Choice {}).unit
    == :unstated
  feet = each("foot", "USSurveyFoot")
  expect refusal(document(road("A"), "<Imperial linearUnit='{feet}' elevationUnit='feet'/>"))
    == "accepted"
  expect refusal(document(road("A"), "<Metric linearUnit='kilometer'/>"))
    == "<Metric> needs its linearUnit to be meter, foot or USSurveyFoot"
  expect refusal(document(road("A"), "<Imperial linearUnit='foot' elevationUnit='meter'/>"))
    == "<Imperial> has different units for lengths and elevations, which isn't supported"
}

test "a file that's said to be in both feet and meters is refused" {
  expect refusal(document(road("A"), "<Imperial linearUnit='foot'/><Metric linearUnit='meter'/>"))
    == "<Units> has both <Metric> and <Imperial>"
}

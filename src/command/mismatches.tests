// Pieces that don't fit, and the tolerances that judge them.
import server/scenarios { CommandResult, run_command }
import /src/main { rejection, with_tool }
import /src/samples { profile_of, road_file, straight_road, survey_feet }

test "the user's tolerances decide whether a joint is rejected" with scenarios {
  second = "<Line><Start>500.03 300.04</Start><End>600.03 400.04</End></Line>"
  input = straight_road().replace("</CoordGeom>", "{second}</CoordGeom>")
  gap = "station 1105.0000: the pieces miss each other by 0.05 m (--gap-tolerance allows 0.005 m)"
  kink = "station 1105.0000: the pieces differ in direction by 45 degrees (--angle-tolerance allows 0.01 degrees)"
  verdict = "the alignment is rejected"
  with_tool(() => {
    expect run_command("-", input: input) == rejection([gap, kink, verdict])
    expect run_command("- --gap-tolerance 0.06", input: input) == rejection([kink, verdict])
    expect run_command("- --angle-tolerance 46", input: input) == rejection([gap, verdict])
    expect run_command("- --gap-tolerance 0.06 --angle-tolerance 46", input: input).exit_code == 0
  })
}

test "every kind of mismatch is told at once, by station and in the file's unit" with scenarios {
  pieces = """
    <Line staStart="1005.25"><Start>500 200</Start><End>500 300</End></Line>
    <Line staStart="1106" length="99"><Start>501 300</Start><End>601 300</End></Line>
    """

  points = """
    <PVI>1005 10</PVI><ParaCurve length="60">1025 11</ParaCurve><PVI>1125 11</PVI><PVI>1205 13</PVI>
    """

  input = road_file("staStart='1005' length='190'", pieces, profile_of(points), survey_feet)
  gap_limit = "US ft (--gap-tolerance allows 0.005 US ft)"
  with_tool(() => {
    expect run_command("-", input: input) == rejection([
      "station 995.0000: a vertical curve overruns its neighbor in the profile by 10 {gap_limit}",
      "station 1005.0000: the stations jump by 0.25 {gap_limit}",
      "station 1105.2500: the pieces miss each other by 1 {gap_limit}",
      "station 1105.2500: the pieces differ in direction by 90 degrees (--angle-tolerance allows 0.01 degrees)",
      "station 1105.2500: the stations jump by 0.75 {gap_limit}",
      "station 1125.0000: the grade changes, with no vertical curve, by 2.5% (--grade-tolerance allows 0.01%)",
      "station 1205.0000: the piece that ends here misses its own End point by 1 {gap_limit}",
      "station 1205.0000: the pieces' total length differs from the alignment's by 9.75 US ft (--gap-tolerance allows 0.01 US ft)",
      "the alignment is rejected",
    ])
  })
}

test "a mismatch that equals its tolerance is accepted, however the floats round" with scenarios {
  north = each("500.001", "499.999", "500.003", "499.997")
  second = "<Line><Start>{north} 300</Start><End>{north} 400</End></Line>"
  input = straight_road().replace("</CoordGeom>", "{second}</CoordGeom>")
  tolerance = if north is "500.001" | "499.999" { "0.001" } else { "0.003" }
  with_tool(() => {
    expect run_command("- --gap-tolerance {tolerance}", input: input).exit_code == 0
    expect run_command("- --gap-tolerance 0.000999", input: input).exit_code == 1
    slope = profile_of("<PVI>1005 10.1</PVI><PVI>1055 10.2</PVI><PVI>1105 10.3</PVI>")
    expect run_command(
      "- --gap-tolerance 0 --grade-tolerance 0",
      input: straight_road(slope),
    ).exit_code == 0
  })
}

test "a grade break has its own tolerance" with scenarios {
  input = straight_road(profile_of("<PVI>1005 10</PVI><PVI>1055 10.1</PVI><PVI>1105 10.1</PVI>"))
  with_tool(() => {
    expect run_command("-", input: input) == rejection([
      "station 1055.0000: the grade changes, with no vertical curve, by 0.2% (--grade-tolerance allows 0.01%)",
      "the alignment is rejected",
    ])
    expect run_command("- --grade-tolerance 0.25", input: input).stdout.contains(",10.1000,PVI\n")
  })
}

test "a stated length can't bridge a gap between one piece's End and the next Start"
    with scenarios {
  second = "<Line><Start>500 300.009</Start><End>500 400</End></Line>"
  input = straight_road()
    .replace("<Line>", "<Line length='100.0045'>")
    .replace("</CoordGeom>", "{second}</CoordGeom>")
  with_tool(() => {
    expect run_command("-", input: input) == rejection([
      "station 1105.0045: the pieces miss each other by 0.009 m (--gap-tolerance allows 0.005 m)",
      "the alignment is rejected",
    ])
  })
}

test "a joint needs both of its tolerances, and is then staked on the later piece" with scenarios {
  pieces = """
    <Line length="60"><Start>5000 2000</Start><End>5051.961524227 2030</End></Line>
    <Curve rot="cw" length="50" radius="250"><Start>5051.973524227 2030.016</Start><Center>4926.784634414 2246.413185442</Center><End>5092.469565255 2059.200729414</End></Curve>
    """

  profile = profile_of("<PVI>0 50</PVI><PVI>110 52.2</PVI>")
  input = road_file("staStart='0' length='110'", pieces, profile)
  table_text = """
    station_m,offset_m,northing_m,easting_m,azimuth_deg,centerline_elevation_m,point
    0.0000,0.0000,5000.0000,2000.0000,30.000000,50.0000,BEGIN
    50.0000,0.0000,5043.3013,2025.0000,30.000000,51.0000,
    60.0000,0.0000,5051.9735,2030.0160,30.050000,51.2000,PC
    100.0000,0.0000,5084.8505,2052.7248,39.217325,52.0000,
    110.0000,0.0000,5092.4696,2059.2007,41.509156,52.2000,END
    """

  with_tool(() => {
    expect run_command("- --gap-tolerance 0.02", input: input) == rejection([
      "station 60.0000: the pieces differ in direction by 0.05 degrees (--angle-tolerance allows 0.01 degrees)",
      "the alignment is rejected",
    ])
    expect run_command("- --gap-tolerance 0.02 --angle-tolerance 0.05 -s 50", input: input)
      == CommandResult { stdout: table_text + "\n" }
  })
}

// The table's columns, stations and offsets.
import server/scenarios { CommandResult, run_command }
import /src/main { Tenths, warned_of, with_tool }
import /src/samples { feet, profile_of, road_file, straight_road, survey_feet }
import /src/warnings { unchecked_length }

test "the example's table has its round stations and its landmarks" with scenarios {
  table_text = """
    station_m,offset_m,northing_m,easting_m,azimuth_deg,centerline_elevation_m,point
    1000.0000,0.0000,5000.0000,2000.0000,60.000000,50.0000,BEGIN
    1050.0000,0.0000,5025.0000,2043.3013,60.000000,51.0000,TS
    1070.0000,0.0000,5034.8550,2060.7040,61.432395,51.4000,PVC
    1090.0000,0.0000,5043.8261,2078.5739,65.729578,51.7250,SC
    1100.0000,0.0000,5047.7070,2087.7889,68.594367,51.8313,
    1135.0000,0.0000,5057.5718,2121.3234,78.621129,51.9078,CS
    1150.0000,0.0000,5060.0468,2136.1155,82.112591,51.8000,PVT
    1175.0000,0.0000,5062.8314,2160.9582,84.350707,51.5500,ST
    1200.0000,0.0000,5065.2923,2185.8368,84.350707,51.3000,
    1210.0000,0.0000,5066.2767,2195.7882,84.350707,51.2000,END
    """

  with_tool(() => {
    expect run_command("road.xml --spacing 100") == CommandResult { stdout: table_text + "\n" }
  })
}

test "each offset has a row, and a warning stays out of the table" with scenarios {
  table_text = """
    station_ft,offset_ft,northing_ft,easting_ft,azimuth_deg,centerline_elevation_ft,point
    1005.0000,-3.5000,503.5000,200.0000,90.000000,,BEGIN
    1005.0000,12.0000,488.0000,200.0000,90.000000,,BEGIN
    1105.0000,-3.5000,503.5000,300.0000,90.000000,,END
    1105.0000,12.0000,488.0000,300.0000,90.000000,,END
    """

  input = straight_road(units: feet)
  with_tool(() => {
    expect run_command("- -s 500 -o -3.5 -o 12", input: input) == CommandResult {
      stdout: table_text + "\n",
      stderr: warned_of([
        unchecked_length("100.0000 ft"),
        "the alignment has no design profile, so the elevations are left empty",
      ]),
    }
  })
}

test "points that share a station share its last column" with scenarios {
  points = "<PVI>0 1</PVI><ParaCurve length='200'>1005 1</ParaCurve><PVI>2000 1</PVI>"
  input = straight_road(profile_of(points), survey_feet)
  table_text = """
    station_usft,offset_usft,northing_usft,easting_usft,azimuth_deg,centerline_elevation_usft,point
    1005.0000,0.0000,500.0000,200.0000,90.000000,1.0000,BEGIN
    1105.0000,0.0000,500.0000,300.0000,90.000000,1.0000,END PVT
    """

  with_tool(() => {
    expect run_command("- -s 500", input: input) == CommandResult {
      stdout: table_text + "\n",
      stderr: warned_of([unchecked_length("100.0000 US ft")]),
    }
  })
}

test "a point's row is the same at any spacing" (tenths: Tenths, times: u8, offset: i8)
    with scenarios {
  fine = F64(tenths) / 10.0
  coarse = F64(tenths * (Int(times) % 7 + 2)) / 10.0
  with_tool(() => {
    fine_table = run_command("road.xml -s {fine} -o {offset}").stdout
    coarse_table = run_command("road.xml -s {coarse} -o {offset}").stdout
    expect coarse_table.lines().size >= 9
    for row in coarse_table.lines() { expect fine_table.lines().has(row) }
  })
}

test "the offsets are staked in the order given, however many there are" with scenarios {
  offsets = [7, -2, 0, 7, -30]
  input = straight_road(profile_of("<PVI>1005 10</PVI><PVI>1105 10</PVI>"))
  expected = [(1005, 200, "BEGIN"), (1105, 300, "END")].flat_map(((station, east, label)) => {
    offsets.map(offset => {
      "{station}.0000,{offset}.0000,{500 - offset}.0000,{east}.0000,90.000000,10.0000,{label}"
    })
  })

  options = offsets.map(offset => "-o {offset}").join(" ")
  with_tool(() => {
    expect run_command("- -s 500 {options}", input: input).stdout.lines()[1..].join("\n")
      == expected.join("\n")
  })
}

test "two spirals can meet, from a named point and over an unsymmetric vertical curve"
    with scenarios {
  pieces = """
    <Line length="80"><Start pntRef="P1"/><End>5069.282032303 2040</End></Line>
    <Spiral spiType="clothoid" rot="ccw" length="100" radiusStart="INF" radiusEnd="600"><Start>5069.282032303 2040</Start><PI>5127.038074691 2073.34546662</PI><End>5157.212651469 2087.560855821</End></Spiral>
    <Spiral spiType="clothoid" rot="ccw" length="100" radiusStart="600" radiusEnd="INF"><Start>5157.212651469 2087.560855821</Start><PI>5187.387228246 2101.776245022</PI><End>5249.874842484 2125.078147161</End></Spiral>
    """

  crest = "<UnsymParaCurve lengthIn='40' lengthOut='80'>1120 303.6</UnsymParaCurve>"
  profile = profile_of("<PVI>1000 300</PVI>{crest}<PVI>1280 300.4</PVI>")
  points = "<CgPoints><CgPoint name='P1'>5000 2000 299</CgPoint></CgPoints>"
  input = road_file("staStart='1000' length='280'", pieces, profile, survey_feet)
    .replace("<Alignments>", "{points}<Alignments>")
  table_text = """
    station_usft,offset_usft,northing_usft,easting_usft,azimuth_deg,centerline_elevation_usft,point
    1000.0000,12.0000,4994.0000,2010.3923,30.000000,300.0000,BEGIN
    1050.0000,12.0000,5037.3013,2035.3923,30.000000,301.5000,
    1080.0000,12.0000,5063.2820,2050.3923,30.000000,302.4000,TS PVC
    1100.0000,12.0000,5080.6483,2060.3930,29.809014,302.8333,
    1150.0000,12.0000,5124.7993,2084.7977,27.660422,302.7396,
    1180.0000,12.0000,5152.0985,2098.4165,25.225352,302.3583,SS
    1200.0000,12.0000,5170.6489,2106.8059,23.506478,302.0000,PVT
    1250.0000,12.0000,5217.5150,2125.7378,20.880422,301.0000,
    1280.0000,12.0000,5245.6820,2136.3218,20.450703,300.4000,END
    """

  with_tool(() => {
    expect run_command("- -s 50 -o 12", input: input) == CommandResult { stdout: table_text + "\n" }
  })
}

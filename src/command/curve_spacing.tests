// The stations that --curve-spacing adds.
import server/scenarios { CommandResult, run_command }
import /src/main { Tenths, with_tool }
import /src/samples {
  feet, profile_of, road_file, six_percent, spiraled_right_curve, straight_road, superelevation_of,
}

fn station_of(row: Str) -> F64 { row.cut(',').0.to_float() else panic("a row has a station") }

// An arc from station 33 to 62, between two lines.
fn short_arc() -> Text {
  pieces = """
    <Line length="33"><Start>5000 2000</Start><End>5028.578838325 2016.500000000</End></Line>
    <Curve rot="cw" length="29" radius="100"><Start>5028.578838325 2016.500000000</Start><Center>4978.578838325 2103.102540378</Center><End>5051.255221221 2034.413797712</End></Curve>
    <Line length="28"><Start>5051.255221221 2034.413797712</Start><End>5070.488069168 2054.763184923</End></Line>
    """

  profile = profile_of("<PVI>0 50</PVI><PVI>90 51.8</PVI>")
  road_file("staStart='0' length='90'", pieces, profile)
}

test "an arc is staked at the curve spacing, and its lines at the usual one" with scenarios {
  table_text = """
    station_m,offset_m,northing_m,easting_m,azimuth_deg,centerline_elevation_m,point
    0.0000,0.0000,5000.0000,2000.0000,30.000000,50.0000,BEGIN
    20.0000,0.0000,5017.3205,2010.0000,30.000000,50.4000,
    33.0000,0.0000,5028.5788,2016.5000,30.000000,50.6600,PC
    35.0000,0.0000,5030.3008,2017.5173,31.145916,50.7000,
    40.0000,0.0000,5034.5136,2020.2092,34.010705,50.8000,
    45.0000,0.0000,5038.5867,2023.1084,36.875494,50.9000,
    50.0000,0.0000,5042.5097,2026.2075,39.740283,51.0000,
    55.0000,0.0000,5046.2730,2029.4988,42.605071,51.1000,
    60.0000,0.0000,5049.8670,2032.9741,45.469860,51.2000,
    62.0000,0.0000,5051.2552,2034.4138,46.615776,51.2400,PT
    80.0000,0.0000,5063.6192,2047.4955,46.615776,51.6000,
    90.0000,0.0000,5070.4881,2054.7632,46.615776,51.8000,END
    """

  with_tool(() => {
    expect run_command("- --curve-spacing 5", input: short_arc())
      == CommandResult { stdout: table_text + "\n" }
  })
}

test "an arc keeps the multiples of the usual spacing" with scenarios {
  table_text = """
    station_m,offset_m,northing_m,easting_m,azimuth_deg,centerline_elevation_m,point
    0.0000,0.0000,5000.0000,2000.0000,30.000000,50.0000,BEGIN
    20.0000,0.0000,5017.3205,2010.0000,30.000000,50.4000,
    33.0000,0.0000,5028.5788,2016.5000,30.000000,50.6600,PC
    40.0000,0.0000,5034.5136,2020.2092,34.010705,50.8000,
    45.0000,0.0000,5038.5867,2023.1084,36.875494,50.9000,
    60.0000,0.0000,5049.8670,2032.9741,45.469860,51.2000,
    62.0000,0.0000,5051.2552,2034.4138,46.615776,51.2400,PT
    80.0000,0.0000,5063.6192,2047.4955,46.615776,51.6000,
    90.0000,0.0000,5070.4881,2054.7632,46.615776,51.8000,END
    """

  with_tool(() => {
    expect run_command("- --curve-spacing 15", input: short_arc())
      == CommandResult { stdout: table_text + "\n" }
  })
}

test "a curve's stations have each offset and the pavement, and share a named point's rows"
    with scenarios {
  pieces = """
    <Line length="50"><Start>5000 2000</Start><End>5043.301270189 2025</End></Line>
    <Spiral spiType="clothoid" rot="ccw" length="30" radiusStart="INF" radiusEnd="250"><Start>5043.301270189 2025</Start><PI>5060.625045544 2035.001886364</PI><End>5069.572603653 2039.475119258</End></Spiral>
    <Curve rot="ccw" length="25" radius="250"><Start>5069.572603653 2039.475119258</Start><Center>5181.365082914 1815.862862034</Center><End>5092.455076045 2049.518614539</End></Curve>
    <Spiral spiType="clothoid" rot="ccw" length="30" radiusStart="250" radiusEnd="INF"><Start>5092.455076045 2049.518614539</Start><PI>5101.804511756 2053.076234603</PI><End>5120.893447829 2059.056489029</End></Spiral>
    <Line length="45"><Start>5120.893447829 2059.056489029</Start><End>5163.835453566 2072.509523754</End></Line>
    """

  profile = profile_of("<PVI>1000 50</PVI><PVI>1180 53.6</PVI>")
  bank = superelevation_of("1030 1050 1080 1105 1135 1155", "6")
  input = road_file("staStart='1000' length='180'", pieces, bank + profile)
  table_text = """
    station_m,offset_m,northing_m,easting_m,azimuth_deg,centerline_elevation_m,cross_slope_pct,pavement_elevation_m,point
    1000.0000,-3.5000,5001.7500,1996.9689,30.000000,50.0000,-2.0000,49.9300,BEGIN
    1000.0000,3.5000,4998.2500,2003.0311,30.000000,50.0000,-2.0000,49.9300,BEGIN
    1030.0000,-3.5000,5027.7308,2011.9689,30.000000,50.6000,-2.0000,50.5300,NC
    1030.0000,3.5000,5024.2308,2018.0311,30.000000,50.6000,-2.0000,50.5300,NC
    1050.0000,-3.5000,5045.0513,2021.9689,30.000000,51.0000,-2.0000,50.9300,TS LC
    1050.0000,3.5000,5041.5513,2028.0311,30.000000,51.0000,0.0000,51.0000,TS LC
    1060.0000,-3.5000,5053.7024,2026.9380,29.618028,51.2000,-2.0000,51.1300,RC
    1060.0000,3.5000,5050.2428,2033.0234,29.618028,51.2000,2.0000,51.2700,RC
    1070.0000,-3.5000,5062.3780,2031.7687,28.472113,51.4000,-4.0000,51.2600,
    1070.0000,3.5000,5059.0409,2037.9220,28.472113,51.4000,4.0000,51.5400,
    1080.0000,-3.5000,5071.1377,2036.3445,26.562253,51.6000,-6.0000,51.3900,SC FS
    1080.0000,3.5000,5068.0075,2042.6057,26.562253,51.6000,6.0000,51.8100,SC FS
    1090.0000,-3.5000,5080.0428,2040.5761,24.270422,51.8000,-6.0000,51.5900,
    1090.0000,3.5000,5077.1655,2046.9574,24.270422,51.8000,6.0000,52.0100,
    1100.0000,-3.5000,5089.1100,2044.4482,21.978591,52.0000,-6.0000,51.7900,
    1100.0000,3.5000,5086.4901,2050.9394,21.978591,52.0000,6.0000,52.2100,
    1105.0000,-3.5000,5093.6998,2046.2474,20.832675,52.1000,-6.0000,51.8900,CS FS
    1105.0000,3.5000,5091.2103,2052.7898,20.832675,52.1000,6.0000,52.3100,CS FS
    1110.0000,-3.5000,5098.3293,2047.9591,19.782253,52.2000,-5.0000,52.0250,
    1110.0000,3.5000,5095.9601,2054.5460,19.782253,52.2000,5.0000,52.3750,
    1120.0000,-3.5000,5107.6985,2051.1768,18.254365,52.4000,-3.0000,52.2950,
    1120.0000,3.5000,5105.5059,2057.8245,18.254365,52.4000,3.0000,52.5050,
    1125.0000,-3.5000,5112.4261,2052.7128,17.776900,52.5000,-2.0000,52.4300,RC
    1125.0000,3.5000,5110.2889,2059.3786,17.776900,52.5000,2.0000,52.5700,RC
    1130.0000,-3.5000,5117.1749,2054.2209,17.490421,52.6000,-2.0000,52.5300,
    1130.0000,3.5000,5115.0710,2060.8972,17.490421,52.6000,1.0000,52.6350,
    1135.0000,-3.5000,5121.9398,2055.7166,17.394929,52.7000,-2.0000,52.6300,ST LC
    1135.0000,3.5000,5119.8471,2062.3964,17.394929,52.7000,0.0000,52.7000,ST LC
    1155.0000,-3.5000,5141.0251,2061.6957,17.394929,53.1000,-2.0000,53.0300,NC
    1155.0000,3.5000,5138.9324,2068.3755,17.394929,53.1000,-2.0000,53.0300,NC
    1180.0000,-3.5000,5164.8818,2069.1696,17.394929,53.6000,-2.0000,53.5300,END
    1180.0000,3.5000,5162.7891,2075.8495,17.394929,53.6000,-2.0000,53.5300,END
    """

  with_tool(() => {
    expect run_command(
      "- --spacing 100 --curve-spacing 10 --offset -3.5 --offset 3.5 --crown 2",
      input: input,
    ) == CommandResult { stdout: table_text + "\n" }
  })
}

test "a road can begin and end on curves, and its stations can be negative" with scenarios {
  pieces = """
    <Curve rot="cw" length="42" radius="300"><Start>5000 2000</Start><Center>4850 2259.807621135</Center><End>5034.786764093 2023.473425946</End></Curve>
    <Curve rot="ccw" length="41" radius="400"><Start>5034.786764093 2023.473425946</Start><Center>5281.169116218 1708.361165693</Center><End>5068.322388089 2047.029543793</End></Curve>
    """

  profile = profile_of("<PVI>-30 50</PVI><PVI>53 51.66</PVI>")
  input = road_file("staStart='-30' length='83'", pieces, profile, feet)
  table_text = """
    station_ft,offset_ft,northing_ft,easting_ft,azimuth_deg,centerline_elevation_ft,point
    -30.0000,0.0000,5000.0000,2000.0000,30.000000,50.0000,BEGIN
    -25.0000,0.0000,5004.3091,2002.5360,30.954930,50.1000,
    -12.5000,0.0000,5014.8917,2009.1869,33.342254,50.3500,
    0.0000,0.0000,5025.1881,2016.2730,35.729578,50.6000,
    12.0000,0.0000,5034.7868,2023.4734,38.021409,50.8400,PRC
    12.5000,0.0000,5035.1808,2023.7812,37.949789,50.8500,
    25.0000,0.0000,5045.1562,2031.3130,36.159296,51.1000,
    37.5000,0.0000,5055.3621,2038.5296,34.368803,51.3500,
    50.0000,0.0000,5065.7884,2045.4237,32.578310,51.6000,
    53.0000,0.0000,5068.3224,2047.0295,32.148592,51.6600,END
    """

  with_tool(() => {
    expect run_command("- --spacing 50 --curve-spacing 12.5", input: input)
      == CommandResult { stdout: table_text + "\n" }
  })
}

test "neither a vertical curve nor an arc that holds no multiple gains a stake" with scenarios {
  pieces = """
    <Line length="41"><Start>5000 2000</Start><End>5035.507041555 2020.500000000</End></Line>
    <Curve rot="cw" length="3" radius="500"><Start>5035.507041555 2020.500000000</Start><Center>4785.507041555 2453.512701892</Center><End>5038.100602192 2022.007785205</End></Curve>
    <Line length="36"><Start>5038.100602192 2022.007785205</Start><End>5069.168956193 2040.194521571</End></Line>
    """

  profile = profile_of("<PVI>0 50</PVI><ParaCurve length='50'>40 50.8</ParaCurve><PVI>80 50</PVI>")
  input = road_file("staStart='0' length='80'", pieces, profile)
  table_text = """
    station_m,offset_m,northing_m,easting_m,azimuth_deg,centerline_elevation_m,point
    0.0000,0.0000,5000.0000,2000.0000,30.000000,50.0000,BEGIN
    15.0000,0.0000,5012.9904,2007.5000,30.000000,50.3000,PVC
    20.0000,0.0000,5017.3205,2010.0000,30.000000,50.3900,
    40.0000,0.0000,5034.6410,2020.0000,30.000000,50.5500,
    41.0000,0.0000,5035.5070,2020.5000,30.000000,50.5496,PC
    44.0000,0.0000,5038.1006,2022.0078,30.343775,50.5436,PT
    60.0000,0.0000,5051.9088,2030.0908,30.343775,50.3900,
    65.0000,0.0000,5056.2238,2032.6167,30.343775,50.3000,PVT
    80.0000,0.0000,5069.1690,2040.1945,30.343775,50.0000,END
    """

  with_tool(() => {
    expect run_command("- --curve-spacing 5", input: input)
      == CommandResult { stdout: table_text + "\n" }
  })
}

test "a spiral whose radii are both INF is staked as a line, but its joints keep their names"
    with scenarios {
  pieces = """
    <Line length="12"><Start>5000 2000</Start><End>5012 2000</End></Line>
    <Spiral spiType="clothoid" rot="cw" length="21" radiusStart="INF" radiusEnd="INF"><Start>5012 2000</Start><PI>5026 2000</PI><End>5033 2000</End></Spiral>
    <Curve rot="cw" length="12" radius="100"><Start>5033 2000</Start><Center>5033 2100</Center><End>5044.971220729 2000.719136415</End></Curve>
    """

  profile = profile_of("<PVI>0 50</PVI><PVI>45 50.9</PVI>")
  input = road_file("staStart='0' length='45'", pieces, profile)
  table_text = """
    station_m,offset_m,northing_m,easting_m,azimuth_deg,centerline_elevation_m,point
    0.0000,0.0000,5000.0000,2000.0000,0.000000,50.0000,BEGIN
    12.0000,0.0000,5012.0000,2000.0000,0.000000,50.2400,TS
    20.0000,0.0000,5020.0000,2000.0000,0.000000,50.4000,
    33.0000,0.0000,5033.0000,2000.0000,0.000000,50.6600,SC
    35.0000,0.0000,5034.9999,2000.0200,1.145916,50.7000,
    40.0000,0.0000,5039.9943,2000.2449,4.010705,50.8000,
    45.0000,0.0000,5044.9712,2000.7191,6.875494,50.9000,END
    """

  with_tool(() => {
    expect run_command("- --curve-spacing 5", input: input)
      == CommandResult { stdout: table_text + "\n" }
  })
}

test "a curve spacing changes no row, and leaves no wider gap on a curve" (
  usual: Tenths,
  on_curves: Tenths,
  offset: i8,
) with scenarios {
  spacing = F64(usual) / 10.0
  curve_spacing = F64(on_curves) / 10.0
  command = "- --crown 2.5 -o {offset}"
  input = spiraled_right_curve(six_percent)
  with_tool(() => {
    usual_table = run_command("{command} -s {spacing}", input: input).stdout
    curve_table = run_command("{command} -s {curve_spacing}", input: input).stdout
    both =
      run_command("{command} -s {spacing} --curve-spacing {curve_spacing}", input: input).stdout
    curve_rows = curve_table.lines()[1..].filter(row => 100.0 <= station_of(row) <= 300.0)
    var expected = (curve_rows + usual_table.lines()[1..]).sorted_by(row => station_of(row))
    expected.dedup()
    rows = both.lines()
    expect rows[1..] == expected
    for i in 2..rows.size {
      previous = station_of(rows[i - 1])
      if 100.0 <= previous < 300.0 {
        expect (station_of(rows[i]) - previous).round_to(4) <= curve_spacing
      }
    }
  })
}

test "the curve spacing takes the values that the spacing takes" with scenarios {
  with_tool(() => {
    for value in ["0", "-5", "0.00001", "1000000000.0001", "NaN", "5m", "2,5", "''", ""] {
      outcome = run_command("road.xml --curve-spacing {value}")
      expect (outcome.exit_code, outcome.stdout) == (2, "")
      expect outcome.stderr.lines()[0].contains("--curve-spacing")
    }

    for value in ["0.0001", "1000000000"] {
      expect run_command("- --curve-spacing {value}", input: straight_road())
        == run_command("-", input: straight_road())
    }
  })
}

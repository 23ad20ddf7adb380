// These tests run the real main on a simulated machine. This file has the helpers for that, and the
// tests of how the command ends. Each other subject has a file in command/.
import server/scenarios { CommandResult, run_command, start_command }
import ./samples {
  bare_left_right_arcs, mill_road, profile_of, right_left_arcs_between_lines, road_with,
  six_percent, spiraled_right_curve, superelevation_of,
}

// A spacing, in tenths of a unit.
pub type Tenths = Int where 10 <= it <= 500

// Runs a scene on a machine that has Mill Road in road.xml.
pub fn with_tool(scene: fn()) {
  scenarios.run(main, autostart: false, files: [("road.xml", mill_road)], scene)
}

pub fn rejection(messages: [Str]) -> CommandResult {
  CommandResult { exit_code: 1, stderr: messages.map(message => "stakeout: {message}\n").join("") }
}

// Returns what standard error holds after these warnings.
pub fn warned_of(warnings: [Text]) -> Text {
  warnings.map(warning => "stakeout: warning: {warning}\n").join("")
}

test "a wrong command line, or a file that can't be read, exits with 2" with scenarios {
  with_tool(() => {
    expect run_command("x")
      == CommandResult { exit_code: 2, stderr: "stakeout: \"x\": no such file or folder\n" }
    expect run_command("road.xml --alignment 'Mill Road' --profile 'Finished grade'").exit_code == 0
    for wrong in ["-s 0", "-s -5", "-s 0.00001", "-o 3,5", "--gap-tolerance -1", "--alignment B"] {
      outcome = run_command("road.xml {wrong}")
      expect (outcome.exit_code, outcome.stdout) == (2, "")
    }
  })
}

test "a reader that goes away ends even a huge table" with scenarios {
  with_tool(() => {
    process = start_command("road.xml -s 0.0001")
    process.close_output()
    expect process.wait_for_exit(1m) == 141
  })
}

table Extreme     | text: Str {
  zero            | "0"
  denormal        | "5e-324"
  smallest_length | "0.0001"
  small           | "0.0002"
  one             | "1"
  ordinary        | "75"
  negative        | "-75"
  nearly_largest  | "999999000"
  largest         | "1e9"
  lowest          | "-1e9"
  huge            | "1e308"
}

// Numbers in the example, as they are spelled there.
table Place        | number: Str {
  start_station    | `"1000"`
  line_length      | `"50"`
  spiral_length    | `"40"`
  arc_length       | `"45"`
  radius           | `"200"`
  curve_length     | `"80"`
  northing         | "5000.000000"
  joint_northing   | "5043.826133"
  vertex_station   | "1110"
  vertex_elevation | "52.2"
}

test "extreme numbers and tolerances give a refusal, or a table of finite numbers" (
  changes: [(Place, Extreme); 3],
) with scenarios {
  var input = copy mill_road
  for (place, extreme) in changes {
    quote = if place.number.starts_with("\"") { "\"" } else { "" }
    input = input.replace(place.number, "{quote}{extreme.text}{quote}")
  }

  tolerances = "--gap-tolerance 1e9 --angle-tolerance 180 --grade-tolerance 1e9"
  with_tool(() => {
    outcome = run_command("- -s 100000000 -o 1000000000 {tolerances}", input: input)
    expect outcome.exit_code == if outcome.stdout.is_empty() { 1 } else { 0 }
    for word in ["NaN", "Infinity"] { expect not (outcome.stdout + outcome.stderr).contains(word) }
  })
}

test "a crown adds each stake's slope, and its pavement's elevation if there is one"
    with scenarios {
  table_text = """
    station_ft,offset_ft,northing_ft,easting_ft,azimuth_deg,centerline_elevation_ft,cross_slope_pct,pavement_elevation_ft,point
    0.0000,-12.0000,0.0000,-12.0000,0.000000,50.0000,-2.0000,49.7600,BEGIN
    0.0000,0.0000,0.0000,0.0000,0.000000,50.0000,,50.0000,BEGIN
    0.0000,12.0000,0.0000,12.0000,0.000000,50.0000,-2.0000,49.7600,BEGIN
    50.0000,-12.0000,50.0000,-12.0000,0.000000,51.0000,-2.0000,50.7600,
    50.0000,0.0000,50.0000,0.0000,0.000000,51.0000,,51.0000,
    50.0000,12.0000,50.0000,12.0000,0.000000,51.0000,-2.0000,50.7600,
    100.0000,-12.0000,100.0000,-12.0000,0.000000,,-2.0000,,END
    100.0000,0.0000,100.0000,0.0000,0.000000,,,,END
    100.0000,12.0000,100.0000,12.0000,0.000000,,-2.0000,,END
    """

  blank = "\n<Superelevation staStart='0' staEnd='100'/>"
  input = road_with(blank + profile_of("<PVI>0 50</PVI><PVI>60 51.2</PVI>"))
    .replace("Metric", "Imperial")
    .replace("meter", "foot")
  warnings = """
    stakeout: warning: line 3: <Superelevation> has no stations and no rate, so it leaves the crown as it is
    stakeout: warning: the profile only covers stations 0.0000 to 60.0000, so other elevations are left empty
    """

  with_tool(() => {
    expect run_command("- --crown 2 -s 50 -o -12 -o 0 -o 12", input: input)
      == CommandResult { stdout: table_text + "\n", stderr: warnings + "\n" }
  })
}

test "a crown is any number from 0 to 20, and is only rounded to print" with scenarios {
  with_tool(() => {
    for (crown, cells) in [
      ("0", "0.0000,51.2000"),
      ("-0", "0.0000,51.2000"),
      ("2.08333", "-2.0833,30.3667"),
      ("20", "-20.0000,-148.8000"),
    ] {
      expect run_command("road.xml -o 1000 --crown {crown}").stdout.ends_with(",{cells},END\n")
    }

    for wrong in ["-0.0001", "20.0001", "NaN", "inf", "2%", "2,5", "''", ""] {
      outcome = run_command("road.xml --crown {wrong}")
      expect (outcome.exit_code, outcome.stdout) == (2, "")
    }
  })
}

test "a banked curve has its slopes, and its points are staked at any spacing" with scenarios {
  table_text = """
    station_m,offset_m,northing_m,easting_m,azimuth_deg,centerline_elevation_m,cross_slope_pct,pavement_elevation_m,point
    0.0000,-4.0000,1000.0000,1996.0000,0.000000,10.0000,-2.5000,9.9000,BEGIN
    0.0000,4.0000,1000.0000,2004.0000,0.000000,10.0000,-2.5000,9.9000,BEGIN
    70.0000,-4.0000,1070.0000,1996.0000,0.000000,10.7000,-2.5000,10.6000,
    70.0000,4.0000,1070.0000,2004.0000,0.000000,10.7000,-2.5000,10.6000,
    75.0000,-4.0000,1075.0000,1996.0000,0.000000,10.7500,-2.5000,10.6500,NC
    75.0000,4.0000,1075.0000,2004.0000,0.000000,10.7500,-2.5000,10.6500,NC
    100.0000,-4.0000,1100.0000,1996.0000,0.000000,11.0000,0.0000,11.0000,TS LC
    100.0000,4.0000,1100.0000,2004.0000,0.000000,11.0000,-2.5000,10.9000,TS LC
    125.0000,-4.0000,1125.0687,1996.1453,0.994718,11.2500,2.5000,11.3500,RC
    125.0000,4.0000,1124.9298,2004.1441,0.994718,11.2500,-2.5000,11.1500,RC
    140.0000,-4.0000,1140.1698,1996.5965,2.546479,11.4000,4.0000,11.5600,
    140.0000,4.0000,1139.8144,2004.5886,2.546479,11.4000,-4.0000,11.2400,
    160.0000,-4.0000,1160.3394,1998.0186,5.729578,11.6000,6.0000,11.8400,SC FS
    160.0000,4.0000,1159.5407,2005.9786,5.729578,11.6000,-6.0000,11.3600,SC FS
    210.0000,-4.0000,1210.0993,2007.2448,15.278875,12.1000,6.0000,12.3400,
    210.0000,4.0000,1207.9912,2014.9620,15.278875,12.1000,-6.0000,11.8600,
    240.0000,-4.0000,1238.9757,2016.7074,21.008452,12.4000,6.0000,12.6400,CS FS
    240.0000,4.0000,1236.1077,2024.1757,21.008452,12.4000,-6.0000,12.1600,CS FS
    275.0000,-4.0000,1271.3178,2030.9032,25.743312,12.7500,2.5000,12.8500,RC
    275.0000,4.0000,1267.8431,2038.1092,25.743312,12.7500,-2.5000,12.6500,RC
    280.0000,-4.0000,1275.8370,2033.1004,26.101411,12.8000,2.0000,12.8800,
    280.0000,4.0000,1272.3173,2040.2845,26.101411,12.8000,-2.5000,12.7000,
    300.0000,-4.0000,1293.7714,2042.0521,26.738030,13.0000,0.0000,13.0000,ST LC
    300.0000,4.0000,1290.1721,2049.1967,26.738030,13.0000,-2.5000,12.9000,ST LC
    325.0000,-4.0000,1316.0982,2053.2999,26.738030,13.2500,-2.5000,13.1500,NC
    325.0000,4.0000,1312.4989,2060.4445,26.738030,13.2500,-2.5000,13.1500,NC
    350.0000,-4.0000,1338.4250,2064.5477,26.738030,13.5000,-2.5000,13.4000,
    350.0000,4.0000,1334.8257,2071.6923,26.738030,13.5000,-2.5000,13.4000,
    400.0000,-4.0000,1383.0786,2087.0433,26.738030,14.0000,-2.5000,13.9000,END
    400.0000,4.0000,1379.4794,2094.1879,26.738030,14.0000,-2.5000,13.9000,END
    """

  with_tool(() => {
    expect run_command("- --crown 2.5 -s 70 -o -4 -o 4", input: spiraled_right_curve(six_percent))
      == CommandResult { stdout: table_text + "\n" }
  })
}

test "a faulty Superelevation stops the table, but is only read if there's a crown" with scenarios {
  (bank, cause) = each(
    (
      six_percent.replace("<StartofRunoutSta>300</StartofRunoutSta>", ""),
      "has no <StartofRunoutSta>",
    ),
    (
      six_percent.replace(">6<", ">0.06<"),
      "has a <FullSuperelev> of 0.06%, which is below the crown of 2.5%",
    ),
    (
      superelevation_of("10 20 40 60 80 90", "6"),
      "has the middle of its full bank, from station 40.0000 to 60.0000, on a line, which has no inside",
    ),
  )
  table_text = """
    station_m,offset_m,northing_m,easting_m,azimuth_deg,centerline_elevation_m,point
    0.0000,4.0000,1000.0000,2004.0000,0.000000,10.0000,BEGIN
    100.0000,4.0000,1100.0000,2004.0000,0.000000,11.0000,TS
    160.0000,4.0000,1159.5407,2005.9786,5.729578,11.6000,SC
    200.0000,4.0000,1198.4317,2012.5211,13.369015,12.0000,
    240.0000,4.0000,1236.1077,2024.1757,21.008452,12.4000,CS
    300.0000,4.0000,1290.1721,2049.1967,26.738030,13.0000,ST
    400.0000,4.0000,1379.4794,2094.1879,26.738030,14.0000,END
    """

  with_tool(() => {
    expect run_command("- --crown 2.5", input: spiraled_right_curve(bank))
      == rejection(["line 15: <Superelevation> {cause}"])
    expect run_command("- -s 200 -o 4", input: spiraled_right_curve(bank)) == CommandResult {
      stdout: table_text + "\n",
      stderr: "stakeout: warning: <Superelevation> isn't applied, so every elevation is the centerline's (see --crown)\n",
    }
  })
}

// The banks are out of order, and run past the road's ends. The earlier one ends at station 100.
fn banked_left_right_arcs(later_start: Str) -> Text {
  later = superelevation_of("{later_start} 120 150 150 190 210", "-2")
  bare_left_right_arcs(later + superelevation_of("-30 -10 30 40 80 100", "-4"))
}

test "an overlap of two banks is listed with the other mismatches" with scenarios {
  input = banked_left_right_arcs("99.9949")
  limit = "(--gap-tolerance allows 0.005 m)"
  overlap =
    "station 99.9949: the <Superelevation> that begins here overlaps another by 0.0051 m {limit}"
  with_tool(() => {
    expect run_command("- --crown 2", input: input)
      == rejection([overlap, "the alignment is rejected"])
    expect run_command("- --crown 2", input: input.replace("length='200'", "length='201'"))
      == rejection([
        overlap,
        "station 200.0000: the pieces' total length differs from the alignment's by 1 m (--gap-tolerance allows 0.01 m)",
        "the alignment is rejected",
      ])
    expect run_command("- --crown 2 --gap-tolerance 0.0051", input: input).exit_code == 0
    expect run_command("-", input: input).exit_code == 0
  })
}

test "banks can come in any order, meet at a station, and run past the road's ends" with scenarios {
  table_text = """
    station_m,offset_m,northing_m,easting_m,azimuth_deg,centerline_elevation_m,cross_slope_pct,pavement_elevation_m,point
    0.0000,-3.0000,1000.0000,1997.0000,0.000000,20.0000,-2.0000,19.9400,BEGIN
    0.0000,3.0000,1000.0000,2003.0000,0.000000,20.0000,1.0000,20.0300,BEGIN
    10.0000,-3.0000,1009.9240,1996.8759,358.567606,19.9000,-2.0000,19.8400,RC
    10.0000,3.0000,1010.0740,2002.8741,358.567606,19.9000,2.0000,19.9600,RC
    30.0000,-3.0000,1029.7471,1995.8840,355.702817,19.7000,-4.0000,19.5800,FS
    30.0000,3.0000,1030.1967,2001.8671,355.702817,19.7000,4.0000,19.8200,FS
    40.0000,-3.0000,1039.6339,1995.0167,354.270422,19.6000,-4.0000,19.4800,FS
    40.0000,3.0000,1040.2329,2000.9867,354.270422,19.6000,4.0000,19.7200,FS
    55.0000,-3.0000,1054.4157,1993.2530,352.121830,19.4500,-2.5000,19.3750,
    55.0000,3.0000,1055.2381,1999.1964,352.121830,19.4500,2.5000,19.5250,
    60.0000,-3.0000,1059.3269,1992.5421,351.405633,19.4000,-2.0000,19.3400,RC
    60.0000,3.0000,1060.2236,1998.4747,351.405633,19.4000,2.0000,19.4600,RC
    80.0000,-3.0000,1078.8717,1989.0864,348.540844,19.2000,-2.0000,19.1400,LC
    80.0000,3.0000,1080.0637,1994.9668,348.540844,19.2000,0.0000,19.2000,LC
    100.0000,-3.0000,1098.2194,1984.6582,345.676055,19.0000,-2.0000,18.9400,PRC NC
    100.0000,3.0000,1099.7038,1990.4717,345.676055,19.0000,-2.0000,18.9400,PRC NC
    110.0000,-3.0000,1107.9909,1982.2670,346.821971,18.9000,-1.0000,18.8700,
    110.0000,3.0000,1109.3587,1988.1090,346.821971,18.9000,-2.0000,18.8400,
    120.0000,-3.0000,1117.8082,1980.0716,347.967886,18.8000,0.0000,18.8000,LC
    120.0000,3.0000,1119.0590,1985.9398,347.967886,18.8000,-2.0000,18.7400,LC
    150.0000,-3.0000,1147.4962,1974.6693,351.405633,18.5000,2.0000,18.5600,RC FS
    150.0000,3.0000,1148.3928,1980.6020,351.405633,18.5000,-2.0000,18.4400,RC FS
    165.0000,-3.0000,1162.4483,1972.6384,353.124506,18.3500,1.2500,18.3875,
    165.0000,3.0000,1163.1666,1978.5953,353.124506,18.3500,-2.0000,18.2900,
    190.0000,-3.0000,1187.4823,1970.2530,355.989295,18.1000,0.0000,18.1000,LC
    190.0000,3.0000,1187.9020,1976.2383,355.989295,18.1000,-2.0000,18.0400,LC
    200.0000,-3.0000,1197.5240,1969.6498,357.135211,18.0000,-1.0000,17.9700,END
    200.0000,3.0000,1197.8239,1975.6423,357.135211,18.0000,-2.0000,17.9400,END
    """

  with_tool(() => {
    expect run_command("- --crown 2 -s 55 -o -3 -o 3", input: banked_left_right_arcs("100"))
      == CommandResult { stdout: table_text + "\n" }
  })
}

fn full_bank_overlap(line: Int, station: Str, size: Str) -> Text {
  cause = "the <Superelevation> would lean a reverse curve outward, since its full bank overlaps it"
  "line {line}: station {station}: {cause} by {size} m (--gap-tolerance allows 0.005 m)"
}

fn leans_outward(line: Int, station: Str) -> Text {
  "stakeout: warning: line {line}: <Superelevation> leans a curve outward from station {station}, where the road turns the other way\n"
}

test "a full bank can't run onto a curve that turns the other way" with scenarios {
  input = right_left_arcs_between_lines(superelevation_of("10 30 60 200 230 250", "6"))
  with_tool(() => {
    expect run_command("- --crown 2 -s 100 -o -3.5 -o 3.5", input: input)
      == rejection([full_bank_overlap(8, "150.0000", "50"), "the alignment is rejected"])
    expect run_command("- --crown 2 --gap-tolerance 50", input: input).stderr
      == leans_outward(8, "150.0000")
    expect run_command("- --crown 2 --gap-tolerance 60", input: input).stderr == ""
    expect run_command("-", input: input).exit_code == 0
  })
}

test "a bank whose runoff leans a curve outward keeps its table, with a warning" with scenarios {
  table_text = """
    station_m,offset_m,northing_m,easting_m,azimuth_deg,centerline_elevation_m,cross_slope_pct,pavement_elevation_m,point
    0.0000,-3.5000,5001.7500,1996.9689,30.000000,50.0000,-2.0000,49.9300,BEGIN
    0.0000,3.5000,4998.2500,2003.0311,30.000000,50.0000,-2.0000,49.9300,BEGIN
    10.0000,-3.5000,5010.4103,2001.9689,30.000000,50.0000,-2.0000,49.9300,NC
    10.0000,3.5000,5006.9103,2008.0311,30.000000,50.0000,-2.0000,49.9300,NC
    30.0000,-3.5000,5027.7308,2011.9689,30.000000,50.0000,0.0000,50.0000,LC
    30.0000,3.5000,5024.2308,2018.0311,30.000000,50.0000,-2.0000,49.9300,LC
    40.0000,-3.5000,5036.3910,2016.9689,30.000000,50.0000,2.0000,50.0700,RC
    40.0000,3.5000,5032.8910,2023.0311,30.000000,50.0000,-2.0000,49.9300,RC
    50.0000,-3.5000,5045.0513,2021.9689,30.000000,50.0000,4.0000,50.1400,PC
    50.0000,3.5000,5041.5513,2028.0311,30.000000,50.0000,-4.0000,49.8600,PC
    60.0000,-3.5000,5053.7322,2027.2745,32.864789,50.0000,6.0000,50.2100,FS
    60.0000,3.5000,5049.9336,2033.1542,32.864789,50.0000,-6.0000,49.7900,FS
    100.0000,-3.5000,5085.4896,2052.6210,44.323945,50.0000,6.0000,50.2100,
    100.0000,3.5000,5080.5986,2057.6288,44.323945,50.0000,-6.0000,49.7900,
    150.0000,-3.5000,5117.0874,2092.3248,58.647890,50.0000,6.0000,50.2100,PRC
    150.0000,3.5000,5111.1095,2095.9669,58.647890,50.0000,-6.0000,49.7900,PRC
    150.0050,-3.5000,5117.0900,2092.3290,58.646457,50.0000,6.0000,50.2100,FS
    150.0050,3.5000,5111.1122,2095.9713,58.646457,50.0000,-6.0000,49.7900,FS
    170.0050,-3.5000,5128.1355,2108.5709,52.916879,50.0000,2.0000,50.0700,RC
    170.0050,3.5000,5122.5512,2112.7917,52.916879,50.0000,-2.0000,49.9300,RC
    180.0050,-3.5000,5134.2532,2116.2575,50.052090,50.0000,0.0000,50.0000,LC
    180.0050,3.5000,5128.8868,2120.7522,50.052090,50.0000,-2.0000,49.9300,LC
    200.0000,-3.5000,5147.5983,2130.6629,44.323945,50.0000,-1.5999,49.9440,
    200.0000,3.5000,5142.7073,2135.6707,44.323945,50.0000,-2.0000,49.9300,
    205.0000,-3.5000,5151.1552,2134.0511,42.891550,50.0000,-2.0000,49.9300,NC
    205.0000,3.5000,5146.3909,2139.1796,42.891550,50.0000,-2.0000,49.9300,NC
    210.0000,-3.5000,5154.7958,2137.3493,41.459156,50.0000,-2.0000,49.9300,PT
    210.0000,3.5000,5150.1612,2142.5952,41.459156,50.0000,-2.0000,49.9300,PT
    260.0000,-3.5000,5192.2672,2170.4536,41.459156,50.0000,-2.0000,49.9300,END
    260.0000,3.5000,5187.6326,2175.6995,41.459156,50.0000,-2.0000,49.9300,END
    """

  input = right_left_arcs_between_lines(superelevation_of("10 30 60 150.005 180.005 205", "6"))
  with_tool(() => {
    expect run_command("- --crown 2 -s 100 -o -3.5 -o 3.5", input: input)
      == CommandResult { stdout: table_text + "\n", stderr: leans_outward(8, "150.0000") }
  })
}

test "either end of a bank may share just the gap tolerance with a reverse curve" with scenarios {
  verdict = "the alignment is rejected"
  (stations, messages) = each(
    ("10 30 60 100 120 150.005", ""),
    ("10 30 60 100 120 150.0051", leans_outward(8, "150.0000")),
    (
      "10 30 60 150.0051 160 170",
      rejection([full_bank_overlap(8, "150.0000", "0.0051"), verdict]).stderr,
    ),
    ("149.995 160 170 200 230 900", ""),
    ("149.9949 160 170 200 230 900", leans_outward(8, "149.9949")),
    ("-900 30 149.995 200 230 900", leans_outward(8, "50.0000")),
    (
      "10 30 149.9949 200 230 900",
      rejection([full_bank_overlap(8, "149.9949", "0.0051"), verdict]).stderr,
    ),
  )
  input = right_left_arcs_between_lines(superelevation_of(stations, "6"))
  with_tool(() => {
    expect run_command("- --crown 2", input: input).stderr == messages
  })
}

test "a crown moves no stake, and its pavement is the same at any spacing and other offsets" (
  tenths: Tenths,
  offset: i8,
  other_offset: i8,
) with scenarios {
  fine = "-s {F64(tenths) / 2.0} -o {other_offset} -o {offset}"
  coarse = "-s {tenths} -o {offset}"
  input = spiraled_right_curve(six_percent)
  with_tool(() => {
    fine_table = run_command("- {fine} --crown 2.5", input: input).stdout
    coarse_table = run_command("- {coarse} --crown 2.5", input: input).stdout
    plain_table = run_command("- {fine}", input: input).stdout
    expect coarse_table.lines().size >= 11 and plain_table.lines().size >= 13
    for row in coarse_table.lines() { expect fine_table.lines().has(row) }
    for row in plain_table.lines()[1..] { expect fine_table.contains("\n{row.cut_last(',').0},") }
  })
}

test "an extreme bank gives a table of finite numbers" with scenarios {
  stations = each(
    "-1e9 -999999999.9999 200 200 999999999.9999 1e9",
    "-1e9 199.9999 200 200 200.0001 1e9",
    "199.9998 199.9999 200 200 200.0001 200.0002",
  )
  (crown, rate) = each(("0", "5e-324"), ("5e-324", "5e-324"), ("5e-324", "20"), ("19.9", "19.9"))
  input = spiraled_right_curve(superelevation_of(stations, rate))
  with_tool(() => {
    outcome = run_command("- -o -1000000000 -o 1000000000 --crown {crown}", input: input)
    expect (outcome.exit_code, outcome.stderr) == (0, "")
    for word in ["NaN", "Infinity", "-0.0000,"] { expect not outcome.stdout.contains(word) }
  })
}

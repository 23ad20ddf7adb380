// Banks that run onto a curve that turns the other way.
import server/scenarios { CommandResult, run_command }
import /src/main { rejection, with_tool }
import /src/samples { profile_of, right_left_arcs_between_lines, road_file, superelevation_of }
import /src/stations { Station }

fn full_bank_overlap(line: Int, station: Str, size: Str) -> Text {
  cause = "the <Superelevation> would lean a reverse curve outward, since its full bank overlaps it"
  "line {line}: station {station}: {cause} by {size} m (--gap-tolerance allows 0.005 m)"
}

fn leans_outward(line: Int, station: Str) -> Text {
  "stakeout: warning: line {line}: <Superelevation> leans a curve outward from station {station}, where the road turns the other way\n"
}

test "a full bank can't run onto a curve that turns the other way" with scenarios {
  input = right_left_arcs_between_lines(superelevation_of("10 30 60 200 230 250", "6"))
  with_tool(() => {
    expect run_command("- --crown 2 -s 100 -o -3.5 -o 3.5", input: input)
      == rejection([full_bank_overlap(8, "150.0000", "50"), "the alignment is rejected"])
    expect run_command("- --crown 2 --gap-tolerance 50", input: input).stderr
      == leans_outward(8, "150.0000")
    expect run_command("- --crown 2 --gap-tolerance 60", input: input).stderr == ""
    expect run_command("-", input: input).exit_code == 0
  })
}

test "a bank whose runoff leans a curve outward keeps its table, with a warning" with scenarios {
  table_text = """
    station_m,offset_m,northing_m,easting_m,azimuth_deg,centerline_elevation_m,cross_slope_pct,pavement_elevation_m,point
    0.0000,-3.5000,5001.7500,1996.9689,30.000000,50.0000,-2.0000,49.9300,BEGIN
    0.0000,3.5000,4998.2500,2003.0311,30.000000,50.0000,-2.0000,49.9300,BEGIN
    10.0000,-3.5000,5010.4103,2001.9689,30.000000,50.0000,-2.0000,49.9300,NC
    10.0000,3.5000,5006.9103,2008.0311,30.000000,50.0000,-2.0000,49.9300,NC
    30.0000,-3.5000,5027.7308,2011.9689,30.000000,50.0000,0.0000,50.0000,LC
    30.0000,3.5000,5024.2308,2018.0311,30.000000,50.0000,-2.0000,49.9300,LC
    40.0000,-3.5000,5036.3910,2016.9689,30.000000,50.0000,2.0000,50.0700,RC
    40.0000,3.5000,5032.8910,2023.0311,30.000000,50.0000,-2.0000,49.9300,RC
    50.0000,-3.5000,5045.0513,2021.9689,30.000000,50.0000,4.0000,50.1400,PC
    50.0000,3.5000,5041.5513,2028.0311,30.000000,50.0000,-4.0000,49.8600,PC
    60.0000,-3.5000,5053.7322,2027.2745,32.864789,50.0000,6.0000,50.2100,FS
    60.0000,3.5000,5049.9336,2033.1542,32.864789,50.0000,-6.0000,49.7900,FS
    100.0000,-3.5000,5085.4896,2052.6210,44.323945,50.0000,6.0000,50.2100,
    100.0000,3.5000,5080.5986,2057.6288,44.323945,50.0000,-6.0000,49.7900,
    150.0000,-3.5000,5117.0874,2092.3248,58.647890,50.0000,6.0000,50.2100,PRC
    150.0000,3.5000,5111.1095,2095.9669,58.647890,50.0000,-6.0000,49.7900,PRC
    150.0050,-3.5000,5117.0900,2092.3290,58.646457,50.0000,6.0000,50.2100,FS
    150.0050,3.5000,5111.1122,2095.9713,58.646457,50.0000,-6.0000,49.7900,FS
    170.0050,-3.5000,5128.1355,2108.5709,52.916879,50.0000,2.0000,50.0700,RC
    170.0050,3.5000,5122.5512,2112.7917,52.916879,50.0000,-2.0000,49.9300,RC
    180.0050,-3.5000,5134.2532,2116.2575,50.052090,50.0000,0.0000,50.0000,LC
    180.0050,3.5000,5128.8868,2120.7522,50.052090,50.0000,-2.0000,49.9300,LC
    200.0000,-3.5000,5147.5983,2130.6629,44.323945,50.0000,-1.5999,49.9440,
    200.0000,3.5000,5142.7073,2135.6707,44.323945,50.0000,-2.0000,49.9300,
    205.0000,-3.5000,5151.1552,2134.0511,42.891550,50.0000,-2.0000,49.9300,NC
    205.0000,3.5000,5146.3909,2139.1796,42.891550,50.0000,-2.0000,49.9300,NC
    210.0000,-3.5000,5154.7958,2137.3493,41.459156,50.0000,-2.0000,49.9300,PT
    210.0000,3.5000,5150.1612,2142.5952,41.459156,50.0000,-2.0000,49.9300,PT
    260.0000,-3.5000,5192.2672,2170.4536,41.459156,50.0000,-2.0000,49.9300,END
    260.0000,3.5000,5187.6326,2175.6995,41.459156,50.0000,-2.0000,49.9300,END
    """

  input = right_left_arcs_between_lines(superelevation_of("10 30 60 150.005 180.005 205", "6"))
  with_tool(() => {
    expect run_command("- --crown 2 -s 100 -o -3.5 -o 3.5", input: input)
      == CommandResult { stdout: table_text + "\n", stderr: leans_outward(8, "150.0000") }
  })
}

test "either end of a bank may share just the gap tolerance with a reverse curve" with scenarios {
  verdict = "the alignment is rejected"
  (stations, messages) = each(
    ("10 30 60 100 120 150.005", ""),
    ("10 30 60 100 120 150.0051", leans_outward(8, "150.0000")),
    (
      "10 30 60 150.0051 160 170",
      rejection([full_bank_overlap(8, "150.0000", "0.0051"), verdict]).stderr,
    ),
    ("149.995 160 170 200 230 900", ""),
    ("149.9949 160 170 200 230 900", leans_outward(8, "149.9949")),
    ("-900 30 149.995 200 230 900", leans_outward(8, "50.0000")),
    (
      "10 30 149.9949 200 230 900",
      rejection([full_bank_overlap(8, "149.9949", "0.0051"), verdict]).stderr,
    ),
  )
  input = right_left_arcs_between_lines(superelevation_of(stations, "6"))
  with_tool(() => {
    expect run_command("- --crown 2", input: input).stderr == messages
  })
}

test "a lean's station and size keep their four places, however far out the road is"
    with scenarios {
  arcs = """
    <Curve rot="cw" length="100"><Start>0 0</Start><Center>0 1e9</Center><End>100 0</End></Curve>
    <Curve rot="ccw" length="100"><Start>100 0</Start><Center>100 -1e9</Center><End>200 0</End></Curve>
    """

  start: Station = each(-999_999_000.0003, -100, 999_999_000.0007)
  joint = start + 100
  (full_end, verdict) = each(
    (joint, leans_outward(6, "{joint}")),
    (
      joint + 12.3457,
      rejection([full_bank_overlap(6, "{joint}", "12.3457"), "the alignment is rejected"]).stderr,
    ),
  )
  bank =
    superelevation_of("{start} {start + 1} {start + 2} {full_end} {joint + 50} {joint + 60}", "6")
  input = road_file("staStart='{start}'", arcs, bank)
  with_tool(() => {
    expect run_command("- --crown 2", input: input).stderr.starts_with(verdict)
  })
}

test "each piece that turns the other way is judged alone" with scenarios {
  pieces = """
    <Curve rot="cw" length="100" radius="200"><Start>5000 2000</Start><Center>4900 2173.205080757</Center><End>5070.79719532 2069.145876114</End></Curve>
    <Curve rot="ccw" length="0.8" radius="200"><Start>5070.79719532 2069.145876114</Start><Center>5241.59439064 1965.086671472</Center><End>5071.214797404 2069.828230601</End></Curve>
    <Curve rot="ccw" length="0.8" radius="300"><Start>5071.214797404 2069.828230601</Start><Center>5326.784187258 1912.715891907</Center><End>5071.634671835 2070.509189545</End></Curve>
    <Line length="58.4"><Start>5071.634671835 2070.509189545</Start><End>5102.351767108 2120.178295214</End></Line>
    """

  bank = superelevation_of("-30 -10 20 110 140 160", "6")
  profile = profile_of("<PVI>0 50</PVI><PVI>160 50</PVI>")
  input = road_file("staStart='0' length='160'", pieces, bank + profile)
  table_text = """
    station_m,offset_m,northing_m,easting_m,azimuth_deg,centerline_elevation_m,cross_slope_pct,pavement_elevation_m,point
    0.0000,-3.5000,5001.7500,1996.9689,30.000000,50.0000,2.0000,50.0700,BEGIN RC
    20.0000,-3.5000,5018.8359,2008.0074,35.729578,50.0000,6.0000,50.2100,FS
    100.0000,-3.5000,5073.7861,2067.3248,58.647890,50.0000,6.0000,50.2100,PRC
    100.8000,-3.5000,5074.1964,2067.9953,58.418707,50.0000,6.0000,50.2100,PCC
    101.6000,-3.5000,5074.6114,2068.6683,58.265918,50.0000,6.0000,50.2100,PT
    110.0000,-3.5000,5079.0296,2075.8125,58.265918,50.0000,6.0000,50.2100,FS
    130.0000,-3.5000,5089.5492,2092.8224,58.265918,50.0000,2.0000,50.0700,RC
    140.0000,-3.5000,5094.8090,2101.3274,58.265918,50.0000,0.0000,50.0000,LC
    160.0000,-3.5000,5105.3285,2118.3374,58.265918,50.0000,-2.0000,49.9300,END NC
    """

  with_tool(() => {
    expect run_command("- --crown 2 --gap-tolerance 1 -s 100 -o -3.5", input: input)
      == CommandResult { stdout: table_text + "\n" }
  })
}

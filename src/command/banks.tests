// Banked curves, and the Superelevations that are refused.
import server/scenarios { CommandResult, run_command }
import /src/main { rejection, with_tool }
import /src/samples {
  banked_road, bare_left_right_arcs, six_percent, spiraled_right_curve, superelevation_of,
}

// The banks are out of order, and run past the road's ends. The earlier one ends at station 100.
fn banked_left_right_arcs(later_start: Str) -> Text {
  later = superelevation_of("{later_start} 120 150 150 190 210", "-2")
  bare_left_right_arcs(later + superelevation_of("-30 -10 30 40 80 100", "-4"))
}

test "the banked example has the table that README.md shows" with scenarios {
  table_text = """
    station_m,offset_m,northing_m,easting_m,azimuth_deg,centerline_elevation_m,cross_slope_pct,pavement_elevation_m,point
    0.0000,-3.5000,5000.0000,1996.5000,0.000000,50.0000,-2.0000,49.9300,BEGIN
    10.0000,-3.5000,5010.0000,1996.5000,0.000000,50.1000,-2.0000,50.0300,NC
    20.0000,-3.5000,5020.0000,1996.5000,0.000000,50.2000,0.0000,50.2000,LC
    30.0000,-3.5000,5030.0000,1996.5000,0.000000,50.3000,2.0000,50.3700,RC
    40.0000,-3.5000,5040.0000,1996.5000,0.000000,50.4000,4.0000,50.5400,PC
    50.0000,-3.5000,5050.1708,1996.7543,2.864789,50.5000,6.0000,50.7100,FS
    60.0000,-3.5000,5060.3161,1997.5167,5.729578,50.6000,6.0000,50.8100,
    80.0000,-3.5000,5080.4292,2000.5565,11.459156,50.8000,6.0000,51.0100,
    90.0000,-3.5000,5090.3467,2002.8263,14.323945,50.9000,6.0000,51.1100,FS
    100.0000,-3.5000,5100.1384,2005.5890,17.188733,51.0000,4.0000,51.1400,PT
    110.0000,-3.5000,5109.6917,2008.5442,17.188733,51.1000,2.0000,51.1700,RC
    120.0000,-3.5000,5119.2451,2011.4994,17.188733,51.2000,0.0000,51.2000,LC
    130.0000,-3.5000,5128.7985,2014.4546,17.188733,51.3000,-2.0000,51.2300,NC
    140.0000,-3.5000,5138.3518,2017.4098,17.188733,51.4000,-2.0000,51.3300,END
    """

  arguments = "- --crown 2 --spacing 100 --curve-spacing 20 --offset -3.5"
  with_tool(() => {
    expect run_command(arguments, input: banked_road) == CommandResult { stdout: table_text + "\n" }
  })
}

test "a banked curve has its slopes, and its points are staked at any spacing" with scenarios {
  table_text = """
    station_m,offset_m,northing_m,easting_m,azimuth_deg,centerline_elevation_m,cross_slope_pct,pavement_elevation_m,point
    0.0000,-4.0000,1000.0000,1996.0000,0.000000,10.0000,-2.5000,9.9000,BEGIN
    0.0000,4.0000,1000.0000,2004.0000,0.000000,10.0000,-2.5000,9.9000,BEGIN
    70.0000,-4.0000,1070.0000,1996.0000,0.000000,10.7000,-2.5000,10.6000,
    70.0000,4.0000,1070.0000,2004.0000,0.000000,10.7000,-2.5000,10.6000,
    75.0000,-4.0000,1075.0000,1996.0000,0.000000,10.7500,-2.5000,10.6500,NC
    75.0000,4.0000,1075.0000,2004.0000,0.000000,10.7500,-2.5000,10.6500,NC
    100.0000,-4.0000,1100.0000,1996.0000,0.000000,11.0000,0.0000,11.0000,TS LC
    100.0000,4.0000,1100.0000,2004.0000,0.000000,11.0000,-2.5000,10.9000,TS LC
    125.0000,-4.0000,1125.0687,1996.1453,0.994718,11.2500,2.5000,11.3500,RC
    125.0000,4.0000,1124.9298,2004.1441,0.994718,11.2500,-2.5000,11.1500,RC
    140.0000,-4.0000,1140.1698,1996.5965,2.546479,11.4000,4.0000,11.5600,
    140.0000,4.0000,1139.8144,2004.5886,2.546479,11.4000,-4.0000,11.2400,
    160.0000,-4.0000,1160.3394,1998.0186,5.729578,11.6000,6.0000,11.8400,SC FS
    160.0000,4.0000,1159.5407,2005.9786,5.729578,11.6000,-6.0000,11.3600,SC FS
    210.0000,-4.0000,1210.0993,2007.2448,15.278875,12.1000,6.0000,12.3400,
    210.0000,4.0000,1207.9912,2014.9620,15.278875,12.1000,-6.0000,11.8600,
    240.0000,-4.0000,1238.9757,2016.7074,21.008452,12.4000,6.0000,12.6400,CS FS
    240.0000,4.0000,1236.1077,2024.1757,21.008452,12.4000,-6.0000,12.1600,CS FS
    275.0000,-4.0000,1271.3178,2030.9032,25.743312,12.7500,2.5000,12.8500,RC
    275.0000,4.0000,1267.8431,2038.1092,25.743312,12.7500,-2.5000,12.6500,RC
    280.0000,-4.0000,1275.8370,2033.1004,26.101411,12.8000,2.0000,12.8800,
    280.0000,4.0000,1272.3173,2040.2845,26.101411,12.8000,-2.5000,12.7000,
    300.0000,-4.0000,1293.7714,2042.0521,26.738030,13.0000,0.0000,13.0000,ST LC
    300.0000,4.0000,1290.1721,2049.1967,26.738030,13.0000,-2.5000,12.9000,ST LC
    325.0000,-4.0000,1316.0982,2053.2999,26.738030,13.2500,-2.5000,13.1500,NC
    325.0000,4.0000,1312.4989,2060.4445,26.738030,13.2500,-2.5000,13.1500,NC
    350.0000,-4.0000,1338.4250,2064.5477,26.738030,13.5000,-2.5000,13.4000,
    350.0000,4.0000,1334.8257,2071.6923,26.738030,13.5000,-2.5000,13.4000,
    400.0000,-4.0000,1383.0786,2087.0433,26.738030,14.0000,-2.5000,13.9000,END
    400.0000,4.0000,1379.4794,2094.1879,26.738030,14.0000,-2.5000,13.9000,END
    """

  with_tool(() => {
    expect run_command("- --crown 2.5 -s 70 -o -4 -o 4", input: spiraled_right_curve(six_percent))
      == CommandResult { stdout: table_text + "\n" }
  })
}

test "banks can come in any order, meet at a station, and run past the road's ends" with scenarios {
  table_text = """
    station_m,offset_m,northing_m,easting_m,azimuth_deg,centerline_elevation_m,cross_slope_pct,pavement_elevation_m,point
    0.0000,-3.0000,1000.0000,1997.0000,0.000000,20.0000,-2.0000,19.9400,BEGIN
    0.0000,3.0000,1000.0000,2003.0000,0.000000,20.0000,1.0000,20.0300,BEGIN
    10.0000,-3.0000,1009.9240,1996.8759,358.567606,19.9000,-2.0000,19.8400,RC
    10.0000,3.0000,1010.0740,2002.8741,358.567606,19.9000,2.0000,19.9600,RC
    30.0000,-3.0000,1029.7471,1995.8840,355.702817,19.7000,-4.0000,19.5800,FS
    30.0000,3.0000,1030.1967,2001.8671,355.702817,19.7000,4.0000,19.8200,FS
    40.0000,-3.0000,1039.6339,1995.0167,354.270422,19.6000,-4.0000,19.4800,FS
    40.0000,3.0000,1040.2329,2000.9867,354.270422,19.6000,4.0000,19.7200,FS
    55.0000,-3.0000,1054.4157,1993.2530,352.121830,19.4500,-2.5000,19.3750,
    55.0000,3.0000,1055.2381,1999.1964,352.121830,19.4500,2.5000,19.5250,
    60.0000,-3.0000,1059.3269,1992.5421,351.405633,19.4000,-2.0000,19.3400,RC
    60.0000,3.0000,1060.2236,1998.4747,351.405633,19.4000,2.0000,19.4600,RC
    80.0000,-3.0000,1078.8717,1989.0864,348.540844,19.2000,-2.0000,19.1400,LC
    80.0000,3.0000,1080.0637,1994.9668,348.540844,19.2000,0.0000,19.2000,LC
    100.0000,-3.0000,1098.2194,1984.6582,345.676055,19.0000,-2.0000,18.9400,PRC NC
    100.0000,3.0000,1099.7038,1990.4717,345.676055,19.0000,-2.0000,18.9400,PRC NC
    110.0000,-3.0000,1107.9909,1982.2670,346.821971,18.9000,-1.0000,18.8700,
    110.0000,3.0000,1109.3587,1988.1090,346.821971,18.9000,-2.0000,18.8400,
    120.0000,-3.0000,1117.8082,1980.0716,347.967886,18.8000,0.0000,18.8000,LC
    120.0000,3.0000,1119.0590,1985.9398,347.967886,18.8000,-2.0000,18.7400,LC
    150.0000,-3.0000,1147.4962,1974.6693,351.405633,18.5000,2.0000,18.5600,RC FS
    150.0000,3.0000,1148.3928,1980.6020,351.405633,18.5000,-2.0000,18.4400,RC FS
    165.0000,-3.0000,1162.4483,1972.6384,353.124506,18.3500,1.2500,18.3875,
    165.0000,3.0000,1163.1666,1978.5953,353.124506,18.3500,-2.0000,18.2900,
    190.0000,-3.0000,1187.4823,1970.2530,355.989295,18.1000,0.0000,18.1000,LC
    190.0000,3.0000,1187.9020,1976.2383,355.989295,18.1000,-2.0000,18.0400,LC
    200.0000,-3.0000,1197.5240,1969.6498,357.135211,18.0000,-1.0000,17.9700,END
    200.0000,3.0000,1197.8239,1975.6423,357.135211,18.0000,-2.0000,17.9400,END
    """

  with_tool(() => {
    expect run_command("- --crown 2 -s 55 -o -3 -o 3", input: banked_left_right_arcs("100"))
      == CommandResult { stdout: table_text + "\n" }
  })
}

test "an overlap of two banks is listed with the other mismatches" with scenarios {
  input = banked_left_right_arcs("99.9949")
  limit = "(--gap-tolerance allows 0.005 m)"
  overlap =
    "station 99.9949: the <Superelevation> that begins here overlaps another by 0.0051 m {limit}"
  with_tool(() => {
    expect run_command("- --crown 2", input: input)
      == rejection([overlap, "the alignment is rejected"])
    expect run_command("- --crown 2", input: input.replace("length='200'", "length='201'"))
      == rejection([
        overlap,
        "station 200.0000: the pieces' total length differs from the alignment's by 1 m (--gap-tolerance allows 0.01 m)",
        "the alignment is rejected",
      ])
    expect run_command("- --crown 2 --gap-tolerance 0.0051", input: input).exit_code == 0
    expect run_command("-", input: input).exit_code == 0
  })
}

test "a faulty Superelevation stops the table, but is only read if there's a crown" with scenarios {
  (bank, cause) = each(
    (
      six_percent.replace("<StartofRunoutSta>300</StartofRunoutSta>", ""),
      "has no <StartofRunoutSta>",
    ),
    (
      six_percent.replace(">6<", ">0.06<"),
      "has a <FullSuperelev> of 0.06%, which is below the crown of 2.5%",
    ),
    (
      superelevation_of("10 20 40 60 80 90", "6"),
      "has the middle of its full bank, from station 40.0000 to 60.0000, on a line, which has no inside",
    ),
  )
  table_text = """
    station_m,offset_m,northing_m,easting_m,azimuth_deg,centerline_elevation_m,point
    0.0000,4.0000,1000.0000,2004.0000,0.000000,10.0000,BEGIN
    100.0000,4.0000,1100.0000,2004.0000,0.000000,11.0000,TS
    160.0000,4.0000,1159.5407,2005.9786,5.729578,11.6000,SC
    200.0000,4.0000,1198.4317,2012.5211,13.369015,12.0000,
    240.0000,4.0000,1236.1077,2024.1757,21.008452,12.4000,CS
    300.0000,4.0000,1290.1721,2049.1967,26.738030,13.0000,ST
    400.0000,4.0000,1379.4794,2094.1879,26.738030,14.0000,END
    """

  with_tool(() => {
    expect run_command("- --crown 2.5", input: spiraled_right_curve(bank))
      == rejection(["line 15: <Superelevation> {cause}"])
    expect run_command("- -s 200 -o 4", input: spiraled_right_curve(bank)) == CommandResult {
      stdout: table_text + "\n",
      stderr: "stakeout: warning: <Superelevation> isn't applied, so every elevation is the centerline's (see --crown)\n",
    }
  })
}

test "an extreme bank gives a table of finite numbers" with scenarios {
  stations = each(
    "-1e9 -999999999.9999 200 200 999999999.9999 1e9",
    "-1e9 199.9999 200 200 200.0001 1e9",
    "199.9998 199.9999 200 200 200.0001 200.0002",
  )
  (crown, rate) = each(("0", "5e-324"), ("5e-324", "5e-324"), ("5e-324", "20"), ("19.9", "19.9"))
  input = spiraled_right_curve(superelevation_of(stations, rate))
  with_tool(() => {
    outcome = run_command("- -o -1000000000 -o 1000000000 --crown {crown}", input: input)
    expect (outcome.exit_code, outcome.stderr) == (0, "")
    for word in ["NaN", "Infinity", "-0.0000,"] { expect not outcome.stdout.contains(word) }
  })
}

// The columns that --crown adds.
import server/scenarios { CommandResult, run_command }
import /src/main { Tenths, with_tool }
import /src/samples { profile_of, road_with, six_percent, spiraled_right_curve }

test "a crown adds each stake's slope, and its pavement's elevation if there is one"
    with scenarios {
  table_text = """
    station_ft,offset_ft,northing_ft,easting_ft,azimuth_deg,centerline_elevation_ft,cross_slope_pct,pavement_elevation_ft,point
    0.0000,-12.0000,0.0000,-12.0000,0.000000,50.0000,-2.0000,49.7600,BEGIN
    0.0000,0.0000,0.0000,0.0000,0.000000,50.0000,,50.0000,BEGIN
    0.0000,12.0000,0.0000,12.0000,0.000000,50.0000,-2.0000,49.7600,BEGIN
    50.0000,-12.0000,50.0000,-12.0000,0.000000,51.0000,-2.0000,50.7600,
    50.0000,0.0000,50.0000,0.0000,0.000000,51.0000,,51.0000,
    50.0000,12.0000,50.0000,12.0000,0.000000,51.0000,-2.0000,50.7600,
    100.0000,-12.0000,100.0000,-12.0000,0.000000,,-2.0000,,END
    100.0000,0.0000,100.0000,0.0000,0.000000,,,,END
    100.0000,12.0000,100.0000,12.0000,0.000000,,-2.0000,,END
    """

  blank = "\n<Superelevation staStart='0' staEnd='100'/>"
  input = road_with(blank + profile_of("<PVI>0 50</PVI><PVI>60 51.2</PVI>"))
    .replace("Metric", "Imperial")
    .replace("meter", "foot")
  warnings = """
    stakeout: warning: line 3: <Superelevation> has no stations and no rate, so it leaves the crown as it is
    stakeout: warning: the profile only covers stations 0.0000 to 60.0000, so other elevations are left empty
    """

  with_tool(() => {
    expect run_command("- --crown 2 -s 50 -o -12 -o 0 -o 12", input: input)
      == CommandResult { stdout: table_text + "\n", stderr: warnings + "\n" }
  })
}

test "a crown is any number from 0 to 20, and is only rounded to print" with scenarios {
  with_tool(() => {
    for (crown, cells) in [
      ("0", "0.0000,51.2000"),
      ("-0", "0.0000,51.2000"),
      ("2.08333", "-2.0833,30.3667"),
      ("20", "-20.0000,-148.8000"),
    ] {
      expect run_command("road.xml -o 1000 --crown {crown}").stdout.ends_with(",{cells},END\n")
    }

    for wrong in ["-0.0001", "20.0001", "NaN", "inf", "2%", "2,5", "''", ""] {
      outcome = run_command("road.xml --crown {wrong}")
      expect (outcome.exit_code, outcome.stdout) == (2, "")
    }
  })
}

test "a crown moves no stake, and its pavement is the same at any spacing and other offsets" (
  tenths: Tenths,
  offset: i8,
  other_offset: i8,
) with scenarios {
  fine = "-s {F64(tenths) / 2.0} -o {other_offset} -o {offset}"
  coarse = "-s {tenths} -o {offset}"
  input = spiraled_right_curve(six_percent)
  with_tool(() => {
    fine_table = run_command("- {fine} --crown 2.5", input: input).stdout
    coarse_table = run_command("- {coarse} --crown 2.5", input: input).stdout
    plain_table = run_command("- {fine}", input: input).stdout
    expect coarse_table.lines().size >= 11 and plain_table.lines().size >= 13
    for row in coarse_table.lines() { expect fine_table.lines().has(row) }
    for row in plain_table.lines()[1..] { expect fine_table.contains("\n{row.cut_last(',').0},") }
  })
}

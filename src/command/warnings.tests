// The warnings of what a table lacks, and their order.
import server/scenarios { CommandResult, run_command }
import /src/main { warned_of, with_tool }
import /src/samples { finished, profile_of, road_file, road_with, straight_road }
import /src/warnings { unchecked_length }

test "every warning is told, and the table is still printed" with scenarios {
  input = straight_road("<CrossSects/><Cant/><Superelevation/>").replace("Units", "Other")
  table_text = """
    station,offset,northing,easting,azimuth_deg,centerline_elevation,point
    1005.0000,0.0000,500.0000,200.0000,90.000000,,BEGIN
    1105.0000,0.0000,500.0000,300.0000,90.000000,,END
    """

  warnings = warned_of([
    "<Superelevation> isn't applied, so every elevation is the centerline's (see --crown)",
    "<Cant> isn't applied, so every elevation is the centerline's",
    "<CrossSects> isn't applied, so every elevation is the centerline's",
    "the file doesn't state its units",
    unchecked_length("100.0000 units"),
    "the alignment has no design profile, so the elevations are left empty",
  ])

  with_tool(() => {
    expect run_command("- -s 500", input: input)
      == CommandResult { stdout: table_text + "\n", stderr: warnings }
  })
}

test "elevations are left empty on both sides of a short profile" with scenarios {
  table_text = """
    station_m,offset_m,northing_m,easting_m,azimuth_deg,centerline_elevation_m,point
    1005.0000,0.0000,500.0000,200.0000,90.000000,,BEGIN
    1020.0000,0.0000,500.0000,215.0000,90.000000,,
    1040.0000,0.0000,500.0000,235.0000,90.000000,10.1000,
    1060.0000,0.0000,500.0000,255.0000,90.000000,10.3000,
    1080.0000,0.0000,500.0000,275.0000,90.000000,,
    1100.0000,0.0000,500.0000,295.0000,90.000000,,
    1105.0000,0.0000,500.0000,300.0000,90.000000,,END
    """

  input = straight_road(profile_of("<PVI>1030 10</PVI><PVI>1070 10.4</PVI>"))
  with_tool(() => {
    expect run_command("-", input: input) == CommandResult {
      stdout: table_text + "\n",
      stderr: warned_of([
        unchecked_length("100.0000 m"),
        "the profile only covers stations 1030.0000 to 1070.0000, so other elevations are left empty",
      ]),
    }
  })
}

test "with a crown, no warning says that every elevation is the centerline's" with scenarios {
  input = road_with("<CrossSects/><Cant/><Profile>{finished}</Profile>")
  warnings = """
    stakeout: warning: <Cant> isn't applied, so the pavement's elevations don't allow for it
    stakeout: warning: <CrossSects> isn't applied, so the pavement's elevations don't allow for it
    """

  with_tool(() => {
    expect run_command("- --crown 2", input: input).stderr == warnings + "\n"
  })
}

test "a short profile's tolerated grade break is staked, but its end isn't" with scenarios {
  line = "<Line length='100'><Start>5000 2000</Start><End>5086.602540378 2050</End></Line>"
  profile = profile_of("<PVI>0 50</PVI><PVI>30 50.3</PVI><PVI>70 50.78</PVI>")
  input = road_file("staStart='0' length='100'", line, profile)
  table_text = """
    station_m,offset_m,northing_m,easting_m,azimuth_deg,centerline_elevation_m,point
    0.0000,0.0000,5000.0000,2000.0000,30.000000,50.0000,BEGIN
    20.0000,0.0000,5017.3205,2010.0000,30.000000,50.2000,
    30.0000,0.0000,5025.9808,2015.0000,30.000000,50.3000,PVI
    40.0000,0.0000,5034.6410,2020.0000,30.000000,50.4200,
    60.0000,0.0000,5051.9615,2030.0000,30.000000,50.6600,
    80.0000,0.0000,5069.2820,2040.0000,30.000000,,
    100.0000,0.0000,5086.6025,2050.0000,30.000000,,END
    """

  with_tool(() => {
    expect run_command("- --grade-tolerance 0.2", input: input) == CommandResult {
      stdout: table_text + "\n",
      stderr: warned_of([
        "the profile only covers stations 0.0000 to 70.0000, so other elevations are left empty",
      ]),
    }
  })
}

// Which profile is staked.
import server/scenarios { CommandResult, run_command }
import /src/main { rejection, with_tool }
import /src/samples { finished, mill_road, old_road, road_with }

// The table of `road_with` at a spacing of 50.
pub fn table_with(elevations: [Str; 3]) -> Text {
  """
    station_m,offset_m,northing_m,easting_m,azimuth_deg,centerline_elevation_m,point
    0.0000,0.0000,0.0000,0.0000,0.000000,{elevations[0]},BEGIN
    50.0000,0.0000,50.0000,0.0000,0.000000,{elevations[1]},
    100.0000,0.0000,100.0000,0.0000,0.000000,{elevations[2]},END

    """
}

pub fn passed_over(name: Str, state: Str, advice: Str = "--profile can choose it") -> Text {
  problem = "the profile \"{name}\" has the state \"{state}\", so it isn't a design"
  "stakeout: warning: {problem} and is passed over ({advice})\n"
}

test "the table is of the profile that the user chose" with scenarios {
  other = "<ProfAlign name='Flat'><PVI>1000 7</PVI><PVI>1210 7</PVI></ProfAlign></Profile>"
  input = mill_road.replace("</Profile>", other)
  with_tool(() => {
    expect run_command("-", input: input).exit_code == 2
    expect run_command("- --profile Flat", input: input).stdout.ends_with(",7.0000,END\n")
    expect run_command("- --profile 'Finished grade'", input: input) == run_command("road.xml")
  })
}

test "the old road's profile is only staked if it's named" with scenarios {
  input = road_with("<Profile>{old_road}</Profile>")
  with_tool(() => {
    expect run_command("- -s 50", input: input) == CommandResult {
      stdout: table_with(["", "", ""]),
      stderr: passed_over("OldRoad", "existing")
        + "stakeout: warning: the alignment has no design profile, so the elevations are left empty\n",
    }

    expect run_command("- -s 50 --profile OldRoad", input: input) == CommandResult {
      stdout: table_with(["49.0000", "49.5000", "50.0000"]),
      stderr: "stakeout: warning: the profile \"OldRoad\" has the state \"existing\", so it isn't a design, but it's staked as you asked\n",
    }
  })
}

test "a profile that's passed over adds no points, and can't reject the road" with scenarios {
  abandoned =
    old_road.replace("existing", "abandoned").replace("<PVI>100", "<PVI>30 51</PVI><PVI>100")
  input = road_with("<Profile>{abandoned}{finished}</Profile>")
  with_tool(() => {
    expect run_command("- -s 50", input: input) == CommandResult {
      stdout: table_with(["50.0000", "51.0000", "52.0000"]),
      stderr: passed_over("OldRoad", "abandoned"),
    }

    expect run_command("- --profile OldRoad", input: input) == rejection([
      "station 30.0000: the grade changes, with no vertical curve, by 8.095238% (--grade-tolerance allows 0.01%)",
      "the alignment is rejected",
    ])
  })
}

test "a ProfAlign with no state of its own has its Profile's" with scenarios {
  proposed = finished.replace("name=", "state='proposed' name=")
  input =
    road_with("<Profile state='existing'>{old_road.replace("existing", "")}{proposed}</Profile>")
  with_tool(() => {
    expect run_command("- -s 50", input: input) == CommandResult {
      stdout: table_with(["50.0000", "51.0000", "52.0000"]),
      stderr: passed_over("OldRoad", "existing"),
    }
  })
}

test "each profile that's passed over has a warning, unless the user named one" with scenarios {
  unnamed = old_road.replace("name='OldRoad' state='existing'", "")
  others = "<Profile state='destroyed'><ProfSurf name='Ground'/>{old_road}{unnamed}</Profile>"
  input = road_with("{others}<Profile>{finished}</Profile>")
  with_tool(() => {
    expect run_command("-", input: input).stderr
      == passed_over("OldRoad", "existing") + passed_over("", "destroyed")
    expect run_command("- --profile Finished", input: input).stderr == ""
    expect run_command("- -s 50 --profile ''", input: input) == CommandResult {
      stdout: table_with(["49.0000", "49.5000", "50.0000"]),
      stderr: "stakeout: warning: the profile \"\" has the state \"destroyed\", so it isn't a design, but it's staked as you asked\n",
    }
  })
}

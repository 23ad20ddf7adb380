// An alignment's stated length, and the warning when it states none.
import server/scenarios { CommandResult, run_command }
import /src/main { rejection, warned_of, with_tool }
import /src/samples { mill_road, profile_of, road_file, road_of_lines }
import /src/warnings { unchecked_length }

fn wrong_length(station: Str, size: Str, allowed: Str) -> CommandResult {
  problem = "the pieces' total length differs from the alignment's by {size} m"
  rejection([
    "station {station}: {problem} (--gap-tolerance allows {allowed} m)",
    "the alignment is rejected",
  ])
}

test "a road that has lost its first piece is rejected, however many are left" with scenarios {
  with_tool(() => {
    expect run_command("-", input: road_of_lines(40, 400.19, first_north: 0.19))
      == wrong_length("400.0000", "0.19", "0.05")
    expect run_command("-", input: road_of_lines(1000, 10_004.0, first_north: 4.0))
      == wrong_length("10000.0000", "4", "0.05")
  })
}

test "a stated length may be out by a tolerance for each piece, up to ten" with scenarios {
  rows = List.filled_by(13, i => {
    label = if i == 0 { "BEGIN" } else if i == 12 { "END" } else { "POT" }
    "{10 * i}.0000,0.0000,{10 * i}.0000,0.0000,0.000000,,{label}"
  })

  with_tool(() => {
    accepted = run_command("- -s 100", input: road_of_lines(12, 120.05))
    expect (accepted.exit_code, accepted.stdout.lines()[1..].join("\n")) == (0, rows.join("\n"))
    expect run_command("-", input: road_of_lines(12, 119.9499))
      == wrong_length("120.0000", "0.0501", "0.05")
    expect run_command("-", input: road_of_lines(3, 30.02))
      == wrong_length("30.0000", "0.02", "0.015")
  })
}

test "small jumps in the stations can't make up for a missing length" with scenarios {
  var input = road_of_lines(40, 400.19)
  for i in 1..=38 {
    start = "<Start>{10 * i} 0"
    input = input.replace("<Line>{start}", "<Line staStart='{10.005 * F64(i)}'>{start}")
  }

  with_tool(() => {
    expect run_command("-", input: input) == wrong_length("400.1900", "0.19", "0.05")
  })
}

// Each jump is one tolerance, and the stations miss the length by just what six pieces allow.
test "the pieces' own lengths are added up on a short road too" with scenarios {
  arguments = each("-", "- --crown 2")
  var input = road_of_lines(6, 60.055)
  for i in 1..=5 {
    start = "<Start>{10 * i} 0"
    input = input.replace("<Line>{start}", "<Line staStart='{10.005 * F64(i)}'>{start}")
  }

  with_tool(() => {
    expect run_command(arguments, input: input) == wrong_length("60.0250", "0.055", "0.05")
    expect run_command("-", input: input.replace("60.055", "60.05")).exit_code == 0
  })
}

test "a loop that has lost a turn has a warning, if the alignment states no length" with scenarios {
  pieces = """
    <Line><Start>0 0</Start><End>100 0</End></Line>
    <Curve rot="cw" radius="20" delta="450"><Start>100 0</Start><Center>100 20</Center><End>120 20</End></Curve>
    <Line><Start>120 20</Start><End>120 120</End></Line>
    """

  profile = profile_of("<PVI>0 0</PVI><PVI>400 8</PVI>")
  input = road_file("staStart='0'", pieces, profile)
  table_text = """
    station_m,offset_m,northing_m,easting_m,azimuth_deg,centerline_elevation_m,point
    0.0000,0.0000,0.0000,0.0000,0.000000,0.0000,BEGIN
    100.0000,0.0000,100.0000,0.0000,0.000000,2.0000,PC
    131.4159,0.0000,120.0000,20.0000,90.000000,2.6283,PT
    200.0000,0.0000,120.0000,88.5841,90.000000,4.0000,
    231.4159,0.0000,120.0000,120.0000,90.000000,4.6283,END
    """

  with_tool(() => {
    expect run_command("- -s 100", input: input) == CommandResult {
      stdout: table_text + "\n",
      stderr: warned_of([unchecked_length("231.4159 m")]),
    }
  })
}

test "with no stated length, the warning adds up the pieces and not the stations" with scenarios {
  whole = mill_road.replace(` length="210"`, "")
  lines = whole.lines()
  (input, total) = each(
    (whole, "210.0000 m"),
    (lines[..8].join("\n") + lines[12..].join("\n"), "160.0000 m"),
    (whole.replace(`length="35"`, `length="35" staStart="1175.004"`), "210.0000 m"),
  )
  with_tool(() => {
    for arguments in ["-", "- --crown 2"] {
      outcome = run_command(arguments, input: input)
      expect (outcome.exit_code, outcome.stderr) == (0, warned_of([unchecked_length(total)]))
    }
  })
}

// These tests run the real main on a simulated machine. This file has the helpers for that, and the
// tests of how the command ends. Each other subject has a file in command/.
import server/scenarios { CommandResult, run_command, start_command }
import ./samples { mill_road }

// A spacing, in tenths of a unit.
pub type Tenths = Int where 10 <= it <= 500

// Runs a scene on a machine that has Mill Road in road.xml.
pub fn with_tool(scene: fn()) {
  scenarios.run(main, autostart: false, files: [("road.xml", mill_road)], scene)
}

pub fn rejection(messages: [Str]) -> CommandResult {
  CommandResult { exit_code: 1, stderr: messages.map(message => "stakeout: {message}\n").join("") }
}

// Returns what standard error holds after these warnings.
pub fn warned_of(warnings: [Text]) -> Text {
  warnings.map(warning => "stakeout: warning: {warning}\n").join("")
}

table Extreme     | text: Str {
  zero            | "0"
  denormal        | "5e-324"
  smallest_length | "0.0001"
  small           | "0.0002"
  one             | "1"
  ordinary        | "75"
  negative        | "-75"
  nearly_largest  | "999999000"
  largest         | "1e9"
  lowest          | "-1e9"
  huge            | "1e308"
}

// Numbers in the example, as they are spelled there.
table Place        | number: Str {
  start_station    | `"1000"`
  line_length      | `"50"`
  spiral_length    | `"40"`
  arc_length       | `"45"`
  radius           | `"200"`
  curve_length     | `"80"`
  northing         | "5000.000000"
  joint_northing   | "5043.826133"
  vertex_station   | "1110"
  vertex_elevation | "52.2"
}

test "a wrong command line, or a file that can't be read, exits with 2" with scenarios {
  with_tool(() => {
    expect run_command("x")
      == CommandResult { exit_code: 2, stderr: "stakeout: \"x\": no such file or folder\n" }
    expect run_command("road.xml --alignment 'Mill Road' --profile 'Finished grade'").exit_code == 0
    for wrong in ["-s 0", "-s -5", "-s 0.00001", "-o 3,5", "--gap-tolerance -1", "--alignment B"] {
      outcome = run_command("road.xml {wrong}")
      expect (outcome.exit_code, outcome.stdout) == (2, "")
    }
  })
}

test "a reader that goes away ends even a huge table" with scenarios {
  with_tool(() => {
    process = start_command("road.xml -s 0.0001")
    process.close_output()
    expect process.wait_for_exit(1m) == 141
  })
}

test "extreme numbers and tolerances give a refusal, or a table of finite numbers" (
  changes: [(Place, Extreme); 3],
) with scenarios {
  var input = copy mill_road
  for (place, extreme) in changes {
    quote = if place.number.starts_with("\"") { "\"" } else { "" }
    input = input.replace(place.number, "{quote}{extreme.text}{quote}")
  }

  tolerances = "--gap-tolerance 1e9 --angle-tolerance 180 --grade-tolerance 1e9"
  with_tool(() => {
    outcome = run_command("- -s 100000000 -o 1000000000 {tolerances}", input: input)
    expect outcome.exit_code == if outcome.stdout.is_empty() { 1 } else { 0 }
    for word in ["NaN", "Infinity"] { expect not (outcome.stdout + outcome.stderr).contains(word) }
  })
}

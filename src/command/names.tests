// Choosing an alignment or a profile by its name, which two may share.
import server/scenarios { CommandResult, run_command }
import /src/main { rejection, with_tool }
import /src/samples { document, finished, old_road, profile_of, road_file, road_with }
import ./profiles { passed_over, table_with }

// Each is on a line of its own, from line 3.
fn alignments_named(names: [Str]) -> Text {
  line = "<CoordGeom><Line><Start>0 0</Start><End>9 0</End></Line></CoordGeom>"
  alignments = names.map(name => "\n<Alignment name='{name}' staStart='0'>{line}</Alignment>")
  document("\n" + alignments.join("</Alignments><Alignments>"))
}

// With few names, two often share one.
table Name | text: Str {
  first    | "A"
  second   | "B"
  blank    | ""
}

test "an old profile that has the design's name has to be renamed before it's used" with scenarios {
  input = road_with("<Profile>\n{old_road}\n{finished}</Profile>")
    .replace("OldRoad", "A")
    .replace("Finished", "A")
  advice = `rename one of the profiles named "A", on line 3 and line 4`
  with_tool(() => {
    expect run_command("- -s 50", input: input) == CommandResult {
      stdout: table_with(["50.0000", "51.0000", "52.0000"]),
      stderr: passed_over("A", "existing", "to use it, {advice}"),
    }

    expect run_command("- --profile A", input: input)
      == rejection(["line 4: <ProfAlign> has the same name as an earlier profile, so {advice}"])
  })
}

test "an option is only suggested for the names that aren't shared" with scenarios {
  advice =
    `a shared name can't be used, so rename one of the alignments named "A", on line 3 and line 4`
  twins = alignments_named(["A", "A"])
  mixed = alignments_named(["A", "A", "B"])
  (arguments, input, message) = each(
    ("-", twins, "the file has more than one alignment: {advice}"),
    ("-", mixed, "choose the alignment with --alignment: the file has \"B\"; {advice}"),
    ("- --alignment C", twins, "no alignment is named \"C\": {advice}"),
    ("- --alignment C", mixed, "no alignment is named \"C\": the file has \"B\"; {advice}"),
  )
  with_tool(() => {
    expect run_command(arguments, input: input)
      == CommandResult { exit_code: 2, stderr: "stakeout: {message}\n" }
  })
}

test "each name in a message can be chosen, or else has advice to rename it and all its lines" (
  drawn: List<(Name, Bool)>,
  wanted: Name?,
  are_profiles: Bool,
) with scenarios {
  entries = drawn.first_items(6)
  profiles = entries.map(((name, is_design)) => {
    "\n" + (if is_design { finished } else { old_road })
      .replace("OldRoad", name.text)
      .replace("Finished", name.text)
  })

  (option, input) = if are_profiles {
    ("--profile", road_with("<Profile>{profiles.join("</Profile><Profile>")}</Profile>"))
  } else {
    ("--alignment", alignments_named(entries.map(((name, _)) => name.text)))
  }

  arguments = if wanted is some(name) { "- {option} '{name.text}'" } else { "-" }
  with_tool(() => {
    messages = run_command(arguments, input: input).stderr
    for name in Name.all {
      lines = List
        .filled_by(entries.size, i => i)
        .filter(i => entries[i].0 == name)
        .map(i => "line {i + 3}")
      quoted = "\"{name.text}\""
      if lines.size == 1 {
        expect run_command("- {option} '{name.text}'", input: input).exit_code == 0
        expect not messages.contains("named {quoted}")
      } else if lines.size > 1 {
        if wanted == name { expect messages.contains(quoted) }
        for message in messages.lines().filter(message => message.contains(quoted)) {
          advice = message.trim_prefix("stakeout: warning: the profile {quoted} has the state")
          expect advice.count(quoted) == 1 and not advice.contains("can choose")
          expect message.contains(
            "rename one of the {option[2..]}s named {quoted}, on {lines.join(" and ")}"
          )
        }
      }
    }
  })
}

test "the alignment that's chosen is staked, whatever another or a parcel holds" with scenarios {
  pieces = """
    <Curve rot="cw" length="40" radius="200"><Start>5000 2000</Start><Center>4900 2173.205080757</Center><End>5032.417195268 2023.319503074</End></Curve>
    <Curve rot="cw" length="30" radius="100"><Start>5032.417195268 2023.319503074</Start><Center>4966.208597634 2098.262291916</Center><End>5051.607195294 2046.232689594</End></Curve>
    """

  profile = profile_of("<PVI>0 50</PVI><PVI>70 51.4</PVI>")
  other = "<Alignment name='B' staStart='0'><CoordGeom><Chain>1 2</Chain></CoordGeom></Alignment>"
  parcel =
    "<Parcels><Parcel name='Lot 1'><Alignments><StaEquation/></Alignments></Parcel></Parcels>"
  input = road_file("name='A' staStart='0' length='70'", pieces, profile)
    .replace("</Alignments>", "{other}</Alignments>{parcel}")
  table_text = """
    station_m,offset_m,northing_m,easting_m,azimuth_deg,centerline_elevation_m,point
    0.0000,0.0000,5000.0000,2000.0000,30.000000,50.0000,BEGIN
    40.0000,0.0000,5032.4172,2023.3195,41.459156,50.8000,PCC
    50.0000,0.0000,5039.5682,2030.3037,47.188734,51.0000,
    70.0000,0.0000,5051.6072,2046.2327,58.647890,51.4000,END
    """

  with_tool(() => {
    expect run_command("- --alignment A -s 50", input: input)
      == CommandResult { stdout: table_text + "\n" }
    expect run_command("-", input: input) == CommandResult {
      exit_code: 2,
      stderr: "stakeout: choose the alignment with --alignment: the file has \"A\", \"B\"\n",
    }
  })
}

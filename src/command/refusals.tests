// Files that are refused, and the lines that the messages give.
import server/scenarios { run_command }
import /src/main { rejection, with_tool }
import /src/samples { mill_road, superelevation_of }

test "unsupported geometry stops the table, and its line is given" with scenarios {
  with_tool(() => {
    expect run_command("-", input: mill_road.replace("ParaCurve", "CircCurve")) == rejection([
      "line 36: <CircCurve> isn't supported, and the stakes could be wrong without it",
    ])
  })
}

test "a part that's just outside its alignment stops the table, whatever the options"
    with scenarios {
  (end_tag, line) = each(("</Alignment>", 41), ("</Alignments>", 42))
  (name, element) = each(
    ("Superelevation", superelevation_of("1030 1050 1090 1135 1175 1195", "6")),
    ("StaEquation", `<StaEquation staBack="1100" staAhead="1200" staInternal="1100"/>`),
  )
  input = mill_road.replace(end_tag, "{end_tag}\n{element}")
  with_tool(() => {
    for arguments in [
      "-",
      "- --crown 2 -s 100 -o -3.5 -o 3.5",
      "- --alignment B",
      "- --profile B",
    ] {
      expect run_command(arguments, input: input) == rejection([
        "line {line}: <{name}> is outside any <Alignment>, and the stakes could be wrong without it",
      ])
    }
  })
}

test "a comment that has lost its end can't swallow a vertical curve" with scenarios {
  input = mill_road
    .replace("<ParaCurve", "<!-- crest -><ParaCurve")
    .replace("<PVI>1210", "<!-- end --><PVI>1210")
  with_tool(() => {
    expect run_command("-", input: input)
      == rejection(["line 36: a closing --> is missing before the next <!--"])
  })
}

test "a refusal or a warning has the same line, whatever the file's line ends" with scenarios {
  road = mill_road.replace("\n", each("\n", "\r\n", "\r"))
  last_line = `<Line length="35">`
  with_tool(() => {
    expect run_command("-", input: road.replace(last_line, "<Chain/>{last_line}"))
      == rejection(["line 28: <Chain> isn't supported, and the stakes could be wrong without it"])
    expect run_command(
      "- --crown 2",
      input: road.replace("<Profile>", "<Superelevation/><Profile>"),
    ).stderr
      == "stakeout: warning: line 33: <Superelevation> has no stations and no rate, so it leaves the crown as it is\n"
  })
}

test "a bare & is reported on its own line, and not on the next tag's" with scenarios {
  with_tool(() => {
    expect run_command("-", input: mill_road.replace("</Line>", "</Line> &"))
      == rejection(["line 12: an & isn't escaped"])
    project = "<Project name='Mill Road'>Smith &\nSons\n\n</Project>"
    expect run_command("-", input: mill_road.replace("<Units>", "{project}<Units>"))
      == rejection(["line 3: an & isn't escaped"])
  })
}

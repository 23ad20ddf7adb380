// An alignment's stated start and length, against those of its pieces.
import ./landxml { Choice, read, road }
import ./mismatch { Kind, default_tolerances, outlines }
import ./samples { document, road_of_lines }

fn problems(text: Str) -> List<(Kind, F64, F64)> {
  outlines(read(text, Choice {}).mismatches(default_tolerances))
}

test "a piece that's missing from either end is a mismatch" {
  text = document(road("A"))
  expect problems(text) == []
  expect problems(text.replace("length='100'", "length='130'")) == [(:wrong_length, 150.0, 30.0)]
  expect problems(text.replace("<Line>", "<Line staStart='70'>")) == [(:station_jump, 50.0, 20.0)]
}

test "the first piece may start within the gap tolerance of the alignment, on either side" {
  text = document(road("A"))
  expect problems(text.replace("<Line>", "<Line staStart='{each("49.995", "50.005")}'>")) == []
  expect problems(text.replace("<Line>", "<Line staStart='{each("49.9949", "50.0051")}'>"))
    == [(:station_jump, 50.0, 0.0051)]
}

test "the stated length may be out by the gap tolerance for each piece, up to ten" {
  (count, allowed, too_much) = each(
    (1, 0.005, 0.0051),
    (2, 0.01, 0.0101),
    (10, 0.05, 0.0501),
    (20, 0.05, 0.0501),
    (100, 0.05, 0.0501),
  )
  side = each(1.0, -1.0)
  step = 100 / count
  expect problems(road_of_lines(count, 100.0 + side * allowed, step, first_station: 50)) == []
  expect problems(road_of_lines(count, 100.0 + side * too_much, step, first_station: 50))
    == [(:wrong_length, 150.0, too_much)]
}

test "with jumps in the stations, the pieces' own lengths may be out by ten tolerances" {
  count = each(10, 20)
  side = each(1.0, -1.0)
  step = 100 / count
  miss = each(0.05, 0.0501)

  // The last piece's station jumps toward the stated length, so the stations alone would pass.
  last = "<Start>{100 - step} 0"
  jump = side * 0.005
  text = road_of_lines(count, 100.0 + side * miss, step, first_station: 50)
    .replace("<Line>{last}", "<Line staStart='{F64(150 - step) + jump}'>{last}")
  expect problems(text).map(((kind, _, size)) => (kind, size))
    == if miss == 0.05 { [] } else { [(:wrong_length, 0.0501)] }
}

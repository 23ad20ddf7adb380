import ./road { read }
import ./samples { profile_of, straight_road }

pub fn unchecked_length(total: Str) -> Text {
  "the alignment states no length, so its length couldn't be checked: its pieces add up to {total}"
}

test "there's a warning for each thing that the table lacks" {
  expect for_road(read(straight_road("<Superelevation/>").replace("Units", "Other"))) == [
    "<Superelevation> isn't applied, so every elevation is the centerline's (see --crown)",
    "the file doesn't state its units",
    unchecked_length("100.0000 units"),
    "the alignment has no design profile, so the elevations are left empty",
  ]
}

test "each part that isn't applied has a warning of its own" {
  name = each("Superelevation", "Cant", "CrossSects")
  level = profile_of("<PVI>1005 10</PVI><PVI>1105 10</PVI>")
  hint = if name == "Superelevation" { " (see --crown)" } else { "" }
  expect for_road(read(straight_road("{level}<{name}><Anything/></{name}>"))) == [
    "<{name}> isn't applied, so every elevation is the centerline's{hint}",
    unchecked_length("100.0000 m"),
  ]
}

// The helpers here are shared with the tests in landxml/.
import ./landxml/candidates { BadChoice }
import ./samples { document }
import ./stations

pub const geometry = "<CoordGeom><Line><Start>0 0</Start><End>100 0</End></Line></CoordGeom>"

pub fn road(name: Str, more: Str = "") -> Text {
  "<Alignment name='{name}' staStart='50' length='100'>{geometry}{more}</Alignment>"
}

pub fn level(name: Str, elevation: Int) -> Text {
  "<ProfAlign name='{name}'><PVI>50 {elevation}</PVI><PVI>150 {elevation}</PVI></ProfAlign>"
}

pub fn refusal(text: Str, choice: Choice = Choice {}) -> Text {
  _ = read(text, choice) catch e {
    return match e {
      xml.Error(error) => error.message
      BadChoice(bad) => bad.message
    }
  }

  "accepted"
}

test "a file with no alignment is refused" {
  expect refusal("<svg/>") == "<svg> is the root element, so this isn't LandXML"
  expect refusal(document("")) == "<LandXML> has no <Alignment>"
}

test "whichever character a file loses, it's refused or keeps every piece and vertex" {
  note = each("<!-- note -->", "<?note here?>", "<Feature><![CDATA[note]]></Feature>")
  lines = List.filled_by(3, i => "<Line><Start>{i} 0</Start><End>{i + 1} 0</End></Line>")
  points = List.filled_by(4, i => "<PVI>{i} 7</PVI>")
  profile = "<Profile><ProfAlign>{points.join(note)}</ProfAlign></Profile>"
  pieces = "<CoordGeom>{lines.join(note)}</CoordGeom>"
  whole = document("<Alignment staStart='0'>{pieces}{note}{profile}{note}</Alignment>")
  expect refusal(whole) == "accepted"

  for lost in 0..whole.size {
    alignment = read(whole[..lost] + whole[lost + 1..], Choice {}) catch xml.Error(_) { continue }
    expect (alignment.centerline.segments.size, alignment.profile?.vertices.size else 0) == (3, 4)
  }
}

test "the least length, radius and step are accepted anywhere" (place: i32, fraction: u16) {
  // These are exact decimals, so only the reader's floats can bring them closer.
  here = stations.Length.units(Int(place) * 4000 + Int(fraction))
  next = here + 0.0001
  line = "<Line><Start>{here} 0</Start><End>{next} 0</End></Line>"
  arc = "<Start>{here} 0</Start><Center>{next} 0</Center><End>{next + 0.0001} 0</End>"
  profile = "<Profile><ProfAlign><PVI>{here} 1</PVI><PVI>{next} 1</PVI></ProfAlign></Profile>"
  parts = each(
    "<CoordGeom>{line}</CoordGeom>",
    "<CoordGeom><Curve rot='cw'>{arc}</Curve></CoordGeom>",
    "{geometry}{profile}",
  )
  expect refusal(document("<Alignment staStart='0'>{parts}</Alignment>")) == "accepted"
}

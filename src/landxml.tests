// The helpers here are shared with the tests in landxml/.
import ./landxml/candidates { BadChoice }
import ./samples { document }
import ./stations

pub const geometry = "<CoordGeom><Line><Start>0 0</Start><End>100 0</End></Line></CoordGeom>"

pub fn road(name: Str, more: Str = "") -> Text {
  "<Alignment name='{name}' staStart='50' length='100'>{geometry}{more}</Alignment>"
}

pub fn level(name: Str, elevation: Int) -> Text {
  "<ProfAlign name='{name}'><PVI>50 {elevation}</PVI><PVI>150 {elevation}</PVI></ProfAlign>"
}

pub fn refusal(text: Str, choice: Choice = Choice {}) -> Text {
  _ = read(text, choice) catch e {
    return match e {
      xml.Error(error) => error.message
      BadChoice(bad) => bad.message
    }
  }

  "accepted"
}

test "a file with no alignment is refused" {
  expect refusal("<svg/>") == "<svg> is the root element, so this isn't LandXML"
  expect refusal(document("")) == "<LandXML> has no <Alignment>"
}

test "of several faults, the first that's read is reported" {
  // Each is the text to replace, its faulty version, and how the message begins.
  faults = [
    ("<Cant/>", "<Chain/>", "<Chain>"),
    ("<ProfSurf/>", "<ProfAlign name='B'/>", "choose the profile"),
    ("<Feature/>", "<CoordGeom/>", "<Alignment> has more than one"),
    ("staStart='50'", "", "<Alignment> has no staStart"),
    ("'meter'", "'mile'", "<Metric>"),
    ("length='100'", "length='?'", "<Alignment> needs its length"),
    ("<End>100 0", "<End>100", "<End>"),
    ("<PVI>150 1", "<PVI>150", "<PVI>"),
    ("<Superelevation>", "<Superelevation>6", "<Superelevation>"),
  ]

  profile = "<Profile>{level("A", 1)}<ProfSurf/></Profile>"
  var text = document(road("A", "<Superelevation></Superelevation>{profile}<Feature/><Cant/>"))
  expect refusal(text, Choice { crown: 2.0 }) == "accepted"
  for (sound, faulty, message) in reverse faults {
    text = text.replace(sound, faulty)
    expect refusal(text, Choice { crown: 2.0 }).starts_with(message)
  }
}

test "whichever character a file loses, it's refused or keeps every piece and vertex" {
  note = each("<!-- note -->", "<?note here?>", "<Feature><![CDATA[note]]></Feature>")
  lines = List.filled_by(3, i => "<Line><Start>{i} 0</Start><End>{i + 1} 0</End></Line>")
  points = List.filled_by(4, i => "<PVI>{i} 7</PVI>")
  profile = "<Profile><ProfAlign>{points.join(note)}</ProfAlign></Profile>"
  pieces = "<CoordGeom>{lines.join(note)}</CoordGeom>"
  whole = document("<Alignment staStart='0'>{pieces}{note}{profile}{note}</Alignment>")
  expect refusal(whole) == "accepted"

  for lost in 0..whole.size {
    alignment = read(whole[..lost] + whole[lost + 1..], Choice {}) catch xml.Error(_) { continue }
    expect (alignment.centerline.segments.size, alignment.profile?.vertices.size else 0) == (3, 4)
  }
}

test "the least length, radius and step are accepted anywhere" (place: i32, fraction: u16) {
  // These are exact decimals, so only the reader's floats can bring them closer.
  here = stations.Length.units(Int(place) * 4000 + Int(fraction))
  next = here + 0.0001
  line = "<Line><Start>{here} 0</Start><End>{next} 0</End></Line>"
  arc = "<Start>{here} 0</Start><Center>{next} 0</Center><End>{next + 0.0001} 0</End>"
  profile = "<Profile><ProfAlign><PVI>{here} 1</PVI><PVI>{next} 1</PVI></ProfAlign></Profile>"
  parts = each(
    "<CoordGeom>{line}</CoordGeom>",
    "<CoordGeom><Curve rot='cw'>{arc}</Curve></CoordGeom>",
    "{geometry}{profile}",
  )
  expect refusal(document("<Alignment staStart='0'>{parts}</Alignment>")) == "accepted"
}

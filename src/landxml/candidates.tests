import /src/landxml { Choice, level, read, refusal, road }
import /src/samples { document }

test "one of several alignments has to be chosen, and the others aren't read" {
  text = document(road("A") + road("B", "<StaEquation/>"))
  expect refusal(text) == `choose the alignment with --alignment: the file has "A", "B"`
  expect refusal(text, Choice { alignment: "A" }) == "accepted"
  expect refusal(text, Choice { alignment: "B" }).starts_with("<StaEquation> isn't supported")
  expect refusal(text, Choice { alignment: "C" })
    == `no alignment is named "C": the file has "A", "B"`
  expect refusal(document(road("A") + road("A")), Choice { alignment: "A" })
    == `<Alignment> has the same name as an earlier alignment, so rename one of the alignments named "A", on line 1 and line 1`
}

test "the chosen alignment has its own pieces and profile, whichever group it's in" {
  group = each(0..3)
  roads = List.filled_by(3, i => {
    road("{i}", "<Profile>{level("design", i)}</Profile>").replace("100 0", "100 {i}")
  })

  alignment =
    read(document(roads.join("</Alignments><Alignments>")), Choice { alignment: "{group}" })
  expect alignment.centerline.segments.map(segment => segment.stated_end.east) == [F64(group)]
  expect alignment.profile?.elevation_at(70.0) == F64(group)
}

test "one of several design profiles has to be chosen, and a ground profile isn't one" {
  text =
    document(road("A", "<Profile>{level("low", 1)}</Profile><Profile>{level("high", 2)}</Profile>"))
  expect refusal(text) == `choose the profile with --profile: the file has "low", "high"`
  expect read(text, Choice { profile: "high" }).profile?.elevation_at(70.0) == 2.0

  ground = document(road("A", "<Profile><ProfSurf name='ground'/></Profile>"))
  expect read(ground, Choice {}).profile is none
  expect refusal(ground, Choice { profile: "ground" })
    == `no profile is named "ground": the file has none`
}

# Notes

## Open questions
- Should a bank's shares of neighboring opposed pieces be added up? Each piece is judged alone, as
  the ticket words it. That only shows if a piece is no longer than the gap tolerance: at a
  tolerance of 1, a bank that covers 0.8 of each of two such pieces gets no warning.
- Should a part be refused in an `Alignments` that's itself inside something else, such as a parcel?
  It's ignored, since no alignment is read from there. One in an `Alignments` that's nested in
  another is refused.

## Rules that must always hold
1. I never get a table for a road whose pieces miss each other, or differ in direction, by more
   than my tolerances. I'm told the station and size of each mismatch. A road that joins within
   them isn't rejected for its joints.
2. A station and offset have the same coordinates, whatever spacing I choose.
3. Geometry that the program doesn't understand stops it. It's never skipped.
4. Each stake is where the design puts it, on the side that I asked for, at the elevation of the
   design or of the profile that I named.
5. The table has both ends of the road and every multiple of my spacing between them, once each
   and in order, and no station off the road.
6. A rejected file prints no part of a table.
7. I never get a table for a road whose pieces differ from its stated length by more than ten gap
   tolerances.
8. No elevation comes from a profile that isn't a design, unless I named that profile.
9. `--crown` moves no stake and changes no centerline elevation, and a stake's pavement elevation is
   the same whatever spacing and other offsets I choose.
10. The outside of a bank is never lower than its inside at the same distance, and no slope is
    steeper than the greater of the crown and that bank's rate.
11. No `Superelevation` is silently skipped: each is applied, warned of or refused.
12. On a curve, neighboring stations are never further apart than my curve spacing.
13. The curve spacing changes nothing in the row for a station and offset.
14. No bank leans a curve outward for more than the gap tolerance, unless I'm warned.
15. I never get a table whose length wasn't checked against a stated one, unless I'm warned.
16. A line number in a message is where I find that thing in the file, whatever its line ends.

## Other rules
- Directions come from coordinates: a line's Start and End, an arc's Start and Center, and a
  spiral's Start and PI. A file with coarsely rounded coordinates may need looser tolerances.
- What only repeats the geometry, such as `AlignPIs` or `delta`, isn't compared with it, and can
  contradict the pieces with no warning.
- A stated `length` or `radius` is used in place of the one that the coordinates imply. The piece
  then has to reach its own End within the gap tolerance.
- An arc that turns by more than 359 degrees has to state its `length`.
- A joint's gap is measured to the next Start both from where the piece leads and from its stated
  End. Each has to be within the tolerance, and the first that isn't is reported.
- A piece's stated `staStart` is used, and has to be within the gap tolerance of the station where
  the previous piece ends. The first piece's is compared with the alignment's.
- A station that falls in a tolerated jump is staked at the end of the piece before it.
- The alignment's stated `length` has to match the distance from its first station to its last,
  within the gap tolerance for each piece, but ten gap tolerances at most. A difference equal to
  that allowance passes. The message gives the allowance as what `--gap-tolerance` allows.
- The pieces' own lengths, without any jumps in their stations, also have to add up to the stated
  `length` within ten gap tolerances, however few they are. That's only reported if the stations
  pass.
- Spaces around a `state` are dropped, so a blank one counts as none. Capitals matter: `Proposed`
  isn't a design.
- The `state` of an alignment or a piece isn't read, since a repaved road keeps its centerline.
- With `--profile`, the profiles that weren't named get no warning, whatever their state.
- A missing `name` counts as an empty one, so two alignments or profiles that have none share it.
- A change of grade with no parabola is a mismatch, with its own tolerance.
- Vertical curves may overlap each other, or the profile's ends, by the gap tolerance at most.
- A vertical curve that reaches less than 0.0001 to either side of its vertex counts as no curve.
  There's no other shortest curve.
- If the profile is missing or covers only part of the road, the table is still printed, with a
  warning, and the elevations that it doesn't cover are left empty.
- A profile's first and last slopes are continued by the gap tolerance, plus 0.00005 for the
  rounding of a station, and no further.
- All mismatches are listed, by station. Of other faults, only the first is reported.
- Stations, spacings and offsets have four decimal places. A named point is staked at its station
  as rounded to those, and a joint's station belongs to the piece that starts there.
- For `--curve-spacing` and for banks, a curve's ends are its joints' stations as rounded, so it
  includes a tolerated jump after it. Any finite radius makes a curve, however large it is.
- An offset is measured square to the centerline, even if it reaches past the center of a curve.
- The crown and a `Superelevation`'s rate aren't rounded, however many places they have.
- With a crown of 0, each RC is at its LC. An RC is staked at its station as rounded, with that
  station's slope, which can differ from the crown in the last places if the runoff is very short.
- The station midway between the two FS isn't rounded. At a joint, it belongs to the piece that
  starts there. A spiral whose radii are both `INF` counts as a line.
- The overlap of two `Superelevation`s is the length that they share, on the road or off it. Every
  pair that overlaps is listed.
- A bank is checked against opposed pieces over its whole stretch, even where another governs, or
  where a crown of 0 leaves it level.
- In a tolerated overlap, the points of both are staked. If the later ends first, the earlier governs
  again after it. If they begin together, the later in the file governs, with a warning.
- A `Superelevation` with none of the seven values is still refused for an adverse `AdverseSE`, an
  unknown element or stray text. An empty value isn't a number, and an empty `AdverseSE` is refused.
- Coordinates, stations and lengths have to be within a billion of 0, where a float still holds four
  places. A piece's length and radius, and the step between a profile's points, are at least 0.0001.
- A file with no `Units` gets a warning, and no unit in its column names. One whose `elevationUnit`
  differs from its unit of length is refused, as is one that's both `Metric` and `Imperial`.
- A part that's outside its alignment is refused before any question of which alignment to use.
- The `version` of LandXML isn't checked, since anything unknown in the alignment is refused.
- A point that has both coordinates and a `pntRef` uses its coordinates.
- A file that isn't UTF-8 or UTF-16 is read as Latin-1, whatever it declares. A name with other
  characters, such as Windows-1252's dash, can only be chosen once the file is saved as UTF-8.
- An element's line is that of its `<`. What's missing from a tag, such as its `>`, is reported on
  the line of the tag's last part, and a `<` in a value on the line of the `<`.
- XML that nests more than 200 deep is refused.
- A comment, a processing instruction or a CDATA section is refused if it holds the start of another
  of its kind, even where XML allows that, since it has probably lost its end.

# Notes

## Rules that must always hold
1. I never get a table for a road whose pieces miss each other, or differ in direction, by more
   than my tolerances. I'm told the station and size of each mismatch. A road that joins within
   them isn't rejected for its joints.
2. The row for a station and offset is the same whatever spacing, curve spacing and other offsets I
   choose. `--crown` moves no stake and changes no centerline elevation.
3. Nothing that shapes the road is silently skipped. Geometry that the program doesn't understand
   stops it, and each `Superelevation` is applied, warned of or refused.
4. Each stake is where the design puts it, on the side that I asked for. Its elevation is the
   design's, and never that of another profile unless I named that one.
5. The table has both ends of the road and every multiple of my spacing between them, once each
   and in order, and no station off the road. On a curve, neighboring stations are never further
   apart than my curve spacing.
6. A rejected file prints no part of a table.
7. I never get a table for a road whose pieces differ from its stated length by more than ten gap
   tolerances. If it states none, I'm warned that its length wasn't checked.
8. The outside of a bank is never lower than its inside at the same distance, and no slope is
   steeper than the greater of the crown and that bank's rate. No bank leans a curve outward for
   more than the gap tolerance, unless I'm warned.
9. A line number in a message is where I find that thing in the file, whatever its line ends.

## Other rules
### Reading the file
- A file that isn't UTF-8 or UTF-16 is read as Latin-1, whatever it declares. A name with other
  characters, such as Windows-1252's dash, can only be chosen once the file is saved as UTF-8.
- XML that nests more than 200 deep is refused.
- A comment, a processing instruction or a CDATA section is refused if it holds the start of another
  of its kind, even where XML allows that, since it has probably lost its end.
- The `version` of LandXML isn't checked, since anything unknown in the alignment is refused.
- A file with no `Units` gets a warning, and no unit in its column names. One whose `elevationUnit`
  differs from its unit of length is refused, as is one that's both `Metric` and `Imperial`.
- Coordinates, stations and lengths have to be within a billion of 0, where a float still holds four
  places. A piece's length and radius, and the step between a profile's points, are at least 0.0001.
- A point that has both coordinates and a `pntRef` uses its coordinates.

### Names and states
- A missing `name` counts as an empty one, so two alignments or profiles that have none share it.
- Spaces around a `state` are dropped, so a blank one counts as none. Capitals matter: `Proposed`
  isn't a design.
- With `--profile`, the profiles that weren't named get no warning, whatever their state.

### Pieces
- Directions come from coordinates: a line's Start and End, an arc's Start and Center, and a
  spiral's Start and PI. A file with coarsely rounded coordinates may need looser tolerances.
- A stated `length` or `radius` is used in place of the one that the coordinates imply. The piece
  then has to reach its own End within the gap tolerance.
- An arc that turns by more than 359 degrees has to state its `length`.
- A piece's stated `staStart` is used, and has to be within the gap tolerance of the station where
  the previous piece ends. The first piece's is compared with the alignment's.

### Stations
- Stations, spacings and offsets have four decimal places. A named point is staked at its station
  as rounded to those, and a joint's station belongs to the piece that starts there.
- A station that falls in a tolerated jump is staked at the end of the piece before it.
- For `--curve-spacing` and for banks, a curve's ends are its joints' stations as rounded, so it
  includes a tolerated jump after it. Any finite radius makes a curve, however large it is.

### The profile
- A vertical curve may overrun the profile's ends by the gap tolerance at most.

### Banks
- The crown and a `Superelevation`'s rate aren't rounded, however many places they have.
- With a crown of 0, each RC is at its LC. An RC is staked at its station as rounded, with that
  station's slope, which can differ from the crown in the last places if the runoff is very short.
- The station midway between the two FS isn't rounded. At a joint, it belongs to the piece that
  starts there. A spiral whose radii are both `INF` counts as a line.
- The overlap of two `Superelevation`s is the length that they share, on the road or off it. Every
  pair that overlaps is listed.
- In a tolerated overlap, the points of both are staked. If the later ends first, the earlier
  governs again after it. If they begin together, the later in the file governs, with a warning.
- A bank is checked against opposed pieces over its whole stretch, even where another governs, or
  where a crown of 0 leaves it level.
- Each opposed piece is judged alone. At a gap tolerance of 1, a bank that covers 0.8 of each of two
  neighboring ones gets no warning.
- A `Superelevation` with none of the seven values is still refused for an adverse `AdverseSE`, an
  unknown element or stray text. An empty value isn't a number, and an empty `AdverseSE` is refused.

### Messages
- All mismatches are listed, by station. Of other faults, only the first is reported.
- A part that's outside its alignment is refused before any question of which alignment to use.
- A joint's gap is reported as measured from where the piece leads. Only if that passes is it
  reported as measured from the piece's stated End.
- A miss of the stated `length` is reported as the stations give it. Only if they pass is it
  reported as the pieces' own lengths give it. A miss that equals its allowance passes, and the
  message gives the allowance as what `--gap-tolerance` allows.
- An element's line is that of its `<`. What's missing from a tag, such as its `>`, is reported on
  the line of the tag's last part, and a `<` in a value on the line of the `<`.

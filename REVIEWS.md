# Reviews

## 2027-01-06, at ab22a17
**No bug found.**

### Tried
- 500 random roads against a model written for this review, with compound, reverse and straight
  spirals, unsymmetrical parabolas, stations below 0 and near a billion, and curve spacings that do
  and don't divide the spacing. All 21,629 rows matched, and the curve spacing changed none.
- The 22 given cases, 18 odd values for both spacings, and a curve that ends in a tolerated jump.
- Mill Road with a bank, cut short at each byte, and with each byte removed. Nothing crashed, no
  rejected file printed a row, and only a changed number gave a different table.
- The file twice, one document inside another, a table piped back in, geometry in a comment, CDATA,
  namespace prefixes, other encodings and line ends, odd numbers, a folder and a full disk.
- 80,000 banked curves, 80,000 pieces by `pntRef`, 80,000 bad joints, and a surface of four million
  points. Each took under 3 s.

### For the owner to decide
These follow README.md, NOTES.md or a ticket, but could hurt a crew. The worst come first. In 1 to 8,
the program prints a table and doesn't warn of the problem.

1. **A bank that runs onto a reverse curve leans outward there.** Take a level road at elevation 50,
   with a right arc from 50 to 150 and a left arc from 150 to 210, both of radius 200. Give it one
   `Superelevation` of 6%, with the stations 10, 30, 60, 200, 230 and 250. With `--crown 2 -o -3.5
   -o 3.5`, station 180 has the left arc's inside at 50.21 and its outside at 49.79. If only the
   runoff reaches that arc (10, 30, 60, 150, 190, 210), station 160 still leans outward by 4.5%. The
   ticket takes the inside from the piece midway between the two FS, so rule 10 in NOTES.md only
   holds for curves that turn that way. Should such a bank be refused, or warned of?
2. **A file that contradicts itself can be staked.** An alignment with no `length`, whose only piece
   is `<Curve rot="ccw" radius="100" delta="90">` with Start `0 0`, Center `0 100` and End `100 100`,
   is staked the long way round, for 471.2389 m, where `delta` says 157.0796. Mill Road's table is
   unchanged if its Center is moved to 400 m from its Start, along the same radius, or if its first
   Start also has a `pntRef` to a point 5 km away.
3. **With no stated `length`, a lost first piece goes unnoticed.** Remove Mill Road's first `Line`
   and the alignment's `length`, and every station is staked 50 m too far along the road.
4. **Only a profile's `state` marks it as old.** One named "Existing ground", with no `state`, is
   staked as the design. So is an alignment with `state="abandoned"`.
5. **A token vertical curve passes any change of grade.** In Mill Road, `<ParaCurve
   length="0.001">1110 62.2</ParaCurve>` goes from +11% to -11% in a millimeter.
6. **A curve with no `Superelevation` keeps the crown.** With `--crown 2`, the outside of Mill Road's
   arc falls by 2%, so an export that left its banks out isn't noticed.
7. **The curve spacing is measured on the centerline.** On a right arc of radius 20, at
   `--curve-spacing 5`, the stakes at `-o -10` are 7.48 m apart. At `-o 25`, past the center, they
   run backward.
8. **A looser gap tolerance also extends the profile.** At `--gap-tolerance 1`, a profile that stops
   1 m short of the road still gives END an elevation.
9. **UTF-16 needs its byte order mark,** which README.md and NOTES.md don't say. Mill Road, declared
   and saved as UTF-16LE without one, is refused with "line 1: expected a name".

The open question in NOTES.md still stands: at spacings of 20 and 15, an arc from 33 to 62 has a
stake at 40.

## 2027-01-06, at b8f69c7
**One minor bug, in the line numbers of messages. No wrong stake and no crash was found.** The
program is the same as at the review above, so this one looked elsewhere.

### Bug: a message can name the wrong line
README.md says that unsupported geometry is "refused, with the line in the file". Both of these
files are rightly refused, but the user is sent to the wrong place.

- **Lines that end in a lone CR,** which XML counts as a line end:

      sed '28s/<Line/<Chain\/><Line/' examples/mill-road.xml | tr '\n' '\r' | tmp/main -

  It should say line 28, as it does with LF or CR LF. It says "line 1: <Chain> isn't supported".
  The warning for a blank `Superelevation` says line 1 too, which is all that tells one from another.
- **A bare `&` in text that goes on to another line:**

      sed '12s/$/ \&/' examples/mill-road.xml | tmp/main -

  The `&` is on line 12. It says "line 13: an & isn't escaped". With four line ends between the `&`
  and the next tag, it's out by four.

### Tried
- 1,000 random banked roads against a model in exact fractions, with banks in any order, touching,
  overlapping, beginning together and running off the road. The slopes, pavement elevations and
  banks' names matched in all 383,130 rows, as did the 144 refusals and lists of overlaps.
- 2,000 roads with one planted gap, kink, grade break or overlap of vertical curves, many of them
  within 0.000003 of the tolerance. Each had the right verdict, station and size. Of 300 smooth roads
  with coordinates rounded to the millimeter, none was rejected.
- 2,000 other ways to spell one file in XML, with references, comments and CDATA inside its numbers,
  and its parts reordered. All gave the same table.
- 15,000 files with extreme numbers, mostly under the loosest tolerances. None crashed, or printed
  NaN, -0.0000 or an azimuth of 360.
- Repeated and joined options, odd names, links, slow and non-blocking pipes, and closed streams.
- A million `CgPoint`s, 20,000 alignments, 200,000 vertical curves, 20,000 offsets and a table of
  four million rows. Each took about 3 s or less.

### For the owner to decide
These are besides the nine above. The worst come first.

1. **An arc of more than a whole turn can lose that turn, with no warning.** Take a line from `0 0`
   to `100 0`, then `<Curve rot="cw" radius="20" delta="450">` about `100 20` to `120 20`, then a line
   to `120 120`, with a profile from `0 0` to `357.0796 7`. If neither the arc nor the alignment
   states a `length`, END is at station 231.4159 and elevation 4.5366, and not at 357.0796 and 7.
   A ring whose End is 1 mm past its Start is staked as a road of 1 mm. NOTES.md says that such an
   arc has to state its `length`, but only `delta`, which is ignored, shows the extra turn.
2. **A part that's just outside its alignment is ignored, with no warning.** Put a `StaEquation` or,
   with `--crown`, a `Superelevation` after Mill Road's `</Alignment>`, and the table is the same as
   without it. That isn't valid LandXML, but it's an easy slip when adding a bank by hand.
3. **Two of a name can't be chosen.** If two `Alignments` groups each have a "Mill Road", the user
   is asked to choose, and `--alignment` then refuses the name. If an existing profile has its
   design's name, the warning says "--profile can choose it", and `--profile` refuses it.
4. **A rate that's written as a fraction passes at a low crown.** With `--crown 0` or `--crown 0.02`,
   a `FullSuperelev` of 0.06 is staked as 0.06%. At 3.5 m, the outside rises by 2 mm and not 210.
5. **A warning that can't be written is dropped.** With `2>/dev/full`, a road whose profile stops
   short gets its table and exit code 0.
6. **Parts that aren't used can take 15 to 25 times their size in memory.** Mill Road took 1.1 GB
   with 77 MB of `CgPoints`, and as much with 47 MB of `CrossSects`.

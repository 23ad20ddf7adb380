# Reviews

## 2027-01-06, at ab22a17
**No bug found.**

### Tried
- 500 random roads against a model written for this review, with compound, reverse and straight
  spirals, unsymmetrical parabolas, stations below 0 and near a billion, and curve spacings that do
  and don't divide the spacing. All 21,629 rows matched, and the curve spacing changed none.
- The 22 given cases, 18 odd values for both spacings, and a curve that ends in a tolerated jump.
- Mill Road with a bank, cut short at each byte, and with each byte removed. Nothing crashed, no
  rejected file printed a row, and only a changed number gave a different table.
- The file twice, one document inside another, a table piped back in, geometry in a comment, CDATA,
  namespace prefixes, other encodings and line ends, odd numbers, a folder and a full disk.
- 80,000 banked curves, 80,000 pieces by `pntRef`, 80,000 bad joints, and a surface of four million
  points. Each took under 3 s.

### For the owner to decide
These follow README.md, NOTES.md or a ticket, but could hurt a crew. The worst come first. In 1 to 8,
the program prints a table and doesn't warn of the problem.

1. **A bank that runs onto a reverse curve leans outward there.** Take a level road at elevation 50,
   with a right arc from 50 to 150 and a left arc from 150 to 210, both of radius 200. Give it one
   `Superelevation` of 6%, with the stations 10, 30, 60, 200, 230 and 250. With `--crown 2 -o -3.5
   -o 3.5`, station 180 has the left arc's inside at 50.21 and its outside at 49.79. If only the
   runoff reaches that arc (10, 30, 60, 150, 190, 210), station 160 still leans outward by 4.5%. The
   ticket takes the inside from the piece midway between the two FS, so rule 10 in NOTES.md only
   holds for curves that turn that way. Should such a bank be refused, or warned of?
2. **A file that contradicts itself can be staked.** An alignment with no `length`, whose only piece
   is `<Curve rot="ccw" radius="100" delta="90">` with Start `0 0`, Center `0 100` and End `100 100`,
   is staked the long way round, for 471.2389 m, where `delta` says 157.0796. Mill Road's table is
   unchanged if its Center is moved to 400 m from its Start, along the same radius, or if its first
   Start also has a `pntRef` to a point 5 km away.
3. **With no stated `length`, a lost first piece goes unnoticed.** Remove Mill Road's first `Line`
   and the alignment's `length`, and every station is staked 50 m too far along the road.
4. **Only a profile's `state` marks it as old.** One named "Existing ground", with no `state`, is
   staked as the design. So is an alignment with `state="abandoned"`.
5. **A token vertical curve passes any change of grade.** In Mill Road, `<ParaCurve
   length="0.001">1110 62.2</ParaCurve>` goes from +11% to -11% in a millimeter.
6. **A curve with no `Superelevation` keeps the crown.** With `--crown 2`, the outside of Mill Road's
   arc falls by 2%, so an export that left its banks out isn't noticed.
7. **The curve spacing is measured on the centerline.** On a right arc of radius 20, at
   `--curve-spacing 5`, the stakes at `-o -10` are 7.48 m apart. At `-o 25`, past the center, they
   run backward.
8. **A looser gap tolerance also extends the profile.** At `--gap-tolerance 1`, a profile that stops
   1 m short of the road still gives END an elevation.
9. **UTF-16 needs its byte order mark,** which README.md and NOTES.md don't say. Mill Road, declared
   and saved as UTF-16LE without one, is refused with "line 1: expected a name".

The open question in NOTES.md still stands: at spacings of 20 and 15, an arc from 33 to 62 has a
stake at 40.

# stakeout

Before a road is paved, surveyors mark it out with stakes. This command makes the table that they
work from. It reads a road's design from a LandXML 1.2 file, and prints the map coordinates,
direction and elevation of each stake as CSV. If the road's pieces don't join smoothly, it prints no
table, and says where they miss and by how much.

Before anyone stakes from a table, read [the limits](#limits-that-could-mislead-a-crew).

## Words
- An **alignment** is the design of one road. Seen from above, its centerline is a chain of
  **pieces**, which are lines, arcs and spirals. A spiral eases from one radius to another.
- The **profile** is the road seen from the side. It has straight slopes, or grades, which are
  joined by vertical curves.
- A **station** is a distance along the centerline. The file says which station the road starts at.
- An **offset** is a distance sideways from the centerline. It's positive to the right as you face
  higher stations, and negative to the left.
- The **crown** is how steeply the road falls to each side of its centerline, so that water runs
  off.
- A **bank** tilts the road on a curve, so that its outside is higher than its inside. LandXML calls
  it a `Superelevation`.

## Running it
Build it with `stet build`, which writes tmp/main. This stakes Mill Road every 100 m, and wherever
its shape changes, at 3.5 m to each side of the centerline:

    $ tmp/main examples/mill-road.xml --spacing 100 --offset -3.5 --offset 3.5 | head -n 5
    station_m,offset_m,northing_m,easting_m,azimuth_deg,centerline_elevation_m,point
    1000.0000,-3.5000,5003.0311,1998.2500,60.000000,50.0000,BEGIN
    1000.0000,3.5000,4996.9689,2001.7500,60.000000,50.0000,BEGIN
    1050.0000,-3.5000,5028.0311,2041.5513,60.000000,51.0000,TS
    1050.0000,3.5000,5021.9689,2045.0513,60.000000,51.0000,TS

The next road has a banked curve to the right, from station 40 to 100. `--crown` adds the pavement's
slope and elevation, and `--curve-spacing` adds the stakes at 60 and 80. The left edge is the
outside of the curve, so it goes from falling by 2% to rising by 6%, and back:

    $ tmp/main examples/banked-road.xml --crown 2 --spacing 100 --curve-spacing 20 --offset -3.5
    station_m,offset_m,northing_m,easting_m,azimuth_deg,centerline_elevation_m,cross_slope_pct,pavement_elevation_m,point
    0.0000,-3.5000,5000.0000,1996.5000,0.000000,50.0000,-2.0000,49.9300,BEGIN
    10.0000,-3.5000,5010.0000,1996.5000,0.000000,50.1000,-2.0000,50.0300,NC
    20.0000,-3.5000,5020.0000,1996.5000,0.000000,50.2000,0.0000,50.2000,LC
    30.0000,-3.5000,5030.0000,1996.5000,0.000000,50.3000,2.0000,50.3700,RC
    40.0000,-3.5000,5040.0000,1996.5000,0.000000,50.4000,4.0000,50.5400,PC
    50.0000,-3.5000,5050.1708,1996.7543,2.864789,50.5000,6.0000,50.7100,FS
    60.0000,-3.5000,5060.3161,1997.5167,5.729578,50.6000,6.0000,50.8100,
    80.0000,-3.5000,5080.4292,2000.5565,11.459156,50.8000,6.0000,51.0100,
    90.0000,-3.5000,5090.3467,2002.8263,14.323945,50.9000,6.0000,51.1100,FS
    100.0000,-3.5000,5100.1384,2005.5890,17.188733,51.0000,4.0000,51.1400,PT
    110.0000,-3.5000,5109.6917,2008.5442,17.188733,51.1000,2.0000,51.1700,RC
    120.0000,-3.5000,5119.2451,2011.4994,17.188733,51.2000,0.0000,51.2000,LC
    130.0000,-3.5000,5128.7985,2014.4546,17.188733,51.3000,-2.0000,51.2300,NC
    140.0000,-3.5000,5138.3518,2017.4098,17.188733,51.4000,-2.0000,51.3300,END

If Mill Road's first point is moved by 20 mm, its pieces no longer join, and it's rejected:

    $ sed 's/<Start>5000.000000/<Start>5000.020000/' examples/mill-road.xml | tmp/main -
    stakeout: station 1050.0000: the piece that ends here misses its own End point by 0.009997 m (--gap-tolerance allows 0.005 m)
    stakeout: station 1050.0000: the pieces miss each other by 0.009997 m (--gap-tolerance allows 0.005 m)
    stakeout: station 1050.0000: the pieces differ in direction by 0.019852 degrees (--angle-tolerance allows 0.01 degrees)
    stakeout: the alignment is rejected

## Options
| Option | Default | Meaning |
|-|-|-|
| `-s`, `--spacing` | 20 | Stake every station that's a multiple of this. |
| `--curve-spacing` | none | On arcs and spirals, also stake every multiple of this. It takes the same values as `--spacing`. |
| `-o`, `--offset` | 0 | Stake this far right of the centerline, or left if negative. Repeat it for more, and include 0 to keep the centerline. |
| `--crown` | none | How many percent the unbanked road falls to each side, from 0 to 20. It adds the pavement's elevations. |
| `--alignment` | the only one | Which to use, by name, if there are several. |
| `--profile` | the only design | Which to use, by name, whether or not it's a design. |
| `--gap-tolerance` | 0.005 | How far pieces may miss each other. |
| `--angle-tolerance` | 0.01 | How many degrees they may differ in direction. |
| `--grade-tolerance` | 0.01 | How many percent the grade may change with no vertical curve. |

Lengths are in the file's own unit, and `-` reads standard input. The exit code is 0 for a table,
1 for a rejected file, and 2 for a wrong command line or a file that can't be opened. It's 101
if the table can't be written, as on a full disk, and 141 if a pipe's reader has gone.

In a message's line number, LF, CR LF and a lone CR each count as one line end.

## The table
Each row is one stake, at one station and one offset. The northing and easting are its map
coordinates. The azimuth is the road's direction there, in decimal degrees clockwise from grid
north. If the profile doesn't cover a station, its elevation is left empty, with a warning.

The last column names the points where the road's shape changes. These are staked at any spacing:

| Point | Stands for | Where it is |
|-|-|-|
| BEGIN, END | | The ends of the road |
| PC | Point of curvature | From a line to an arc |
| PT | Point of tangency | From an arc to a line |
| TS | Tangent to spiral | From a line to a spiral |
| SC | Spiral to curve | From a spiral to an arc |
| CS | Curve to spiral | From an arc to a spiral |
| ST | Spiral to tangent | From a spiral to a line |
| SS | Spiral to spiral | Between two spirals |
| POT | Point on tangent | Between two lines |
| PCC | Point of compound curvature | Between two arcs that turn the same way |
| PRC | Point of reverse curvature | Between two arcs that turn opposite ways |
| PVC | Point of vertical curvature | The start of a vertical curve |
| PVT | Point of vertical tangency | The end of a vertical curve |
| PVI | Point of vertical intersection | Where two grades meet with no vertical curve |
| NC | Normal crown | Where a bank begins or ends, and its outside falls by the crown |
| LC | Level crown | Where its outside is level |
| RC | Reverse crown | Where its outside rises by the crown |
| FS | Full superelevation | Where the full bank begins or ends |

The last four only appear with `--crown`. They follow any other names, in this order, once each.

## Limits that could mislead a crew
**A wrong design can look right.**
- If the alignment states no `length`, it may have lost its first or last piece. An arc with no
  `length` of its own goes the long way round if its `rot` is wrong, and a loop of 450 degrees is
  staked as 90. You get the table, and a warning with the total of the pieces' lengths. Check that
  against the plans.
- What only repeats the geometry, such as `AlignPIs` or `delta`, isn't compared with it, and can
  contradict the pieces with no warning.
- The program checks that pieces join, and not that a curve is long enough to drive. Even a vertical
  curve of a millimeter lets any change of grade pass.
- Only a profile's `state` marks it as old, so one that's just named "Existing ground" is staked as
  the design. The `state` of an alignment or a piece isn't read, since a repaved road keeps its
  centerline.

**An elevation may not be the one that you expect.**
- Without `--crown`, the elevation is the centerline's at every offset.
- With it, there's one slope on each side, however far out, and there are no shoulders.
- A curve with no `Superelevation` keeps the crown, with no warning.
- A bank's rate is read in percent. One that's written as a fraction, such as 0.06, is staked as
  0.06% if the crown is no greater.
- A profile's first and last grades are continued by the gap tolerance, plus 0.00005 for the
  rounding of a station. So a looser tolerance gives elevations further past its ends.

**Offsets are measured from the centerline, and spacings along it.**
- On the outside of a curve, stakes are further apart than the spacing.
- An offset is square to the centerline even if it reaches past the center of a curve, where the
  stakes then run backward.

**The program has limits of its own.**
- A warning that can't be written is dropped, and the exit code is still 0.
- A file in UTF-16 needs its byte order mark, and is refused without it.
- Parts that aren't used, such as `CgPoints`, can take many times their size in memory. A file with
  70 MB of points took 750 MB.
- The messages about a shared name grow with the square of the number of old profiles that share it.
  For 5,000 of them, the warnings came to 350 MB.

## Curves
A string line cuts the corner on a curve. On a radius of 200 m, stakes 20 m apart leave it 250 mm
off the design, and stakes 5 m apart leave it 16 mm off. `--curve-spacing 5` adds those stakes on
the curves, and none on the lines.

- A curve is an arc or a spiral, from its start to where the next piece starts, or the road ends. A
  spiral whose radii are both `INF` counts as a line, though its joints keep their names. A vertical
  curve doesn't make a line a curve.
- The multiples are counted from station 0. At 5, an arc from 33 to 62 is staked at 33, 35, 40, 45,
  50, 55, 60 and 62. A curve that holds no multiple gains no stake.
- They're ordinary stations, with no name of their own. One that falls on a named point is staked
  once, with that point's names.
- A curve keeps the multiples of `--spacing` too. At a spacing of 20 and a curve spacing of 15,
  that arc is staked at 33, 40, 45, 60 and 62. For even steps, choose a curve spacing that divides
  the spacing.

## The pavement
`--crown` adds two columns before `point`:
- `cross_slope_pct` is the slope outward from the centerline on the stake's side, negative if it
  falls. It's empty at offset 0.
- `pavement_elevation_m`, named for the unit, is the centerline's elevation plus that slope over the
  stake's distance. It's empty wherever the centerline's is.

Each `Superelevation` banks the road about its centerline, and may run past the road's ends. Its
rate is `FullSuperelev`, in percent, ignoring the sign. The outside's slope changes steadily between
its six stations:

| Station | Outside slope | Point |
|-|-|-|
| `BeginRunoutSta` | -crown | NC |
| `BeginRunoffSta` | 0 | LC |
| `FullSuperSta` | +rate | FS |
| `RunoffSta` | +rate | FS |
| `StartofRunoutSta` | 0 | LC |
| `EndofRunoutSta` | -crown | NC |

The inside falls by the crown, or by as much as the outside rises, whichever is more. It's the side
toward which the piece midway between the two FS turns. Two banks that overlap by more than the gap
tolerance are a mismatch. Within it, the later governs from its start.

A bank keeps its inside from end to end, so it leans outward any piece that's *opposed*, or turns
the other way. A spiral whose radii are both `INF` doesn't turn.
- If the stretch between the two FS shares more than the gap tolerance with an opposed piece, the
  `Superelevation` is refused. It's listed with the mismatches, with its line and the station and
  length of the first such share.
- Otherwise, if the stretch between the two NC does, you get the table and one warning for that
  bank, with its line and the station where the first such share begins.

A `Superelevation` with none of the seven values leaves the crown, with a warning. Its `staStart`,
`staEnd` and notes are ignored. It's refused, with its line and the cause, if:
- some of the values are missing, or one is repeated or isn't a number;
- its stations don't rise in that order, though the two FS may be equal;
- its rate is 0, below the crown or above 20;
- the station midway between the two FS is on a line or off the road;
- it has an `AdverseSE` other than `non-adverse`, an unknown element or stray text.

## Which profile is staked
A `ProfAlign`'s state is its own `state`, or if that's missing or empty, that of the `Profile`
around it. With no state, or `proposed`, it's a design. With any other, such as `existing`, it
isn't.

Without `--profile`, only designs are considered. If there are several, you're asked to choose, and
if there's none, the elevations are left empty. A profile that's passed over adds no named points,
and its grade breaks don't reject the road. Each gets a warning with its name and state. One that
you name is used and checked like any other, with a warning of its state if it isn't a design.

`--profile` refuses a name that two of the alignment's profiles share, even if only one is a design,
and `--alignment` refuses one that two alignments share. Any message about such a name tells you to
rename one of them, and gives the line of each.

## What's read, and what's left out
- **Read:** `Line`, `Curve` and clothoid `Spiral`, with coordinates or a `pntRef`; `PVI`,
  `ParaCurve` and `UnsymParaCurve`; `Superelevation`, with `--crown`; meters, feet and US survey
  feet; UTF-8, UTF-16 and Latin-1.
- **Refused, with the line in the file:** `IrregularLine`, `Chain`, other kinds of spiral, a spiral
  that turns 180 degrees or more, a curve of type `chord`, a piece with no length, `CircCurve`,
  `StaEquation`, any unknown element or stray text in the alignment, a `Feature` that holds more
  than notes, other units, and a `DOCTYPE`.
- **Refused outside an alignment, whatever your options:** a `Superelevation`, `StaEquation`,
  `Profile`, `CoordGeom`, `Line`, `Curve` or `Spiral` that's directly inside `LandXML` or any
  `Alignments`. You're told its name and line. An `Alignments` that's inside something else, such as
  a parcel, is ignored with the rest of that.
- **Not applied, with a warning:** `Cant` and `CrossSects`, and without `--crown`, `Superelevation`.
- **Ignored:** `Feature`, ground profiles (`ProfSurf`), the elevations of plan points, and what only
  repeats the geometry: `AlignPIs`, the alignment's own `Start`, a curve's `PI`, and attributes such
  as `dir`, `delta` and `chord`. So are other alignments, surfaces and the like. The rest of the
  file, `AlignPIs`, `ProfSurf` and the parts that aren't applied only have to be well-formed XML.

## What has to fit
Each of these is measured, and judged to six places. One that's beyond its tolerance is a
*mismatch*, which rejects the road.

| What's measured | How much is allowed |
|-|-|
| The gap at a joint, both from where a piece leads and from its stated End | The gap tolerance |
| The change of direction at a joint | The angle tolerance |
| The jump in stations at a joint | The gap tolerance |
| How far a piece misses its own End | The gap tolerance |
| The overlap of two vertical curves | The gap tolerance |
| A change of grade with no vertical curve that reaches 0.0001 to each side | The grade tolerance |
| With `--crown`, the overlap of any two banks, or of a full bank and an opposed piece | The gap tolerance |
| How far the first station is from the alignment's stated start | The gap tolerance |
| How far the stations miss the alignment's length, if it states one | A gap tolerance for each piece, up to ten |
| How far the pieces' own lengths, added up, miss that length | Ten gap tolerances, plus 0.00001 at most for rounding |

## What's proved, and what's only tested
In short, it's proved that no geometry is skipped, that a road gets a table just when it fits, and
that no station is missed or moved. Reading the file's text and working out the geometry are only
tested. The lists below say exactly how far each proof goes. All of the test files were written for
this project, since none from a CAD program was at hand.

The proofs start from the tree that the XML reader gives, and from the options as they were parsed.
They end at the values that are worked out for a stake, and putting those into a row is only tested.
They're about runs that finish, and don't rule out a crash. An index or a sum that's out of range
stops the program with exit code 101, even partway through a table. Tests with extreme numbers and
damaged files have found no such input.

### Reading the file
Proved:
- **It's your road.** The table is of the file that you named, the alignment and profile that you
  chose, and your spacings, offsets and crown. Its unit is the one that the file states, if any.
- **No element is skipped.** An accepted alignment has one `CoordGeom`, and only the elements that
  are listed above as read, not applied or ignored, each in its proper place. An accepted file has
  none of the parts that are refused outside an alignment. The proof doesn't look inside what's
  ignored or not applied, or a profile that you didn't choose.
- **Each piece is kept,** in order, with its own kind, Start, End, stated station and stated length.
  So is each point of the chosen profile, with its own station and elevation.

Only tested:
- The XML, which is also tried on generated documents, and the line of each element or fault.
- Numbers and points. That includes a piece's direction, radii and side, its length if it states
  none, and the length of a vertical curve.
- That geometry is refused inside a `Feature`, a curve's `PI` or the alignment's `Start`, and where
  it has turned into text.
- That a valid file isn't refused, and the refusals that go by an attribute or a number.

### Accepting or rejecting a road
Proved:
- **A road that's read gets a table just when it fits,** by the measures in
  [What has to fit](#what-has-to-fit).
- **A rejected file prints no part of a table.**
- **Each mismatch of the pieces, the profile or the banks gets a message,** made from its station
  and measured size. For a full bank on an opposed piece, it's made from the bank's line.

Only tested:
- The measuring itself, and the station and size of a full bank on an opposed piece.
- The message for a wrong stated start or length.

### Stations and stakes
Proved:
- **No station is missed.** After one header, the table has both ends of the road and every multiple
  of the spacing between them, once each and in order, with a row for each offset, and no station
  off the road. The road runs from its first piece's start to its last piece's end, to four places.
- **A curve is staked at both ends and at every multiple of the curve spacing,** so its stations are
  never further apart than that. The curve spacing adds no other station, so none on a line.
- **Nothing in a stake's row depends on the spacing, the curve spacing or your other offsets.**
- **`--crown` changes no stake's coordinates, azimuth or centerline elevation.**

Only tested:
- Coordinates, directions and the side of an offset. On 200 random roads, these match an independent
  model to the last printed place or two, as do elevations, slopes and the sizes of mismatches.
  Spirals, which are integrated by Gauss-Legendre quadrature, also match the published Fresnel
  integrals.
- The named points, apart from the stations of the road's ends and joints.

### Elevations and banks
Proved:
- **No elevation is guessed.** A stake has one wherever the profile covers it, and none beyond the
  gap tolerance, plus 0.00005, from the profile's ends. With `--crown`, it has both a pavement and a
  centerline elevation, or neither.
- **No elevation comes from a profile whose `state` says that it isn't a design,** unless you named
  it. A table only goes without a profile if the alignment has no design.
- **No `Superelevation` is skipped.** With `--crown`, each one in an accepted alignment becomes a
  bank with its own six stations and rate, unless it has none of them. Where banks overlap, the one
  that began last governs.
- **A bank's outside is never lower than its inside,** at the same distance from the centerline.
- **No slope is steeper than the greater of the crown and its bank's rate,** before rounding to
  print. Where there's no bank, each side falls by the crown.

Only tested:
- The values of elevations and slopes, and finding which side is a bank's inside. An overlap of
  banks is only tried on examples.

### Warnings
It's proved that you're warned, before the table:
- if the alignment states no length, with the total of its pieces' lengths;
- if a station on the road has no elevation;
- if the alignment has a `Superelevation`, `Cant` or `CrossSects` that isn't applied;
- of each profile that's passed over because it isn't a design, unless you named another;
- if the profile that you named isn't a design;
- with `--crown`, if a `Superelevation` has none of its values, or two that differ begin together;
- wherever a piece's outside has a lower slope than its inside, with the line of the bank that
  governs there, unless that bank shares no more than the gap tolerance with the piece.

Only tested:
- For that last warning, reading which way a piece turns, the station that it gives, and that no
  other bank gets one.
- The warning for missing units, and that a design gets no warning about its state.
- The text of the header and of each message, and the order of the messages.

## Working on it
`stet prove --thorough` proves the claims, and `stet test --thorough --scripts` runs the tests. Each
module's tests are beside it, and those of the whole command are in src/command/, with a file for
each subject. They share the roads in src/samples.tests. The scripts in test/ try the built program
on large roads and against the independent model. NOTES.md has the rules that a change must keep.

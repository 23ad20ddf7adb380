# stakeout

Converts a LandXML 1.2 road alignment into a stakeout table for a paving crew, and rejects one
whose pieces don't join smoothly. Build it with `stet build`, which writes tmp/main.

    $ tmp/main examples/mill-road.xml --spacing 100 --offset -3.5 --offset 3.5 | head -n 5
    station_m,offset_m,northing_m,easting_m,azimuth_deg,centerline_elevation_m,point
    1000.0000,-3.5000,5003.0311,1998.2500,60.000000,50.0000,BEGIN
    1000.0000,3.5000,4996.9689,2001.7500,60.000000,50.0000,BEGIN
    1050.0000,-3.5000,5028.0311,2041.5513,60.000000,51.0000,TS
    1050.0000,3.5000,5021.9689,2045.0513,60.000000,51.0000,TS

    $ sed 's/<Start>5000.000000/<Start>5000.020000/' examples/mill-road.xml | tmp/main -
    stakeout: station 1050.0000: the piece that ends here misses its own End point by 0.009997 m (--gap-tolerance allows 0.005 m)
    stakeout: station 1050.0000: the pieces miss each other by 0.009997 m (--gap-tolerance allows 0.005 m)
    stakeout: station 1050.0000: the pieces differ in direction by 0.019852 degrees (--angle-tolerance allows 0.01 degrees)
    stakeout: the alignment is rejected

| Option | Default | Meaning |
|-|-|-|
| `-s`, `--spacing` | 20 | Stake every station that's a multiple of this. |
| `-o`, `--offset` | 0 | Stake this far right of the centerline, or left if negative. Repeat it for more, and include 0 to keep the centerline. |
| `--alignment`, `--profile` | the only one | Which to use, by name, if there are several. |
| `--gap-tolerance` | 0.005 | How far pieces may miss each other. |
| `--angle-tolerance` | 0.01 | How many degrees they may differ in direction. |
| `--grade-tolerance` | 0.01 | How many percent the grade may change with no vertical curve. |

Lengths are in the file's own unit, and `-` reads standard input. The exit code is 0 for a table,
1 for a rejected file, and 2 for a wrong command line or a file that can't be opened.

## The table
The azimuth is in decimal degrees, clockwise from grid north. **The elevation is the centerline's
at every offset:** no cross slope is applied. These points are staked at any spacing:

| Point | Where |
|-|-|
| BEGIN, END | The ends of the road |
| PC, PT | Line to arc, and arc to line |
| TS, SC, CS, ST | Line to spiral, spiral to arc, arc to spiral, and spiral to line |
| POT, SS, PCC, PRC | Two lines, two spirals, two arcs that turn the same way, and two that don't |
| PVC, PVT, PVI | The start and end of a vertical curve, and a vertex with no curve |

## What's read, and what's left out
- **Read:** `Line`, `Curve` and clothoid `Spiral`, with coordinates or a `pntRef`; `PVI`,
  `ParaCurve` and `UnsymParaCurve`; meters, feet and US survey feet; UTF-8, UTF-16 and Latin-1.
- **Refused, with the line in the file:** `IrregularLine`, `Chain`, other kinds of spiral, a spiral
  that turns 180 degrees or more, a curve of type `chord`, a piece with no length, `CircCurve`,
  `StaEquation`, any unknown element in the alignment, other units, and a `DOCTYPE`.
- **Not applied, with a warning:** `Superelevation`, `Cant` and `CrossSects`.
- **Ignored:** `Feature`, ground profiles (`ProfSurf`), the elevations of plan points, and what
  only repeats the geometry: `AlignPIs`, the alignment's own `Start`, a curve's `PI`, and attributes
  such as `dir`, `delta` and `chord`. So are other alignments, surfaces and the like.

## What's proved, and what's only tested
Proved:
- A table is printed only if each joint's gap, turn and jump in stations, and each grade break and
  overlap of vertical curves, as measured to six places, is within your tolerances. The check
  accepts every road for which that's so, if its stated start, length and End points also agree.
- For a given road, the coordinates printed for a station and offset don't depend on the spacing.
- The table has both ends of the road and every multiple of the spacing between them, once each and
  in order, with a row for each offset, and no station off the road.
- If the chosen `CoordGeom` and `ProfAlign` are accepted, each element in them, apart from a
  `Feature`, is of a supported kind, and there are as many pieces as such elements.
- A rejected file prints no part of a table.

Only tested:
- The geometry itself: coordinates, directions, elevations, the measuring of a mismatch, and the
  station and size in its message. On 200 random roads, these match an independent model to the
  last printed place or two. Clothoids, which are integrated by Gauss-Legendre quadrature, also
  match the published Fresnel integrals.
- Reading the XML and its numbers, the other refusals, the warnings, and the named points.
- No file from a CAD program was at hand, so all of the test files were written for this project.

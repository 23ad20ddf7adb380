# Notes

## Open questions about the spec
- **Is a change of grade with no parabola a mismatch?** The spec has slopes "joined by parabolas",
  so it's taken to be one. Some designs allow small breaks, so it has its own tolerance.
- **What is the elevation of a stake beside the centerline?** The spec gives no cross slope, so
  every row has the centerline's elevation, and the column's name says so.
- **What if the profile is missing, or covers only part of the road?** The table is still printed,
  with a warning, and those elevations are left empty. They're never guessed.

## Rules that must always hold
1. I never get a table for a road whose pieces miss each other, or differ in direction, by more
   than my tolerances. I'm told the station and size of each mismatch. A road that joins within
   them isn't rejected for its joints.
2. A station and offset have the same coordinates, whatever spacing I choose.
3. Geometry that the program doesn't understand stops it. It's never skipped.
4. Each stake is where the design puts it, on the side that I asked for, at the design's elevation.
5. The table has both ends of the road and every multiple of my spacing between them, once each
   and in order, and no station off the road.
6. A rejected file prints no part of a table.

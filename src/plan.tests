const heading_north = Pose { point: Point { north: 0.0, east: 0.0 }, azimuth: 0.0 }

fn is_at(point: Point, north: F64, east: F64) -> Bool {
  point.distance_to(Point { north, east }) <= 1e-9
}

test "a line runs along its azimuth" {
  start = Pose { point: Point { north: 10.0, east: 20.0 }, azimuth: pi / 2.0 }
  expect is_at(Piece { start, length: 50.0, shape: :line }.pose_at(30.0).point, 10.0, 50.0)
}

test "an arc turns right for a positive curvature, and left for a negative one" {
  side = each(1.0, -1.0)
  end = Piece { start: heading_north, length: 50.0 * pi, shape: :arc(side / 100.0) }.end()
  expect is_at(end.point, 100.0, side * 100.0)
  expect end.azimuth.is_near(side * pi / 2.0, 1e-12)
}

test "an arc with a huge radius keeps its small bend" {
  expect is_at(
    Piece { start: heading_north, length: 100.0, shape: :arc(1e-9) }.end().point,
    100.0,
    5e-6,
  )
}

test "a clothoid matches the published Fresnel integrals" {
  // With a curvature of pi times the distance, the coordinates are C(distance) and S(distance).
  piece = Piece { start: heading_north, length: 2.0, shape: :clothoid(0.0, tau) }
  expect is_at(piece.pose_at(0.5).point, 0.4923442258714464, 0.0647324328599993)
  expect is_at(piece.pose_at(1.0).point, 0.7798934003768228, 0.4382591473903548)
  expect is_at(piece.end().point, 0.4882534060753408, 0.3434156783636982)
  expect piece.pose_at(1.0).azimuth.is_near(pi / 2.0, 1e-12)
}

test "a clothoid between equal radii is an arc" (radius: u8, length: u8) {
  curvature = 1.0 / (F64(radius) + 30.0)
  arc = Piece { start: heading_north, length: F64(length) + 1.0, shape: :arc(curvature) }
  end = Piece { ..arc, shape: :clothoid(curvature, curvature) }.end()
  expect end.point.distance_to(arc.end().point) <= 1e-9
}

test "a clothoid that's driven backward returns to its start" (first: i8, last: i8, length: u8) {
  shape = Shape.clothoid(F64(first) / 5000.0, F64(last) / 5000.0)
  there = Piece { start: heading_north, length: F64(length) + 1.0, shape }
  back = Piece {
    start: Pose { point: there.end().point, azimuth: there.end().azimuth + pi },
    length: there.length,
    shape: :clothoid(-F64(last) / 5000.0, -F64(first) / 5000.0),
  }

  expect is_at(back.end().point, 0.0, 0.0)
  expect back.end().azimuth.is_near(pi, 1e-12)
}

test "a positive offset is to the right" {
  expect is_at(heading_north.beside(3.0), 0.0, 3.0)
  expect is_at(Pose { ..heading_north, azimuth: pi / 2.0 }.beside(3.0), -3.0, 0.0)
}

test "the angle between azimuths goes the short way round" {
  expect angle_between(0.1, tau - 0.1).is_near(0.2, 1e-12)
  expect angle_between(tau - 0.1, 0.1).is_near(0.2, 1e-12)
  expect angle_between(-pi, 3.0 * pi).is_near(0.0, 1e-12)
  expect angle_between(0.0, pi) == pi
}

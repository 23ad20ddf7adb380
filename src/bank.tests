// Its four transitions all have different lengths.
const right_bank = Bank {
  entry: Transition { normal: 80, level: 100, full: 160 },
  exit: Transition { full: 200, level: 320, normal: 360 },
  rate: 6.0,
  inside: :right,
  line: 1,
}

test "the outside changes steadily, and the inside follows once it has passed the crown" {
  slopes: List<(Station, F64, F64)> = [
    (80, -2.0, -2.0),
    (85, -1.5, -2.0),
    (100, 0.0, -2.0),
    (115, 1.5, -2.0),
    (120, 2.0, -2.0),
    (145, 4.5, -4.5),
    (160, 6.0, -6.0),
    (180, 6.0, -6.0),
    (200, 6.0, -6.0),
    (230, 4.5, -4.5),
    (290, 1.5, -2.0),
    (320, 0.0, -2.0),
    (330, -0.5, -2.0),
    (360, -2.0, -2.0),
  ]

  left_bank = Bank { ..right_bank, inside: :left }
  for (station, outside, inside) in slopes {
    expect Side.all.map(side => right_bank.slope_at(station, side, 2.0)) == [outside, inside]
    expect Side.all.map(side => left_bank.slope_at(station, side, 2.0)) == [inside, outside]
  }
}

test "with a crown of 0, the road is one plane all the way" {
  expect right_bank.slope_at(each(80, 90, 100, 340), each(Side.all), 0.0) == 0.0
  expect Side.all.map(side => right_bank.slope_at(115, side, 0.0)) == [1.5, -1.5]
}

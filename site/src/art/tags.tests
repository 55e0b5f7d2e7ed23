fn hanging_at(x: F64, side: Side) -> Figure {
  Figure { beads: [point(x + 9.0, 300.0), point(x, 127.0), point(x - 9.0, 200.0)], side }
}

test "each snake that scores has a tag below it, with its branch's worth and then its coils" {
  figures = [
    hanging_at(100.0, :gold),
    hanging_at(200.0, :berry),
    hanging_at(300.0, :gold),
    hanging_at(310.0, :berry),
  ]
  scores = [
    Score { holder: :lawn, branch: none, worth: 0, coils: 0 },
    Score { holder: :branch(3), branch: 3, worth: 4, coils: 2 },
    Score { holder: :branch(0), branch: 0, worth: 1, coils: 3 },
    Score { holder: :snake(2), branch: 0, worth: 1, coils: 0 },
  ]
  expect tags_for(figures, scores, 1.0) == [
    Tag { center: point(200.0, 100.0), text: "4+2", side: :berry },
    Tag { center: point(300.0, 100.0), text: "1+3", side: :gold },
    Tag { center: point(310.0, 76.0), text: "1", side: :berry },
  ]
}

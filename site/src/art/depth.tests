import ../rules/plane { heading, point }

const post = Branch { center: point(0.0, 0.0), radius: 4.0, worth: 1 }

test "two coils lie side by side, about the plane of play" {
  found = depths_of(List.filled_by(17, i => heading(F64(i * 45).to_radians()) * 7.0), [post])
  for i in 0..=8 { expect (found[i + 8] - found[i]).is_near(10.0, 0.001) }
  expect (found.min() else 0.0).is_near(-(found.max() else 0.0), 0.001)
}

test "a snake that's far from every branch stays in the plane" {
  found = depths_of(List.filled_by(41, i => point(F64(i) * 5.0 - 100.0, 40.0)), [post])
  expect found.all(depth => depth == 0.0)
}

// The classical lists, for corners in rising order.
fn listed_space(rising: [Int]) -> Space {
  match rising {
    [2, 2, _] | [2, 3, 3] | [2, 3, 4] | [2, 3, 5] => :sphere
    [2, 3, 6] | [2, 4, 4] | [3, 3, 3] => :plane
    else => :disk
  }
}

test "every small triangle gets the space that the textbooks list" {
  for p in 2..=20 {
    for q in 2..=20 {
      for r in 2..=20 {
        expect Corners { p, q, r }.space() == listed_space([p, q, r].sorted())
      }
    }
  }
}

test "so does any other triangle" (p: Corner, q: Corner, r: Corner) {
  expect Corners { p, q, r }.space() == listed_space([Int(p), q, r].sorted())
}

// In floats, 1/2 + 1/3 + 1/6 is under 1, and 1/2 + 1/2 + 1/huge is exactly 1.
test "the cases that floats get wrong" {
  huge = Int.max_value()
  expect Corners { p: 2, q: 3, r: 6 }.space() == :plane
  expect Corners { p: 2, q: 2, r: huge }.space() == :sphere
  expect Corners { p: huge, q: huge, r: huge }.space() == :disk
}

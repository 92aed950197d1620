import /test/tiling { Tiling }

type Weight = Int where 1 <= it <= 100

test "a sliver of a sphere keeps its shape" {
  huge = Int.max_value()
  expect altitude(Corners { p: huge, q: 2, r: 2 }).is_near(1.0, 1e-12)
  expect (altitude(Corners { p: 2, q: 2, r: huge }) * F64(huge)).is_near(pi, 1e-12)
}

test "the inscribed circle is the model's, and a share of its radius is a true one" (
  percent: Weight,
) {
  sizes = [2, 3, 4, 5, 6, 7, 100]
  (p, q, r) = (each(sizes), each(sizes), each(sizes))
  (model, share) = (Tiling(p, q, r), F64(percent) / 101.0)
  reach = share_of_inradius(Corners { p, q, r }, share)
  expect model.straighten(reach).is_near(share * model.inradius(), 1e-10)
}

test "the sharpest triangles have an inscribed circle too" {
  huge = Int.max_value()
  expect share_of_inradius(Corners { p: huge, q: huge, r: huge }, 0.5)
    .is_near((F64(3).ln() / 4.0).sinh(), 1e-12)

  (p, q, r) = each((huge, 2, 2), (2, huge, 2), (2, 2, huge))
  expect (share_of_inradius(Corners { p, q, r }, 0.5) * F64(huge)).is_near(pi / 4.0, 1e-12)
}

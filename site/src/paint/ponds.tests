import ../helpers { is_within }
import ../rules/course { chart }
import ../rules/geometry { point }

test "a pond is drawn on its dam and on the fur, no higher than it has filled" {
  var balm = Balm()
  for x in 130..=520 by 5 { balm.dab(point(F64(x), 690), 0.025) }
  [basin] = chart(:left, balm).basins else panic("there should be one basin")
  water = Pond { basin, depth: each(15.0, 30.0) }

  // This dab is too fresh to have been charted.
  balm.dab(point(420, 630), 0.02)
  shores = shores_of(water, balm)
  expect is_within(point(250, water.surface() + 1.0), shores)
  for edge in shores.flat_map(shore => shore) {
    expect edge.y > water.surface() - 0.01 and bear.depth.at(edge) > 2.0
    expect balm.thickness.at(edge) < 0.301
  }
}

import ./geometry { point }
import ./warmth { Warmth }

fn Balm.melt_for(edit self, fiftieths: Int) {
  for _ in 0..fiftieths { @melt(Warmth(), 0.02) }
}

fn Balm.is_bare(self) -> Bool { @thickness.values.all(thickness => thickness == 0.0) }

// There's a dab at (200, 600), and a smear from it to the right. The result has the dab alone too.
fn smear_over_dab() -> (Balm, Balm) {
  var balm = Balm()
  balm.dab(point(200, 600), 0.1)
  dab = balm
  for x in 200..440 by 10 { balm.dab(point(F64(x), 600), 0.05) }
  (balm, dab)
}

test "taking back a smear leaves the balm under it just as it was" {
  var (balm, dab) = smear_over_dab()
  OlderBalm(dab).uncover(edit balm, [])
  expect balm == dab
}

test "a melting smear takes its thaw with it, however near that has got to older balm" {
  var (balm, dab) = smear_over_dab()
  balm.cut(point(430, 600))
  var saved = 0
  while not balm.thaw.around(point(200, 600), 60).any(near => {
    dab.thickness.values[near.0] > sticky_thickness and balm.thaw.values[near.0] > 0.0
  }) {
    var undone = copy balm
    OlderBalm(dab).uncover(edit undone, [])
    undone.melt_for(10)
    expect not undone.is_melting() and undone.holds(point(232, 600))
    saved += 1
    balm.melt_for(1)
  }

  expect saved > 40

  // Once it has got there, it goes on.
  OlderBalm(dab).uncover(edit balm, [])
  balm.melt_for(150)
  expect balm.is_bare()
}

test "older balm that has melted under a smear doesn't come back" {
  var (balm, dab) = smear_over_dab()
  balm.cut(point(200, 600))
  balm.melt_for(each(0, 10, 40, 80, 300))
  OlderBalm(dab).uncover(edit balm, [])
  expect not balm.holds(point(200, 600))
  balm.melt_for(150)
  expect balm.is_bare()
}

test "a melted patch leaves no film under a dab that's taken back" {
  var balm = Balm()
  balm.dab(point(240, 600), 0.3)
  older = OlderBalm(balm)
  balm.dab(point(355, 600), 0.02)
  balm.cut(point(240, 600))
  balm.melt_for(150)
  expect balm.holds(point(328, 600)) and older.thickness.at(point(328, 600)) > 0.0
  older.uncover(edit balm, [])
  expect balm.is_bare()
}

test "a thaw that a dab stopped stays stopped when the dab is taken back" {
  var balm = Balm()
  balm.dab(point(320, 560), 0.02)
  balm.cut(point(320, 560))
  older = OlderBalm(balm)
  balm.dab(point(320, 560), 0.02)
  older.uncover(edit balm, [])
  expect balm.thickness == older.thickness and not balm.is_melting()
}

import ./samples { noon }

fn Vat.dip_new_cloth(edit self, depth: Row) -> Measures {
  var banner = Cloth()
  @dip(edit banner, depth)
}

test "a deeper dip takes more dye, stirs in more air and slows the next layer" {
  var vat = Vat()
  expect vat.airing_time() == 15s
  expect vat.dip_new_cloth(1) == 13 and vat.air == 4
  expect vat.dip_new_cloth(9) == 117 and vat.air == 16
  expect vat.dye == 470 and vat.airing_time() == 23s
}

test "a dip can take the last measure, but no more" {
  var vat = Vat { dye: 13 }
  expect vat.dip_new_cloth(2) fails :dip_must_wait(2, :short(26, 13))
  expect vat.dip_new_cloth(1) == 13 and vat.dye == 0
}

test "a dip that would dye nothing leaves the vat alone" {
  var vat = Vat(), banner = Cloth()
  banner.set_paste(grid.everywhere, true)
  expect vat.dip(edit banner, 9) fails :nothing_to_dye
  expect vat == Vat()
}

test "a spoiled vat works again after a whole rest" {
  var vat = Vat { air: 59 }
  _ = vat.dip_new_cloth(1)
  expect vat.dip_new_cloth(1) fails :dip_must_wait(1, :spoiled)
  expect vat.rest(noon) == noon + 41s
  expect not vat.open_if_rested(noon + 40s)
  expect vat.dip_new_cloth(1) fails :dip_must_wait(1, :lid)
  expect vat.open_if_rested(noon + 41s) and vat.air == 0
  expect vat.dip_new_cloth(1) == 13
}

test "feeding fills the vat, and stirs it" {
  var vat = Vat { dye: 100, air: 5 }
  expect vat.feed() == 500 and vat.air == 25
}

fn price_of(stakes: [Stake], set: [Bool], watch_price: F64, part_price: F64) -> F64 {
  var price = part_price * F64(part_count(stakes, set))
  for at, stake in stakes {
    price += if set[at] { watch_price * F64(stake.folders) } else { stake.burden }
  }

  price
}

test "no set is cheaper than the one that's found" (drawn: [(u8, u8, u8); 7], watch: u8, part: u8) {
  stakes = List.filled_by(7, at => {
    (parent, folders, burden) = drawn[at]
    Stake { parent: Int(parent) % max(at, 1), folders, burden: F64(burden) }
  })

  (watch_price, part_price) = (F64(watch) / 16.0, F64(part))
  least = price_of(stakes, cheapest(stakes, watch_price, part_price), watch_price, part_price)
  for bits in 0..128 {
    other = List.filled_by(7, at => ((bits >> at) & 1) == 1)
    expect least <= price_of(stakes, other, watch_price, part_price)
  }
}

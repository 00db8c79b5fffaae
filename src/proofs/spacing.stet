// Steps towards the claims on `arrange`.
part of spacing

// Where the play that the change leaves at `at` came from.
spec fn Change.source_of(self, at: Int) -> Int {
  if not @is_swap { return moved_source(@from, @to, at) }
  if at == @to { @from } else if at == @from { @to } else { at }
}

spec fn moved_source(from: Int, to: Int, at: Int) -> Int {
  if at == to {
    from
  } else if from <= at < to {
    at + 1
  } else if to < at <= from {
    at - 1
  } else {
    at
  }
}

// What holds of the categories holds of their numbers, in any order.
proof fn separators_are_outsiders(plays: [Item], order: [Slot]) {
  require number_their_shops(order), is_permutation(order.map(slot => slot.item), plays)
  require has_enough_separators(plays)
  claim has_enough_outsiders(order)

  prove every slot in order {
    owners_in(order, slot.market).size <= max(1, order.size - plays_in(order, slot.market))
  } by {
    market_has_outsiders(plays, order, slot)
  }
}

proof fn market_has_outsiders(plays: [Item], order: [Slot], slot: Slot) {
  require number_their_shops(order), is_permutation(order.map(each => each.item), plays)
  require has_enough_separators(plays), order.has(slot)
  claim owners_in(order, slot.market).size <= max(1, order.size - plays_in(order, slot.market))

  owners = owners_in(order, slot.market)
  if slot.item.kind is :booking(shop) and shop.category is some(category) {
    prove every each in order {
      (each.market == slot.market) == is_in_category(each.item, category)
    }

    prove every each in order { plays.has(each.item) }
    pigeonhole(owners, each => shop_name(each.item), shops_in(plays, category))
    prove order.map(each => each.item).count(play => not is_in_category(play, category))
      == order.size - plays_in(order, slot.market)
  } else {
    if owners.size > 1 { prove owners[0].owner != owners[1].owner }
  }
}

spec fn shop_name(item: Item) -> Text {
  if item.kind is :booking(shop) { shop.name } else { "" }
}

// Why counting separators never turns away a booking that some loop could hold.
part of admission

spec fn outsiders(plays: [Item], category: Text) -> Int {
  plays.count(play => not is_in_category(play, category))
}

proof fn safe_order_makes_up_the_lack(
  promised: [Item],
  optional: [Item],
  order: [Item],
  category: Text,
) {
  require keeps_rivals_apart(order), is_permutation(order, optional + spelled_out(promised))
  claim separators_lacking(promised, category) <= optional.size

  prove every item in promised { order.has(item) } by {
    prove spelled_out(promised).count_of(item) > 0
  }

  pigeonhole(shops_in(promised, category), name => name, shops_in(order, category))
  outsiders_spelled_out(promised, category)
  prove outsiders(order, category)
    == outsiders(optional, category) + outsiders(spelled_out(promised), category)
  if order.size > 0 { each_run_needs_a_separator(order, category) }
}

// Each shop needs a run of its own, and one that has both ends needs two if it has a rival.
proof fn each_run_needs_a_separator(plays: [Item], category: Text) {
  require plays.size > 0, every at in 1..plays.size { not are_rivals(plays[at - 1], plays[at]) }

  spec (first, last, shops) = (plays[0], plays[plays.size - 1], shops_in(plays, category).size)
  spec ends = Int(is_in_category(first, category)) + Int(is_in_category(last, category))
  claim shops + Int(ends == 2 and not are_rivals(last, first) and shops > 1)
    <= outsiders(plays, category) + ends - 1

  if plays.size > 1 {
    earlier = plays[..plays.size - 1]
    each_run_needs_a_separator(earlier, category)
  }
}

// No other choice has more plays, or takes less time for as many. `longest` bounds the lengths.
proof fn first_plays_are_quickest(fillers: [Item], chosen: [Item], count: Int, longest: Int) {
  require is_shortest_first(fillers), are_drawn_from(chosen, fillers), count >= 0
  require every item in fillers { item.length <= longest }

  spec first = first_plays(fillers, count)
  claim first.size >= min(count, chosen.size)
  claim first.sum(play => play.length)
    <= chosen.sum(play => play.length) + max(0, first.size - chosen.size) * longest

  last = fillers.last() else {
    if chosen.size > 0 { prove chosen.count_of(chosen[0]) > 0 }
    return
  }

  earlier = fillers[..fillers.size - 1]
  others = chosen.filter(play => play != last)
  first_plays_are_quickest(earlier, others, count, last.length)
  without_one_item(chosen, last)
  so_far = first_plays(earlier, count)
  added = min(last.plays, count - so_far.size)
  prove first.sum(play => play.length) == so_far.sum(play => play.length) + added * last.length
  prove max(0, so_far.size - others.size) + added
    <= chosen.count_of(last) + max(0, first.size - chosen.size)
}

proof fn without_one_item(plays: [Item], item: Item) {
  spec others = plays.filter(play => play != item)
  claim plays.size == others.size + plays.count_of(item)
  claim plays.sum(play => play.length)
    == others.sum(play => play.length) + plays.count_of(item) * item.length
}

// Steps towards the claims on admitting notices and bookings.
part of admission

spec fn have_time_for(lineups: [Lineup], item: Item) -> Bool {
  every lineup in lineups {
    not is_in_zone(item, lineup.screen) or item.plays * item.length <= lineup.free
  }
}

spec fn unused(waiting: [Item], used: Set<Text>) -> [Item] {
  waiting.filter(item => not used.has(item.id))
}

proof fn notices_crowd_nothing(lineup: Lineup) {
  require every item in lineup.promised { item.kind is :required_notice }
  claim lineup.is_uncrowded()
}

proof fn notices_for(items: [Item], screen: Screen) {
  claim items.filter(item => item.kind is :required_notice).filter(item => is_in_zone(item, screen))
    == items.filter(item => item.kind is :required_notice and is_in_zone(item, screen))
}

proof fn fillers_for(items: [Item], lineup: Lineup) {
  spec fillers = items.filter(item => item.kind is :optional_notice)

  require have_own_ids(items)
  require is_permutation(lineup.fillers, fillers.filter(item => is_in_zone(item, lineup.screen)))

  claim has_fillers_from(lineup, items)

  prove is_part_of(lineup.fillers, items)
}

// If one notice has no time after the earlier ones, then they can't all fit.
proof fn too_many_notices(items: [Item], at: Int, lineups: [Lineup]) {
  spec notices = items.filter(each => each.kind is :required_notice)

  require 0 <= at < notices.size
  require every lineup in lineups {
    lineup.promised == notices[..at].filter(each => is_in_zone(each, lineup.screen))
  }

  claim have_time_for(lineups, notices[at])
    or any lineup in lineups { required_time(items, lineup.screen) > lineup.screen.limit }

  item = notices[at]
  prove every lineup in lineups {
    if is_in_zone(item, lineup.screen) {
      required_time(items, lineup.screen)
        >= lineup.screen.limit - lineup.free + item.plays * item.length
    }
  } by {
    notices_so_far(items, at, lineup.screen)
  }
}

proof fn notices_so_far(items: [Item], at: Int, screen: Screen) {
  spec notices = items.filter(each => each.kind is :required_notice)

  require 0 <= at < notices.size, is_in_zone(notices[at], screen)

  claim required_time(items, screen)
    >= notices[..at].filter(each => is_in_zone(each, screen)).sum(item => item.plays * item.length)
      + notices[at].plays * notices[at].length

  prove required_time(items, screen) == required_time(notices, screen)
  prove required_time(notices, screen)
    >= required_time(notices[..at], screen) + notices[at].plays * notices[at].length
}

proof fn fewer_are_unused(waiting: [Item], before: Set<Text>, after: Set<Text>, helper: Item) {
  require not before.has(helper.id), after.has(helper.id)
  require every item in waiting { after.has(item.id) or not before.has(item.id) }
  claim unused(waiting, after).size + Int(waiting.has(helper)) <= unused(waiting, before).size
}

part of admission

spec fn have_time_for(lineups: [Lineup], item: Item) -> Bool {
  every lineup in lineups {
    not is_in_zone(item, lineup.screen) or item.plays * item.length <= lineup.free
  }
}

spec fn unused(waiting: [Item], used: Set<Text>) -> [Item] {
  waiting.filter(item => not used.has(item.id))
}

proof fn notices_crowd_nothing(lineup: Lineup) {
  require every item in lineup.promised { item.kind is :required_notice }
  claim lineup.is_uncrowded()

  prove every category: Text { shops_in(lineup.promised, category).size == 0 }
}

proof fn notices_for(items: [Item], screen: Screen) {
  claim items.filter(item => item.kind is :required_notice).filter(item => is_in_zone(item, screen))
    == items.filter(item => item.kind is :required_notice and is_in_zone(item, screen))
}

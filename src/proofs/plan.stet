// Why the loops that come from the lineups always pass the audit.
part of plan

// What `Plan.new` has worked out on its way to the loops.
spec data Stages {
  ready: List<Item>,
  without_clips: List<Unplaced>,
  with_notices: List<Lineup>,
  refused: List<Unplaced>,
  lineups: List<Lineup>,
}

proof fn ready_is_part_of_today(mall: Mall, day: Date, clips: Set<Text>) {
  spec today = mall.items.filter(item => is_due(item, day))
  spec ready = today.filter(each => clips.has(each.clip))

  require have_own_ids(mall.items)

  claim have_own_ids(ready)
  claim is_split(mall.items, day, ready, today.filter(each => not clips.has(each.clip)))
  claim every screen in mall.screens {
    required_time(ready, screen) <= required_time(today, screen)
  }

  part_has_own_ids(ready, mall.items)
}

proof fn audit_passes(mall: Mall, day: Date, stages: Stages, loops: [Loop], left_out: Set<Text>) {
  spec (ready, lineups) = (stages.ready, stages.lineups)
  spec (without_clips, refused) = (items_of(stages.without_clips), items_of(stages.refused))
  spec bookings = ready.filter(item => item.kind is :booking(_))
  spec unplaced = stages.without_clips + stages.refused

  require have_own_ids(mall.items), is_split(mall.items, day, ready, without_clips)
  require every each in stages.without_clips { each.item.kind is not :required_notice }
  require stages.with_notices.map(lineup => lineup.screen) == mall.screens
  require every lineup in stages.with_notices { has_just_notices(lineup, ready) }
  require have_taken(lineups, stages.with_notices, bookings, refused), is_part_of(refused, bookings)
  require loops.size == lineups.size, every at, made in loops { is_loop_of(made, lineups[at]) }
  require every id: Text { left_out.has(id) == is_listed(id, unplaced) }

  claim loops.map(made => made.screen) == mall.screens
  claim every made in loops { is_sound(made, mall.items, day, left_out) }
  claim every item in mall.items {
    if left_out.has(item.id) { item.kind is not :required_notice }
  }

  prove every each in unplaced {
    mall.items.has(each.item) and each.item.kind is not :required_notice
  }

  prove every item in mall.items { left_out.has(item.id) == (without_clips + refused).has(item) }
  prove every at, made in loops { is_sound(made, mall.items, day, left_out) } by {
    planned_loop_is_sound(
      made,
      lineups[at],
      mall.items,
      day,
      ready,
      without_clips,
      refused,
      left_out,
    )
  }
}

// Each item that's due is either ready or without its clip.
spec fn is_split(items: [Item], day: Date, ready: [Item], without_clips: [Item]) -> Bool {
  every item: Item {
    ready.count_of(item) + without_clips.count_of(item)
      == if is_due(item, day) { items.count_of(item) } else { 0 }
  }
}

// It has promised what's ready for its zone and wasn't refused, apart from optional notices.
spec fn is_planned(lineup: Lineup, ready: [Item], refused: [Item]) -> Bool {
  lineup.has_sound_fillers()
    and (every item in lineup.fillers { ready.has(item) and is_in_zone(item, lineup.screen) })
    and every item: Item {
      is_firm = is_in_zone(item, lineup.screen) and item.kind is not :optional_notice
      lineup.promised.count_of(item)
        == if is_firm { ready.count_of(item) - refused.count_of(item) } else { 0 }
    }
}

proof fn planned_loop_is_sound(
  made: Loop,
  lineup: Lineup,
  items: [Item],
  day: Date,
  ready: [Item],
  without_clips: [Item],
  refused: [Item],
  left_out: Set<Text>,
) {
  require have_own_ids(items), is_split(items, day, ready, without_clips)
  require is_part_of(refused, ready.filter(item => item.kind is :booking(_)))
  require every item in items { left_out.has(item.id) == (without_clips + refused).has(item) }
  require is_planned(lineup, ready, refused), lineup.is_played_by(made.plays)
  require made.screen == lineup.screen, keeps_rivals_apart(made.plays)
  require made.plays.sum(play => play.length) <= made.screen.limit
  claim is_sound(made, items, day, left_out)

  prove every play in made.plays {
    items.has(play) and is_owed(play, made.screen, day, left_out)
  } by {
    prove lineup.fillers.has(play) or lineup.promised.count_of(play) > 0
    prove ready.count_of(play) > 0 and items.count_of(play) == 1
  }
}

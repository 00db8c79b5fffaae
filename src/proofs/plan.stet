// Why the loops that come from the lineups always pass the audit.
part of plan

// Each current item is either ready or without its clip.
spec fn is_split(items: [Item], day: Date, ready: [Item], without_clips: [Item]) -> Bool {
  every item: Item {
    ready.count_of(item) + without_clips.count_of(item)
      == if is_current(item, day) { items.count_of(item) } else { 0 }
  }
}

// It has promised what's ready for its zone and wasn't refused, apart from optional notices.
spec fn is_planned(lineup: Lineup, ready: [Item], refused: [Item]) -> Bool {
  lineup.has_sound_fillers()
    and (every item in lineup.fillers { ready.has(item) and is_in_zone(item, lineup.screen) })
    and every item: Item {
      is_firm = is_in_zone(item, lineup.screen) and item.kind is not :optional_notice
      lineup.promised.count_of(item)
        == if is_firm { ready.count_of(item) - refused.count_of(item) } else { 0 }
    }
}

proof fn notices_and_bookings(before: Lineup, after: Lineup, ready: [Item], refused: [Item]) {
  spec bookings = ready.filter(item => item.kind is :booking(_))

  require before.promised
    == ready.filter(item => item.kind is :required_notice and is_in_zone(item, before.screen))
  require before.has_sound_fillers(),
    every item in before.fillers { ready.has(item) and is_in_zone(item, before.screen) }
  require has_taken(after, before, bookings, refused), is_part_of(refused, bookings)

  claim is_planned(after, ready, refused)
}

proof fn planned_loop_is_sound(
  made: Loop,
  lineup: Lineup,
  items: [Item],
  day: Date,
  ready: [Item],
  without_clips: [Item],
  refused: [Item],
  left_out: Set<Text>,
) {
  require have_own_ids(items), is_split(items, day, ready, without_clips)
  require is_part_of(refused, ready.filter(item => item.kind is :booking(_)))
  require every item in items { left_out.has(item.id) == (without_clips + refused).has(item) }
  require is_planned(lineup, ready, refused), lineup.is_played_by(made.plays)
  require made.screen == lineup.screen, keeps_rivals_apart(made.plays)
  require made.plays.sum(play => play.length) <= made.screen.limit
  claim made.is_sound(items, day, left_out)

  prove every play in made.plays {
    items.has(play) and is_owed(play, made.screen, day, left_out)
  } by {
    prove lineup.fillers.has(play) or lineup.promised.count_of(play) > 0
    prove ready.count_of(play) > 0 and items.count_of(play) == 1
    prove refused.count_of(play) == 0 and without_clips.count_of(play) == 0
  }
}

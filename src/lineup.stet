// What one screen has promised to show, before it's put in order, and whether there's room for
// more.
part proofs/lineup

import ./mall { Item, Screen }
import ./rules { has_enough_separators, have_own_ids, is_in_category, shops_in }

// `promised` has the required notices and the bookings. `fillers` has the optional notices, with
// the shortest first. `free` is in milliseconds.
pub type Lineup {
  pub readonly screen: Screen,
  pub readonly promised: List<Item>,
  pub readonly free: Int,
  pub readonly fillers: List<Item>,
}
  // Time is never sold twice.
  claim @free >= 0 and @free + @promised.sum(item => item.plays * item.length) == @screen.limit
  claim is_shortest_first(@fillers)

pub spec fn is_shortest_first(items: [Item]) -> Bool {
  every j in 0..items.size {
    every i in 0..j { items[i].length <= items[j].length }
  }
}

pub fn Lineup.new(screen: Screen, fillers: [Item]) -> Lineup {
  claim result.screen == screen and result.promised.is_empty()
  claim is_permutation(result.fillers, fillers)

  Lineup {
    screen,
    promised: [],
    free: screen.limit,
    fillers: fillers.sorted_by(item => item.length),
  }
}

pub spec fn Lineup.has_sound_fillers(self) -> Bool {
  have_own_ids(@fillers) and every item in @fillers { item.kind is :optional_notice }
}

pub fn Lineup.has_time_for(self, item: Item) -> Bool {
  claim result == (item.plays * item.length <= @free)

  item.plays <= @free / item.length  // The product might overflow.
}

pub fn Lineup.promise(edit self, item: Item) {
  require @has_time_for(item)
  claim @promised == old @promised + [item] and @screen == old @screen and @fillers == old @fillers
  claim never panics

  @free -= item.plays * item.length
  @promised.push(item)
}

// How many more plays it would take to keep the category's shops apart, if that's above 0.
pub spec fn separators_lacking(promised: [Item], category: Text) -> Int {
  shops = shops_in(promised, category).size
  if shops > 1 {
    shops - (promised.sum(item => item.plays) - plays_within(promised, category))
  } else {
    0
  }
}

pub spec fn plays_within(promised: [Item], category: Text) -> Int {
  promised.sum(item => if is_in_category(item, category) { item.plays } else { 0 })
}

// The category's shops lack more separators than the optional notices can give in the spare time.
pub spec fn is_crowded(promised: [Item], fillers: [Item], free: Int, category: Text) -> Bool {
  lacking = separators_lacking(promised, category)
  lacking > 0 and not can_spare(fillers, lacking, free)
}

pub spec fn can_spare(fillers: [Item], count: Int, free: Int) -> Bool {
  plays = first_plays(fillers, count)
  plays.size == count and plays.sum(play => play.length) <= free
}

// The first `count` plays of these notices, or all of them if there are fewer.
pub spec fn first_plays(fillers: [Item], count: Int) -> [Item] {
  claim result.size <= max(count, 0)

  last = fillers.last() else return []
  earlier = first_plays(fillers[..fillers.size - 1], count)
  earlier + repeated(last, min(last.plays, count - earlier.size))
}

pub spec fn Lineup.is_uncrowded(self) -> Bool {
  every category: Text { not is_crowded(@promised, @fillers, @free, category) }
}

// A category has more shops than there are promised plays to put between them.
data Shortage { category: Text, plays: Int }

// At most one category can be short, since each one's shops serve to separate the other's.
fn Lineup.shortage(self) -> Shortage? {
  claim if result is some(shortage) {
    0 < shortage.plays == separators_lacking(@promised, shortage.category)
  }

  claim if result is none {
    every category: Text { separators_lacking(@promised, category) <= 0 }
  }

  claim never panics

  var shops = Map<Text, Set<Text>>(), plays = Map<Text, Int>()
  for at, item in @promised {
    invariant every category: Text {
      (shops.get(category)?.keys() else []) == shops_in(@promised[..at], category)
    }

    invariant every category: Text {
      (plays.get(category) else 0) == plays_within(@promised[..at], category)
    }

    invariant every category: Text { plays.has(category) == shops.has(category) }

    prove every category: Text {
      0 <= plays_within(@promised[..at + 1], category) <= @screen.limit
    } by {
      plays_take_time(@promised[..at + 1], category)
    }

    if item.shop() is some(shop) and shop.category is some(category) {
      shops.get_or_insert(category, Set()).add(shop.name)
      plays.get_or_insert(category, 0) += item.plays
    }
  }

  prove every category: Text {
    0 <= plays_within(@promised, category) <= @promised.sum(item => item.plays) <= @screen.limit
  } by {
    plays_take_time(@promised, category)
  }

  proof plays_take_time(@promised, "")
  total = @promised.sum(item => item.plays)
  for category, names in shops {
    lacking = names.size - (total - plays[category])
    if names.size > 1 and lacking > 0 { return Shortage { category, plays: lacking } }
  }

  none
}

// Each play is one of the notices, and none has more than its row allows.
pub spec fn are_drawn_from(plays: [Item], fillers: [Item]) -> Bool {
  every item: Item {
    plays.count_of(item) <= if fillers.has(item) { item.plays } else { 0 }
  }
}

// Returns the quickest `count` plays of optional notices, or none if there's no time for so many.
fn Lineup.separators(self, count: Int) -> List<Item>? {
  proved require count >= 0
  claim if result is some(plays) { plays.sum(play => play.length) <= @free }
  claim if result is some(plays) { plays.size == count }
  claim (result is not none) == can_spare(@fillers, count, @free)
  claim if result is some(plays) and have_own_ids(@fillers) { are_drawn_from(plays, @fillers) }
  claim never panics

  var plays = List<Item>(), free = @free
  for at, filler in @fillers {
    invariant free >= 0 and free + plays.sum(play => play.length) == @free and plays.size <= count
    invariant if have_own_ids(@fillers) { are_drawn_from(plays, @fillers[..at]) }
    invariant plays == first_plays(@fillers[..at], count)

    spec earlier = plays
    proof later_notices_add_time(@fillers, at + 1, count)
    prove first_plays(@fillers[..at + 1], count).sum(play => play.length)
      == earlier.sum(play => play.length) + min(filler.plays, count - earlier.size) * filler.length
    proof if have_own_ids(@fillers) { is_there_once(@fillers, at) }
    for added in 0..min(filler.plays, count - plays.size) {
      invariant free >= 0 and free + plays.sum(play => play.length) == @free
      invariant plays == earlier + repeated(filler, added)
      invariant every item: Item {
        plays.count_of(item) == earlier.count_of(item) + if item == filler { added } else { 0 }
      }

      if filler.length > free { return none }
      free -= filler.length
      plays.push(filler)
    }
  }

  if plays.size == count { plays } else { none }
}

// Returns the category whose shops would meet in every order, even with optional notices.
pub fn Lineup.crowded_category(self) -> Text? {
  claim if result is some(category) { is_crowded(@promised, @fillers, @free, category) }
  claim (result is none) == @is_uncrowded()
  claim never panics

  shortage = try @shortage()
  prove every other: Text {
    other == shortage.category or separators_lacking(@promised, other) <= 0
  } by {
    only_one_is_short(@promised, shortage.category, other)
  }

  if @separators(shortage.plays) is none { shortage.category } else { none }
}

// Each promise is kept exactly. Only optional notices are added, each up to its own count.
pub spec fn Lineup.is_played_by(self, plays: [Item]) -> Bool {
  every item: Item {
    extra = plays.count_of(item) - @promised.count_of(item) * item.plays
    0 <= extra <= if @fillers.has(item) { item.plays } else { 0 }
  }
}

// Returns every play of the loop, in no useful order, or none if a category is crowded.
pub fn Lineup.plays(self) -> List<Item>? {
  claim if result is some(plays) { plays.sum(play => play.length) <= @screen.limit }

  claim if result is some(plays) and have_own_ids(@fillers) { @is_played_by(plays) }

  // There are enough plays to keep competitors apart, unless the screen is known to be crowded.
  claim if result is some(plays) and @has_sound_fillers() { has_enough_separators(plays) }
  claim if @is_uncrowded() { result is not none }
  claim never panics

  var plays = try @separators(@shortage()?.plays else 0)
  top_up(edit plays, @fillers, @free)
  prove every category: Text { separators_lacking(@promised, category) <= plays.size } by {
    if @shortage() is some(shortage) { only_one_is_short(@promised, shortage.category, category) }
  }

  spec optional = plays
  for at, item in @promised {
    invariant plays == optional + spelled_out(@promised[..at])

    plays.grow_by(item.plays, item)
  }

  proof if @has_sound_fillers() {
    prove every play in optional { @fillers.has(play) } by { prove optional.count_of(play) > 0 }
    prove every category: Text {
      shops_in(plays, category).size
        <= max(1, plays.count(play => not is_in_category(play, category)))
    } by {
      notices_make_up_the_lack(@promised, optional, category)
    }
  }

  plays
}

// Optional notices take turns at the spare time, so that each gets one play before any gets two.
fn top_up(edit plays: List<Item>, fillers: [Item], spare: Int) {
  require plays.sum(play => play.length) <= spare
  claim plays.sum(play => play.length) <= spare
  claim (old plays).is_prefix_of(plays)
  claim never panics
  claim if have_own_ids(fillers) and are_drawn_from(old plays, fillers) {
    are_drawn_from(plays, fillers)
  }

  var free = spare - plays.sum(play => play.length)
  var counts = fillers.map(filler => plays.count(play => play.id == filler.id))
  loop {
    decreases free
    invariant free >= 0 and free + plays.sum(play => play.length) == spare
    invariant every count in counts { count <= plays.size }
    invariant (old plays).is_prefix_of(plays) and counts.size == fillers.size
    invariant if have_own_ids(fillers) and are_drawn_from(old plays, fillers) {
      are_drawn_from(plays, fillers)
        and every at, filler in fillers { counts[at] >= plays.count_of(filler) }
    }

    wanting = List
      .filled_by(fillers.size, at => at)
      .filter(at => counts[at] < fillers[at].plays and fillers[at].length <= free)
    next = wanting.min_by(at => counts[at]) else return
    proof if have_own_ids(fillers) { is_there_once(fillers, next) }
    free -= fillers[next].length
    counts[next] += 1
    plays.push(fillers[next])
  }
}

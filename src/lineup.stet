// What one screen has promised to show, before it's put in order, and whether there's room for
// more.
import ./mall { Item, Screen }

// `promised` has the required notices and the bookings. `fillers` has the optional notices, with
// the shortest first. `free` is in milliseconds.
pub type Lineup {
  pub readonly screen: Screen,
  pub readonly promised: List<Item>,
  pub readonly free: Int,
  fillers: List<Item>,
}
  // Time is never sold twice.
  claim @free >= 0 and @free + @promised.sum(item => item.plays * item.length) == @screen.limit

pub fn Lineup.new(screen: Screen, fillers: [Item]) -> Lineup {
  Lineup {
    screen,
    promised: [],
    free: screen.limit,
    fillers: fillers.sorted_by(item => item.length),
  }
}

pub fn Lineup.has_time_for(self, item: Item) -> Bool {
  claim result == (item.plays * item.length <= @free)

  item.plays <= @free / item.length  // The product might overflow.
}

pub fn Lineup.promise(edit self, item: Item) {
  require @has_time_for(item)

  @free -= item.plays * item.length
  @promised.push(item)
}

// A category has more shops than there are promised plays to put between them.
data Shortage { category: Text, plays: Int }

// At most one category can be short, since each one's shops serve to separate the other's.
fn Lineup.shortage(self) -> Shortage? {
  var shops = Map<Text, Set<Text>>(), plays = Map<Text, Int>()
  for item in @promised {
    if item.shop() is some(shop) and shop.category is some(category) {
      shops.get_or_insert(category, Set()).add(shop.name)
      plays.get_or_insert(category, 0) += item.plays
    }
  }

  total = @promised.sum(item => item.plays)
  for category, names in shops {
    lacking = names.size - (total - plays[category])
    if names.size > 1 and lacking > 0 { return Shortage { category, plays: lacking } }
  }

  none
}

// Returns the quickest `count` plays of optional notices, or none if there's no time for so many.
fn Lineup.separators(self, count: Int) -> List<Item>? {
  claim if result is some(plays) { plays.sum(play => play.length) <= @free }

  var plays = List<Item>(), free = @free
  for filler in @fillers {
    for _ in 0..min(filler.plays, count - plays.size) {
      if filler.length > free { return none }
      free -= filler.length
      plays.push(filler)
    }
  }

  if plays.size == count { plays } else { none }
}

// Returns the category whose shops would meet in every order, even with optional notices.
pub fn Lineup.crowded_category(self) -> Text? {
  shortage = try @shortage()
  if @separators(shortage.plays) is none { shortage.category } else { none }
}

// Returns every play of the loop, in no useful order, or none if a category is crowded.
pub fn Lineup.plays(self) -> List<Item>? {
  claim if result is some(plays) { plays.sum(play => play.length) <= @screen.limit }

  var plays = try @separators(@shortage()?.plays else 0)
  top_up(edit plays, @fillers, @free)
  for at, item in @promised {
    invariant plays.sum(play => play.length)
      <= @free + @promised[..at].sum(each => each.plays * each.length)

    plays.grow_by(item.plays, item)
  }

  plays
}

// Optional notices take turns at the spare time, so that each gets one play before any gets two.
fn top_up(edit plays: List<Item>, fillers: [Item], spare: Int) {
  require plays.sum(play => play.length) <= spare
  claim plays.sum(play => play.length) <= spare

  var free = spare - plays.sum(play => play.length)
  var counts = fillers.map(filler => plays.count(play => play.id == filler.id))
  loop {
    wanting = List
      .filled_by(fillers.size, at => at)
      .filter(at => counts[at] < fillers[at].plays and fillers[at].length <= free)
    next = wanting.min_by(at => counts[at]) else return
    free -= fillers[next].length
    counts[next] += 1
    plays.push(fillers[next])
  }
}

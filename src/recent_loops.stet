// The outlook's memory of loops. Finding a loop's order is most of the work of planning, and a
// screen's lineup is often one that it had on an earlier day.
import ./finishing { finish, is_finished_as }
import ./lineup { Lineup }
import ./screen_loop { Loop }

type KnownLoop { lineup: Lineup, made: Loop }
  claim is_finished_as(@lineup, @made)

// Each screen's latest loops, oldest first.
pub type RecentLoops { by_screen: Map<Text, List<KnownLoop>> }

// That's enough for a different loop on each weekday, and keeps a long outlook's memory bounded.
const loops_kept_per_screen = 7

pub fn RecentLoops.new() -> RecentLoops { RecentLoops { by_screen: Map() } }

pub fn RecentLoops.remember(edit self, lineups: [Lineup], loops: [Loop]) {
  proved require loops.size == lineups.size
  proved require every at, made in loops { is_finished_as(lineups[at], made) }

  for at, lineup in lineups {
    edit kept = @by_screen.get_or_insert(lineup.screen.name, [])
    if kept.any(known => known.lineup == lineup) { continue }
    if kept.size == loops_kept_per_screen { _ = kept.remove(0) }
    kept.push(KnownLoop { lineup, made: loops[at] })
  }
}

fn RecentLoops.recall(self, lineup: Lineup) -> Loop? {
  claim if result is some(made) { is_finished_as(lineup, made) }
  claim never panics

  kept = try @by_screen.get(lineup.screen.name)
  kept.first_where(known => known.lineup == lineup)?.made
}

pub fn RecentLoops.recall_or_finish(self, lineups: [Lineup]) -> List<Loop> {
  proved require every lineup in lineups { lineup.has_sound_fillers() and lineup.is_uncrowded() }
  claim result.size == lineups.size
    and every at, made in result { is_finished_as(lineups[at], made) }

  lineups.map(lineup => @recall(lineup) else finish(lineup))
}

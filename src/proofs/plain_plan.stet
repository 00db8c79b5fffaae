// The plan in whose terms it's claimed that `preview` and `outlook` agree. None of this runs, and
// it has to stay apart from `Plan.new`, which it checks.
part of plan

pub type PlainPlan = stopped(notice: Unplaced) | made(loops: List<Loop>, refused: List<Unplaced>)

// Planning that's given no day, clips or other rows, and so can't depend on them.
pub fn plain_plan(screens: [Screen], rows: [Item]) -> PlainPlan {
  proved require have_own_ids(rows)

  var lineups = admit_notices(screens, rows) catch notice { return :stopped(notice) }
  refused = admit_bookings(edit lineups, rows)
  :made(finish_all(lineups), refused)
}

fn finish_all(lineups: [Lineup]) -> List<Loop> {
  proved require every lineup in lineups { lineup.has_sound_fillers() and lineup.is_uncrowded() }
  claim result.size == lineups.size and every at, made in result { made == finish(lineups[at]) }

  lineups.map(lineup => finish(lineup))
}

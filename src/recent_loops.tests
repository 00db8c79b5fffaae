import ./mall { Mall }
import ./plan { Plan }
import ./samples { booking, january, required, screen }

test "recent loops don't change a plan, and only a week's worth are kept" (counts: List<u8>) {
  var recent = RecentLoops()
  for count in counts {
    items = [required("N", 2), booking("A", none, 1 + count % 9)]
    mall = Mall { screens: [screen(110), screen(60)], items }
    clips = Set.of(items.map(item => item.clip))
    plan = Plan(mall, january(15), clips, recent)
    expect plan == Plan(mall, january(15), clips)
    recent.remember(plan.lineups, plan.loops)
    expect plan.lineups.filter_map(lineup => recent.recall(lineup)) == plan.loops
    expect recent.by_screen.all((_, kept) => kept.size <= 7)
  }
}

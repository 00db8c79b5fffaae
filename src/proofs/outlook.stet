// What it means for an outlook to agree with the previews. None of this runs.
part of outlook

// The plan that `preview` shows with every clip there, as `Plan.new` claims.
fn previewed(mall: Mall, day: Date) -> PlainPlan {
  proved require have_own_ids(mall.items)

  plain_plan(mall.screens, rows_on(mall, day))
}

spec fn Outcome.agrees_with(self, plan: PlainPlan) -> Bool {
  match self {
    :no_loops(notice) => plan is :stopped(reason) and reason == notice
    :planned(summary) =>
      plan is :made(loops, refused) and summary.refused == refused and summary.is_true_of(loops)
  }
}

spec fn Summary.is_true_of(self, loops: [Loop]) -> Bool {
  (every id: Text {
    @placed.has(id) == any made in loops { has_booking(made.plays, id) }
  })
    and @screens.size == loops.size
    and every at, made in loops {
      @screens[at].name == made.screen.name
        and @screens[at].unbooked == made.screen.limit - booked_time(made.plays)
    }
}

spec fn has_booking(plays: [Item], id: Text) -> Bool {
  any play in plays { play.kind is :booking(_) and play.id == id }
}

spec fn booked_time(plays: [Item]) -> Int {
  plays.sum(play => if play.kind is :required_notice | :booking(_) { play.length } else { 0 })
}

// A loop is called the same just when both plans have it, play for play.
spec fn Outcome.marks_changes(self, earlier: PlainPlan, plan: PlainPlan) -> Bool {
  :planned(summary) = self else return true
  every at, screen in summary.screens {
    screen.has_new_loop
      != (earlier is :made(before, _)
        and plan is :made(loops, _)
        and before.get(at) == loops.get(at))
  }
}

// Turns a screen's lineup into its loop.
import ./lineup { Lineup }
import ./rules { keeps_rivals_apart }
import ./screen_loop { Loop }
import ./spacing { arrange }

pub fn finish(lineup: Lineup) -> Loop {
  proved require lineup.has_sound_fillers() and lineup.is_uncrowded()
  claim result.screen == lineup.screen
  claim result.plays.sum(play => play.length) <= lineup.screen.limit
  claim keeps_rivals_apart(result.plays) and lineup.is_played_by(result.plays)
  claim never panics

  plays = lineup.plays() else panic("a booking that crowds a screen is never accepted")
  arranged = arrange(plays) else panic("a screen that isn't crowded has a safe order")
  Loop { screen: lineup.screen, plays: arranged }
}

pub spec fn is_finished_as(lineup: Lineup, made: Loop) -> Bool {
  lineup.has_sound_fillers()
    and lineup.is_uncrowded()
    and made == finish(lineup)
    and is_loop_of(made, lineup)
}

pub spec fn is_loop_of(made: Loop, lineup: Lineup) -> Bool {
  made.screen == lineup.screen
    and made.plays.sum(play => play.length) <= made.screen.limit
    and keeps_rivals_apart(made.plays)
    and lineup.is_played_by(made.plays)
}

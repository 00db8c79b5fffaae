// One day's loops for the whole mall, and what couldn't be placed in them.
part proofs/plan, proofs/plain_plan

import time { Date }
import ./admission {
  Unplaced, admit_bookings, admit_notices, has_just_notices, have_taken, items_of, required_time,
}
import ./audit { is_owed, is_sound, keeps_rules }
import ./finishing { finish, is_finished_as, is_loop_of }
import ./lineup { Lineup }
import ./mall { Item, Mall, Screen }
import ./recent_loops { RecentLoops }
import ./rules {
  has_its_plays, have_own_ids, is_due, is_in_zone, is_part_of, keeps_rivals_apart, part_has_own_ids,
}
import ./screen_loop { Loop }

pub type Plan {
  pub readonly mall: Mall,
  pub readonly day: Date,
  pub readonly loops: List<Loop>,
  pub readonly unplaced: List<Unplaced>,
  // What each loop was made from. The outlook remembers a loop by its lineup, to use it again.
  pub readonly lineups: List<Lineup>,
}
  // Each screen has a loop, which keeps to its limit and keeps competitors apart.
  claim @loops.map(made => made.screen) == @mall.screens
  claim every made in @loops { made.plays.sum(play => play.length) <= made.screen.limit }
  claim every made in @loops { keeps_rivals_apart(made.plays) }
  // Nothing plays that's unknown, out of date, on its day off, for another zone or listed as not
  // placed.
  claim every made in @loops {
    every play in made.plays {
      @mall.items.has(play)
        and is_due(play, @day)
        and is_in_zone(play, made.screen)
        and not is_listed(play.id, @unplaced)
    }
  }
  // Whatever is due gets its plays on every screen of its zones, or the manager is told.
  claim every made in @loops {
    every item in @mall.items {
      if is_due(item, @day) and is_in_zone(item, made.screen) {
        has_its_plays(item, made.plays) or is_listed(item.id, @unplaced)
      }
    }
  }
  // A required notice is never left out.
  claim every item in @mall.items {
    if item.kind is :required_notice { not is_listed(item.id, @unplaced) }
  }
  // Each loop is the one that its lineup gives, even if it was recalled.
  claim @loops.size == @lineups.size
    and every at, made in @loops { is_finished_as(@lineups[at], made) }

spec fn is_listed(id: Text, unplaced: [Unplaced]) -> Bool {
  any each in unplaced { each.item.id == id }
}

fn ids_of(unplaced: [Unplaced]) -> Set<Text> {
  claim every id: Text { result.has(id) == is_listed(id, unplaced) }

  Set.of(unplaced.map(each => each.item.id))
}

// `clips` has the names of the files that can be copied. Fails with an `Unplaced` if a required
// notice can't be shown, since no loop may go out without it. `recent` only saves time.
pub fn Plan.new(
  mall: Mall,
  day: Date,
  clips: Set<Text>,
  recent: RecentLoops = RecentLoops(),
) -> Plan {
  proved require have_own_ids(mall.items)
  claim if succeeds { result.mall == mall and result.day == day }

  // Only a required notice stops it, by having no clip or by not fitting.
  spec today = mall.items.filter(item => is_due(item, day))
  claim if fails {
    (any item in today { item.kind is :required_notice and not clips.has(item.clip) })
      or any screen in mall.screens { required_time(today, screen) > screen.limit }
  }

  // A clip is called missing just when it is.
  claim if succeeds {
    every each in result.unplaced { (each.obstacle is :no_clip) == not clips.has(each.item.clip) }
  }

  // With every clip there, nothing matters but the screens and the day's rows.
  spec has_every_clip = today.all(item => clips.has(item.clip))
  claim if succeeds and has_every_clip {
    plain_plan(mall.screens, today) == :made(result.loops, result.unplaced)
  }

  claim if fails notice and has_every_clip { plain_plan(mall.screens, today) == :stopped(notice) }

  // Planning always ends. The audit always passes, and nothing else panics.
  claim terminates
  claim never panics

  var ready = List<Item>(), unplaced = List<Unplaced>()
  due = mall.items.filter(each => each.is_due_on(day))
  for at, item in due {
    invariant ready == due[..at].filter(each => clips.has(each.clip))
    invariant items_of(unplaced) == due[..at].filter(each => not clips.has(each.clip))
    invariant every each in unplaced {
      each.item.kind is not :required_notice and each.obstacle is :no_clip
    }

    if clips.has(item.clip) {
      ready.push(item)
    } else if item.kind is :required_notice {
      fail Unplaced { item, obstacle: :no_clip }
    } else {
      unplaced.push(Unplaced { item, obstacle: :no_clip })
    }
  }

  prove due == today
  prove if has_every_clip { ready == today and unplaced.is_empty() }
  proof ready_is_part_of_today(mall, day, clips)
  var lineups = admit_notices(mall.screens, ready)
  spec (with_notices, without_clips) = (lineups, unplaced)
  refused = admit_bookings(edit lineups, ready)
  spec stages = Stages { ready, without_clips, with_notices, refused, lineups }
  unplaced.append(refused)
  loops = recent.recall_or_finish(lineups)
  left_out = ids_of(unplaced)
  proof audit_passes(mall, day, stages, loops, left_out)
  if not keeps_rules(mall, day, loops, left_out) { panic("a loop failed its audit") }
  Plan { mall, day, loops, unplaced, lineups }
}

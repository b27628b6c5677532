// A time and a court for every match of a draw. `Timetable.checked` is the only way to make one, so
// whatever the scheduler proposes, the page never sees a timetable that breaks a rule.
import ./draw { Draw }
import ./load { heaviest_load, is_within_limit, keeps_the_limit }
import ./matches { Match, Side }
import ./weekend { Weekend, is_inside_hours }

// A timetable may run this long past closing, so that a near miss can be drawn. It doesn't fit.
pub const max_overtime = 360

pub data Slot { start: Int, court: Int }

// `slots[i]` is where and when `draw.matches[i]` is played.
pub type Timetable {
  pub readonly draw: Draw,
  pub readonly weekend: Weekend,
  pub readonly slots: List<Slot>,
}
  claim keeps_the_rules(@draw.matches, @weekend, @slots)
  claim keeps_the_limit(@draw, @weekend, @slots)
  claim keeps_the_final_last(@draw.matches, @slots)

pub spec fn keeps_the_rules(games: [Match], weekend: Weekend, slots: [Slot]) -> Bool {
  slots.size == games.size
    and (every slot in slots {
      0 <= slot.court < weekend.courts and is_inside_hours(weekend, slot.start, max_overtime)
    })
    and (every later in 0..games.size {
      every earlier in 0..later { can_both_be_played(games, weekend, slots, earlier, later) }
    })
}

spec fn can_both_be_played(
  games: [Match],
  weekend: Weekend,
  slots: [Slot],
  earlier: Int,
  later: Int,
) -> Bool {
  (first, second) = (games[earlier], games[later])
  gap = slots[later].start - slots[earlier].start
  with_rest = weekend.match_minutes + weekend.rest_minutes

  // A court has one match at a time.
  (if slots[earlier].court == slots[later].court { gap.abs() >= weekend.match_minutes })
    // A team rests between its matches.
    and (if first.has(second.home) or first.has(second.away) { gap.abs() >= with_rest })
    // A match waits for those that decide who plays in it, and then for their rest.
    and (if decides(first, earlier, second.home) or decides(first, earlier, second.away) {
      gap >= with_rest
    })
}

// No match for third place starts after the final.
pub spec fn keeps_the_final_last(games: [Match], slots: [Slot]) -> Bool {
  slots.size == games.size
    and (every third in 0..games.size {
      every final in 0..games.size {
        if games[third].stage == :third_place and games[final].stage == :knockout(2) {
          slots[third].start <= slots[final].start
        }
      }
    })
}

// Whether `side` can't be known until `game`, whose number is `number`, is over. Any match of a
// group can change its standings, so a qualifier waits for them all.
pub fn decides(game: Match, number: Int, side: Side) -> Bool {
  match side {
    :team(_) => false
    :qualifier(group, _) => game.stage == :group(group)
    :winner(of) | :loser(of) => of == number
  }
}

pub fn Timetable.checked(
  take draw: Draw,
  take weekend: Weekend,
  take slots: List<Slot>,
) -> Timetable? {
  claim (result is not none)
    == (keeps_the_rules(draw.matches, weekend, slots)
      and keeps_the_limit(draw, weekend, slots)
      and keeps_the_final_last(draw.matches, slots))
  claim if result is some(made) {
    made.draw == draw and made.weekend == weekend and made.slots == slots
  }

  if slots.size != draw.matches.size { return none }
  for slot in slots {
    if not (0 <= slot.court < weekend.courts) { return none }
    if not weekend.is_open_for(slot.start, overtime: max_overtime) { return none }
  }

  for later in 0..slots.size {
    for earlier in 0..later {
      if clash(draw.matches, weekend, slots, earlier, later) { return none }
    }
  }

  if draw.has_third_place() and slots[draw.third_place()].start > slots[draw.final()].start {
    return none
  }

  if not is_within_limit(draw, weekend, slots) { return none }
  Timetable { draw, weekend, slots }
}

fn clash(games: [Match], weekend: Weekend, slots: [Slot], earlier: Int, later: Int) -> Bool {
  gap = slots[later].start - slots[earlier].start
  if gap >= weekend.turnaround() { return false }
  (first, second) = (games[earlier], games[later])
  if decides(first, earlier, second.home) or decides(first, earlier, second.away) { return true }
  if gap <= -weekend.turnaround() { return false }
  if first.has(second.home) or first.has(second.away) { return true }
  slots[earlier].court == slots[later].court and gap.abs() < weekend.match_minutes
}

// The moment at which the last match ends.
pub fn Timetable.finish(self) -> Int {
  claim every slot in @slots { slot.start + @weekend.match_minutes <= result }
  claim @slots.is_empty() or (any slot in @slots { slot.start + @weekend.match_minutes == result })

  var finish = 0
  for at, slot in @slots {
    invariant if at == 0 {
      finish == 0
    } else {
      @slots[..at].any(it => it.start + @weekend.match_minutes == finish)
    }

    finish = max(finish, slot.start + @weekend.match_minutes)
  }

  finish
}

// The playing time that's left after the last match, or how late it runs as a number below zero.
// The night between two days is no use to anyone, so it doesn't count.
pub fn Timetable.spare(self) -> Int {
  @weekend.minutes_open_until(@weekend.closing()) - @weekend.minutes_open_until(@finish())
}

pub fn Timetable.is_on_time(self) -> Bool {
  claim result == (every slot in @slots { is_inside_hours(@weekend, slot.start, 0) })

  @finish() <= @weekend.closing()
}

// The most matches that any team could play in one day.
pub fn Timetable.busiest_day(self) -> Int { heaviest_load(@draw, @weekend, @slots) }

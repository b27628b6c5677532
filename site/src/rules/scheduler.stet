// Builds timetables. Nothing here is trusted, since `Timetable.checked` judges what it proposes.
import random
import ./draw { Draw }
import ./load { is_within_limit }
import ./lower_bound { earliest_finish }
import ./placing { Placer }
import ./priority { order_of_urgency, plain_attempts, round_by_round }
import ./timetable { Slot, Timetable, max_overtime }
import ./weekend { Weekend, clock_step }

// The search tries fewer orders for a large draw, so that the page keeps up with the typing.
const matches_to_place = 1500
const max_attempts = 24

// It tries this many times as hard when a little luck would change the verdict.
const near_miss_effort = 12

// Squeezing a late timetable places about this many matches each way, and starts from a new order
// after this many passes.
const matches_to_squeeze = 30_000
const passes_per_order = 16

// The search goes back this far for a closing time at which it has more luck. Each failure costs a
// whole squeeze, so after that it skips to the earliest closing that counting allows, where the
// squeeze is tightest.
const minutes_to_look_back = 30

// The timetable that the search finds, or none if they all run out of overtime.
pub fn schedule(draw: Draw, weekend: Weekend) -> Timetable? {
  claim if result is some(made) { made.draw == draw and made.weekend == weekend }

  Timetable.checked(draw, weekend, try best_slots(draw, weekend))
    else panic("the scheduler broke a rule")
}

// Whether the draw fits with no looking back, which is several times as quick to find out if not.
pub fn fits_at_once(draw: Draw, weekend: Weekend) -> Bool {
  usual = usual_search(draw, weekend) else return false
  usual.fits(draw, weekend) or limited_search(draw, weekend)?.fits(draw, weekend) == true
}

// The searches run in the order that they're written here, and the first timetable that fits wins.
// If none does, the first that keeps the daily limit is shown as late.
fn best_slots(draw: Draw, weekend: Weekend) -> List<Slot>? {
  unbeatable = try earliest_finish(draw, weekend)
  is_hopeless = unbeatable > weekend.closing()
  usual = try usual_search(draw, weekend)

  // A limit that the usual timetable keeps anyway changes nothing, unless that would be late.
  if is_within_limit(draw, weekend, usual.slots) {
    if usual.is_on_time() or is_hopeless { return usual.slots }
    if look_back(usual, draw, weekend, unbeatable) is some(slots) { return slots }

    // If both searches are late, looking back for the second is seldom worth the wait.
    limited = limited_search(draw, weekend) else return usual.slots
    return if limited.is_on_time() { limited.slots } else { usual.slots }
  }

  limited = limited_search(draw, weekend)
  if limited is some(found) {
    if found.is_on_time() or is_hopeless { return found.slots }
    if look_back(found, draw, weekend, unbeatable) is some(slots) { return slots }
  }

  // The usual timetable for another closing time may happen to keep the limit.
  look_back(usual, draw, weekend, unbeatable) else limited?.slots
}

// A timetable, and the `hall` that it was found for. That may differ from the organizer's weekend,
// by having no daily limit or by closing earlier.
data Found { hall: Weekend, slots: List<Slot> }

fn search_in(take hall: Weekend, draw: Draw) -> Found? {
  Found { slots: try slots_for(draw, hall), hall }
}

// The usual timetable is the one that the weekend would get with no daily limit.
fn usual_search(draw: Draw, weekend: Weekend) -> Found? {
  search_in(Weekend { ..weekend, daily_limit: none }, draw)
}

// A timetable that's planned around the daily limit, if there's a limit and it keeps it.
fn limited_search(draw: Draw, weekend: Weekend) -> Found? {
  if weekend.daily_limit is none { return none }
  found = try search_in(weekend, draw)
  if is_within_limit(draw, weekend, found.slots) { found } else { none }
}

fn Found.is_on_time(self) -> Bool { late_by(@slots, @hall) <= 0 }

// Whether it will do for the organizer's `weekend`, whichever hall it was found for.
fn Found.fits(self, draw: Draw, weekend: Weekend) -> Bool {
  late_by(@slots, weekend) <= 0 and is_within_limit(draw, weekend, @slots)
}

// What a search finds depends on when the hall closes, but a timetable that's good for one closing
// is good for any later one. So this repeats the search that found `first`, with the hall closing
// earlier and earlier, until it gets one that fits `weekend`.
fn look_back(first: Found, draw: Draw, weekend: Weekend, unbeatable: Int) -> List<Slot>? {
  var latest = copy first
  while latest.earlier_hall(weekend.closing(), unbeatable) is some(hall) {
    latest = try search_in(hall, draw)
    if latest.fits(draw, weekend) { return latest.slots }
  }

  none
}

// The hall to try after this one, or none if it can close no earlier.
fn Found.earlier_hall(self, real_closing: Int, unbeatable: Int) -> Weekend? {
  if @hall.closing() < unbeatable { return none }
  steps = if @is_on_time() {
    // Time that the timetable left spare is skipped.
    max(-late_by(@slots, @hall) / clock_step, 1)
  } else if real_closing - @hall.closing() < minutes_to_look_back {
    1
  } else {
    (@hall.closing() - unbeatable) / clock_step
  }

  day = @hall.last_day()
  closes = @hall.hours(day).to - steps * clock_step
  if steps == 0 or closes <= @hall.hours(day).from { return none }
  var earlier = copy @hall
  earlier.days[Int(day)].to = closes
  earlier
}

fn slots_for(draw: Draw, weekend: Weekend) -> List<Slot>? {
  if not draw.has_third_place() { return search(draw, weekend) }
  (final, third) = (draw.final(), draw.third_place())

  // The final has the hall to itself, so with a second court no match needs to change its time.
  if weekend.courts > 1 {
    var slots = try search(Draw(draw.teams, draw.format), weekend)
    start = slots[final].start
    slots[final].court = 1
    slots.push(Slot { start, court: 0 })
    return slots
  }

  // The two wait for the same semi-finals, so the search may put either one first.
  var slots = try search(draw, weekend)
  if slots[third].start > slots[final].start { slots.swap(third, final) }
  slots
}

fn search(draw: Draw, weekend: Weekend) -> List<Slot>? {
  if draw.matches.size > weekend.capacity(overtime: max_overtime) { return none }
  unbeatable = try earliest_finish(draw, weekend)
  best = best_of_orders(draw, weekend, unbeatable)
  is_on_time = best is some(slots) and late_by(slots, weekend) <= 0
  if is_on_time { return best }
  if unbeatable <= weekend.closing() and squeeze(draw, weekend) is some(slots) { return slots }
  var found = played_in_turn(draw, weekend)
  if best is some(slots) { found.insert(0, slots) }
  found.min_by(last_start)
}

fn best_of_orders(draw: Draw, weekend: Weekend, unbeatable: Int) -> List<Slot>? {
  placer = Placer.forward(draw, weekend)
  attempts = (matches_to_place / max(draw.matches.size, 1)).clamp(2, max_attempts)
  var best: List<Slot>? = none
  for attempt in 0..attempts * near_miss_effort {
    if attempt >= attempts and not is_near_miss(try best, weekend) { break }
    slots = placer.fill_courts(order_for(draw, weekend, attempt)) else continue
    if best is some(kept) and last_start(kept) <= last_start(slots) { continue }
    best = slots
    if last_start(slots) + weekend.match_minutes == unbeatable { break }
  }

  best
}

// Looks for a timetable that's on time by going back and forth. Packing a late one against closing
// time shows which matches can't wait, and those go first in the next.
fn squeeze(draw: Draw, weekend: Weekend) -> List<Slot>? {
  (forward, backward) = (Placer.forward(draw, weekend), Placer.backward(draw, weekend))
  var rng = random.new(0), order = List<Int>()
  for pass in 0..matches_to_squeeze / max(draw.matches.size, 1) {
    if pass % passes_per_order == 0 { order = order_for(draw, weekend, pass / passes_per_order) }

    // Some timetables only fit if a court stands empty while an urgent match's teams rest.
    patience = if pass % 2 == 0 { 0 } else { rng.below(weekend.match_minutes) }
    slots = forward.fill_courts(copy order, patience: patience) else continue
    if late_by(slots, weekend) <= 0 { return slots }
    mirrored = backward.fill_courts(latest_first(slots, edit rng)) else continue
    order = latest_first(mirrored, edit rng)
  }

  none
}

// Timetables in which no match jumps the queue. That leaves courts empty, but it keeps a group's
// rounds whole, and a match that's played out of turn can cost its group a round at the end.
fn played_in_turn(draw: Draw, weekend: Weekend) -> List<List<Slot>> {
  placer = Placer.forward(draw, weekend)
  var orders = List.filled_by(plain_attempts, attempt => order_for(draw, weekend, attempt))
  orders.push(round_by_round(draw))
  orders.filter_map(order => placer.fill_in_turn(order))
}

fn order_for(draw: Draw, weekend: Weekend, attempt: Int) -> List<Int> {
  order_of_urgency(draw, attempt, is_level: weekend.daily_limit is not none)
}

// Matches that start within a few minutes of each other come in any order.
fn latest_first(slots: [Slot], edit rng: random.Rng) -> List<Int> {
  starts = slots.map(slot => slot.start + rng.below(10))
  List.filled_by(slots.size, number => Int(number)).sorted_by(number => -starts[number])
}

fn last_start(slots: [Slot]) -> Int { slots.map(slot => slot.start).max() else 0 }

fn late_by(slots: [Slot], weekend: Weekend) -> Int {
  last_start(slots) + weekend.match_minutes - weekend.closing()
}

fn is_near_miss(slots: [Slot], weekend: Weekend) -> Bool {
  0 < late_by(slots, weekend) <= weekend.turnaround() and slots.size <= weekend.capacity()
}

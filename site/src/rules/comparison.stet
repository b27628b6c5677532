// Tries every format against the weekend, and recommends one.
import ./draw { Draw }
import ./format { Format, formats_for, is_on_offer }
import ./lower_bound { Excess, earliest_finish, excess_of }
import ./scheduler { schedule }
import ./timetable { Timetable }
import ./weekend { Weekend, is_inside_hours }

// How one format would go. It has no timetable if none was found that keeps the daily limit and
// ends within the overtime.
pub type Outlook {
  pub readonly draw: Draw,
  pub readonly weekend: Weekend,
  pub readonly timetable: Timetable?,
}
  claim if @timetable is some(built) { built.draw == @draw and built.weekend == @weekend }

pub fn Outlook.new(take draw: Draw, take weekend: Weekend) -> Outlook {
  claim result.draw == draw and result.weekend == weekend
  claim result.timetable == schedule(draw, weekend)

  Outlook { timetable: schedule(draw, weekend), draw, weekend }
}

pub fn Outlook.fits(self) -> Bool {
  // A format fits only if each of its matches has been given a court inside the opening hours.
  claim result
    == (@timetable is some(built)
      and built.slots.size == @draw.matches.size
      and (every slot in built.slots { is_inside_hours(@weekend, slot.start, 0) }))

  @timetable is some(built) and built.is_on_time()
}

// Whether there are more matches than the hall holds, so that no search could make them fit.
pub fn Outlook.is_overfull(self) -> Bool { @draw.matches.size > @weekend.capacity() }

// Whether a format fits, or else what's wrong with it. Only the first two have a timetable.
pub type Standing =
  | fits(spare: Int)
  | late(minutes: Int)
  // Counting shows that it can't keep the daily limit, however late it runs.
  | over_the_limit(Excess)
  // Counting shows that even the overtime is too short, so that no search could do better.
  | beyond_overtime
  // Counting leaves it a chance within the overtime, but the search came up short.
  | not_found

pub fn Outlook.standing(self) -> Standing {
  claim (result is :fits(_)) == @fits()
  claim (result is :fits(_) | :late(_)) == (@timetable is not none)

  if @timetable is some(built) {
    return if built.is_on_time() { :fits(built.spare()) } else { :late(-built.spare()) }
  }

  // The limit is asked about first, since a format that's over it has no bound either.
  if excess_of(@draw, @weekend) is some(excess) { return :over_the_limit(excess) }
  if earliest_finish(@draw, @weekend) is none { :beyond_overtime } else { :not_found }
}

// Whether counting shows that no timetable can end on time.
fn Outlook.is_ruled_out(self) -> Bool {
  bound = earliest_finish(@draw, @weekend) else return true
  bound > @weekend.closing()
}

// A greater merit is better. The guarantee comes first, and the rest only breaks ties: equal
// groups, then more play in all, and then the earlier finish.
fn Outlook.merit(self) -> (Int, Bool, Int, Int) {
  (
    @draw.guarantee,
    @draw.format.is_even(@draw.teams),
    @draw.matches.size,
    @timetable?.spare() else 0,
  )
}

// `best` is the position of the format that's recommended.
pub type Comparison { pub readonly outlooks: List<Outlook>, pub readonly best: Size? }
  claim is_best(@outlooks, @best)

// The recommended format fits, and none that fits guarantees more. There is one unless none fits.
spec fn is_best(outlooks: [Outlook], best: Size?) -> Bool {
  at = best else return every outlook in outlooks { not outlook.fits() }
  at < outlooks.size
    and outlooks[at].fits()
    and (every other in outlooks {
      if other.fits() { other.draw.guarantee <= outlooks[at].draw.guarantee }
    })
}

pub fn Comparison.new(
  teams: Size,
  weekend: Weekend,
  wants_third_place: Bool = false,
) -> Comparison {
  claim result.outlooks.map(outlook => outlook.draw.format) == formats_for(teams)
  claim every format: Format {
    is_on_offer(format, teams) == (any outlook in result.outlooks { outlook.draw.format == format })
  }

  claim every outlook in result.outlooks {
    outlook.draw == Draw(teams, outlook.draw.format, wants_third_place)
      and outlook.weekend == weekend
  }

  // No format is written off without the scheduler having tried it.
  claim every outlook in result.outlooks { outlook.timetable == schedule(outlook.draw, weekend) }

  outlooks =
    formats_for(teams).map(format => Outlook(Draw(teams, format, wants_third_place), weekend))
  Comparison { best: pick_best(outlooks), outlooks }
}

fn pick_best(outlooks: [Outlook]) -> Size? {
  claim is_best(outlooks, result)

  var best: Size? = none
  for at, outlook in outlooks {
    if not outlook.fits() { continue }
    if best is some(kept) and outlook.merit() <= outlooks[kept].merit() { continue }
    best = at
  }

  best
}

pub fn Comparison.recommended(self) -> read Outlook? {
  claim (result is none) == (every outlook in @outlooks { not outlook.fits() })
  claim if result is some(best) {
    @outlooks.has(best)
      and best.fits()
      and (every other in @outlooks {
        if other.fits() { other.draw.guarantee <= best.draw.guarantee }
      })
  }

  @outlooks[try @best]
}

// Whether `outlook` guarantees more than any format that fits, and counting leaves it a chance.
spec fn may_be_missed(outlook: Outlook, outlooks: [Outlook]) -> Bool {
  earliest_finish(outlook.draw, outlook.weekend) is some(bound)
    and bound <= outlook.weekend.closing()
    and (every other in outlooks {
      if other.fits() { other.draw.guarantee < outlook.draw.guarantee }
    })
}

// Whether the format at `a` guarantees more than the one at `b`, or as much and comes no later.
spec fn is_ahead(outlooks: [Outlook], a: Int, b: Int) -> Bool {
  require 0 <= a < outlooks.size and 0 <= b < outlooks.size

  (outlooks[b].draw.guarantee, a) <= (outlooks[a].draw.guarantee, b)
}

// The best format that the search may have missed, of those that would beat the recommendation.
pub fn Comparison.not_ruled_out(self) -> read Outlook? {
  claim (result is none) == (every outlook in @outlooks { not may_be_missed(outlook, @outlooks) })
  claim if result is some(named) { may_be_missed(named, @outlooks) and not named.fits() }
  claim if result is some(named) {
    any at, outlook in @outlooks {
      outlook == named
        and (every other in 0..@outlooks.size {
          if may_be_missed(@outlooks[other], @outlooks) { is_ahead(@outlooks, at, other) }
        })
    }
  }

  var named: Size? = none
  for at, outlook in @outlooks {
    invariant if named is some(kept) { kept < at and may_be_missed(@outlooks[kept], @outlooks) }
    invariant every seen in 0..at {
      if may_be_missed(@outlooks[seen], @outlooks) {
        named is some(kept) and is_ahead(@outlooks, kept, seen)
      }
    }

    to_beat = if named is none { @best } else { named }
    if to_beat is some(kept) and outlook.draw.guarantee <= @outlooks[kept].draw.guarantee {
      continue
    }

    if not outlook.is_ruled_out() { named = at }
  }

  @outlooks[try named]
}

pub fn Comparison.find(self, format: Format) -> read Outlook? {
  claim (result is none) == (every outlook in @outlooks { outlook.draw.format != format })
  claim if result is some(found) { @outlooks.has(found) and found.draw.format == format }

  @outlooks.first_where(outlook => outlook.draw.format == format)
}

// The format that ends soonest, which is the nearest miss if none fits.
pub fn Comparison.quickest(self) -> read Outlook {
  @outlooks.min_by(outlook => outlook.shortfall()) else panic("a knockout is always on offer")
}

// The chosen format if it's on offer, or else the recommended one, or else the nearest miss.
pub fn Comparison.find_or_suggest(self, chosen: Format?) -> read Outlook {
  if chosen is some(format) and @find(format) is some(found) { return found }
  @recommended() else @quickest()
}

// Orders formats by how late they run, with those that have no timetable last.
fn Outlook.shortfall(self) -> (Bool, Int) {
  if @timetable is some(built) { (false, -built.spare()) } else { (true, @draw.matches.size) }
}

// Whether a format belongs in the short list. That leaves out those with no timetable, and those
// which another beats while giving the same guarantee and sending as many through from each group.
pub fn Comparison.is_notable(self, outlook: Outlook) -> Bool {
  outlook.timetable is not none and not @outlooks.any(other => {
    other.draw.guarantee == outlook.draw.guarantee
      and other.draw.format.advance() == outlook.draw.format.advance()
      and other.beats(outlook)
  })
}

fn Outlook.beats(self, other: Outlook) -> Bool {
  if @fits() and other.fits() { @merit() > other.merit() } else { @shortfall() < other.shortfall() }
}

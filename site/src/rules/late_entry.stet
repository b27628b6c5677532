// What one more team would do to a format.
import ./comparison { Comparison, Outlook }
import ./draw { Draw }
import ./format { Format, is_on_offer }
import ./groups { group_of, group_size, members }
import ./scheduler { schedule }

pub type LateEntry { pub readonly before: Outlook, pub readonly after: Outlook }
  claim @after.draw.teams == @before.draw.teams + 1
  claim @after.draw.format == @before.draw.format and @after.weekend == @before.weekend
  claim @after.draw.wants_third_place == @before.draw.wants_third_place
  // Nobody is moved, so each group match that was drawn still stands, in the same group.
  claim every game in @before.draw.matches[..@before.draw.first_knockout] {
    @after.draw.matches.has(game)
  }

pub fn LateEntry.new(take before: Outlook) -> LateEntry {
  claim result.before == before
  claim result.after.draw
    == Draw(before.draw.teams + 1, before.draw.format, before.draw.wants_third_place)
  claim result.after.timetable == schedule(result.after.draw, before.weekend)

  draw = before.draw
  after = Outlook(Draw(draw.teams + 1, draw.format, draw.wants_third_place), before.weekend)
  LateEntry { before, after }
}

// The newcomer is the bottom seed.
pub fn LateEntry.team(self) -> Int { @before.draw.teams }

pub fn LateEntry.extra_matches(self) -> Int { @after.draw.matches.size - @before.draw.matches.size }

// The group that the newcomer joins and its new size, or none in a straight knockout.
pub fn LateEntry.group(self) -> (Int, Int)? {
  spec groups = @before.draw.format.group_count()
  claim (result is none) == (groups == 0)

  // No group was smaller than the one that it joins.
  claim if result is some((joined, _)) and groups > 0 {
    joined == group_of(@team(), groups)
      and (every other in 0..groups {
        group_size(joined, @before.draw.teams, groups)
          <= group_size(other, @before.draw.teams, groups)
      })
  }

  :groups(count, _) = @before.draw.format else return none
  group = group_of(@team(), count)
  (group, members(group, @after.draw.teams, count).size)
}

pub fn LateEntry.adds_a_round(self) -> Bool {
  @after.draw.rounds().size > @before.draw.rounds().size
}

// What becomes of the format that's `chosen` if the entry is accepted. `larger` compares the
// formats with the newcomer included.
pub fn LateEntry.choice_on_accepting(self, chosen: Format?, larger: Comparison) -> Format? {
  claim if not @after.fits() { result == chosen }

  format = @after.draw.format
  if @after.fits() and larger.find_or_suggest(chosen).draw.format != format {
    format
  } else {
    chosen
  }
}

// Whatever was chosen, accepting an entry that still fits shows just what was previewed. So a draw
// that has been announced still stands.
pub proof fn accepting_moves_nobody(shown: Outlook, chosen: Format?) {
  require is_on_offer(shown.draw.format, shown.draw.teams)
  claim if LateEntry(shown) returns entry
      and entry.after.fits()
      and Comparison(
        shown.draw.teams + 1,
        shown.weekend,
        shown.draw.wants_third_place,
      ) returns larger
      and entry.choice_on_accepting(chosen, larger) returns choice
      and larger.find_or_suggest(choice) returns accepted {
    accepted == entry.after
      and (every game in shown.draw.matches[..shown.draw.first_knockout] {
        accepted.draw.matches.has(game)
      })
  }
}

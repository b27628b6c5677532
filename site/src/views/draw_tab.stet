// Who is in which group, the bracket that follows, and any match for third place.
import ../labels
import ../rules/draw { Draw }
import ../rules/fixtures { Fixture }
import ../rules/groups { members }
import ../rules/matches { Side }
import ../words

pub view DrawTab(draw: Draw, fixtures: [Fixture]) {
  rounds = draw.rounds()

  <div class="groups">
    for group in 0..draw.format.group_count() { <Group draw={draw} group={group}/> }
  </div>
  if fixtures.first_where(it => it.game.stage == :knockout(2)) is some(final) {
    <div
      class="bracket"
      tabindex="0"
      role="group"
      aria-label="Bracket"
      style.--rounds="{rounds.size}"
    >
      <div class="rounds">
        for places in rounds {
          <span class="eyebrow">{labels.stage(:knockout(places))}</span>
        }
      </div>
      <Branch fixture={final} fixtures={fixtures} first_round={rounds[0]}/>
    </div>
  }
  if fixtures.first_where(it => it.game.stage == :third_place) is some(third) {
    <div class="bronze" role="group" aria-label="Third place">
      <span class="eyebrow">{labels.stage(third.game.stage)}</span>
      <Tie fixture={third}/>
    </div>
  }
}

view Group(draw: Draw, group: Int) {
  matches = draw.matches.count(game => game.stage == :group(group))

  <div
    class="group tinted"
    style.--hue="{labels.hue(:group(group))}"
    style.--shade="{labels.shade(:group(group))}"
  >
    <p><b>{labels.stage(:group(group))}</b> <small>{words.matches(matches)}</small></p>
    <ul aria-label="Teams">
      for team in members(group, draw.teams, draw.format.group_count()) { <li>"{team + 1}"</li> }
    </ul>
  </div>
}

// A match, with all the matches that lead to it on its left.
view Branch(fixture: Fixture, fixtures: [Fixture], first_round: Int) {
  game = fixture.game

  <div class="branch">
    <div class="feeders">
      for at, side in [game.home, game.away] key at {
        if side is :winner(of) and fixtures.get(of) is some(earlier) {
          <Branch fixture={earlier} fixtures={fixtures} first_round={first_round}/>
        }
      }
    </div>
    <Tie fixture={fixture} may_follow_bye={game.stage != :knockout(first_round)}/>
  </div>
}

view Tie(fixture: Fixture, may_follow_bye: Bool = false) {
  game = fixture.game

  <div class="tie" class.final={game.stage == :knockout(2)}>
    <small>"#{fixture.number + 1} · {labels.start(fixture)} · Court {fixture.court + 1}"</small>
    for at, side in [game.home, game.away] key at {
      <Entrant side={side} had_bye={may_follow_bye and side is not :winner(_)}/>
    }
  </div>
}

view Entrant(side: Side, had_bye: Bool) {
  <p>
    <span>{labels.side(side)}</span>
    if had_bye { <small class="bye">"after a bye"</small> }
  </p>
}

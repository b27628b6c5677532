import ../labels

// Chooses the team to follow, which the chart and the order of play share.
pub view TeamPicker(teams: Int, followed: Int?, on.pick: Int?) {
  <select aria-label="Follow a team" value={followed} on.change={on.pick(value)}>
    <option value="">"Follow a team…"</option>
    for team in 0..teams { <option value={team}>{labels.side(:team(team))}</option> }
  </select>
}

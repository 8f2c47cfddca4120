import calls { Edit }
import time { Date }
import server/scenarios { TestClient }
import ../share/figures { setting }
import ./account
import ./main { play }
import ./team {
  change_settings, enter, header, remove_result, rename, rows, skip_to, team_after_the_week,
  team_with_a_plan, team_with_three_plans, upload,
}
import ./rules

with scenarios

// Each of a rule's settings that has measured figures, as in "Mid 118/11.71 over 7".
pub fn measured(client: TestClient, id: Str) -> List<Text> {
  all = client.send(Server.measuring.of_rule(id))
  client.send(Server.rules.one(id)).details.settings.filter_map(setting => {
    mean = try measure.measured_for(setting, all)
    "{setting.name} {mean.referrals}/{mean.frauds} over {mean.day_count}"
  })
}

test "a missing result isn't averaged as zero, and a result of zero is" {
  play(() => {
    team = team_after_the_week()
    expect measured(team.bo, team.velocity) == ["Mid 118/11.71 over 7"]
    expect measured(team.bo, team.travel) == ["Far 36/3.00 over 7"]
    expect measured(team.bo, team.gift_cards) == ["All 54/7.00 over 7"]

    remove_result(team.maya, 6, team.travel)
    expect measured(team.bo, team.travel).is_empty()
    _ = upload(team.maya, header + rows("Travel", 6, 6, 0, 0) + rows("Velocity", 6, 6, 140, 16))
    expect measured(team.bo, team.travel) == ["Far 31/2.57 over 7"]
    expect measured(team.bo, team.velocity) == ["Mid 118/12.00 over 7"]
  })
}

test "a day on which a rule changed settings counts for neither" {
  play(() => {
    team = team_with_three_plans()
    expect measured(team.bo, team.travel) == ["Far 36/3.00 over 7"]
    expect measured(team.bo, team.gift_cards) == ["All 54/7.00 over 7"]
    for day in [9, 10] { enter(team.maya, day, team.velocity, 100, 10) }
    expect measured(team.bo, team.velocity).is_empty()
    enter(team.maya, 11, team.velocity, 100, 10)
    expect measured(team.bo, team.velocity) == ["Mid 106/10.57 over 7"]
  })
}

test "measured figures follow a setting that's renamed, or removed and added back" {
  play(() => {
    team = team_after_the_week()
    rename(team.ann, team.velocity, "Speed")
    low = setting(1, "Low", 40, 6)
    change_settings(team.ann, team.velocity, [low, setting(2, "Medium", 90, 11)])
    expect measured(team.bo, team.velocity) == ["Medium 118/11.71 over 7"]
    change_settings(team.ann, team.velocity, [low])
    change_settings(team.ann, team.velocity, [low, setting(2, "Other", 90, 11)])
    expect measured(team.bo, team.velocity).is_empty()
    change_settings(team.ann, team.velocity, [low, setting(77, "Medium", 95, 11)])
    expect measured(team.bo, team.velocity) == ["Medium 118/11.71 over 7"]
  })
}

test "only the latest 28 results count, in whatever order they were recorded" {
  play(() => {
    team = team_with_a_plan()
    skip_to(Date.of(2027, 4, 1) else panic("that's a date"))
    maya = account.signed_in("maya")  // Her session has run out.
    _ = upload(maya, header + rows("Travel", 11, 31, 0, 0) + rows("Travel", 4, 10, 1, 1))
    _ = upload(maya, header + rows("Travel", 2, 3, 500, 50))
    _ = upload(maya, header + rows("Gift cards", 2, 2, 1, 1) + rows("Gift cards", 3, 9, 0, 0))
    expect measured(maya, team.travel) == ["Far 1/0.25 over 28"]
    expect measured(maya, team.gift_cards) == ["All 1/0.13 over 8"]
  })
}

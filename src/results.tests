import tasks
import server/scenarios { anonymous, kill, start }
import ../share/figures { RuleDetails, setting }
import ./account { signed_in }
import ./main { play }
import ./people { id_of, invited }
import ./readings { recorded }
import ./rules
import ./samples { march }
import ./team {
  adopt_draft, enter, header, manager, outcome, remove_result, retire, rows, set_capacity, skip_to,
  team_after_the_week, team_with_a_plan, the_week, uploading,
}

with scenarios

test "a manager enters, corrects and removes results by hand, and they outlast a restart" {
  play(() => {
    team = team_with_a_plan()
    retire(team.bo, team.travel)
    enter(team.maya, 2, team.velocity, 100, 10)
    enter(team.maya, 2, team.travel, 36, 3)
    enter(team.maya, 9, team.travel, 1, 0)
    enter(team.maya, 5, team.travel, 0, 0)
    expect recorded(team.ann) == ["9 1/0.00", "5 0/0.00", "2 136/13.00"]

    change = Edit.of(outcome(36, 3), outcome(40, 5))
    expect team.maya.send(Server.results.correct(march(2), team.travel, change)) == outcome(40, 5)
    remove_result(team.maya, 9, team.travel)
    kill()
    start([])
    expect recorded(team.ann) == ["5 0/0.00", "2 140/15.00"]

    team.maya.send(Server.results.remove_day(Seen.of(team.maya.send(Server.days.one(march(2))))))
    expect recorded(team.ann) == ["5 0/0.00"]
    enter(team.maya, 2, team.travel, 7, 1)
    expect recorded(team.ann) == ["5 0/0.00", "2 7/1.00"]
  })
}

test "a result is for a rule, on a day that has ended and began with a plan" {
  play(() => {
    team = team_with_a_plan()
    expect enter(team.maya, 1, team.travel, 1, 0) fails e
      and e.message == "No plan was in force when 2027-03-01 began."
    skip_to(march(10), hour: 23)
    expect enter(team.maya, 10, team.travel, 1, 0) fails e
      and e.message == "2027-03-10 hasn't ended yet, in UTC."
    expect enter(team.maya, 2, "unknown", 1, 0) fails e and e.kind is :not_found
    skip_to(march(11), hour: 0)
    enter(team.maya, 10, team.travel, 1, 0)
    expect recorded(team.ann) == ["10 1/0.00"]
  })
}

test "an out-of-date screen can't overwrite or remove a result" {
  play(() => {
    team = team_with_a_plan()
    enter(team.maya, 2, team.travel, 36, 3)
    day = Seen.of(team.maya.send(Server.days.one(march(2))))
    entry = Seen.of(Entry { date: march(2), rule_id: team.travel, outcome: outcome(36, 3) })
    correction =
      Server.results.correct(march(2), team.travel, Edit.of(outcome(36, 3), outcome(9, 4)))
    _ = manager("omar").send(correction)

    stale = Edit.of(outcome(36, 3), outcome(1, 1))
    expect team.maya.send(Server.results.correct(march(2), team.travel, stale)) fails e
      and e.code == "changed_elsewhere"
    expect team.maya.send(Server.results.remove(entry)) fails e and e.code == "changed_elsewhere"
    expect team.maya.send(Server.results.remove_day(day)) fails e and e.code == "changed_elsewhere"
    expect enter(team.maya, 2, team.travel, 1, 1) fails e and e.message.contains("already has")
    expect recorded(team.ann) == ["2 9/4.00"]
  })
}

test "a day says who last changed it and when, and saving the same figures isn't a change" {
  play(() => {
    (team, omar) = (team_with_a_plan(), manager("omar"))
    enter(team.maya, 2, team.velocity, 100, 10)
    enter(team.maya, 2, team.travel, 36, 3)
    skip_to(march(11))
    remove_result(omar, 2, team.velocity)
    skip_to(march(12))
    same = Edit.of(outcome(36, 3), outcome(36, 3))
    _ = team.maya.send(Server.results.correct(march(2), team.travel, same))
    day = team.ann.send(Server.days.one(march(2)))
    expect day.changed_by == "omar" and time.date(day.changed_at) == march(11)
  })
}

// ## Files

test "a file's rows replace the results that they're for, and the others stay" {
  play(() => {
    after = team_after_the_week()
    expect team.upload(after.maya, the_week()) == (0, 0, 21)
    remove_result(after.maya, 6, after.travel)
    file = header + rows("Travel", 6, 6, 0, 0) + rows("Velocity", 6, 6, 140, 16)
    expect team.upload(after.maya, file) == (1, 1, 0)
    expect recorded(after.ann) == [
      "8 201/21.00",
      "7 200/21.00",
      "6 194/23.00",
      "5 220/23.00",
      "4 210/22.00",
      "3 200/21.00",
      "2 190/20.00",
    ]
  })
}

test "only a manager uploads, and only the team reads what she did" {
  play(() => {
    team = team_with_a_plan()
    expect team.ann.send(uploading(the_week())) fails e and e.kind is :forbidden
    expect recorded(team.ann).is_empty()
    _ = team.maya.send(uploading(the_week()))
    expect recorded(team.ann).size == 7

    admin = signed_in("admin")
    _ = admin.send(Server.people.set_disabled(id_of(admin, "bo"), true))
    for outsider in [anonymous(), team.bo] {
      expect recorded(outsider) fails e and e.kind is :signed_out
      expect outsider.send(Server.days.one(march(2))) fails e and e.kind is :signed_out
    }
  })
}

test "a file can name a retired rule" {
  play(() => {
    team = team_with_a_plan()
    retire(team.bo, team.travel)
    expect team.maya.send(uploading(the_week())).added == 21
  })
}

test "a file is recorded whole or not at all, even if the server crashes or its disk fails" {
  set_time_limit(2m)
  play(() => {
    maya = team_with_a_plan().maya
    _ = simulate(() => maya.post_call(uploading(the_week())))
    again = maya.send(uploading(the_week()))
    expect again == Counts { added: 21 } or again == Counts { unchanged: 21 }
  })
}

test "of two files that are sent at once, one replaces the whole of the other" {
  play(() => {
    managers = [team_with_a_plan().maya, manager("omar")]
    simulate(only: [], () => {
      counts =
        tasks.map_index(2, i => managers[i].send(uploading(header + rows("Travel", 2, 3, i, 0))))
      last = counts.find(Counts { changed: 2 }) else panic("neither replaced the other")
      expect counts[1 - last] == Counts { added: 2 }
      expect recorded(managers[0]) == ["3 {last}/0.00", "2 {last}/0.00"]
    })
  })
}

test "a file of 20,000 rows is recorded" {
  set_time_limit(5m)
  play(() => {
    (maya, ann) = (manager(), invited("ann").0)
    today = march(2).plus_days(400) else panic("that's a date")
    dates = march(2).through(today)[..400]
    var file = Text(header)
    for number in 0..50 {
      details = RuleDetails { name: "Rule {number}", settings: [setting(1, "On", 2, 1)] }
      _ = ann.send(Server.rules.add(details))
      for date in dates { file += "{date},Rule {number},3,1\n" }
    }

    set_capacity(maya, 100)
    adopt_draft(maya)
    skip_to(today)
    later = signed_in("maya")
    expect later.send(uploading(file)) == Counts { added: 20_000 }
    listed = later.send(Server.days.list())
    expect listed.size == 400 and listed.all(day => day.real.referrals == 150)
  })
}

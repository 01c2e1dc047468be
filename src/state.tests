// These tests break each rule in `State.rules` on purpose. The routes never do, so nothing else
// would notice if a rule were weakened or removed.
import ./invention

fn hunt_named(name: Name) -> Hunt {
  Hunt {
    name,
    schedule: Schedule { starts: Moment.epoch(), day_seconds: 60 },
    reached: :running(1),
  }
}

fn team_named(name: Name) -> Team { Team { name, branch: :corrin } }

fn shelf_on(day: Day) -> Shelf {
  var shelf = Shelf([:corrin])
  shelf.advance_to(day)
  shelf
}

// Whether the rules let that member make this edit to a small game. Olga is the organizer.
fn is_allowed(member: Str, make_edit: fn(edit State)) -> Bool {
  var before = State {}
  before.hunts.insert("march", hunt_named("March"))
  before.teams.insert(("march", "owls"), team_named("Owls"))
  before.teams.insert(("march", "moths"), team_named("Moths"))
  won = Score { finish: scoring.Finish { day: 15, at: Moment.epoch() } }
  before.teams.insert(("march", "wrens"), Team { ..team_named("Wrens"), score: won })
  before.players.insert(("di", "march"), "wrens")
  before.players.insert(("ann", "march"), "owls")
  before.players.insert(("bo", "march"), "moths")
  before.photocopies.insert(("owls", 1, 10), Photocopy { arrives: 3 })
  before.shelves.insert(("march", 1), shelf_on(5))

  role = if member == "olga" { organizer_role } else { 0 }
  var after = copy before, tx = saved_state.fake_tx(member, Moment.epoch(), role)
  make_edit(edit after)
  saved_state.run_rules(before, after, edit tx)
  tx.broken_rule is none
}

test "an organizer adds a hunt, and its days only go forward" {
  expect is_allowed("olga", state => state.hunts.insert("april", hunt_named("April")))
  expect not is_allowed("ann", state => state.hunts.insert("april", hunt_named("April")))
  expect not is_allowed("olga", state => state.hunts.put("march", hunt_named("April")))
  expect is_allowed("ann", state => { _ = state.mark_time("march", Moment.from_seconds(600)) })
  expect not is_allowed("olga", state => state.hunts.put("march", Hunt {
    ..hunt_named("March"),
    reached: :upcoming,
  }))

  expect not is_allowed("olga", state => {
    _ = state.hunts.update("march", it => { it.schedule.day_seconds = 1 })
  })

  expect not is_allowed("olga", state => state.hunts.remove("march"))
}

test "a catalog is saved with its hunt, and never changes" {
  expect not is_allowed(
    "olga",
    state => state.catalogs.put("march", Frozen.of(invention.invent(1))),
  )
}

test "an organizer adds a team, and it's never removed" {
  expect is_allowed("olga", state => state.teams.insert(("march", "mice"), team_named("Mice")))
  expect not is_allowed("ann", state => state.teams.insert(("march", "mice"), team_named("Mice")))
  expect not is_allowed("olga", state => state.teams.remove(("march", "owls")))
}

test "only an organizer picks a team's players" {
  expect is_allowed("olga", state => state.players.put(("cy", "march"), "owls"))
  expect is_allowed("ann", state => state.players.remove(("ann", "march")))
  expect not is_allowed("ann", state => state.players.put(("ann", "march"), "moths"))
  expect not is_allowed("ann", state => state.players.remove(("bo", "march")))
}

test "only its own players change a team's score" {
  expect is_allowed("ann", state => state.charge_request("march", "owls"))
  expect not is_allowed("bo", state => state.charge_request("march", "owls"))
  expect not is_allowed("olga", state => state.charge_request("march", "owls"))
}

test "a photocopy is never hurried or taken back" {
  expect not is_allowed("ann", state => state.photocopies.put(("owls", 1, 10), Photocopy {
    arrives: 1,
  }))

  expect not is_allowed("bo", state => state.photocopies.remove(("owls", 1, 10)))
}

test "a team can make 2,000 requests" {
  var state = State {}
  state.teams.insert(("march", "owls"), team_named("Owls"))
  for _ in 0..2_000 { state.charge_request("march", "owls") }
  expect state.charge_request("march", "owls") fails error.Error { status: 409, .. }
}

test "a shelf is never removed or turned back" {
  expect is_allowed("ann", state => state.shelves.put(("march", 1), shelf_on(6)))
  expect not is_allowed("ann", state => state.shelves.put(("march", 1), shelf_on(4)))
  expect not is_allowed("ann", state => state.shelves.remove(("march", 1)))
}

test "a team's result is final" {
  expect not is_allowed("di", state => state.teams.put(("march", "wrens"), team_named("Wrens")))
}

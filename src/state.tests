// These tests break each rule in `State.rules` on purpose. The routes never do, so nothing else
// would notice if a rule were weakened or removed. Each names the rule that it expects to break,
// so that another can't stand in for it.
import ./invention

const today = 5
const now = Moment.from_seconds(270)

// It was last changed yesterday.
fn hunt_named(name: Name) -> Hunt {
  Hunt {
    name,
    schedule: Schedule { starts: Moment.epoch(), day_seconds: 60 },
    reached: :running(today - 1),
  }
}

fn team_named(name: Name) -> Team { Team { name, branch: :corrin } }

fn make_move(edit state: State, team_id: Str, edition: Int, move: Move, day: Day = today) {
  state.shelves.put(("march", edition), state.shelf("march", edition, day).after(team_id, move))
}

// Olga is the organizer. Ann plays for the Owls, Bo for the Moths, and Di for the Wrens, who won.
fn small_game() -> State {
  var state = State {}
  state.hunts.insert("march", hunt_named("March"))
  state.catalogs.insert("march", Frozen.of(invention.invent(1, 1)))
  state.teams.insert(("march", "owls"), team_named("Owls"))
  state.teams.insert(("march", "moths"), team_named("Moths"))
  won = Score { finish: scoring.Finish { day: 4, at: Moment.epoch() } }
  state.teams.insert(("march", "wrens"), Team { ..team_named("Wrens"), score: won })
  state.players.insert(("di", "march"), "wrens")
  state.players.insert(("ann", "march"), "owls")
  state.players.insert(("bo", "march"), "moths")
  state.photocopies.insert(("owls", 1, 10), Photocopy { arrives: 3 })

  // The Owls have the only copy of book 1, and the Moths are waiting. The Owls have book 2 too.
  for edition in [1, 2] {
    state.shelves.insert(("march", edition), Shelf([:corrin]).after("owls", :request(:corrin)))
  }

  make_move(edit state, "moths", 1, :request(:corrin), day: 4)
  state
}

// The first rule that's broken if that member makes this edit today.
fn broken_by(member: Str, make_edit: fn(edit State), before: State = small_game()) -> Text? {
  role = if member == "olga" { organizer_role } else { 0 }
  var start = copy before
  var after = copy start, tx = saved_state.fake_tx(member, now, role)
  make_edit(edit after)
  saved_state.run_rules(start, after, edit tx)
  tx.broken_rule.map(rule => "{rule.text()}")
}

fn hunt_at(reached: Phase) -> Hunt { Hunt { ..hunt_named("March"), reached } }

test "an organizer adds a hunt, and its days only go forward" {
  rule = "an organizer adds a hunt, and its days only go forward"
  expect broken_by("olga", state => state.hunts.insert("april", hunt_at(:upcoming))) is none
  expect broken_by("ann", state => state.hunts.insert("april", hunt_at(:upcoming))) == rule
  expect broken_by("olga", state => state.hunts.put("march", hunt_named("April"))) == rule
  expect broken_by("ann", state => { _ = state.mark_time("march", now) }) is none
  expect broken_by("olga", state => state.hunts.put("march", hunt_at(:upcoming))) == rule
  expect broken_by("olga", state => state.hunts.remove("march")) == rule
  expect rule == broken_by("olga", state => {
    _ = state.hunts.update("march", it => { it.schedule.day_seconds = 1 })
  })
}

test "a hunt never gets ahead of the clock" {
  hunt = hunt_at(each(Phase.running(today + 1), :over))
  expect broken_by("olga", state => state.hunts.put(each("march", "april"), hunt))
    == "a hunt never gets ahead of the clock"
}

test "a catalog is saved with its hunt, and never changes" {
  other = Frozen.of(invention.invent(2, 1))
  expect broken_by("olga", state => state.catalogs.put(each("march", "april"), other))
    == "a catalog is saved with its hunt, and never changes"
}

test "an organizer adds a team, and it's never removed" {
  rule = "an organizer adds a team, and it's never removed"
  mice = team_named("Mice")
  expect broken_by("olga", state => state.teams.insert(("march", "mice"), mice)) is none
  expect broken_by("ann", state => state.teams.insert(("march", "mice"), mice)) == rule
  expect broken_by("olga", state => state.teams.remove(("march", "owls"))) == rule
}

test "only an organizer picks a team's players" {
  rule = "only an organizer picks a team's players"
  expect broken_by("olga", state => state.players.put(("cy", "march"), "owls")) is none
  expect broken_by("ann", state => state.players.remove(("ann", "march"))) is none
  expect broken_by("ann", state => state.players.put(("ann", "march"), "moths")) == rule
  expect broken_by("ann", state => state.players.remove(("bo", "march"))) == rule
}

test "only its own players change a team's score" {
  expect broken_by("ann", state => state.charge_request("march", "owls")) is none
  expect broken_by(each("bo", "olga"), state => state.charge_request("march", "owls"))
    == "only its own players change a team's score"
}

test "a photocopy is never hurried or taken back" {
  rule = "a photocopy is never hurried or taken back"
  key = ("owls", 1, 10)
  expect broken_by("ann", state => state.photocopies.put(key, Photocopy { arrives: 1 })) == rule
  expect broken_by("bo", state => state.photocopies.remove(key)) == rule
}

test "a team can make 2,000 requests" {
  var state = State {}
  state.teams.insert(("march", "owls"), team_named("Owls"))
  for _ in 0..2_000 { state.charge_request("march", "owls") }
  expect state.charge_request("march", "owls") fails error.Error { status: 409, .. }
}

test "a shelf is never removed or turned back" {
  rule = "a shelf is never removed or turned back"
  expect broken_by("ann", state => state.shelves.put(("march", 1), Shelf([:corrin]))) == rule
  expect broken_by("ann", state => state.shelves.remove(("march", 1))) == rule
}

test "a line changes only by one move of the caller's team" {
  rule = "a line changes only by one move of the caller's team"
  expect broken_by("ann", state => make_move(edit state, "owls", 1, :leave)) is none
  expect broken_by("ann", state => make_move(edit state, "owls", 2, :renew)) is none
  expect broken_by("bo", state => make_move(edit state, "moths", 2, :request(:corrin))) is none

  // A rival's place is dropped.
  expect broken_by(each("ann", "olga"), state => make_move(edit state, "moths", 1, :leave)) == rule

  // A team acts from another branch, or on another day.
  expect broken_by("bo", state => make_move(edit state, "moths", 2, :request(:dunmere))) == rule
  expect broken_by("ann", state => make_move(edit state, "owls", 2, :renew, each(4, 6))) == rule

  // A team puts itself back with a new loan.
  expect rule == broken_by("ann", state => {
    make_move(edit state, "owls", 2, :leave)
    make_move(edit state, "owls", 2, :request(:corrin))
  })

  // A fresh shelf forgets its line, or has copies that the catalog doesn't.
  fresh = Shelf(List.filled(4, Branch.corrin)).on(today)
  asked = fresh.after("owls", :request(:corrin))
  expect broken_by("ann", state => state.shelves.put(("march", each(1, 3)), each(fresh, asked)))
    == rule
}

test "a team's result is final" {
  expect broken_by("di", state => state.teams.put(("march", "wrens"), team_named("Wrens")))
    == "a team's result is final"
}

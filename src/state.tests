// These tests break each rule in `State.rules` on purpose. The routes never do, so nothing else
// would notice if a rule were weakened or removed. Each names the rule that it expects to break,
// so that another can't stand in for it.

const today = 5
const now = Moment.from_seconds(270)

// It was last changed yesterday.
fn hunt_named(name: Name) -> Hunt {
  Hunt {
    name,
    schedule: Schedule { starts: Moment.epoch(), day_seconds: 60 },
    reached: :running(today - 1),
  }
}

fn team_named(name: Name) -> Team { Team { name, branch: :corrin } }

fn make_move(edit state: State, team_id: Str, edition: Int, move: Move, day: Day = today) {
  state.shelves.put(("march", edition), state.shelf("march", edition, day).after(team_id, move))
}

// Saves a photocopy of a page of book 1, and charges nobody.
fn add_page(edit state: State, team_id: Str, page: Int, arrives: Int = today + 2) {
  state.photocopies.insert((team_id, 1, page), Photocopy { arrives })
}

fn order_page(edit state: State, team_id: Str, arrives: Int = today + 2) {
  add_page(edit state, team_id, 11, arrives)
  state.charge_request("march", team_id)
}

fn borrow(edit state: State, team_id: Str, edition: Int) {
  make_move(edit state, team_id, edition, :request(:corrin))
  state.charge_request("march", team_id)
}

// Judges a team's chain against itself, as a faulty route might.
fn declare_winner(edit state: State, team_id: Str, finish: Finish) {
  _ = state.change_score("march", team_id, score => score.judge([], [], finish))
}

// Olga is the organizer. Ann plays for the Owls, Bo for the Moths, and Di for the Wrens, who won.
fn small_game() -> State {
  var state = State {}
  state.hunts.insert("march", hunt_named("March"))
  state.catalogs.insert("march", invention.invent(1, 1))
  state.teams.insert(("march", "owls"), team_named("Owls"))
  state.teams.insert(("march", "moths"), team_named("Moths"))
  state.teams.insert(("march", "wrens"), team_named("Wrens"))
  declare_winner(edit state, "wrens", Finish { day: 4, at: Moment.epoch() })
  state.players.insert(("di", "march"), "wrens")
  state.players.insert(("ann", "march"), "owls")
  state.players.insert(("bo", "march"), "moths")
  state.photocopies.insert(("owls", 1, 10), Photocopy { arrives: 3 })

  // The Owls have the only copy of book 1, and the Moths are waiting. The Owls have book 2 too.
  for edition in [1, 2] {
    state.shelves.insert(("march", edition), Shelf([:corrin]).after("owls", :request(:corrin)))
  }

  make_move(edit state, "moths", 1, :request(:corrin), day: 4)
  state
}

// The first rule that's broken if that member makes this edit today.
fn broken_by(member: Str, make_edit: fn(edit State), before: State = small_game()) -> Text? {
  role = if member == "olga" { organizer_role } else { 0 }
  var start = copy before
  var after = copy start, tx = saved_state.fake_tx(member, now, role)
  make_edit(edit after)
  saved_state.run_rules(start, after, edit tx)
  tx.broken_rule.map(rule => "{rule.text()}")
}

fn hunt_at(reached: Phase) -> Hunt { Hunt { ..hunt_named("March"), reached } }

test "an organizer adds a hunt, and its days only go forward" {
  rule = "an organizer adds a hunt, and its days only go forward"
  expect broken_by("olga", state => state.hunts.insert("april", hunt_at(:upcoming))) is none
  expect broken_by("ann", state => state.hunts.insert("april", hunt_at(:upcoming))) == rule
  expect broken_by("olga", state => state.hunts.put("march", hunt_named("April"))) == rule
  expect broken_by("ann", state => { _ = state.mark_day("march", now) }) is none
  expect broken_by("olga", state => state.hunts.put("march", hunt_at(:upcoming))) == rule
  expect broken_by("olga", state => state.hunts.remove("march")) == rule
  expect rule == broken_by("olga", state => {
    _ = state.hunts.update("march", it => { it.schedule.day_seconds = 1 })
  })
}

test "a hunt never gets ahead of the clock" {
  hunt = hunt_at(each(Phase.running(today + 1), :over))
  expect broken_by("olga", state => state.hunts.put(each("march", "april"), hunt))
    == "a hunt never gets ahead of the clock"
}

test "marking a hunt's day doesn't publish it, though its last day has passed" {
  var state = small_game()
  expect not state.mark_day("march", now + 1h).is_published()
  expect state.published_catalog("march") fails error.Error { status: 409, .. }
}

test "a catalog is saved with its hunt, and never changes" {
  other = invention.invent(2, 1)
  expect broken_by("olga", state => state.catalogs.put(each("march", "april"), other))
    == "a catalog is saved with its hunt, and never changes"
}

// Removes the Moths, and Bo's place with them.
fn remove_moths(edit state: State) {
  state.teams.remove(("march", "moths"))
  state.players.remove(("bo", "march"))
}

test "only an organizer adds or removes a team" {
  rule = "only an organizer adds or removes a team"
  mice = team_named("Mice")
  expect broken_by("olga", state => state.teams.insert(("march", "mice"), mice)) is none
  expect broken_by("ann", state => state.teams.insert(("march", "mice"), mice)) == rule
  expect broken_by("olga", state => remove_moths(edit state)) is none
  expect broken_by(each("ann", "bo"), state => remove_moths(edit state)) == rule
}

test "a team that has made a request or an enquiry stays" {
  var before = small_game()
  if each(true, false) { order_page(edit before, "moths") } else { enquire(edit before, "moths") }
  expect broken_by("olga", state => remove_moths(edit state), before)
    == "a team that has made a request or an enquiry stays"
}

test "a player's team exists" {
  rule = "a player's team exists"
  expect broken_by("olga", state => state.teams.remove(("march", "moths"))) == rule
  expect broken_by("olga", state => state.players.put(("cy", "march"), "mice")) == rule
  expect broken_by("olga", state => state.players.put(("cy", "april"), "owls")) == rule
}

test "a new name has no control character" {
  rule = "a new name has no control character"
  (hunt, team) = (Hunt { ..hunt_at(:upcoming), name: "April\n" }, team_named("Owls\n"))
  expect broken_by("olga", state => state.hunts.insert("april", hunt)) == rule
  expect broken_by("olga", state => state.teams.insert(("march", "mice"), team)) == rule
  expect broken_by("ann", state => state.teams.put(("march", "owls"), team)) == rule
}

test "only an organizer picks a team's players" {
  rule = "only an organizer picks a team's players"
  expect broken_by("olga", state => state.players.put(("cy", "march"), "owls")) is none
  expect broken_by("ann", state => state.players.remove(("ann", "march"))) is none
  expect broken_by("ann", state => state.players.put(("ann", "march"), "moths")) == rule
  expect broken_by("ann", state => state.players.remove(("bo", "march"))) == rule
}

test "only its own players change a team's score" {
  expect broken_by("ann", state => order_page(edit state, "owls")) is none
  expect broken_by(each("bo", "olga"), state => order_page(edit state, "owls"))
    == "only its own players change a team's score"
}

test "a photocopy is never hurried or taken back" {
  rule = "a photocopy is never hurried or taken back"
  key = ("owls", 1, 10)
  expect broken_by("ann", state => state.photocopies.put(key, Photocopy { arrives: 1 })) == rule
  expect broken_by("bo", state => state.photocopies.remove(key)) == rule
}

test "a team can make 2,000 requests" {
  var state = State {}
  state.teams.insert(("march", "owls"), team_named("Owls"))
  for _ in 0..2_000 { state.charge_request("march", "owls") }
  expect state.charge_request("march", "owls") fails error.Error { status: 409, .. }
}

test "a shelf is never removed or turned back" {
  rule = "a shelf is never removed or turned back"
  expect broken_by("ann", state => state.shelves.put(("march", 1), Shelf([:corrin]))) == rule
  expect broken_by("ann", state => state.shelves.remove(("march", 1))) == rule
}

test "a line changes only by one move of the caller's team" {
  rule = "a line changes only by one move of the caller's team"
  expect broken_by("ann", state => make_move(edit state, "owls", 1, :leave)) is none
  expect broken_by("ann", state => make_move(edit state, "owls", 2, :renew)) is none
  expect broken_by("bo", state => borrow(edit state, "moths", 2)) is none

  // A rival's place is dropped.
  expect broken_by(each("ann", "olga"), state => make_move(edit state, "moths", 1, :leave)) == rule

  // A team acts from another branch, or on another day.
  expect broken_by("bo", state => make_move(edit state, "moths", 2, :request(:dunmere))) == rule
  expect broken_by("ann", state => make_move(edit state, "owls", 2, :renew, each(4, 6))) == rule

  // A team puts itself back with a new loan.
  expect rule == broken_by("ann", state => {
    make_move(edit state, "owls", 2, :leave)
    make_move(edit state, "owls", 2, :request(:corrin))
  })

  // A fresh shelf forgets its line, or has copies that the catalog doesn't.
  fresh = Shelf(List.filled(4, Branch.corrin)).on(today)
  asked = fresh.after("owls", :request(:corrin))
  expect broken_by("ann", state => state.shelves.put(("march", each(1, 3)), each(fresh, asked)))
    == rule
}

test "a new photocopy is the caller's team's, is paid for, and takes two days" {
  rule = "a new photocopy is the caller's team's, is paid for, and takes two days"
  expect broken_by("ann", state => add_page(edit state, "owls", 11)) == rule
  expect broken_by("ann", state => order_page(edit state, "owls", today + each(1, 3))) == rule
  expect rule == broken_by("ann", state => {
    add_page(edit state, "moths", 11)
    state.charge_request("march", "owls")
  })
}

test "a change takes at most one place in line, and pays for it" {
  rule = "a change takes at most one place in line, and pays for it"
  expect broken_by("bo", state => make_move(edit state, "moths", each(2, 3), :request(:corrin)))
    == rule
  expect rule == broken_by("bo", state => {
    borrow(edit state, "moths", 2)
    make_move(edit state, "moths", 3, :request(:corrin))
  })
}

test "asking again for a book that has gone back is a new request" {
  var before = small_game()
  _ = before.hunts.update("march", it => { it.reached = :running(8) })
  ask = Move.request(:corrin)
  expect broken_by("ann", state => make_move(edit state, "owls", 2, ask, day: 8), before)
    == "a change takes at most one place in line, and pays for it"
  expect none == broken_by("ann", state => {
    make_move(edit state, "owls", 2, ask, day: 8)
    state.charge_request("march", "owls")
  }, before)
}

type Mischarge = for_nothing | page_twice | book_twice | two_for_one | for_renewal | refund

test "a team is charged once for each photocopy and place that it gets" {
  var before = small_game()
  before.charge_request("march", "owls")
  broken = broken_by("ann", state => {
    match each(Mischarge.all) {
      :for_nothing => {}
      :page_twice => order_page(edit state, "owls")
      :book_twice => borrow(edit state, "owls", 3)
      :two_for_one => for page in [11, 12] { add_page(edit state, "owls", page) }
      :for_renewal => make_move(edit state, "owls", 2, :renew)
      :refund => return state.teams.put(("march", "owls"), team_named("Owls"))
    }

    state.charge_request("march", "owls")
  }, before)

  expect broken == "a team is charged once for each photocopy and place that it gets"
}

test "a team's result is final" {
  expect broken_by("di", state => state.teams.put(("march", "wrens"), team_named("Wrens")))
    == "a team's result is final"
}

// The Owls have had the book of the chain's first link, and photocopies of the rest. That of its
// last arrives on the day that's given.
fn game_near_its_end(last_arrives: Day) -> State {
  var state = small_game()
  chain = state.catalog("march").chain
  state.shelves.put(("march", chain[0].edition), Shelf([:corrin]).after("owls", :request(:corrin)))
  for at in 1..chain.size {
    arrives = if at == chain.size - 1 { last_arrives } else { 3 }
    state.photocopies.put(("owls", chain[at].edition, chain[at].page), Photocopy { arrives })
  }

  state
}

test "a team finishes today, with every page of the hunt's chain" {
  rule = "a team finishes today, with every page of the hunt's chain"
  (ready, finish) = (game_near_its_end(today), Finish { day: today, at: now })
  expect broken_by("ann", state => declare_winner(edit state, "owls", finish), ready) is none
  expect broken_by("bo", state => declare_winner(edit state, "moths", finish), ready) == rule

  too_soon = game_near_its_end(today + 1)
  expect broken_by("ann", state => declare_winner(edit state, "owls", finish), too_soon) == rule

  for backdated in [Finish { ..finish, day: today - 1 }, Finish { ..finish, at: now - 1s }] {
    expect broken_by("ann", state => declare_winner(edit state, "owls", backdated), ready) == rule
  }

  // A new team can't be given another's result.
  expect rule == broken_by("olga", state => {
    state.teams.insert(("march", "mice"), Team {
      ..team_named("Mice"),
      score: error.found(state.teams.get(("march", "wrens"))).score,
    })
  })
}

test "a team finishes behind those that already have its points" {
  // The Moths have finished today, as the Owls are about to. Neither has been charged for anything.
  moths_finished = now + each(-1ms, 0ms, 1h)
  var before = game_near_its_end(today)
  declare_winner(edit before, "moths", Finish { day: today, at: moths_finished })

  finish = Finish { day: today, at: now }
  broken = broken_by("ann", state => declare_winner(edit state, "owls", finish), before)
  if moths_finished < now {
    expect broken is none
  } else {
    expect broken == "a team finishes behind those that already have its points"
  }
}

test "a wrong chain is never forgiven" {
  var before = small_game()
  _ = before.change_score("march", "owls", score => {
    score.judge([], [Link { edition: 1, page: 10 }], Finish { day: today, at: now })
  })

  expect broken_by("ann", state => state.teams.put(("march", "owls"), team_named("Owls")), before)
    == "a wrong chain is never forgiven"
}

// Saves an enquiry, and charges nobody.
fn add_enquiry(edit state: State, team_id: Str, chain: [Link] = [], day: Int = today) {
  state.enquiries.put(("march", team_id, day), Enquiry { chain })
}

fn enquire(edit state: State, team_id: Str, chain: [Link] = [], day: Int = today) {
  add_enquiry(edit state, team_id, chain, day)
  state.charge_enquiry("march", team_id)
}

test "an enquiry is never changed or taken back" {
  rule = "an enquiry is never changed or taken back"
  var before = small_game()
  enquire(edit before, "owls")
  other_work = [Link { edition: 1, page: 10 }]
  expect broken_by("ann", state => add_enquiry(edit state, "owls", other_work), before) == rule
  expect broken_by("ann", state => state.enquiries.remove(("march", "owls", today)), before) == rule
}

test "a new enquiry is the caller's team's, is paid for in time, and cites pages that it has" {
  rule = "a new enquiry is the caller's team's, is paid for in time, and cites pages that it has"
  owls_page = [Link { edition: 1, page: 10 }]
  expect broken_by("ann", state => enquire(edit state, "owls", owls_page)) is none
  expect broken_by("bo", state => enquire(edit state, "moths", owls_page)) == rule
  expect broken_by("ann", state => add_enquiry(edit state, "owls")) == rule
  expect broken_by("ann", state => enquire(edit state, "owls", day: today + each(-1, 1))) == rule
  expect rule == broken_by("ann", state => {
    add_enquiry(edit state, "moths")
    state.charge_enquiry("march", "owls")
  })

  var on_last_day = small_game()
  on_last_day.hunts.put("march", hunt_at(:running(30)))
  expect broken_by("ann", state => enquire(edit state, "owls", day: 30), on_last_day) == rule
}

test "a team is charged once for each of its enquiries" {
  rule = "a team is charged once for each of its enquiries"
  expect broken_by("ann", state => state.charge_enquiry("march", "owls")) == rule
  expect rule == broken_by("ann", state => {
    enquire(edit state, "owls")
    state.charge_enquiry("march", "owls")
  })

  var before = small_game()
  enquire(edit before, "owls")
  expect broken_by("ann", state => state.teams.put(("march", "owls"), team_named("Owls")), before)
    == rule
}

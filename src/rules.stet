// The rules that every change to the stored data follows. Each is proved for every route, and
// checked again as the change is saved. `rules` lists them by table, and their functions follow in
// the same order. Each `proved require` has to stay in `rules` itself, so that it falls on the
// routes.
part of state

pub State is saved_state.Stored {
  keeps_members = true

  fn rules(before: State, after: State, edit tx: Tx) {
    // A new table won't compile until it's listed here. Give it a group of rules below.
    State {
      hunts: _,
      catalogs: _,
      teams: _,
      players: _,
      photocopies: _,
      shelves: _,
      enquiries: _,
    } = after

    // Hunts and their catalogs.
    kept_hunts_go_forward = tx.keeps_rule(
      "an organizer adds a hunt, and its days only go forward",
      hunts_go_forward(before, after, tx),
    )
    proved require kept_hunts_go_forward

    kept_hunts_keep_time =
      tx.keeps_rule("a hunt never gets ahead of the clock", hunts_keep_time(before, after, tx))
    proved require kept_hunts_keep_time

    kept_catalogs_are_fixed = tx.keeps_rule(
      "a catalog is saved with its hunt, and never changes",
      catalogs_are_fixed(before, after),
    )
    proved require kept_catalogs_are_fixed

    // The names of hunts and teams.
    kept_names_are_plain =
      tx.keeps_rule("a new name has no control character", names_are_plain(before, after))
    proved require kept_names_are_plain

    // Teams and their players.
    kept_organizer_picks_teams = tx.keeps_rule(
      "only an organizer adds or removes a team",
      organizer_picks_teams(before, after, tx),
    )
    proved require kept_organizer_picks_teams

    kept_played_teams_stay = tx.keeps_rule(
      "a team that has made a request or an enquiry stays",
      played_teams_stay(before, after),
    )
    proved require kept_played_teams_stay

    kept_no_player_is_stranded =
      tx.keeps_rule("a player's team exists", no_player_is_stranded(before, after))
    proved require kept_no_player_is_stranded

    kept_organizer_picks_players = tx.keeps_rule(
      "only an organizer picks a team's players",
      organizer_picks_players(before, after, tx),
    )
    proved require kept_organizer_picks_players

    // Scores, which are in the teams' rows.
    kept_only_own_team =
      tx.keeps_rule("only its own players change a team's score", only_own_team(before, after, tx))
    proved require kept_only_own_team

    kept_results_are_final =
      tx.keeps_rule("a team's result is final", results_are_final(before, after))
    proved require kept_results_are_final

    kept_finishes_are_earned = tx.keeps_rule(
      "a team finishes today, with every page of the hunt's chain",
      finishes_are_earned(before, after, tx),
    )
    proved require kept_finishes_are_earned

    kept_first_wins_a_tie = tx.keeps_rule(
      "a team finishes behind those that already have its points",
      first_wins_a_tie(before, after),
    )
    proved require kept_first_wins_a_tie

    kept_penalties_stay =
      tx.keeps_rule("a wrong chain is never forgiven", penalties_stay(before, after))
    proved require kept_penalties_stay

    // Photocopies.
    kept_photocopies_are_fixed = tx.keeps_rule(
      "a photocopy is never hurried or taken back",
      photocopies_are_fixed(before, after),
    )
    proved require kept_photocopies_are_fixed

    kept_photocopies_are_paid_for = tx.keeps_rule(
      "a new photocopy is the caller's team's, is paid for, and takes two days",
      photocopies_are_paid_for(before, after, tx),
    )
    proved require kept_photocopies_are_paid_for

    // Shelves.
    kept_shelves_go_forward =
      tx.keeps_rule("a shelf is never removed or turned back", shelves_go_forward(before, after))
    proved require kept_shelves_go_forward

    kept_lines_are_fair = tx.keeps_rule(
      "a line changes only by one move of the caller's team",
      lines_are_fair(before, after, tx),
    )
    proved require kept_lines_are_fair

    kept_places_are_paid_for = tx.keeps_rule(
      "a change takes at most one place in line, and pays for it",
      places_are_paid_for(before, after, tx),
    )
    proved require kept_places_are_paid_for

    // Enquiries.
    kept_enquiries_are_fixed =
      tx.keeps_rule("an enquiry is never changed or taken back", enquiries_are_fixed(before, after))
    proved require kept_enquiries_are_fixed

    kept_enquiries_are_earned = tx.keeps_rule(
      "a new enquiry is the caller's team's, is paid for in time, and cites pages that it has",
      enquiries_are_earned(before, after, tx),
    )
    proved require kept_enquiries_are_earned

    // Charges, which tie a team's score to those last three tables.
    kept_charges_add_up = tx.keeps_rule(
      "a team is charged once for each photocopy and place that it gets",
      charges_add_up(before, after),
    )
    proved require kept_charges_add_up

    kept_enquiries_add_up = tx.keeps_rule(
      "a team is charged once for each of its enquiries",
      enquiries_add_up(before, after),
    )
    proved require kept_enquiries_add_up
  }
}

// Hunts and their catalogs.

fn hunts_go_forward(before: State, after: State, tx: Tx) -> Bool {
  after.hunts.all_changes(before.hunts, (_, was, now) => match (was, now) {
    (none, _) => is_by_organizer(tx)
    (some(earlier), some(later)) => Hunt { ..earlier, reached: later.reached } == later
      and not later.reached.is_before(earlier.reached)
    (some(_), none) => false
  })
}

fn hunts_keep_time(before: State, after: State, tx: Tx) -> Bool {
  after.hunts.all_changes(before.hunts, (_, was, now) => {
    now is some(hunt)
      and (hunt.reached == (was?.reached else :upcoming)
        or hunt.reached == hunt.schedule.phase_at(tx.now))
  })
}

fn catalogs_are_fixed(before: State, after: State) -> Bool {
  after.catalogs.all_changes(
    before.catalogs,
    (id, _, _) => not before.hunts.has(id) and after.hunts.has(id),
  )
}

// The names of hunts and teams.

fn names_are_plain(before: State, after: State) -> Bool {
  after.hunts.all_new_values(before.hunts, it => it.name, it => has_no_controls(it))
    and after.teams.all_new_values(before.teams, it => it.name, it => has_no_controls(it))
}

// Teams and their players.

fn organizer_picks_teams(before: State, after: State, tx: Tx) -> Bool {
  after.teams.all_changes(before.teams, (_, was, now) => {
    is_by_organizer(tx) or (was is not none and now is not none)
  })
}

fn played_teams_stay(before: State, after: State) -> Bool {
  after.teams.all_changes(before.teams, ((hunt_id, team_id), _, now) => {
    now is not none
      or (before.requests_of(hunt_id, team_id) == 0 and before.enquiries_of(hunt_id, team_id) == 0)
  })
}

// It's inline because the proof for removing a team isn't found otherwise.
inline fn no_player_is_stranded(before: State, after: State) -> Bool {
  after.teams.all_changes(before.teams, ((_, team_id), _, now) => {
    now is not none or after.players.count_by(it => it.team, team_id) == 0
  })
    and after.players.all_changes(before.players, ((_, hunt_id), _, now) => {
      team_id = now else return true
      after.teams.has((hunt_id, team_id))
    })
}

fn organizer_picks_players(before: State, after: State, tx: Tx) -> Bool {
  after.players.all_changes(before.players, ((member_id, _), _, team_id) => {
    is_by_organizer(tx) or (team_id is none and member_id == tx.user_id)
  })
}

// Scores, which are in the teams' rows.

fn only_own_team(before: State, after: State, tx: Tx) -> Bool {
  after.teams.all_changes(before.teams, ((hunt_id, team_id), was, now) => {
    was is none or now is none or before.players.get((tx.user_id, hunt_id)) == team_id
  })
}

fn results_are_final(before: State, after: State) -> Bool {
  after.teams.all_old_rows(before.teams, team => team.score.finish is none)
}

fn finishes_are_earned(before: State, after: State, tx: Tx) -> Bool {
  after.teams.all_changes(before.teams, ((hunt_id, team_id), _, now) => {
    finish = now?.score.finish else return true
    before.turn_of(tx.user_id, hunt_id, tx.now) is some(turn)
      and turn.team_id == team_id
      and finish.day == turn.today
      and finish.at >= tx.now
      and before.has_whole_chain(turn)
  })
}

fn State.has_whole_chain(self, turn: Turn) -> Bool {
  catalog = @catalogs.get(turn.hunt_id) else return false
  @has_pages(turn, catalog.chain)
}

fn first_wins_a_tie(before: State, after: State) -> Bool {
  after.teams.all_changes(before.teams, ((hunt_id, _), _, now) => {
    score = now?.score else return true
    points = score.points() else return true
    before.teams.all().under(hunt_id).values().all(rival => {
      rival.score.points() != points
        or (rival.score.is_ahead_of(score) and not score.is_ahead_of(rival.score))
    })
  })
}

fn penalties_stay(before: State, after: State) -> Bool {
  after.teams.all_changes(before.teams, (_, was, now) => {
    (now?.score.wrong_chains else 0) >= (was?.score.wrong_chains else 0)
  })
}

// Photocopies.

fn photocopies_are_fixed(before: State, after: State) -> Bool {
  after.photocopies.all_old_rows(before.photocopies, _ => false)
}

// A photocopy's key doesn't name its hunt, so that comes from the team that was charged.
fn photocopies_are_paid_for(before: State, after: State, tx: Tx) -> Bool {
  after.photocopies.all_changes(before.photocopies, ((team_id, _, _), _, photocopy) => {
    any_team_changed(before, after, (hunt_id, charged_id) => {
      charged_id == team_id
        and before.turn_of(tx.user_id, hunt_id, tx.now) is some(turn)
        and turn.team_id == team_id
        and photocopy?.arrives == turn.today + 2
    })
  })
}

// Whether any team whose row changed is a match. A table has `all_changes` but no `any_change`, and
// a walk through all of its rows would be slow, so this asks whether every change fails to match.
fn any_team_changed(before: State, after: State, is_match: fn(Str, Str) -> Bool) -> Bool {
  not after.teams.all_changes(before.teams, ((hunt_id, id), _, _) => not is_match(hunt_id, id))
}

// Shelves.

fn shelves_go_forward(before: State, after: State) -> Bool {
  after.shelves.all_changes(before.shelves, (_, was, now) => {
    now is some(shelf) and (was?.day else 1) <= shelf.day
  })
}

fn lines_are_fair(before: State, after: State, tx: Tx) -> Bool {
  after.shelves.all_changes(before.shelves, ((hunt_id, edition), _, now) => {
    now is some(shelf)
      and before.turn_of(tx.user_id, hunt_id, tx.now) is some(turn)
      and before.is_one_move(turn, edition, shelf)
  })
}

// Whether one move of the team's turns today's shelf into that one. So all that shelf.stet proves
// of a move is true of every shelf that's saved.
fn State.is_one_move(self, turn: Turn, edition: Int, saved: Shelf) -> Bool {
  was = @shelf(turn.hunt_id, edition, turn.today) catch _ { return false }
  move_leads_to(was, turn.team_id, :request(turn.branch), saved)
    or move_leads_to(was, turn.team_id, :renew, saved)
    or move_leads_to(was, turn.team_id, :leave, saved)
}

// Whether that move of the team's is allowed, and leaves the shelf just as it was saved.
fn move_leads_to(was: Shelf, team_id: Str, move: Move, saved: Shelf) -> Bool {
  (was.after(team_id, move) catch _ { return false }) == saved
}

// No other team can gain a place, since a line changes only by the caller's move.
fn places_are_paid_for(before: State, after: State, tx: Tx) -> Bool {
  after.shelves.all_changes(before.shelves, (key, was, now) => {
    (hunt_id, _) = key
    team_id = before.players.get((tx.user_id, hunt_id)) else return false
    if not gains_place(team_id, was, now) { return true }

    is_only_shelf = after.shelves.all_changes(before.shelves, (other, _, _) => other == key)
    is_only_shelf and after.requests_of(hunt_id, team_id) > before.requests_of(hunt_id, team_id)
  })
}

// Enquiries.

fn enquiries_are_fixed(before: State, after: State) -> Bool {
  after.enquiries.all_old_rows(before.enquiries, _ => false)
}

// One that's made on the last day would get no answer.
fn enquiries_are_earned(before: State, after: State, tx: Tx) -> Bool {
  after.enquiries.all_changes(before.enquiries, ((hunt_id, team_id, day), _, now) => {
    now is some(enquiry)
      and before.turn_of(tx.user_id, hunt_id, tx.now) is some(turn)
      and turn.team_id == team_id
      and turn.today == day
      and day < 30
      and after.enquiries_of(hunt_id, team_id) > before.enquiries_of(hunt_id, team_id)
      and before.has_pages(turn, enquiry.chain)
  })
}

// Charges, which tie a team's score to those last three tables.

fn charges_add_up(before: State, after: State) -> Bool {
  after.teams.all_changes(before.teams, ((hunt_id, team_id), was, _) => {
    charged = after.requests_of(hunt_id, team_id) - before.requests_of(hunt_id, team_id)
    if was is none { return charged == 0 }

    pages = after.photocopies.count_under(team_id) - before.photocopies.count_under(team_id)
    has_no_new_place = after.shelves.all_changes(before.shelves, (key, earlier, later) => {
      key.0 != hunt_id or not gains_place(team_id, earlier, later)
    })

    charged == pages + if has_no_new_place { 0 } else { 1 }
  })
}

fn enquiries_add_up(before: State, after: State) -> Bool {
  after.teams.all_changes(before.teams, (key, was, now) => {
    charged = (now?.score.enquiries else 0) - (was?.score.enquiries else 0)
    charged == after.enquiries.count_under(key) - before.enquiries.count_under(key)
  })
}

// What the rules share.

fn is_by_organizer(tx: Tx) -> Bool { tx.role >= organizer_role }

// Whom a change is for, and on which day. The rules work this out for themselves, so that they
// don't rely on access.stet.
data Turn { hunt_id: Text, team_id: Text, branch: Branch, today: Day }

// It's none unless the member is on a team, and the hunt is running.
fn State.turn_of(self, member_id: Str, hunt_id: Str, now: Moment) -> Turn? {
  team_id = try @players.get((member_id, hunt_id))
  team = try @teams.get((hunt_id, team_id))
  :running(today) = (try @hunts.get(hunt_id)).phase_at(now) else return none
  Turn { hunt_id, team_id, branch: team.branch, today }
}

// Whether each of these pages has reached the team, alone or in its book.
fn State.has_pages(self, turn: Turn, chain: [Link]) -> Bool {
  chain.all(link => {
    photocopy = @photocopies.get((turn.team_id, link.edition, link.page))
    shelf = @shelves.get((turn.hunt_id, link.edition))
    (photocopy is some(it) and it.arrives <= turn.today)
      or (shelf is some(saved) and saved.on(turn.today).has_reached(turn.team_id))
  })
}

fn State.requests_of(self, hunt_id: Str, team_id: Str) -> Size {
  @teams.get((hunt_id, team_id))?.score.requests else 0
}

fn State.enquiries_of(self, hunt_id: Str, team_id: Str) -> Size {
  @teams.get((hunt_id, team_id))?.score.enquiries else 0
}

// The earlier line may list the team too, with a loan that has run out since it was saved.
fn gains_place(team_id: Str, earlier: Shelf?, later: Shelf?) -> Bool {
  later?.place_of(team_id) is some(place) and earlier?.place_of(team_id)?.since != place.since
}

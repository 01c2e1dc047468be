// The rules that every change to the stored data follows. Each is proved for every route, and
// checked again as the change is saved.
part of state

pub State is saved_state.Stored {
  keeps_members = true

  fn rules(before: State, after: State, edit tx: Tx) {
    // A new table won't compile until it's listed here. Give it a rule, or write `name: _`.
    State { hunts, catalogs, teams, players, photocopies, shelves, enquiries } = after
    is_organizer = tx.role >= organizer_role

    hunts_go_forward = hunts.all_changes(before.hunts, (_, was, now) => match (was, now) {
      (none, _) => is_organizer
      (some(earlier), some(later)) => Hunt { ..earlier, reached: later.reached } == later
        and not later.reached.is_before(earlier.reached)
      (some(_), none) => false
    })

    kept_hunts_go_forward =
      tx.keeps_rule("an organizer adds a hunt, and its days only go forward", hunts_go_forward)
    proved require kept_hunts_go_forward

    hunts_keep_time = hunts.all_changes(before.hunts, (_, was, now) => {
      now is some(hunt)
        and (hunt.reached == (was?.reached else :upcoming)
          or hunt.reached == hunt.schedule.phase_at(tx.now))
    })

    kept_hunts_keep_time = tx.keeps_rule("a hunt never gets ahead of the clock", hunts_keep_time)
    proved require kept_hunts_keep_time

    catalogs_are_fixed = catalogs.all_changes(
      before.catalogs,
      (id, _, _) => not before.hunts.has(id) and hunts.has(id),
    )
    kept_catalogs_are_fixed =
      tx.keeps_rule("a catalog is saved with its hunt, and never changes", catalogs_are_fixed)
    proved require kept_catalogs_are_fixed

    organizer_picks_teams = teams.all_changes(before.teams, (_, was, now) => {
      is_organizer or (was is not none and now is not none)
    })

    kept_organizer_picks_teams =
      tx.keeps_rule("only an organizer adds or removes a team", organizer_picks_teams)
    proved require kept_organizer_picks_teams

    played_teams_stay = teams.all_changes(before.teams, ((hunt_id, team_id), _, now) => {
      now is not none
        or (before.requests_of(hunt_id, team_id) == 0
          and before.enquiries_of(hunt_id, team_id) == 0)
    })

    kept_played_teams_stay =
      tx.keeps_rule("a team that has made a request or an enquiry stays", played_teams_stay)
    proved require kept_played_teams_stay

    no_player_is_stranded = teams.all_changes(before.teams, ((_, team_id), _, now) => {
      now is not none or players.count_by(it => it.team, team_id) == 0
    })
      and players.all_changes(before.players, ((_, hunt_id), _, now) => {
        team_id = now else return true
        teams.has((hunt_id, team_id))
      })

    kept_no_player_is_stranded = tx.keeps_rule("a player's team exists", no_player_is_stranded)
    proved require kept_no_player_is_stranded

    names_are_plain = hunts.all_new_values(before.hunts, it => it.name, it => has_no_controls(it))
      and teams.all_new_values(before.teams, it => it.name, it => has_no_controls(it))
    kept_names_are_plain = tx.keeps_rule("a new name has no control character", names_are_plain)
    proved require kept_names_are_plain

    organizer_picks_players = players.all_changes(before.players, ((member_id, _), _, team_id) => {
      is_organizer or (team_id is none and member_id == tx.user_id)
    })

    kept_organizer_picks_players =
      tx.keeps_rule("only an organizer picks a team's players", organizer_picks_players)
    proved require kept_organizer_picks_players

    only_own_team = teams.all_changes(before.teams, ((hunt_id, team_id), was, now) => {
      was is none or now is none or before.players.get((tx.user_id, hunt_id)) == team_id
    })

    kept_only_own_team = tx.keeps_rule("only its own players change a team's score", only_own_team)
    proved require kept_only_own_team

    results_are_final = teams.all_old_rows(before.teams, team => team.score.finish is none)
    kept_results_are_final = tx.keeps_rule("a team's result is final", results_are_final)
    proved require kept_results_are_final

    finishes_are_earned = teams.all_changes(before.teams, ((hunt_id, team_id), _, now) => {
      finish = now?.score.finish else return true
      before.turn_of(tx.user_id, hunt_id, tx.now) is some(turn)
        and turn.team_id == team_id
        and finish.day == turn.today
        and finish.at >= tx.now
        and before.has_whole_chain(turn)
    })

    kept_finishes_are_earned = tx.keeps_rule(
      "a team finishes today, with every page of the hunt's chain",
      finishes_are_earned,
    )
    proved require kept_finishes_are_earned

    first_wins_a_tie = teams.all_changes(before.teams, ((hunt_id, _), _, now) => {
      score = now?.score else return true
      points = score.points() else return true
      before.teams.all().under(hunt_id).values().all(rival => {
        rival.score.points() != points
          or (rival.score.is_ahead_of(score) and not score.is_ahead_of(rival.score))
      })
    })

    kept_first_wins_a_tie =
      tx.keeps_rule("a team finishes behind those that already have its points", first_wins_a_tie)
    proved require kept_first_wins_a_tie

    penalties_stay = teams.all_changes(before.teams, (_, was, now) => {
      (now?.score.wrong_chains else 0) >= (was?.score.wrong_chains else 0)
    })

    kept_penalties_stay = tx.keeps_rule("a wrong chain is never forgiven", penalties_stay)
    proved require kept_penalties_stay

    photocopies_are_fixed = photocopies.all_old_rows(before.photocopies, _ => false)
    kept_photocopies_are_fixed =
      tx.keeps_rule("a photocopy is never hurried or taken back", photocopies_are_fixed)
    proved require kept_photocopies_are_fixed

    shelves_go_forward = shelves.all_changes(before.shelves, (_, was, now) => {
      now is some(shelf) and (was?.day else 1) <= shelf.day
    })

    kept_shelves_go_forward =
      tx.keeps_rule("a shelf is never removed or turned back", shelves_go_forward)
    proved require kept_shelves_go_forward

    lines_are_fair = shelves.all_changes(before.shelves, ((hunt_id, edition), _, now) => {
      now is some(shelf)
        and before.turn_of(tx.user_id, hunt_id, tx.now) is some(turn)
        and before.is_one_move(turn, edition, shelf)
    })

    kept_lines_are_fair =
      tx.keeps_rule("a line changes only by one move of the caller's team", lines_are_fair)
    proved require kept_lines_are_fair

    kept_photocopies_are_paid_for = tx.keeps_rule(
      "a new photocopy is the caller's team's, is paid for, and takes two days",
      photocopies_are_paid_for(before, after, tx),
    )
    proved require kept_photocopies_are_paid_for

    kept_places_are_paid_for = tx.keeps_rule(
      "a change takes at most one place in line, and pays for it",
      places_are_paid_for(before, after, tx),
    )
    proved require kept_places_are_paid_for

    kept_charges_add_up = tx.keeps_rule(
      "a team is charged once for each photocopy and place that it gets",
      charges_add_up(before, after),
    )
    proved require kept_charges_add_up

    enquiries_are_fixed = enquiries.all_old_rows(before.enquiries, _ => false)
    kept_enquiries_are_fixed =
      tx.keeps_rule("an enquiry is never changed or taken back", enquiries_are_fixed)
    proved require kept_enquiries_are_fixed

    kept_enquiries_are_earned = tx.keeps_rule(
      "a new enquiry is the caller's team's, is paid for in time, and cites pages that it has",
      enquiries_are_earned(before, after, tx),
    )
    proved require kept_enquiries_are_earned

    enquiries_add_up = teams.all_changes(before.teams, (key, was, now) => {
      charged = (now?.score.enquiries else 0) - (was?.score.enquiries else 0)
      charged == enquiries.count_under(key) - before.enquiries.count_under(key)
    })

    kept_enquiries_add_up =
      tx.keeps_rule("a team is charged once for each of its enquiries", enquiries_add_up)
    proved require kept_enquiries_add_up
  }
}

// Whom a change is for, and on which day. The rules work this out for themselves, so that they
// don't rely on access.stet.
data Turn { hunt_id: Text, team_id: Text, branch: Branch, today: Day }

// It's none unless the member is on a team, and the hunt is running.
fn State.turn_of(self, member_id: Str, hunt_id: Str, now: Moment) -> Turn? {
  team_id = try @players.get((member_id, hunt_id))
  team = try @teams.get((hunt_id, team_id))
  :running(today) = (try @hunts.get(hunt_id)).phase_at(now) else return none
  Turn { hunt_id, team_id, branch: team.branch, today }
}

fn State.has_whole_chain(self, turn: Turn) -> Bool {
  catalog = @catalogs.get(turn.hunt_id) else return false
  @has_pages(turn, catalog.chain)
}

// Whether each of these pages has reached the team, alone or in its book.
fn State.has_pages(self, turn: Turn, chain: [Link]) -> Bool {
  chain.all(link => {
    photocopy = @photocopies.get((turn.team_id, link.edition, link.page))
    shelf = @shelves.get((turn.hunt_id, link.edition))
    (photocopy is some(it) and it.arrives <= turn.today)
      or (shelf is some(saved) and saved.on(turn.today).has_reached(turn.team_id))
  })
}

// Whether one move of the team's turns today's shelf into that one. So all that shelf.stet proves
// of a move is true of every shelf that's saved.
fn State.is_one_move(self, turn: Turn, edition: Int, saved: Shelf) -> Bool {
  was = @shelf(turn.hunt_id, edition, turn.today) catch _ { return false }
  gives(was, turn.team_id, :request(turn.branch), saved)
    or gives(was, turn.team_id, :renew, saved)
    or gives(was, turn.team_id, :leave, saved)
}

fn gives(was: Shelf, team_id: Str, move: Move, saved: Shelf) -> Bool {
  (was.after(team_id, move) catch _ { return false }) == saved
}

// A photocopy's key doesn't name its hunt, so that comes from the team that was charged.
fn photocopies_are_paid_for(before: State, after: State, tx: Tx) -> Bool {
  after.photocopies.all_changes(before.photocopies, ((team_id, _, _), _, photocopy) => {
    not after.teams.all_changes(before.teams, ((hunt_id, charged_id), _, _) => {
      is_payer = charged_id == team_id
        and before.turn_of(tx.user_id, hunt_id, tx.now) is some(turn)
        and turn.team_id == team_id
        and photocopy?.arrives == turn.today + 2
      not is_payer
    })
  })
}

// One that's made on the last day would get no answer.
fn enquiries_are_earned(before: State, after: State, tx: Tx) -> Bool {
  after.enquiries.all_changes(before.enquiries, ((hunt_id, team_id, day), _, now) => {
    now is some(enquiry)
      and before.turn_of(tx.user_id, hunt_id, tx.now) is some(turn)
      and turn.team_id == team_id
      and turn.today == day
      and day < 30
      and after.enquiries_of(hunt_id, team_id) > before.enquiries_of(hunt_id, team_id)
      and before.has_pages(turn, enquiry.chain)
  })
}

// No other team can gain a place, since a line changes only by the caller's move.
fn places_are_paid_for(before: State, after: State, tx: Tx) -> Bool {
  after.shelves.all_changes(before.shelves, (key, was, now) => {
    (hunt_id, _) = key
    team_id = before.players.get((tx.user_id, hunt_id)) else return false
    if not gains_place(team_id, was, now) { return true }

    is_only_shelf = after.shelves.all_changes(before.shelves, (other, _, _) => other == key)
    is_only_shelf and after.requests_of(hunt_id, team_id) > before.requests_of(hunt_id, team_id)
  })
}

fn charges_add_up(before: State, after: State) -> Bool {
  after.teams.all_changes(before.teams, ((hunt_id, team_id), was, _) => {
    charged = after.requests_of(hunt_id, team_id) - before.requests_of(hunt_id, team_id)
    if was is none { return charged == 0 }

    pages = after.photocopies.count_under(team_id) - before.photocopies.count_under(team_id)
    has_no_new_place = after.shelves.all_changes(before.shelves, (key, earlier, later) => {
      key.0 != hunt_id or not gains_place(team_id, earlier, later)
    })

    charged == pages + if has_no_new_place { 0 } else { 1 }
  })
}

fn State.requests_of(self, hunt_id: Str, team_id: Str) -> Size {
  @teams.get((hunt_id, team_id))?.score.requests else 0
}

fn State.enquiries_of(self, hunt_id: Str, team_id: Str) -> Size {
  @teams.get((hunt_id, team_id))?.score.enquiries else 0
}

// The earlier line may list the team too, with a loan that has run out since it was saved.
fn gains_place(team_id: Str, earlier: Shelf?, later: Shelf?) -> Bool {
  later?.place_of(team_id) is some(place) and earlier?.place_of(team_id)?.since != place.since
}

// The stored data, and the rules that every change to it follows.
import error
import unicode
import server/saved_state { Tx }
import server/store
import ./branches { Branch }
import ./calendar { Day, Phase, Schedule }
import ./catalog { Catalog }
import ./scoring { Score }
import ./shelf { Shelf }

pub const organizer_role = 1

pub type Name = Text where 1 <= it.size <= 200 and not it.is_blank()

pub data Hunt {
  name: Name,
  schedule: Schedule,
  reached: Phase = :upcoming,  // As of its latest change. It's :over once the solution is out.
}

// If the machine's clock is set back, a hunt waits where it was for the clock to catch up.
pub fn Hunt.phase_at(self, now: Moment) -> Phase {
  by_clock = @schedule.phase_at(now)
  if by_clock.is_before(@reached) { @reached } else { by_clock }
}

pub data Team { name: Name, branch: Branch, score: Score = Score {} }

pub data Photocopy { arrives: Int }

pub data TeamIndexes { name: store.Index<(Text, Text)> }

pub TeamIndexes is store.Indexes<(Text, Text), Team> {
  fn add_keys(edit self, key: (Text, Text), team: Team) {
    @name.add_unique((key.0, unicode.name_key(team.name)))
  }
}

pub data PlayerIndexes { team: store.Index<Text> }

pub PlayerIndexes is store.Indexes<(Text, Text), Text> {
  fn add_keys(edit self, _key: (Text, Text), team_id: Text) { @team.add(team_id) }
}

pub type State {
  pub hunts: store.Table<Text, Hunt> = store.Table(),
  // Each is saved whole, so that a later release's inventions can't alter a hunt that has begun.
  pub catalogs: store.Table<Text, Frozen<Catalog>> = store.Table(),
  // By hunt and team.
  pub teams: store.Table<(Text, Text), Team, store.InMemory, TeamIndexes> = store.Table(),
  // The id of a member's team, by member and hunt.
  pub players: store.Table<(Text, Text), Text, store.InMemory, PlayerIndexes> = store.Table(),
  // By team, edition and page.
  pub photocopies: store.Table<(Text, Int, Int), Photocopy> = store.Table(),
  // By hunt and edition, once a team has asked for it. Read them with `shelf` or `shelves_with`.
  pub shelves: store.Table<(Text, Int), Shelf> = store.Table(),
}

pub State is store.Tables

pub const database = saved_state.Database<State>.new()

// Fails with 404 if there's no such hunt.
pub fn State.catalog(self, hunt_id: Str) -> Frozen<Catalog> { error.found(@catalogs.get(hunt_id)) }

// Saves how far a hunt has come, and returns it. Fails with 404 if there's no such hunt.
pub fn State.mark_time(edit self, hunt_id: Str, now: Moment) -> Hunt {
  var hunt = error.found(@hunts.get(hunt_id))
  hunt.reached = hunt.phase_at(now)
  @hunts.put(hunt_id, hunt)
  hunt
}

// An edition's shelf as it is today. Fails with 404 if there's no such edition.
pub fn State.shelf(self, hunt_id: Str, edition: Int, today: Day) -> Shelf {
  var shelf = @shelves.get((hunt_id, edition))
    else Shelf(error.found(@catalog(hunt_id).editions.get(edition)).copies)
  shelf.advance_to(today)
  shelf
}

// The editions that a team has on loan or is waiting for today, with their shelves.
pub fn State.shelves_with(self, hunt_id: Str, team_id: Str, today: Day) -> List<(Int, Shelf)> {
  var found = List<(Int, Shelf)>()
  for row in @shelves.all().under(hunt_id) {
    var shelf = row.value()
    if shelf.place_of(team_id) is none { continue }  // Time never adds a team to a line.
    shelf.advance_to(today)
    if shelf.place_of(team_id) is not none { found.push((row.key().1, shelf)) }
  }

  found
}

// A team that has finished has no more use for its books, or for its places in line.
pub fn State.return_all_books(edit self, hunt_id: Str, team_id: Str, today: Day) {
  for (edition, _) in @shelves_with(hunt_id, team_id, today) {
    var shelf = @shelf(hunt_id, edition, today)
    shelf.leave(team_id) catch _ { panic("the team is in this shelf's line") }
    @shelves.put((hunt_id, edition), shelf)
  }
}

// Changes a team's score and returns it. Fails with 409 if the change is refused.
pub fn State.change_score(
  edit self,
  hunt_id: Str,
  team_id: Str,
  change: fn(edit Score) fails scoring.Refusal,
) -> Score {
  var team = @teams.get((hunt_id, team_id)) else panic("a team is never removed")
  change(edit team.score) catch refusal { fail error_for(refusal) }
  @teams.put((hunt_id, team_id), team)
  team.score
}

table error_for(refusal: scoring.Refusal) -> error.Error {
  :already_solved   => error.conflict("Your team has solved this hunt.", code: "already_solved")
  :no_requests_left => error.conflict("Your team has no requests left.", code: "no_requests_left")
}

pub fn State.charge_request(edit self, hunt_id: Str, team_id: Str) {
  _ = @change_score(hunt_id, team_id, score => score.count_request())
}

// Takes someone who closed their account off their teams. What they did there stays the team's.
pub fn State.remove_member(edit self, edit tx: Tx, _member_id: Str) {
  _ = @players.remove_range(:under(tx.user_id))
}

pub State is saved_state.Stored {
  keeps_members = true

  fn rules(before: State, after: State, edit tx: Tx) {
    // A new table won't compile until it's listed here. Give it a rule, or write `name: _`.
    State { hunts, catalogs, teams, players, photocopies, shelves } = after
    is_organizer = tx.role >= organizer_role

    hunts_go_forward = hunts.all_changes(before.hunts, (_, was, now) => match (was, now) {
      (none, _) => is_organizer
      (some(earlier), some(later)) => Hunt { ..earlier, reached: later.reached } == later
        and not later.reached.is_before(earlier.reached)
      (some(_), none) => false
    })

    kept_hunts_go_forward =
      tx.keeps_rule("an organizer adds a hunt, and its days only go forward", hunts_go_forward)
    proved require kept_hunts_go_forward

    catalogs_are_fixed = catalogs.all_changes(
      before.catalogs,
      (id, _, _) => not before.hunts.has(id) and hunts.has(id),
    )
    kept_catalogs_are_fixed =
      tx.keeps_rule("a catalog is saved with its hunt, and never changes", catalogs_are_fixed)
    proved require kept_catalogs_are_fixed

    teams_stay = teams.all_changes(before.teams, (_, was, now) => {
      now is not none and (was is not none or is_organizer)
    })

    kept_teams_stay = tx.keeps_rule("an organizer adds a team, and it's never removed", teams_stay)
    proved require kept_teams_stay

    organizer_picks_players = players.all_changes(before.players, ((member_id, _), _, team_id) => {
      is_organizer or (team_id is none and member_id == tx.user_id)
    })

    kept_organizer_picks_players =
      tx.keeps_rule("only an organizer picks a team's players", organizer_picks_players)
    proved require kept_organizer_picks_players

    only_own_team = teams.all_changes(before.teams, ((hunt_id, team_id), was, _) => {
      was is none or before.players.get((tx.user_id, hunt_id)) == team_id
    })

    kept_only_own_team = tx.keeps_rule("only its own players change a team's score", only_own_team)
    proved require kept_only_own_team

    results_are_final = teams.all_old_rows(before.teams, team => team.score.finish is none)
    kept_results_are_final = tx.keeps_rule("a team's result is final", results_are_final)
    proved require kept_results_are_final

    photocopies_are_fixed = photocopies.all_old_rows(before.photocopies, _ => false)
    kept_photocopies_are_fixed =
      tx.keeps_rule("a photocopy is never hurried or taken back", photocopies_are_fixed)
    proved require kept_photocopies_are_fixed

    shelves_go_forward = shelves.all_changes(before.shelves, (_, was, now) => {
      now is some(shelf) and (was?.day else 1) <= shelf.day
    })

    kept_shelves_go_forward =
      tx.keeps_rule("a shelf is never removed or turned back", shelves_go_forward)
    proved require kept_shelves_go_forward
  }
}

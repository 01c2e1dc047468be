// The routes by which an organizer enters and removes teams and their players.
import error
import json { Json }
import server/http { Created, Reply, Request, Response, SignedIn, Staff }
import server/members { Member, Members }
import server/verbs { Verbs }
import ./access
import ./branches { Branch }
import ./state { database, NewName, State, Team }

const max_teams = 200

pub fn add_routes(edit router: http.Router<Text>) {
  router.write("POST /hunts/:hunt/teams", create)
  router.read("GET /hunts/:hunt/teams", list)
  router.write("DELETE /hunts/:hunt/teams/:team", remove)
  router.write("PUT /hunts/:hunt/teams/:team/players/:name", add_player)
  router.write("DELETE /hunts/:hunt/teams/:team/players/:name", remove_player)
  router.read("GET /hunts/:hunt/team", show_own)
}

data TeamView is Json {
  id: Text,
  name: Text,
  branch: Branch,
  players: List<Text>,
  requests: Int,
  enquiries: Int,
}

fn view(state: State, accounts: Members, id: Str, team: Team) -> TeamView {
  // Someone who has just closed their account keeps their row until it's cleaned up.
  players = state.players
    .all_with_key(it => it.team, id)
    .keys()
    .filter_map(((member_id, _)) => accounts.get(member_id)?.name)
  TeamView {
    id,
    name: team.name,
    branch: team.branch,
    players: players.sorted(),
    requests: team.score.requests,
    enquiries: team.score.enquiries,
  }
}

data NewTeam is Json { name: NewName, branch: Branch }

fn create(organizer: Staff<Text>, request: Request, hunt: Str, new: NewTeam) -> Response {
  database.write(request, organizer, (state, tx) => {
    _ = error.found(state.hunts.get(hunt))
    if state.teams.count_under(hunt) >= max_teams {
      fail error.conflict("This hunt has no room for another team.", code: "hunt_full")
    }

    id = tx.new_id()
    team = Team { name: new.name, branch: new.branch }
    if state.teams.has_conflict((hunt, id), team) {
      fail error.conflict("Another team has that name.", code: "name_taken")
    }

    state.teams.insert((hunt, id), team)
    Created(view(state, tx.members, id, team)).respond()
  })
}

data TeamList is Json { teams: List<TeamView> }

fn list(_: Staff<Text>, request: Request, hunt: Str) -> TeamList {
  accounts = database.members()
  database.read(request, state => {
    _ = error.found(state.hunts.get(hunt))
    teams = state.teams.all().under(hunt).to_list()
    TeamList { teams: teams.map((((_, id), team)) => view(state, accounts, id, team)) }
  })
}

fn remove(organizer: Staff<Text>, request: Request, hunt: Str, team: Str) -> Response {
  database.write(request, organizer, (state, _) => {
    if error.found(state.teams.get((hunt, team))).score.has_played() {
      fail error.conflict("That team has made a request or an enquiry.", code: "has_played")
    }

    // Its players have no stored replies about it to withhold, since all their moves were refused.
    state.remove_team(hunt, team)
    http.empty(204)
  })
}

// A name may look like an email address, which nothing here confirms. Like any name, it's just what
// someone signed up as, so it's for the organizer to know whose it is.
fn member_named(accounts: Members, name: Str) -> Member { error.found(accounts.any_by_name(name)) }

fn add_player(
  organizer: Staff<Text>,
  request: Request,
  hunt: Str,
  team: Str,
  name: Str,
) -> Response {
  database.write(request, organizer, (state, tx) => {
    _ = error.found(state.teams.get((hunt, team)))
    member = member_named(tx.members, name)
    if state.players.get((member.id, hunt)) is some(current) and current != team {
      fail error.conflict("They already play for another team.", code: "on_another_team")
    }

    state.players.put((member.id, hunt), team)
    http.empty(204)
  })
}

fn remove_player(
  organizer: Staff<Text>,
  request: Request,
  hunt: Str,
  team: Str,
  name: Str,
) -> Response {
  database.write(request, organizer, (state, tx) => {
    member = member_named(tx.members, name)
    if error.found(state.players.get((member.id, hunt))) != team { fail error.not_found() }

    state.players.remove((member.id, hunt))
    tx.withhold_stored_responses(member.id)
    http.empty(204)
  })
}

fn show_own(caller: SignedIn<Text>, request: Request, hunt: Str) -> TeamView {
  accounts = database.members()
  database.read(request, state => {
    player = access.reader(state, caller, hunt)
    view(state, accounts, player.team_id, player.team)
  })
}

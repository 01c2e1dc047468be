// Removing a team that was entered by mistake.
import json
import tasks
import server/scenarios { day, kill, move_clock, start, stored_rows }
import ./scenes {
  Game, TestPlayer, organizer, secret_chain, sign_up, with_small_hunt, with_small_server,
}

with scenarios

// The replies that list the hunt's teams.
fn lists(game: Game) -> List<Text> {
  ["teams", "standings", "progress"].map(list => game.olga.get("{game.path}/{list}").body)
}

test "a team that hasn't played can be removed, which frees its name and its players" {
  with_small_hunt(game => {
    _ = game.add_team("bo")
    before = lists(game)
    ann = game.add_team("ann", "corrin")
    expect ann.request_page(1, 9_999).status() == 400

    mistake = ann.team_id()
    expect game.remove_team(mistake).status() == 204 and game.remove_team(mistake).status() == 404
    for _ in 0..2 {
      expect lists(game) == before and stored_rows("players").size == 1
      expect ann.get("/clue").status() == 403 and ann.get("/clue").text_at("error") == "no_team"
      kill()
      start([])
    }

    id = game.olga.post("{game.path}/teams", `{"name":"Team ann","branch":"dunmere"}`).text_at("id")
    expect game.add_player(id, "ann").status() == 204
    expect ann.get("/team").text_at("branch") == "dunmere" and ann.get("/clue").status() == 200
  })
}

test "a team that has made a request or an enquiry stays, even if it canceled" {
  with_small_hunt(game => {
    (larks, wrens) = (game.add_team("larks"), game.add_team("wrens"))
    expect larks.borrow(1).status() == 201 and larks.give_back(1).status() == 204
    expect wrens.enquire([]).status() == 201

    before = lists(game)
    for player in [larks, wrens] {
      refusal = game.remove_team(player.team_id())
      expect refusal.status() == 409 and refusal.text_at("error") == "has_played"
    }

    expect lists(game) == before
  })
}

test "only the organizer removes a team, and only from its own hunt" {
  with_small_hunt(game => {
    ann = game.add_team("ann")
    other = game.olga.post("/hunts", `{"name":"April"}`).text_at("id")
    for hunt in [other, "nothing"] {
      expect game.olga.delete("/hunts/{hunt}/teams/{ann.team_id()}").status() == 404
    }

    expect game.remove_team("nothing").status() == 404
    for trainee in [ann.client, sign_up("bo")] {
      expect trainee.delete("{game.path}/teams/{ann.team_id()}").status() == 403
    }

    expect ann.get("/team").status() == 200
  })
}

test "a team can be removed before its hunt starts, and after its solution is published" {
  with_small_server(() => {
    later = `{"name":"Later","starts":"2027-03-02T00:00:00Z","day_seconds":60}`
    game = Game.create(organizer(), later)
    (owls, larks) = (game.add_team("ann").team_id(), game.add_team("bo").team_id())
    expect game.remove_team(owls).status() == 204

    move_clock(day)
    expect game.olga.post("{game.path}/solution", "").status() == 204
    expect game.remove_team(larks).status() == 204
    expect game.olga.get("{game.path}/standings").int_at("standings.size") == 0
  })
}

test "when a removal and the team's first move come at once, just one is accepted" {
  set_time_limit(120s)
  with_small_hunt(game => {
    ann = game.add_team("ann")
    team_id = ann.team_id()
    (path, body) = each(
      ("/photocopies", `{"edition":1,"page":10}`),
      ("/loans", `{"edition":1}`),
      ("/enquiries", `{"chain":[]}`),
    )
    statuses = simulate(only: [], () => {
      tasks.map_index(2, at => if at == 0 {
        game.remove_team(team_id)
      } else {
        ann.post(path, body)
      })
    }).map(reply => reply.status())

    expect statuses == [204, 403] or statuses == [409, 201]
    expect stored_rows("teams").is_empty() == (statuses[0] == 204)
  })
}

type Name = owls | larks | wrens | crows
type Move = page | missing_page | borrow | renew | give_back | enquire | submit | be_removed | wait

// There are too few for the hunt to end among them.
type Steps = List<(Name, Move)> where it.size <= 29

data Entered { id: Text, player: TestPlayer }

// The other teams' rows of the standings, in order, and their loans.
fn rivals_of(name: Name, teams: Map<Name, Entered>, game: Game) -> List<Text> {
  standings = json.parse(game.olga.get("{game.path}/standings").body)
  var seen = List<Text>()
  for row in standings.at("standings").items() {
    if row.at("team").text() != "Team {name}" { seen.push("{row.json()}") }
  }

  for rival, team in teams {
    if rival != name { seen.push(team.player.get("/loans").body) }
  }

  seen
}

// Tries to remove a team, and keeps `teams` as those that are left.
fn check_removal(game: Game, edit teams: Map<Name, Entered>, name: Name, has_played: Bool) {
  before = rivals_of(name, teams, game)
  team = teams.get(name) else panic("it has been removed")
  expect game.remove_team(team.id).status() == if has_played { 409 } else { 204 }
  expect rivals_of(name, teams, game) == before

  if not has_played { _ = teams.swap_remove(name) }
  for list in lists(game) {
    expect Name.all.all(it => list.contains("Team {it}") == teams.has(it))
  }
}

test "whatever teams do, just those that haven't played can be removed, at no cost to the rest" (
  steps: Steps,
) {
  set_time_limit(120s)
  with_small_hunt(game => {
    link = secret_chain()[0]
    var teams = Map<Name, Entered>(), played = Set<Name>()
    for name in Name.all {
      player = game.add_team(name.name)
      teams[name] = Entered { id: player.team_id(), player }
    }

    for (name, move) in steps {
      player = teams.get(name)?.player else continue
      reply = match move {
        :page => player.request_page(link.edition, link.page)
        :missing_page => player.request_page(link.edition, 9_999)
        :borrow => player.borrow(link.edition)
        :renew => player.renew(link.edition)
        :give_back => player.give_back(link.edition)
        :enquire => player.enquire([])
        :submit => player.submit([link])
        :be_removed => {
          check_removal(game, edit teams, name, played.has(name))
          continue
        }
        :wait => {
          move_clock(day)
          continue
        }
      }

      if reply.status() == 201 { played.add(name) }
    }

    // Only now are the unfinished teams ranked. The organizer's first session has run out.
    move_clock(day * 30)
    ended = game.with_new_session()
    expect ended.olga.post("{ended.path}/solution", "").status() == 204
    for name in teams.keys() { check_removal(ended, edit teams, name, played.has(name)) }
  })
}

import server/scenarios {
  TestClient, anonymous, as_user, checkpoint, day, kill, move_clock, served_routes, set_disk_fault,
  start,
}
import ./scenes { Game, is_organizer, log_in, naming, sign_up, with_server, with_small_hunt }

with scenarios

// The status of each of an organizer's jobs in that hunt. Ann plays for the first team, and the
// idle one is removed.
fn try_organizing(client: TestClient, game: Game, team_id: Str, idle_id: Str) -> List<Int> {
  place = game.player_path(team_id, "ann")
  [
    client.post("/hunts", `{"name":"April"}`).status(),
    client.post("{game.path}/teams", `{"name":"Larks","branch":"corrin"}`).status(),
    client.get("{game.path}/teams").status(),
    client.delete("{game.path}/teams/{idle_id}").status(),
    client.delete(place).status(),
    client.put(place, "").status(),
    client.get("{game.path}/progress").status(),
    client.post("{game.path}/solution", "").status(),
  ]
}

test "a replaced organizer is an ordinary member, who keeps her place on a team" {
  with_small_hunt(game => {
    (owls, idle) = (game.add_team("ann").team_id(), game.add_team("bo").team_id())
    expect game.add_player(owls, "olga").status() == 204

    start(naming("otto"))
    for page, olga in [game.olga, log_in("olga")] {
      expect try_organizing(olga, game, owls, idle).all(status => status == 403)
      expect game.player(olga).request_page(1, page + 1).status() == 201
    }

    move_clock(day * 30)
    expect try_organizing(log_in("otto"), game, owls, idle)
      == [201, 201, 200, 204, 204, 204, 200, 204]
  })
}

test "a start that names no organizer changes nobody's role" {
  with_small_hunt(_ => {
    (olga, ann) = (log_in("olga"), sign_up("ann"))
    start(naming("otto"))
    otto = log_in("otto")
    too_short: List<Text> = ["ORGANIZER_NAME=oscar", "ORGANIZER_PASSWORD=short"]
    for settings in [naming("olga"), naming("ann"), naming(""), too_short] {
      start(settings)
      expect [olga, ann, otto].map(client => is_organizer(client)) == [false, false, true]
    }
  })
}

test "on every route, a replaced organizer gets what a trainee does" {
  with_small_hunt(game => {
    (team_id, trainee) = (game.add_team("ann").team_id(), sign_up("bo"))
    start(naming("otto"))
    routes = served_routes().filter(((_, pattern)) => pattern.starts_with("/hunts"))
    expect routes.size >= 20
    for (method, pattern) in routes {
      path = pattern
        .replace("/hunts/:hunt", game.path)
        .replace(":team", team_id)
        .replace(":name", "ann")
        .replace(":edition", "1")
        .replace(":page", "10")
      (hers, theirs) = (game.olga.call(method, path, ""), trainee.call(method, path, ""))
      expect (hers.status(), hers.body) == (theirs.status(), theirs.body)
    }
  })
}

table Person | login: Str {
  olga       | "olga"
  otto       | "otto"
  ann        | "ann@library.org"
}

type Step =
  | start_as(Person)
  | start_in_capitals(Person)
  | start_with_short_password(Person)
  | start_unnamed
  | join(Person)
  | close(Person)

type Steps = List<Step> where it.size <= 12

fn start_with(name: Str, password: Str) {
  start(["ORGANIZER_NAME={name}", "ORGANIZER_PASSWORD={password}"])
}

test "whatever the starts and the accounts, the only organizer is the last that a start named" (
  steps: Steps,
) {
  set_time_limit(120s)
  with_server(() => {
    // Each member keeps their first session throughout.
    var sessions = Map.of_pairs([(Person.olga, log_in("olga"))])
    var in_charge: Person? = :olga

    // Once a start has named an account, no later one makes an organizer under that name.
    var spent = Set.of([Person.olga])
    for step in steps {
      match step {
        :start_as(who) | :start_in_capitals(who) => {
          name = if step is :start_as(_) { copy who.login } else { who.login.upper_ascii() }
          start_with(name, "{who.login} password")
          if not sessions.has(who) and not spent.has(who) {
            sessions[who] = log_in(who.login)
            in_charge = who
          }

          spent.add(who)
        }
        :start_with_short_password(who) => {
          since = checkpoint()
          start_with(who.login, "short")
          if sessions.has(who) { spent.add(who) }

          // A server with no accounts at all refuses to run without its new organizer.
          if sessions.is_empty() and not spent.has(who) {
            expect since.exit_codes() == [0, 2]
            start(naming(""))
          }
        }
        :start_unnamed => start_with("", "a long password")
        :join(who) => if not sessions.has(who) { sessions[who] = sign_up(who.login) }
        :close(who) => if sessions.swap_remove(who) is some(client) {
          expect client.delete("/me").status() == 204
          if in_charge == who { in_charge = none }
        }
      }

      for who, client in sessions { expect is_organizer(client) == (in_charge == who) }
    }
  })
}

fn has_account(name: Str) -> Bool {
  anonymous().post("/login", "name={name}&password={name}+password", :form).status() == 200
}

test "whatever fails as an organizer is replaced, the server then has just one" {
  set_time_limit(120s)
  with_server(() => {
    olga = log_in("olga")
    simulate(() => start(naming("otto")))
    start(naming(""))

    // A failing disk may have kept Otto's account from being made.
    expect is_organizer(olga) == not has_account("otto")
    expect is_organizer(olga) or is_organizer(log_in("otto"))
  })
}

test "a start that has nobody to replace works on a full disk" {
  with_server(() => {
    olga = log_in("olga")
    kill()
    set_disk_fault(:full, optional: true)
    start([])
    expect is_organizer(olga)
  })
}

test "a closed account that a start has named is never made again" {
  with_server(() => {
    (olga, name) = (log_in("olga"), each("ann", "otto"))
    _ = sign_up("ann")
    start(naming(name))
    expect log_in(name).delete("/me").status() == 204

    start(naming(name))
    expect not has_account(name) and is_organizer(olga) == (name == "ann")
  })
}

test "a closed trainee's name that no start has used makes a new organizer, who's on no team" {
  with_small_hunt(game => {
    expect game.add_team("ann").client.delete("/me").status() == 204

    start_with("ann", "a new password")
    login = anonymous().post("/login", "name=ann&password=a+new+password", :form)
    ann = as_user("ann").with_login(login)
    expect ann.get("{game.path}/teams").status() == 200
    refusal = ann.get("{game.path}/team")
    expect refusal.status() == 403 and refusal.text_at("error") == "no_team"
    expect game.olga.get("{game.path}/teams").status() == 403
  })
}

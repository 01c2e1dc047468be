// What the scenario tests share. They run the real server on a simulated network, disk and clock.
import json
import time
import server/scenarios { Reply, TestClient, anonymous, as_user, day, move_clock, stored_rows }
import ./catalog { Link }
import ./main
import ./small_server

const olga_settings: [Str] = ["ORGANIZER_NAME=olga", "ORGANIZER_PASSWORD=olga password"]

pub fn with_server(scene: fn()) { scenarios.run(main.main, settings: olga_settings, scene) }

pub fn with_small_server(scene: fn()) {
  scenarios.run(small_server.main, settings: olga_settings, scene)
}

fn enter(path: Str, name: Str) -> TestClient {
  as_user(name).with_login(anonymous().post(path, "name={name}&password={name}+password", :form))
}

pub fn sign_up(name: Str) -> TestClient { enter("/join", name) }

pub fn log_in(name: Str) -> TestClient { enter("/login", name) }

pub fn organizer() -> TestClient { log_in("olga") }

// The settings that name an organizer.
pub fn naming(name: Str) -> List<Text> {
  ["ORGANIZER_NAME={name}", "ORGANIZER_PASSWORD={name} password"]
}

// Whether the server lets them use an organizer's route. They're then told that there's no such
// hunt.
pub fn is_organizer(client: TestClient) -> Bool {
  status = client.get("/hunts/nothing/teams").status()
  expect status is 403 | 404
  status == 404
}

// A hunt, with its organizer's session.
pub data Game { olga: TestClient, path: Text }

// A member in one hunt, whose paths are those under the hunt's own. Their moves are their team's.
pub data TestPlayer { client: TestClient, hunt_path: Text }

// Sets up a hunt, which by default starts now and has real days.
pub fn Game.create(olga: TestClient, body: Str = `{"name":"March"}`) -> Game {
  reply = olga.post("/hunts", body)
  expect reply.status() == 201
  Game { olga, path: "/hunts/{reply.text_at("id")}" }
}

// Sets up a hunt that starts an hour into the scene, and lasts for thirty minutes.
pub fn Game.create_upcoming(olga: TestClient) -> Game {
  Game.create(olga, `{"name":"Soon","starts":"2027-03-01T10:00:00Z","day_seconds":60}`)
}

// Finds the server's oldest hunt, for a scene that didn't set it up. The list has the newest first.
pub fn Game.oldest(olga: TestClient) -> Game {
  hunts = olga.get("/hunts")
  Game { olga, path: "/hunts/{hunts.text_at("hunts.{hunts.int_at("hunts.size") - 1}.id")}" }
}

// The same hunt, for use once the organizer's session has expired.
pub fn Game.with_new_session(self) -> Game { Game { ..self, olga: organizer() } }

// A server with one hunt, on its first day.
pub fn with_hunt(scene: fn(Game)) { with_server(() => scene(Game.create(organizer()))) }

// The same, on a server whose catalogs are small.
pub fn with_small_hunt(scene: fn(Game)) { with_small_server(() => scene(Game.create(organizer()))) }

// A server whose data folder starts with these files. The settings are for its first start.
pub fn with_data(files: [(Str, [u8])], settings: [Text] = [], scene: fn()) {
  scenarios.run(main.main, autostart: false, settings: olga_settings, () => {
    for (name, bytes) in files { scenarios.write_file("data/{name}", bytes) }
    scenarios.start(settings)
    scene()
  })
}

// The chain of the server's only hunt. It's read off the disk, so a scene can use it on day 1.
pub fn secret_chain() -> List<Link> {
  [catalog] = stored_rows("catalogs") else panic("there isn't just one hunt")
  json.parse(catalog.value).at("chain").decode<List<Link>>()
}

// A page of an edition that's off the chain.
pub fn stray_page(chain: [Link], page: Int = 10) -> Link {
  var edition = 0
  while chain.any(link => link.edition == edition) { edition += 1 }
  Link { edition, page }
}

// That member in this hunt. It doesn't put them on a team.
pub fn Game.player(self, client: TestClient) -> TestPlayer {
  TestPlayer { client, hunt_path: @path }
}

// Enters "Team NAME", and returns its first player, who is a new member of that name.
pub fn Game.add_team(self, name: Str, branch: Str = "alderwick") -> TestPlayer {
  client = sign_up(name)
  team = json.object().put("name", "Team {name}").put("branch", branch).finish()
  id = @olga.post("{@path}/teams", team).text_at("id")
  expect @add_player(id, name).status() == 204
  @player(client)
}

pub fn Game.player_path(self, team_id: Str, name: Str) -> Text {
  "{@path}/teams/{team_id}/players/{name}"
}

pub fn Game.add_player(self, team_id: Str, name: Str) -> Reply {
  @olga.put(@player_path(team_id, name), "")
}

pub fn Game.remove_player(self, team_id: Str, name: Str) -> Reply {
  @olga.delete(@player_path(team_id, name))
}

pub fn Game.remove_team(self, id: Str) -> Reply { @olga.delete("{@path}/teams/{id}") }

pub fn Game.skip_to(self, today: Int) { move_clock(day * (today - @olga.get(@path).int_at("day"))) }

// An edition whose only copy is at that branch.
pub fn Game.only_copy_at(self, branch: Str) -> Int { @copies_at([branch]) }

// An edition whose copies are at just those branches, which have to be in order.
pub fn Game.copies_at(self, branches: [Text]) -> Int {
  all = json.parse(@olga.get("{@path}/editions?limit=500").body)
  for edition in all.at("editions").items() {
    if edition.at("copies").decode<List<Text>>().sorted() == branches {
      return edition.at("id").int()
    }
  }

  panic("those branches have no edition to themselves")
}

// Each row of the organizer's progress, as "Team ann: 2 searching".
pub fn Game.progress(self) -> List<Text> {
  reply = @olga.get("{@path}/progress")
  List.filled_by(reply.int_at("teams.size"), at => {
    (team, links) = (reply.text_at("teams.{at}.team"), reply.int_at("teams.{at}.links"))
    "{team}: {links} {reply.text_at("teams.{at}.status")}"
  })
}

pub fn TestPlayer.get(self, path: Str) -> Reply { @client.get("{@hunt_path}{path}") }

pub fn TestPlayer.post(self, path: Str, body: Str) -> Reply {
  @client.post("{@hunt_path}{path}", body)
}

pub fn TestPlayer.with_key(self, key: Str) -> TestPlayer {
  TestPlayer { ..self, client: @client.with_header("idempotency-key", key) }
}

pub fn TestPlayer.team_id(self) -> Text { @get("/team").text_at("id") }

pub fn TestPlayer.requests(self) -> Int { @get("/team").int_at("requests") }

pub fn TestPlayer.request_page(self, edition: Int, page: Int) -> Reply {
  @post("/photocopies", json.object().put("edition", edition).put("page", page).finish())
}

pub fn TestPlayer.request_pages(self, links: [Link]) {
  for link in links {
    expect @request_page(link.edition, link.page).status() == 201
  }
}

// Makes that many requests for pages that lead nowhere.
pub fn TestPlayer.waste_requests(self, count: Size, chain: [Link]) {
  @request_pages(List.filled_by(count, at => stray_page(chain, at + 1)))
}

pub fn TestPlayer.read_page(self, edition: Int, page: Int) -> Reply {
  @get("/editions/{edition}/pages/{page}")
}

pub fn TestPlayer.borrow(self, edition: Int) -> Reply {
  @post("/loans", json.object().put("edition", edition).finish())
}

pub fn TestPlayer.renew(self, edition: Int) -> Reply { @post("/loans/{edition}/renewal", "") }

// A loan with the days that it arrives and is due, as "in_transit from corrin, 4 to 8".
fn TestPlayer.describe(self, loan: json.Node) -> Text {
  status = loan.at("status").text()
  if status == "waiting" { return status }

  starts = time.parse(@get("").text_at("starts")) else panic("a hunt has a start")
  [arrives, due] = ["arrives", "due"].map(name => {
    elapsed = loan.at(name).parse_text(text => time.parse(text)) - starts
    expect elapsed.ms() % day.ms() == 0
    elapsed.ms() / day.ms() + 1
  }) else panic("there are two")

  "{status} from {loan.at("from").text()}, {arrives} to {due}"
}

// The team's loan of that edition, as its list shows it.
pub fn TestPlayer.loan(self, edition: Int) -> Text? {
  list = json.parse(@get("/loans").body)
  for loan in list.at("loans").items() {
    if loan.at("edition").int() == edition { return @describe(loan) }
  }

  none
}

// Renews a loan, which has to succeed, and returns what both the reply and the team's list show.
pub fn TestPlayer.renewed(self, edition: Int) -> Text {
  reply = @renew(edition)
  expect reply.status() == 200 and reply.int_at("edition") == edition
  shown = @describe(json.parse(reply.body).root())
  expect @loan(edition) == shown
  shown
}

pub fn TestPlayer.give_back(self, edition: Int) -> Reply {
  @client.delete("{@hunt_path}/loans/{edition}")
}

pub fn TestPlayer.submit(self, chain: [Link]) -> Reply {
  @post("/submissions", "\{\"chain\":{json.encode(chain)}}")
}

pub fn TestPlayer.enquire(self, chain: [Link]) -> Reply {
  @post("/enquiries", "\{\"chain\":{json.encode(chain)}}")
}

pub fn TestPlayer.enquiries(self) -> Int { @get("/team").int_at("enquiries") }

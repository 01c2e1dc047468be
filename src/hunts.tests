import server/scenarios { day, move_clock }
import ./scenes { organizer, sign_up, with_hunt, with_server, with_small_server }

with scenarios

test "an organizer sets up a hunt of thirty days" {
  with_server(() => {
    hunt = organizer().post("/hunts", `{"name":"April","starts":"2027-04-01T09:00:00Z"}`)
    expect hunt.status() == 201
    expect hunt.text_at("ends") == "2027-05-01T09:00:00.000Z"
    expect sign_up("ann").post("/hunts", `{"name":"Mine"}`).status() == 403
  })
}

test "a hunt needs a name, a start that's still to come, and days that last" {
  with_server(() => {
    olga = organizer()
    for body in [
      `{"name":" "}`,
      `{"name":"Past","starts":"2027-02-01T09:00:00Z"}`,
      `{"name":"Far","starts":"9999-12-31T09:00:00Z"}`,
      `{"name":"Instant","day_seconds":0}`,
    ] {
      expect olga.post("/hunts", body).status() == 400
    }
  })
}

test "a hunt is upcoming, then runs, and then is over" {
  with_server(() => {
    body = `{"name":"Rehearsal","starts":"2027-03-01T10:00:00Z","day_seconds":3600}`
    path = "/hunts/{organizer().post("/hunts", body).text_at("id")}"
    ann = sign_up("ann")
    expect ann.get("/hunts").text_at("hunts.0.status") == "upcoming"

    move_clock(3h)
    expect ann.get(path).text_at("status") == "running" and ann.get(path).int_at("day") == 3

    move_clock(28h)
    expect ann.get(path).text_at("status") == "over"
    expect ann.get("/hunts/nothing").status() == 404
  })
}

test "a hunt doesn't go back when the clock does" {
  with_hunt(game => {
    ann = game.add_team("ann")
    move_clock(-1h)
    expect ann.get("/clue").status() == 200

    move_clock(day * 3)
    _ = ann.request_page(1, 10)
    move_clock(day * -2)
    expect ann.get("").int_at("day") == 3
  })
}

fn names_in(list: scenarios.Reply) -> List<Text> {
  List.filled_by(list.int_at("hunts.size"), at => list.text_at("hunts.{at}.name"))
}

test "hunts are listed fifty at a time, newest first" {
  with_small_server(() => {
    olga = organizer()
    for number in 1..=51 {
      expect olga.post("/hunts", json.object().put("name", "H{number}").finish()).status() == 201
    }

    first = olga.get("/hunts")
    expect names_in(first) == List.filled_by(50, at => "H{51 - at}")
    rest = olga.get("/hunts?from={first.text_at("next").percent_encode()}")
    expect names_in(rest) == ["H1"] and not rest.body.contains(`"next"`)
  })
}

// Tests of the server as a whole. They find each route by themselves.
import server/access_test { Customer }
import server/request_search
import server/scenarios { day, move_clock, wait }
import ./catalog { Link }
import ./scenes { Game, sign_up, with_hunt }

// A customer is a team here, and all of them play in the same hunt.
fn set_up_customer(name: Str) -> Customer {
  game = Game.current()
  team = game.add_team(name)
  spare = sign_up("{name}2")
  spare_place = "{game.path}/teams/{team.id}/players/{name}2"
  _ = game.olga.put(spare_place, "")
  _ = sign_up("{name}3").call("DELETE", "/me", "password={name}3+password", :form)
  _ = team.request_page(1, 10)
  _ = team.borrow(1)
  move_clock(day * 5)
  _ = team.get("/editions/1/index")
  _ = team.post("/loans/1/renewal", "")
  _ = team.read_page(1, 10)
  _ = team.submit([Link { edition: 1, page: 10 }])

  Customer {
    people: [team.client],
    staff: [game.olga],
    staff_only: ["POST /hunts", "/hunts/:hunt/teams/*"],
    leavers: [(spare, game.olga.new_request("DELETE", spare_place, ""))],
  }
}

test "each route keeps teams apart" with scenarios {
  set_time_limit(5m)
  access_test.run(with_hunt, set_up_customer, [
    :shared("GET /hunts"),
    :shared("GET /hunts/:hunt"),
    :shared_reply("GET /hunts/:hunt/clue"),
    :shared("GET /hunts/:hunt/standings"),
    :shared("GET /hunts/:hunt/solution"),
    :shared("GET /hunts/:hunt/editions"),
    :shared("GET /hunts/:hunt/editions/:edition"),
  ])
}

// This fails if a generated request breaks a rule in state.stet, causes a panic or gets a 500.
test "no sequence of requests breaks a rule" (seed: request_search.Seed) with scenarios {
  set_time_limit(5m)
  request_search.run(with_hunt, seed, set_up_customer)
}

test "an old session needs the password to delete the account" with scenarios {
  with_hunt(() => {
    ann = sign_up("ann")
    wait(day)
    expect ann.delete("/me").status() == 403
    expect ann.call("DELETE", "/me", `{"password":"ann password"}`).status() == 204
  })
}

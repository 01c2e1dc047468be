// Tests of the server as a whole. They find each route by themselves.
import server/access_test { Customer }
import server/request_search
import server/scenarios { day, wait }
import ./scenes { organizer, sign_up, with_server }

fn set_up_customer(name: Str) -> Customer {
  (player, olga) = (sign_up(name), organizer())
  _ = olga.post("/hunts", `{"name":"March"}`)
  Customer { people: [player], staff: [olga], staff_only: ["POST /hunts"] }
}

test "each route keeps teams apart" with scenarios {
  set_time_limit(5m)
  access_test.run(with_server, set_up_customer, [
    :shared("GET /hunts"),
    :shared("GET /hunts/:hunt"),
  ])
}

// This fails if a generated request breaks a rule in state.stet, causes a panic or gets a 500.
test "no sequence of requests breaks a rule" (seed: request_search.Seed) with scenarios {
  request_search.run(with_server, seed, set_up_customer)
}

test "an old session needs the password to delete the account" with scenarios {
  with_server(() => {
    ann = sign_up("ann")
    wait(day)
    expect ann.delete("/me").status() == 403
    expect ann.call("DELETE", "/me", `{"password":"ann password"}`).status() == 204
  })
}

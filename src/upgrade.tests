// Opens data that was saved before there were enquiries.
//
// The old program wrote old_store/ in a scene, on day 4 of a hunt with a small catalog. The Wrens
// and the Owls had finished. The Doves had the first link's photocopy, and the second's book was on
// its way. Don't write those files again with a later program.
import server/scenarios { day, move_clock }
import ./scenes { Game, Side, log_in, secret_chain, with_data }

const old_store = embed "old_store/"

// The old program's reply.
const old_standings = `{"standings":[`
  + `{"rank":1,"team":"Team wrens","points":19,"solved_on_day":4,"requests":7,"wrong_chains":0},`
  + `{"rank":2,"team":"Team owls","points":26,"solved_on_day":3,"requests":7,"wrong_chains":1},`
  + `{"team":"Team doves","requests":2,"wrong_chains":0}]}`

test "a stored hunt keeps its results, and gains enquiries, progress and credit" with scenarios {
  with_data(old_store, () => {
    move_clock(day * 9)
    (game, chain) = (Game.current(), secret_chain())
    doves = Side { id: "", client: log_in("doves"), hunt_path: game.path }
    standings = doves.get("/standings").body
    expect standings.count(`,"enquiries":0`) == 3
    expect standings.replace(`,"enquiries":0`, "") == old_standings
    expect game.progress()
      == ["Team doves: 2 searching", "Team owls: 7 solved", "Team wrens: 7 solved"]

    expect doves.enquire(chain[..2]).status() == 201
    move_clock(day)
    expect doves.get("/enquiries").int_at("enquiries.0.next.page") == chain[2].page

    move_clock(day * 20)
    expect game.olga.post("{game.path}/solution", "").status() == 204
    expect doves.get("/standings").json_at("standings.2")
      == `{"rank":3,"team":"Team doves","requests":2,"wrong_chains":0,"enquiries":1,"links":2}`
  })
}

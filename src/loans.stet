// The routes by which a team borrows, renews and returns books.
import error
import json { Json }
import server/http { Created, Reply, Request, Response, SignedIn }
import server/verbs { Verbs }
import ./access { Player }
import ./branches { Branch }
import ./shelf { Move, Refusal, Shelf }
import ./state { database, State }

pub fn add_routes(edit router: http.Router<Text>) {
  router.write("POST /hunts/:hunt/loans", create)
  router.read("GET /hunts/:hunt/loans", list)
  router.write("POST /hunts/:hunt/loans/:edition/renewal", renew)
  router.write("DELETE /hunts/:hunt/loans/:edition", give_back)
}

type Status = waiting | in_transit | in_hand

// This never says who else wants the book.
data LoanView is Json {
  edition: Int,
  status: Status,
  teams_ahead: Int? = none,
  from: Branch? = none,
  arrives: Moment? = none,
  due: Moment? = none,
}

// The team has to be in the shelf's line.
fn view(player: Player, edition: Int, shelf: Shelf) -> LoanView {
  at = shelf.line.find_where(place => place.team == player.team_id) else panic("it isn't in line")
  loan = shelf.line[at].loan else return LoanView { edition, status: :waiting, teams_ahead: at }
  LoanView {
    edition,
    status: if shelf.is_in_hand(player.team_id) { :in_hand } else { :in_transit },
    from: loan.home,
    arrives: player.hunt.schedule.start_of(loan.arrives),
    due: player.hunt.schedule.start_of(shelf.due_back(loan)),
  }
}

table error_for(refusal: Refusal) -> error.Error {
  :already_requested => error.conflict("Your team has already requested that book.", code: "already_requested")
  :not_requested     => error.not_found()
  :not_in_hand       => error.conflict("That book hasn't arrived.", code: "not_in_hand")
  :rival_waiting     => error.conflict("Another team is waiting for that book.", code: "rival_waiting")
}

// Brings a shelf up to date, changes it and saves it.
fn change_shelf(edit state: State, player: Player, edition: Int, now: Moment, move: Move) -> Shelf {
  was = state.shelf(player.hunt_id, edition, player.today(now))
  shelf = was.after(player.team_id, move) catch refusal { fail error_for(refusal) }
  state.shelves.put((player.hunt_id, edition), shelf)
  shelf
}

data NewLoan is Json { edition: Int }

fn create(caller: SignedIn<Text>, request: Request, hunt: Str, new: NewLoan) -> Response {
  database.write(request, caller, (state, tx) => {
    player = access.writer(edit state, tx, hunt)
    shelf = change_shelf(edit state, player, new.edition, tx.now, :request(player.team.branch))
    state.charge_request(hunt, player.team_id)
    Created(view(player, new.edition, shelf)).respond()
  })
}

fn renew(caller: SignedIn<Text>, request: Request, hunt: Str, edition: Int) -> Response {
  database.write(request, caller, (state, tx) => {
    player = access.writer(edit state, tx, hunt)
    shelf = change_shelf(edit state, player, edition, tx.now, :renew)
    http.json_of(200, view(player, edition, shelf))
  })
}

fn give_back(caller: SignedIn<Text>, request: Request, hunt: Str, edition: Int) -> Response {
  database.write(request, caller, (state, tx) => {
    player = access.writer(edit state, tx, hunt)
    _ = change_shelf(edit state, player, edition, tx.now, :leave)
    http.empty(204)
  })
}

data LoanList is Json { loans: List<LoanView> }

fn list(caller: SignedIn<Text>, request: Request, hunt: Str) -> LoanList {
  now = Clock.now()
  database.read(request, state => {
    player = access.reader(state, caller, hunt)
    shelves = state.shelves_with(hunt, player.team_id, player.today(now))
    LoanList { loans: shelves.map(((edition, shelf)) => view(player, edition, shelf)) }
  })
}

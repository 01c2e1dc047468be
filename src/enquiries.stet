// The routes by which a team asks a librarian about its work so far.
import error
import json { Json }
import server/http { Created, Reply, Request, Response, SignedIn }
import server/verbs { Verbs }
import ./access { Player }
import ./calendar { last_day }
import ./catalog { Link }
import ./state { database, Enquiry }

pub fn add_routes(edit router: http.Router<Text>) {
  router.write("POST /hunts/:hunt/enquiries", create)
}

type Status = pending
data EnquiryView is Json { chain: List<Link>, status: Status, arrives: Moment }

fn view(player: Player, asked_on: Int, enquiry: Enquiry) -> EnquiryView {
  EnquiryView {
    chain: enquiry.chain,
    status: :pending,
    arrives: player.hunt.schedule.start_of(asked_on + 1),
  }
}

type WorkSoFar = List<Link> where it.size <= 100
data NewEnquiry is Json { chain: WorkSoFar }

fn create(caller: SignedIn<Text>, request: Request, hunt: Str, new: NewEnquiry) -> Response {
  database.write(request, caller, (state, tx) => {
    player = access.writer(edit state, tx, hunt)
    today = player.today(tx.now)

    // This refuses a team that has finished, which has to come first. A later refusal undoes it.
    state.charge_enquiry(hunt, player.team_id)
    if today == last_day {
      fail error.conflict("The hunt will be over before an answer could come.", code: "too_late")
    }

    state.check_received(player, new.chain, today)
    enquiry = Enquiry { chain: new.chain }
    if state.enquiries.all().under(player.team_id).values().has(enquiry) {
      fail error.conflict(
        "Your team has already asked about that chain.",
        code: "already_requested",
      )
    }

    key = (player.team_id, today)
    if state.enquiries.has(key) {
      fail error.conflict("Your team is still waiting for an answer.", code: "enquiry_pending")
    }

    state.enquiries.insert(key, enquiry)
    Created(view(player, today, enquiry)).respond()
  })
}

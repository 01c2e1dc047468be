// The routes by which a team asks a librarian about its work so far.
import error
import json { Json }
import server/http { Created, Reply, Request, Response, SignedIn }
import server/verbs { Verbs }
import ./access { Player }
import ./calendar { last_day }
import ./catalog { Link }
import ./librarian { Answer, NextLink }
import ./state { database, Enquiry }

pub fn add_routes(edit router: http.Router<Text>) {
  router.write("POST /hunts/:hunt/enquiries", create)
  router.read("GET /hunts/:hunt/enquiries", list)
}

type Status = pending | answered

data EnquiryView is Json {
  chain: List<Link>,
  status: Status,
  arrives: Moment,
  right: Int?,
  next: NextLink?,
}

fn view(player: Player, asked_on: Int, enquiry: Enquiry, answer: Answer?) -> EnquiryView {
  EnquiryView {
    chain: enquiry.chain,
    status: if answer is none { :pending } else { :answered },
    arrives: player.hunt.schedule.start_of(asked_on + 1),
    right: answer?.right,
    next: answer?.next,
  }
}

type WorkSoFar = List<Link> where it.size <= 100
data NewEnquiry is Json { chain: WorkSoFar }

fn create(caller: SignedIn<Text>, request: Request, hunt: Str, new: NewEnquiry) -> Response {
  database.write(request, caller, (state, tx) => {
    player = access.writer(edit state, tx, hunt)
    today = player.today(tx.now)

    // This refuses a team that has finished, which has to come first. A later refusal undoes it.
    state.charge_enquiry(hunt, player.team_id)
    if today == last_day {
      fail error.conflict("The hunt will be over before an answer could come.", code: "too_late")
    }

    state.check_received(player, new.chain, today)
    enquiry = Enquiry { chain: new.chain }
    if state.enquiries.all().under((hunt, player.team_id)).values().has(enquiry) {
      fail error.conflict(
        "Your team has already asked about that chain.",
        code: "already_requested",
      )
    }

    key = (hunt, player.team_id, today)
    if state.enquiries.has(key) {
      fail error.conflict("Your team is still waiting for an answer.", code: "enquiry_pending")
    }

    state.enquiries.insert(key, enquiry)
    Created(view(player, today, enquiry, answer: none)).respond()
  })
}

data EnquiryList is Json { enquiries: List<EnquiryView> }

fn list(caller: SignedIn<Text>, request: Request, hunt: Str) -> EnquiryList {
  now = Clock.now()
  database.read(request, state => {
    player = access.reader(state, caller, hunt)
    _ = player.today(now)  // Even an empty list is open only while the hunt runs.
    var enquiries = List<EnquiryView>()
    for row in state.enquiries.all().under((hunt, player.team_id)) {
      (_, _, asked_on) = row.key()
      enquiries.push(view(player, asked_on, row.value(), state.read_answer(player, asked_on, now)))
    }

    EnquiryList { enquiries }
  })
}

// The routes that set up a hunt and say what it is.
import error
import json { Json }
import settings
import server/http { Created, Reply, Request, Response, SignedIn, Staff }
import server/verbs { Verbs }
import ./calendar { DaySeconds, Schedule }
import ./invention
import ./state { database, Hunt, NewCatalog, NewName }

pub fn add_routes(edit router: http.Router<Text>) {
  router.write("POST /hunts", create)
  router.read("GET /hunts", list)
  router.read("GET /hunts/:hunt", show)
}

data HuntView is Json {
  id: Text,
  name: Text,
  starts: Moment,
  ends: Moment,
  day_seconds: Int,
  status: Status,
  day: Int?,
}

type Status = upcoming | running | over

fn view(id: Str, hunt: Hunt, now: Moment) -> HuntView {
  Schedule { starts, day_seconds } = hunt.schedule
  (status, day): (Status, Int?) = match hunt.phase_at(now) {
    :upcoming => (:upcoming, none)
    :running(today) => (:running, some(today))
    :over => (:over, none)
  }

  HuntView { id, name: hunt.name, starts, ends: hunt.schedule.ends(), day_seconds, status, day }
}

// What the server gives every new hunt.
pub data Setup { scale: invention.Scale }

data NewHunt is Json { name: NewName, starts: Moment? = none, day_seconds: DaySeconds = 86_400 }

// RFC 3339 can't write a later year than 9999, and the hunt's dates have to fit in a reply.
const latest_start = Moment.from_seconds(253_370_764_800)  // 9999-01-01

fn create(organizer: Staff<Text>, request: Request, new: NewHunt) -> Response {
  catalog = NewCatalog.draw(request, settings.Given<Setup>.get().scale)

  database.write(request, organizer, (state, tx) => {
    starts: Moment = new.starts else tx.now
    error.check(starts >= tx.now, "A hunt can't start in the past.", code: "bad_start")
    error.check(starts < latest_start, "That start is too far off.", code: "bad_start")

    id = tx.new_id()
    hunt = Hunt { name: new.name, schedule: Schedule { starts, day_seconds: new.day_seconds } }
    state.add_hunt(id, hunt, catalog)
    Created(view(id, state.mark_day(id, tx.now), tx.now)).respond()
  })
}

data Wanted is http.Query { from: Text = "" }
data HuntList is Json { hunts: List<HuntView>, next: Text? }

fn list(_: SignedIn<Text>, request: Request, wanted: Wanted) -> HuntList {
  now = Clock.now()
  database.read(request, state => {
    page = state.hunts.all().reversed().page(wanted.from, 50, (id, hunt) => view(id, hunt, now))
    HuntList { hunts: page.items, next: page.next }
  })
}

fn show(_: SignedIn<Text>, request: Request, hunt: Str) -> HuntView {
  now = Clock.now()
  database.read(request, state => view(hunt, error.found(state.hunts.get(hunt)), now))
}

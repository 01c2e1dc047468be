// The routes by which a team requests single pages.
import error
import json { Json }
import server/http { Created, Reply, Request, Response, SignedIn }
import server/verbs { Verbs }
import ./access { Player }
import ./branches { photocopy_days }
import ./calendar { Day }
import ./catalog { Link }
import ./state { database, Photocopy }

pub fn add_routes(edit router: http.Router<Text>) {
  router.write("POST /hunts/:hunt/photocopies", create)
  router.read("GET /hunts/:hunt/photocopies", list)
}

type Status = in_transit | delivered
data PhotocopyView is Json { edition: Int, page: Int, status: Status, arrives: Moment }

fn view(player: Player, link: Link, photocopy: Photocopy, today: Day) -> PhotocopyView {
  PhotocopyView {
    edition: link.edition,
    page: link.page,
    status: if photocopy.arrives <= today { :delivered } else { :in_transit },
    arrives: player.hunt.schedule.start_of(photocopy.arrives),
  }
}

fn create(caller: SignedIn<Text>, request: Request, hunt: Str, link: Link) -> Response {
  database.write(request, caller, (state, tx) => {
    player = access.writer(edit state, tx, hunt)
    today = player.today(tx.now)
    if not state.listing(hunt).has_page(link) {
      fail error.bad_request("The catalog has no such page.", code: "no_such_page")
    }

    key = (player.team_id, link.edition, link.page)
    if state.photocopies.has(key) {
      fail error.conflict("Your team has already requested that page.", code: "already_requested")
    }

    state.charge_request(hunt, player.team_id)
    photocopy = Photocopy { arrives: today + photocopy_days }
    state.photocopies.insert(key, photocopy)
    Created(view(player, link, photocopy, today)).respond()
  })
}

data PhotocopyList is Json { photocopies: List<PhotocopyView> }

fn list(caller: SignedIn<Text>, request: Request, hunt: Str) -> PhotocopyList {
  now = Clock.now()
  database.read(request, state => {
    player = access.reader(state, caller, hunt)
    today = player.today(now)
    var photocopies = List<PhotocopyView>()
    for row in state.photocopies.all().under(player.team_id) {
      (_, edition, page) = row.key()
      photocopies.push(view(player, Link { edition, page }, row.value(), today))
    }

    PhotocopyList { photocopies }
  })
}

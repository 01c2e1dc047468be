// What a team may read. A page leaves the server only through here.
import error
import ./access { Player }
import ./calendar { Day }
import ./catalog { Link }
import ./printing { Page }
import ./state { State }

fn has_photocopy(state: State, player: Player, link: Link, today: Day) -> Bool {
  state.photocopies.get((player.team_id, link.edition, link.page)) is some(photocopy)
    and photocopy.arrives <= today
}

pub fn read_page(state: State, player: Player, link: Link, today: Day) -> Page {
  catalog = state.catalog(player.hunt_id)
  edition = error.found(catalog.editions.get(link.edition))
  if not edition.has_page(link.page) { fail error.not_found() }
  if not has_photocopy(state, player, link, today) {
    fail error.forbidden("Your team doesn't have that page.", code: "not_in_hand")
  }

  printing.page(edition, link.page)
}

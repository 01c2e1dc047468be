// What a team may read. A page leaves the server only through here.
import error
import ./access { Player }
import ./calendar { Day }
import ./catalog { Link }
import ./printing { IndexEntry, Page }
import ./state { State }

fn has_photocopy(state: State, player: Player, link: Link, today: Day) -> Bool {
  state.photocopies.get((player.team_id, link.edition, link.page)) is some(photocopy)
    and photocopy.arrives <= today
}

fn has_book(state: State, player: Player, edition: Int, today: Day) -> Bool {
  state.shelf(player.hunt_id, edition, today).is_in_hand(player.team_id)
}

// Whether that page has ever reached the team, alone or in its book.
pub fn has_received(state: State, player: Player, link: Link, today: Day) -> Bool {
  if not state.catalog(player.hunt_id).has_page(link) { return false }
  has_photocopy(state, player, link, today)
    or state.shelf(player.hunt_id, link.edition, today).has_reached(player.team_id)
}

pub fn read_page(state: State, player: Player, link: Link, today: Day) -> Page {
  claim if succeeds {
    (state.photocopies.row((player.team_id, link.edition, link.page)) is some(it)
        and it.arrives <= today)
      or has_book(state, player, link.edition, today)
  }

  claim if succeeds {
    result == printing.page(state.catalog(player.hunt_id).editions[link.edition], link.page)
  }

  catalog = state.catalog(player.hunt_id)
  edition = error.found(catalog.editions.get(link.edition))
  if not edition.has_page(link.page) { fail error.not_found() }
  if not has_photocopy(state, player, link, today)
      and not has_book(state, player, link.edition, today) {
    fail error.forbidden("Your team doesn't have that page.", code: "not_in_hand")
  }

  printing.page(edition, link.page)
}

// An index can't be photocopied, which is what makes a loan worth its wait.
pub fn read_index(state: State, player: Player, edition: Int, today: Day) -> List<IndexEntry> {
  claim if succeeds { has_book(state, player, edition, today) }
  claim if succeeds {
    result == printing.index(state.catalog(player.hunt_id).editions[edition])
  }

  if not has_book(state, player, edition, today) {
    fail error.forbidden("Your team doesn't have that book.", code: "not_in_hand")
  }

  printing.index(state.catalog(player.hunt_id).editions[edition])
}

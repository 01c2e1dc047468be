// Every way in which anything gets into or out of the stored catalogs. The table is private, so a
// route has no other way to reach a chain, a passage or a clue.
part of state

fn State.catalog(self, hunt_id: Str) -> Frozen<Catalog> { error.found(@catalogs.get(hunt_id)) }

// Fails with 404 if there's no such hunt.
pub fn State.listing(self, hunt_id: Str) -> Listing { Listing(@catalog(hunt_id)) }

// A catalog that's yet to be saved. The route that sets up its hunt can't look inside.
pub type NewCatalog { catalog: Frozen<Catalog> }
  claim trail.is_solvable(@catalog) and trail.references_are_exclusive(@catalog)

pub fn NewCatalog.draw(request: Request, scale: invention.Scale) -> NewCatalog {
  // Nobody chooses or sees the seed, since it would give them the answer.
  seed = (i128(Random.below(1 << 62)) << 62) + Random.below(1 << 62)
  request.compute(() => NewCatalog { catalog: invention.invent(seed, scale) })
}

pub fn State.add_hunt(edit self, id: Str, take hunt: Hunt, new: NewCatalog) {
  @hunts.insert(id, hunt)
  @catalogs.insert(id, new.catalog)
}

pub fn State.read_clue(self, player: Player, now: Moment) -> Clue {
  _ = player.today(now)
  @catalog(player.hunt_id).clue
}

fn State.has_photocopy(self, team_id: Str, link: Link, today: Day) -> Bool {
  @photocopies.get((team_id, link.edition, link.page)) is some(photocopy)
    and photocopy.arrives <= today
}

fn State.has_book(self, player: Player, edition: Int, today: Day) -> Bool {
  @shelf(player.hunt_id, edition, today).is_in_hand(player.team_id)
}

pub fn State.read_page(self, player: Player, link: Link, now: Moment) -> Page {
  claim if succeeds {
    (@photocopies.row((player.team_id, link.edition, link.page)) is some(it)
        and it.arrives <= player.today(now))
      or @has_book(player, link.edition, player.today(now))
  }

  claim if succeeds {
    result == printing.page(@catalog(player.hunt_id).editions[link.edition], link.page)
  }

  today = player.today(now)
  catalog = @catalog(player.hunt_id)
  edition = error.found(catalog.editions.get(link.edition))
  if not edition.has_page(link.page) { fail error.not_found() }
  if not @has_photocopy(player.team_id, link, today)
      and not @has_book(player, link.edition, today) {
    fail error.forbidden("Your team doesn't have that page.", code: "not_in_hand")
  }

  printing.page(edition, link.page)
}

// An index can't be photocopied, which is what makes a loan worth its wait.
pub fn State.read_index(self, player: Player, edition: Int, now: Moment) -> List<IndexEntry> {
  claim if succeeds { @has_book(player, edition, player.today(now)) }
  claim if succeeds {
    result == printing.index(@catalog(player.hunt_id).editions[edition])
  }

  if not @has_book(player, edition, player.today(now)) {
    fail error.forbidden("Your team doesn't have that book.", code: "not_in_hand")
  }

  printing.index(@catalog(player.hunt_id).editions[edition])
}

// Whether that page has ever reached the team, alone or in its book.
fn State.has_received(self, player: Player, link: Link, today: Day) -> Bool {
  @has_photocopy(player.team_id, link, today)
    or (@shelves.get((player.hunt_id, link.edition)) is some(shelf)
      and shelf.on(today).has_reached(player.team_id))
}

// Fails with 409 unless every one of these pages exists, and has reached the team.
pub fn State.check_received(self, player: Player, chain: [Link], today: Day) {
  listing = @listing(player.hunt_id)
  if not chain.all(link => listing.has_page(link) and @has_received(player, link, today)) {
    fail error.conflict(
      "A chain can only cite pages that have reached your team.",
      code: "not_received",
    )
  }
}

// Saves the verdict on a team's chain, and returns the team's score.
pub fn State.judge(edit self, player: Player, chain: [Link], now: Moment) -> Score {
  claim if succeeds {
    (result.finish is not none) == (chain == (old self).catalog(player.hunt_id).chain)
      and @teams.row((player.hunt_id, player.team_id))?.score == result
  }

  today = player.today(now)

  // This comes before any look at the answer, so a refusal costs nothing and tells nothing.
  @check_received(player, chain, today)

  answer = @catalog(player.hunt_id).chain
  finish = Finish { day: today, at: scoring.finish_time(@scores(player.hunt_id), now) }
  @change_score(player.hunt_id, player.team_id, score => score.judge(chain, answer, finish))
}

// The answer to the enquiry that the team made on that day. It's none until it has arrived.
pub fn State.read_answer(self, player: Player, asked_on: Int, now: Moment) -> Answer? {
  if player.today(now) <= asked_on { return none }
  enquiry = try @enquiries.get((player.hunt_id, player.team_id, asked_on))
  librarian.answer(@catalog(player.hunt_id), enquiry.chain)
}

pub type ProgressStatus = solved | unsubmitted | waiting | searching

// `links` is how many of the hunt's links have reached the team, from the first and without a gap.
pub data Progress { team: Team, links: Size, status: ProgressStatus }

// `shelves` has today's shelf for each link of the chain.
fn State.team_progress(
  self,
  team_id: Str,
  team: Team,
  chain: [Link],
  shelves: [Shelf],
  today: Day,
) -> Progress {
  claim result.links <= chain.size and every at, link in chain {
    if at <= result.links {
      (at < result.links)
        == (shelves[at].has_reached(team_id)
          or (@photocopies.row((team_id, link.edition, link.page)) is some(it)
            and it.arrives <= today))
    }
  }

  for links, link in chain {
    shelf = shelves[links]
    if @has_photocopy(team_id, link, today) or shelf.has_reached(team_id) { continue }

    // It hasn't arrived, so whatever the team has asked for is still to come.
    is_coming =
      @photocopies.has((team_id, link.edition, link.page)) or shelf.place_of(team_id) is not none
    return Progress { team, links, status: if is_coming { :waiting } else { :searching } }
  }

  // A team can't finish without every link.
  status: ProgressStatus = if team.score.finish is none { :unsubmitted } else { :solved }
  Progress { team, links: chain.size, status }
}

fn State.progress_on(self, hunt_id: Str, today: Day) -> List<Progress> {
  chain = @catalog(hunt_id).chain

  // Bringing a long line up to date is slow, so it's done once for all of the teams.
  shelves = chain.map(link => @shelf(hunt_id, link.edition, today))
  @teams.all()
    .under(hunt_id)
    .to_list()
    .map((((_, team_id), team)) => @team_progress(team_id, team, chain, shelves, today))
}

// Every team's progress. It would tell a player which of their team's pages are links.
pub fn State.read_progress(
  self,
  organizer: Staff<Text>,
  hunt_id: Str,
  now: Moment,
) -> List<Progress> {
  hunt = error.found(@hunts.get(hunt_id))
  if @players.has((organizer.id, hunt_id)) and not hunt.is_published() {
    fail error.forbidden("You're on a team in this hunt.", code: "playing")
  }

  @progress_on(hunt_id, hunt.phase_at(now).nearest_day())
}

// How far each team got. It's none until the organizer has published the solution.
pub fn State.published_progress(self, hunt_id: Str) -> List<Progress>? {
  if not error.found(@hunts.get(hunt_id)).is_published() { return none }
  @progress_on(hunt_id, calendar.last_day)
}

// The whole catalog, once the organizer has published the solution.
pub fn State.published_catalog(self, hunt_id: Str) -> Frozen<Catalog> {
  if not error.found(@hunts.get(hunt_id)).is_published() {
    fail error.conflict("The solution hasn't been published.", code: "not_published")
  }

  @catalog(hunt_id)
}

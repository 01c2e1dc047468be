// Proves that the desk gives away nothing of a catalog that a team hasn't earned. Each proof asks
// the desk a question, swaps the hunt's catalog for any other that the asker shouldn't be able to
// tell from it, and asks again. The replies are the same, and so are the refusals. Nothing calls
// this code. Give a new way to read a catalog a proof here too.
part of state

type Outcome<T> = replied(T) | refused(error.Error)

fn outcome<T>(ask: fn() -> T fails error.Error) -> Outcome<T> {
  :replied(ask() catch refusal { return :refused(refusal) })
}

// The two may differ in their clues, their chains and all of their passages.
spec fn has_same_records(one: Catalog, other: Catalog) -> Bool {
  one.editions.size == other.editions.size and every id in 0..one.editions.size {
    other.editions[id] == Edition { ..one.editions[id], passages: other.editions[id].passages }
  }
}

// The rest of these say what a team has earned. They don't call the desk's own tests, since a slip
// there would then change the rule too.
fn State.holds_book(self, player: Player, edition: Int, now: Moment) -> Bool {
  player.hunt.phase_at(now) is :running(today)
    and @shelves.get((player.hunt_id, edition)) is some(shelf)
    and shelf.on(today).is_in_hand(player.team_id)
}

fn State.holds_photocopy(self, player: Player, link: Link, now: Moment) -> Bool {
  player.hunt.phase_at(now) is :running(today)
    and @photocopies.get((player.team_id, link.edition, link.page)) is some(photocopy)
    and photocopy.arrives <= today
}

// A search, or any other use of the listing, depends only on the editions' records.
pub proof fn listing_hides_the_rest(
  one: Frozen<Catalog>,
  other: Frozen<Catalog>,
  link: Link,
  words: [Str],
) {
  require has_same_records(one, other)
  claim Listing(one).size() == Listing(other).size()
  claim Listing(one).record(link.edition) == Listing(other).record(link.edition)
  claim Listing(one).matches(link.edition, words) == Listing(other).matches(link.edition, words)
  claim Listing(one).has_page(link) == Listing(other).has_page(link)
}

// Asking for the clue tells nothing unless the hunt is running, and then only the clue.
pub fn clue_hides_the_rest(
  edit state: State,
  player: Player,
  now: Moment,
  other: Frozen<Catalog>,
) -> ProofOnly<Bool> fails nothing {
  claim result

  real = state.catalogs.get(player.hunt_id) else return proof_only(true)
  before = outcome(() => state.read_clue(player, now))
  state.catalogs.put(player.hunt_id, other)
  after = outcome(() => state.read_clue(player, now))
  proof_only(
    if player.hunt.phase_at(now) is not :running(_) or other.clue == real.clue {
      identical(before, after)
    }
  )
}

// Asking for a page tells nothing unless the team has it, and then only what's on that page.
pub fn page_hides_the_rest(
  edit state: State,
  player: Player,
  link: Link,
  now: Moment,
  other: Frozen<Catalog>,
) -> ProofOnly<Bool> fails nothing {
  claim result

  real = state.catalogs.get(player.hunt_id) else return proof_only(true)
  has_page = state.holds_photocopy(player, link, now) or state.holds_book(player, link.edition, now)
  before = outcome(() => state.read_page(player, link, now))
  state.catalogs.put(player.hunt_id, other)
  after = outcome(() => state.read_page(player, link, now))
  is_same_page = other.editions.get(link.edition)?.passage_on(link.page)
    == real.editions.get(link.edition)?.passage_on(link.page)
  proof_only(
    if has_same_records(real, other) and (not has_page or is_same_page) { identical(before, after) }
  )
}

// Asking for an index tells nothing unless the team has the book, and then only of that book.
pub fn index_hides_the_rest(
  edit state: State,
  player: Player,
  edition: Int,
  now: Moment,
  other: Frozen<Catalog>,
) -> ProofOnly<Bool> fails nothing {
  claim result

  real = state.catalogs.get(player.hunt_id) else return proof_only(true)
  has_book = state.holds_book(player, edition, now)
  before = outcome(() => state.read_index(player, edition, now))
  state.catalogs.put(player.hunt_id, other)
  after = outcome(() => state.read_index(player, edition, now))
  is_same_book = other.editions.get(edition) == real.editions.get(edition)
  proof_only(
    if has_same_records(real, other) and (not has_book or is_same_book) { identical(before, after) }
  )
}

// What a submission would be told, and its team as that would leave it.
fn verdict(state: State, player: Player, chain: [Link], now: Moment) -> (Outcome<Score>, Team?) {
  var trial = copy state

  // allow(lost-edit): this is a dry run
  reply = Outcome.replied(trial.judge(player, chain, now) catch refusal {
    return (:refused(refusal), trial.teams.get((player.hunt_id, player.team_id)))
  })

  (reply, trial.teams.get((player.hunt_id, player.team_id)))
}

// A refusal tells nothing, and a verdict only whether the whole chain is right. That goes for the
// score that's saved too.
pub fn verdict_hides_the_rest(
  edit state: State,
  player: Player,
  chain: [Link],
  now: Moment,
  other: Frozen<Catalog>,
) -> ProofOnly<Bool> fails nothing {
  claim result

  real = state.catalogs.get(player.hunt_id) else return proof_only(true)
  (before, team_before) = verdict(state, player, chain, now)
  state.catalogs.put(player.hunt_id, other)
  (after, team_after) = verdict(state, player, chain, now)
  is_same_verdict = (chain == real.chain) == (chain == other.chain)
  proof_only(
    if has_same_records(real, other) and (before is :refused(_) or is_same_verdict) {
      identical(before, after) and identical(team_before, team_after)
    }
  )
}

// A chain is refused for its pages on the records alone, so sending an enquiry tells nothing.
pub fn receipt_hides_the_rest(
  edit state: State,
  player: Player,
  chain: [Link],
  today: Day,
  other: Frozen<Catalog>,
) -> ProofOnly<Bool> fails nothing {
  claim result

  real = state.catalogs.get(player.hunt_id) else return proof_only(true)
  before = outcome(() => state.check_received(player, chain, today))
  state.catalogs.put(player.hunt_id, other)
  after = outcome(() => state.check_received(player, chain, today))
  proof_only(if has_same_records(real, other) { identical(before, after) })
}

// The pages of the team's own enquiry of that day, once the next day has begun. The rules see to it
// that they had all reached the team.
fn State.answered_work(self, player: Player, asked_on: Int, now: Moment) -> List<Link>? {
  :running(today) = player.hunt.phase_at(now) else return none
  enquiry = try @enquiries.get((player.hunt_id, player.team_id, asked_on))
  if asked_on < today { enquiry.chain } else { none }
}

// Whether the chains agree on what the clue cites, and on what each of those pages does.
spec fn cite_the_same(real: [Link], other: [Link], pages: [Link]) -> Bool {
  other.get(0) == real.get(0) and every at in 0..real.size {
    if pages.has(real[at]) { other.get(at + 1) == real.get(at + 1) }
  }
}

// Asking for an answer tells nothing until it has arrived. Then it tells only which links are cited
// by the clue, and by the pages of the chain that the team asked about.
pub fn answer_hides_the_rest(
  edit state: State,
  player: Player,
  asked_on: Int,
  now: Moment,
  other: Frozen<Catalog>,
) -> ProofOnly<Bool> fails nothing {
  claim result

  real = state.catalogs.get(player.hunt_id) else return proof_only(true)
  work = state.answered_work(player, asked_on, now)
  before = outcome(() => state.read_answer(player, asked_on, now))
  state.catalogs.put(player.hunt_id, other)
  after = outcome(() => state.read_answer(player, asked_on, now))
  pages = work else return proof_only(identical(before, after))
  proof_only(
    if has_same_records(real, other) and cite_the_same(real.chain, other.chain, pages) {
      identical(before, after)
    }
  )
}

// Asking for the progress tells an organizer who's on a team nothing, until the solution is
// published. Like the next two, this reads the stored field and not the desk's `is_published`.
pub fn progress_is_hidden_from_players(
  edit state: State,
  organizer: Staff<Text>,
  hunt_id: Str,
  now: Moment,
  other: Frozen<Catalog>,
) -> ProofOnly<Bool> fails nothing {
  claim result

  is_playing = state.players.has((organizer.id, hunt_id))
  if not is_playing or state.hunts.get(hunt_id)?.reached == :over { return proof_only(true) }
  before = outcome(() => state.read_progress(organizer, hunt_id, now))
  state.catalogs.put(hunt_id, other)
  after = outcome(() => state.read_progress(organizer, hunt_id, now))
  proof_only(identical(before, after))
}

// Nor do the standings learn of any team's links until then.
pub fn links_are_hidden(edit state: State, hunt_id: Str, other: Frozen<Catalog>) -> ProofOnly<Bool>
    fails nothing {
  claim result

  if state.hunts.get(hunt_id)?.reached == :over { return proof_only(true) }
  before = outcome(() => state.published_progress(hunt_id))
  state.catalogs.put(hunt_id, other)
  after = outcome(() => state.published_progress(hunt_id))
  proof_only(identical(before, after))
}

// Asking for the solution tells nothing until it's published.
pub fn solution_is_hidden(
  edit state: State,
  hunt_id: Str,
  other: Frozen<Catalog>,
) -> ProofOnly<Bool> fails nothing {
  claim result

  if state.hunts.get(hunt_id)?.reached == :over { return proof_only(true) }
  before = outcome(() => state.published_catalog(hunt_id))
  state.catalogs.put(hunt_id, other)
  after = outcome(() => state.published_catalog(hunt_id))
  proof_only(identical(before, after))
}

// How a chain is judged, and how teams are ranked. Fewer points are better.
import server/store
import ./calendar { Day }
import ./catalog { Link }

const points_per_day = 3
const points_per_enquiry = 8
const points_per_wrong_chain = 10

// This only bounds what a team can store. Solving a hunt takes about thirty requests.
const max_requests = 2_000

pub data Finish { day: Day, at: Moment }

// The time that a team's finish is given, which settles ties. It's later than every rival's, even
// if the clock has stood still or been set back.
pub fn finish_time(rivals: [Score], now: Moment) -> Moment {
  claim result >= now and every rival in rivals {
    if rival.finish is some(it) { it.at < result }
  }

  var at = now
  for rival in rivals {
    // Adding 1ms would silently stop at the last Moment.
    if rival.finish is some(finish) { at = max(at, Moment.from_ms(finish.at.ms() + 1)) }
  }

  at
}

// Only this module can write a score, so a finish comes from `judge` or not at all.
pub type Score {
  pub readonly requests: Size = 0,
  pub readonly wrong_chains: Size = 0,
  pub readonly finish: Finish? = none,
  pub readonly enquiries: Size = 0,
}

pub Score is store.Row

pub fn Score.new() -> Score { Score {} }

// A team's first move is a request or an enquiry, and nothing takes one off its score.
pub fn Score.has_played(self) -> Bool { self != Score() }

pub type Refusal = already_solved | no_requests_left

// Counts a request for a page or a loan.
pub fn Score.count_request(edit self) {
  claim succeeds == (old @finish is none and old @requests < 2_000)
  claim self == if succeeds { Score { ..old self, requests: old @requests + 1 } } else { old self }

  if @finish is not none { fail Refusal.already_solved }
  if @requests >= max_requests { fail Refusal.no_requests_left }
  @requests += 1
}

pub fn Score.count_enquiry(edit self) {
  claim succeeds == (old @finish is none)
  claim self
    == if succeeds { Score { ..old self, enquiries: old @enquiries + 1 } } else { old self }

  if @finish is not none { fail Refusal.already_solved }
  @enquiries += 1
}

// Finishes the hunt if the chain is right. Each link has to name the very edition that was cited.
pub fn Score.judge(edit self, chain: [Link], answer: [Link], now: Finish) {
  claim fails == (old @finish is not none)
  claim if fails { self == old self }
  claim if succeeds {
    (@finish is not none)
      == (chain.size == answer.size and every at in 0..chain.size {
        chain[at].edition == answer[at].edition and chain[at].page == answer[at].page
      })
  }

  claim if succeeds {
    self == Score { ..old self, finish: now }
      or self == Score { ..old self, wrong_chains: old @wrong_chains + 1 }
  }

  if @finish is not none { fail Refusal.already_solved }
  if chain == answer { @finish = now } else { @wrong_chains += 1 }
}

fn Score.points_spent(self) -> Int {
  claim result == @requests + 10 * @wrong_chains + 8 * @enquiries

  @requests + @wrong_chains * points_per_wrong_chain + @enquiries * points_per_enquiry
}

// A team has none until it has solved the hunt.
pub fn Score.points(self) -> Int? {
  claim if @finish is some(it) {
    result is some(points) and points == 3 * it.day + @points_spent()
  } else {
    result is none
  }

  finish = try @finish
  finish.day * points_per_day + @points_spent()
}

// Of two teams with equal points, the one that finished first is ahead.
pub fn Score.is_ahead_of(self, rival: Score) -> Bool {
  (some(points), some(finish)) = (@points(), @finish) else return false
  (some(rival_points), some(rival_finish)) = (rival.points(), rival.finish) else return true
  (points, finish.at) < (rival_points, rival_finish.at)
}

// A team in the standings. Its links aren't known there until the solution is published.
pub data Entry { score: Score, links: Size? }

// Finishers come first. The others go by more links, and then by fewer points spent.
fn Entry.is_ahead_of(self, rival: Entry) -> Bool {
  // No team that didn't finish is ever ahead of one that did, and links don't reorder finishers.
  claim match (@score.finish, rival.score.finish) {
    (some(_), some(_)) => result == @score.is_ahead_of(rival.score)
    (some(_), none) => result
    (none, some(_)) => not result
    (none, none) => result
      == (@links is some(own)
        and rival.links is some(other)
        and (own > other or (own == other and @score.points_spent() < rival.score.points_spent())))
  }

  if @score.finish is not none or rival.score.finish is not none {
    return @score.is_ahead_of(rival.score)
  }

  (some(links), some(rival_links)) = (@links, rival.links) else return false
  (-links, @score.points_spent()) < (-rival_links, rival.score.points_spent())
}

// Teams that are level share a rank, and the next one skips accordingly.
pub fn Entry.rank(self, entries: [Entry]) -> Int? {
  if @score.finish is none and (@links else 0) == 0 { return none }
  1 + entries.count(rival => rival.is_ahead_of(self))
}

// The copies of one edition, and the line of teams that have them or are waiting for one.
//
// Nothing runs when a van calls. A shelf is saved as of some day, and whoever looks at it next
// brings it up to date, so the vans keep to their days even while the server is down.
import server/store
import ./branches { Branch, van_days }
import ./calendar { Day }

// This counts from the day that a copy is sent, since it's kept from rivals from then on.
pub const loan_days = 7

// The team has the copy from the start of the day that it arrives, to the start of the day it's
// due back. That's `due` unless a rival is waiting, so read it with `Shelf.due_back`.
pub data Loan { home: Branch, sent: Day, arrives: Int, due: Int }

// A team's place in the line. It has no loan while the team is waiting.
pub data Place { team: Text, branch: Branch, since: Day, loan: Loan? = none }

// All that a team can do to a line.
pub type Move = request(Branch) | renew | leave

pub type Refusal = already_requested | not_requested | not_in_hand | rival_waiting

pub type Shelf {
  pub readonly day: Day = 1,
  pub readonly line: List<Place> = [],  // In the order that the teams asked.
  free: List<Branch>,
  readers: Set<Text> = Set(),  // The teams that a copy has ever reached.
}
  // No team keeps a copy from a waiting rival for more than one loan period.
  // allow(slow-guard): a line has at most one place for each of a hunt's teams
  claim every holder in @line {
    every rival in @line {
      if holder.loan is some(loan) and rival.loan is none {
        @day < loan.due_given(waiting_since(@line)) <= max(loan.sent, rival.since) + loan_days
      }
    }
  }
  // Nor does it get a second turn first. It has one place, and nobody behind a waiting team is
  // served.
  // allow(slow-guard): as above
  claim every later in 0..@line.size {
    every earlier in 0..later {
      @line[earlier].team != @line[later].team
        and @line[earlier].since <= @line[later].since
        and (@line[earlier].loan is not none or @line[later].loan is none)
    }
  }
  // No copy is ever overdue, or promised for more than a loan period from today or from its
  // arrival.
  // allow(slow-guard): as above
  claim every place in @line {
    place.since <= @day
      and if place.loan is some(loan) {
        @day < loan.due_given(waiting_since(@line))
          and loan.due <= max(@day, loan.arrives) + loan_days
      }
  }
  // A copy spends three to five days on the van.
  claim every place in @line {
    if place.loan is some(loan) {
      place.since + 3 <= loan.arrives <= loan.sent + 5
        and (@day < loan.arrives or @readers.has(place.team))
    }
  }
  // Whatever anyone does, a loan has the week from the day that it was sent. So it reaches its team
  // before it's due back.
  // allow(slow-guard): as above
  claim every place in @line {
    if place.loan is some(loan) {
      loan.sent <= @day and loan.sent + 7 <= loan.due_given(waiting_since(@line))
    }
  }
  // No copy sits idle while a team waits. So a free copy goes to the first who waits.
  claim @free.is_empty() or every place in @line { place.loan is not none }
  // Only a day's passing brings a book to a team.
  claim every method { @day > old @day or @readers == old @readers }
  // No copy is lost or doubled, and each goes back to its own branch.
  claim every method {
    every branch: Branch { @copies_from(branch) == (old self).copies_from(branch) }
  }

pub Shelf is store.Row

// The day that the first team which is still waiting asked.
fn waiting_since(line: [Place]) -> Day? { line.first_where(place => place.loan is none)?.since }

// A loan that was renewed on the van could run for more than a loan period after a rival asks. So
// it's cut short, for as long as that rival waits. On that day, `end_loans` has the last word.
fn Loan.due_given(self, rival_since: Day?) -> Int {
  since = rival_since else return @due
  min(@due, max(@sent, since) + loan_days)
}

// The day that a copy is due back, as the line stands. If that's early, and no waiting team is then
// sent this copy, it stays until its own `due`.
pub fn Shelf.due_back(self, loan: Loan) -> Int {
  // A loan is cut short only for a waiting rival, and by no more than that rival is owed.
  claim result <= loan.due
  claim result == loan.due or any rival in @line {
    rival.loan is none and result == max(loan.sent, rival.since) + 7
  }

  loan.due_given(waiting_since(@line))
}

// Whether each of these places was there before, with the same loan if it had one.
spec fn extends_no_loan(before: [Place], after: [Place]) -> Bool {
  every place in after {
    any was in before {
      was.team == place.team
        and was.since == place.since
        and (was.loan is none or was.loan == place.loan)
    }
  }
}

// Whether this is the same place, with no change but that a waiting team may have been sent a copy
// on that day.
spec fn is_same_or_served(before: Place, after: Place, day: Int) -> Bool {
  after.team == before.team
    and after.branch == before.branch
    and after.since == before.since
    and (after.loan == before.loan
      or (before.loan is none
        and after.loan is some(loan)
        and loan.sent == day
        and day + 3 <= loan.arrives <= day + 5
        and loan.due == day + 7))
}

spec fn only_serves(before: [Place], after: [Place], day: Int) -> Bool {
  after.size == before.size
    and every at in 0..before.size { is_same_or_served(before[at], after[at], day) }
}

// Whether any two of these places were there before, in the same order.
spec fn keeps_order(before: [Place], after: [Place]) -> Bool {
  every later in 0..after.size {
    every earlier in 0..later {
      any j in 0..before.size {
        any i in 0..j { before[i] == after[earlier] and before[j] == after[later] }
      }
    }
  }
}

// How many of that branch's copies are due back.
spec fn due_from(line: [Place], branch: Branch, today: Int, rival_since: Day?) -> Int {
  line.count(place => place.is_due(today, rival_since) and place.loan?.home == branch)
}

spec fn lent_from(line: [Place], branch: Branch) -> Int {
  line.count(place => place.loan is some(loan) and loan.home == branch)
}

// How many of the copies are that branch's, whether they're free or lent.
pub spec fn Shelf.copies_from(self, branch: Branch) -> Int {
  @free.count_of(branch) + lent_from(@line, branch)
}

spec fn Shelf.is_waiting(self, team: Str) -> Bool {
  any place in @line { place.team == team and place.loan is none }
}

// Whether the first team is ahead of the second, if both are in the line.
spec fn is_ahead(line: [Place], first: Str, second: Str) -> Bool {
  every i in 0..line.size {
    every j in 0..line.size {
      if line[i].team == first and line[j].team == second { i < j }
    }
  }
}

pub fn Shelf.new(copies: [Branch]) -> Shelf {
  claim result.line.is_empty() and result.readers.is_empty()
  claim every branch: Branch { result.copies_from(branch) == copies.count_of(branch) }

  Shelf { free: copy copies }
}

pub fn Shelf.place_of(self, team: Str) -> Place? { @line.first_where(place => place.team == team) }

pub fn Shelf.is_in_hand(self, team: Str) -> Bool {
  claim result == @line.any(place => {
    place.team == team and place.loan is some(loan) and loan.arrives <= @day < @due_back(loan)
  })

  @place_of(team)?.loan is some(loan) and loan.arrives <= @day
}

pub fn Shelf.has_reached(self, team: Str) -> Bool { @readers.has(team) }

// The shelf as it is on that day, if nobody makes a move until then.
pub fn Shelf.on(take self, today: Day) -> Shelf {
  claim result.day == max(@day, today)
  claim if today <= @day { identical(result, self) }

  var shelf = take self
  shelf.advance_to(today)
  shelf
}

// A shelf never goes back, even if the clock does.
fn Shelf.advance_to(edit self, today: Day) {
  claim @day == max(old @day, today)
  claim extends_no_loan(old @line, @line)

  // A team loses its place only once it has had the book, and any loan that it had has run out.
  claim every was in old @line {
    (any place in @line { place.team == was.team })
      or (@has_reached(was.team)
        and if was.loan is some(loan) { (old self).due_back(loan) <= @day })
  }

  // Nobody is served before a team that was ahead of it.
  claim every later in 0..(old @line).size {
    every earlier in 0..later {
      if @is_waiting((old @line)[earlier].team) { @is_waiting((old @line)[later].team) }
    }
  }

  // Whatever the others hold, the first team that's waiting is sent a copy within a week.
  claim if @day >= old @day + 7 and any branch: Branch { @copies_from(branch) > 0 } {
    if (old @line).first_where(place => place.loan is none) is some(first) {
      not @is_waiting(first.team)
    }
  }

  // A book reaches only a team that's in line, and no sooner than a van could bring it.
  claim every team: Text {
    if @has_reached(team) and not (old self).has_reached(team) {
      any was in old @line {
        was.team == team and (was.loan?.arrives else old @day + 3) <= @day
      }
    }
  }

  while @day < today {
    invariant @day >= old @day and extends_no_loan(old @line, @line)
    invariant every later in 0..(old @line).size {
      every earlier in 0..later {
        is_ahead(@line, (old @line)[earlier].team, (old @line)[later].team)
      }
    }

    invariant every later in 0..(old @line).size {
      every earlier in 0..later {
        if @is_waiting((old @line)[earlier].team) { @is_waiting((old @line)[later].team) }
      }
    }

    invariant every place in @line {
      if place.loan is some(loan) {
        any was in old @line {
          was.team == place.team and (was.loan?.arrives else old @day + 3) <= loan.arrives
        }
      }
    }

    invariant every team: Text {
      if @has_reached(team) and not (old self).has_reached(team) {
        any was in old @line {
          was.team == team and (was.loan?.arrives else old @day + 3) <= @day
        }
      }
    }

    @start_next_day()
  }
}

fn Shelf.start_next_day(edit self) {
  require @day < calendar.last_day
  claim @day == old @day + 1 and extends_no_loan(old @line, @line)

  // Those who stay keep their order, and nothing changes for them unless they're sent a copy.
  claim every place in @line {
    any was in old @line { is_same_or_served(was, place, @day) }
  }

  claim every first: Text {
    every second: Text {
      if is_ahead(old @line, first, second) { is_ahead(@line, first, second) }
    }
  }

  // A team loses its place only on the day that its loan was shown as due.
  claim every was in old @line {
    was.is_due(@day, waiting_since(old @line))
      or any place in @line { is_same_or_served(was, place, @day) }
  }

  claim every team: Text {
    @readers.has(team)
      == ((old @readers).has(team)
        or any was in old @line { was.team == team and was.loan?.arrives == @day })
  }

  // A loan ends early only if its copy is sent to a waiting team that day.
  claim every was in old @line {
    if was.loan is some(loan) and @day < loan.due and not @line.has(was) {
      any place in @line {
        (old self).is_waiting(place.team)
          and place.loan is some(next)
          and next.home == loan.home
          and next.sent == @day
      }
    }
  }

  today = @day + 1
  rival_since = waiting_since(@line)
  for at, place in @line {
    invariant every branch: Branch {
      @free.count_of(branch)
        == (old @free).count_of(branch) + due_from(@line[..at], branch, today, rival_since)
    }

    loan = place.loan else continue
    if loan.arrives == today { @readers.add(place.team) }
    if place.is_due(today, rival_since) { @free.push(loan.home) }
  }

  // Waiting teams choose among all the copies that are due, before any loan is ended.
  @day = today
  send_copies(edit @line, edit @free, @day)
  proof serving_makes_none_due(old @line, @line, today, rival_since)
  spec served = @line
  spec unsent = @free

  // If a branch has fewer copies left than were due, then one has just been sent.
  prove every branch: Branch {
    unsent.count_of(branch) >= due_from(served, branch, today, rival_since) or any place in served {
      (old self).is_waiting(place.team)
        and place.loan is some(next)
        and next.home == branch
        and next.sent == today
        and not place.is_due(today, rival_since)
    }
  }

  prove every was in old @line { was.loan is none or served.has(was) }
  prove is_in_turn(served)
  end_loans(edit @line, edit @free, @day, rival_since)
  prove is_in_turn(@line)

  // If anyone still waits, then every copy that was due has been sent, and no team kept one.
  prove every rival in @line {
    if rival.loan is none { waiting_since(@line) is some(since) and since <= rival.since }
  }

  prove if waiting_since(@line) is some(since) {
    unsent.is_empty() and rival_since is some(first) and first <= since
  }
}

// Whether each team has one place, in the order that they asked, with those who wait at the back.
spec fn is_in_turn(line: [Place]) -> Bool {
  every later in 0..line.size {
    every earlier in 0..later {
      line[earlier].team != line[later].team
        and line[earlier].since <= line[later].since
        and (line[earlier].loan is not none or line[later].loan is none)
    }
  }
}

proof fn serving_makes_none_due(before: [Place], after: [Place], today: Day, rival_since: Day?) {
  require only_serves(before, after, today)
  claim every branch: Branch {
    due_from(after, branch, today, rival_since) == due_from(before, branch, today, rival_since)
  }

  if before.size > 0 {
    serving_makes_none_due(before[..before.size - 1], after[..after.size - 1], today, rival_since)
  }
}

// Ends the loans that are due, whose copies have been counted as free. But if one was only cut
// short, and no rival was sent its copy, then its team keeps that.
fn end_loans(edit line: List<Place>, edit free: List<Branch>, today: Day, rival_since: Day?) {
  claim keeps_order(old line, line) and free.size <= (old free).size
  claim every place in line {
    (old line).has(place)
      and not place.is_due(today, if (old free).is_empty() { rival_since } else { none })
  }

  claim every was in old line { line.has(was) or was.is_due(today, rival_since) }
  claim every was in old line {
    if was.loan is some(loan) and today < loan.due and not line.has(was) {
      (old free).count_of(loan.home) < due_from(old line, loan.home, today, rival_since)
    }
  }

  claim every branch: Branch {
    free.count_of(branch) + lent_from(line, branch) + due_from(old line, branch, today, rival_since)
      == (old free).count_of(branch) + lent_from(old line, branch)
  }

  for at in reverse 0..line.size {
    invariant at <= line.size and every i in 0..at { line[i] == (old line)[i] }
    invariant keeps_order(old line, line) and free.size <= (old free).size

    invariant every branch: Branch {
      (old free).count_of(branch)
        <= free.count_of(branch) + due_from((old line)[at..], branch, today, rival_since)
    }

    invariant every branch: Branch {
      free.count_of(branch)
          + lent_from(line, branch)
          + due_from((old line)[at..], branch, today, rival_since)
        == (old free).count_of(branch) + lent_from(old line, branch)
    }

    loan = line[at].loan else continue
    if today < loan.due_given(rival_since) { continue }
    if today < loan.due and free.find(loan.home) is some(unsent) {
      _ = free.remove(unsent)
    } else {
      _ = line.remove(at)
    }
  }
}

fn Place.is_due(self, today: Int, rival_since: Day?) -> Bool {
  @loan is some(loan) and loan.due_given(rival_since) <= today
}

// Sends each waiting team in turn the nearest free copy, for as long as there is one.
fn send_copies(edit line: List<Place>, edit free: List<Branch>, today: Day) {
  claim only_serves(old line, line, today)
  claim free.is_empty() or every place in line { place.loan is not none }
  claim every later in 0..line.size {
    every earlier in 0..later {
      if line[earlier].loan is none { line[later].loan == (old line)[later].loan }
    }
  }

  claim every branch: Branch {
    free.count_of(branch) + lent_from(line, branch)
      == (old free).count_of(branch) + lent_from(old line, branch)
  }

  claim every branch: Branch {
    free.count_of(branch) == (old free).count_of(branch) or any at in 0..line.size {
      (old line)[at].loan is none and line[at].loan?.home == branch
    }
  }

  while line.find_where(place => place.loan is none) is some(next) {
    to = line[next].branch
    nearest = free.find_min_by(home => (van_days(home, to), Int(home))) else return
    home = free.remove(nearest)
    line[next].loan = Loan {
      home,
      sent: today,
      arrives: today + van_days(home, to),
      due: today + loan_days,
    }
  }
}

pub fn Shelf.after(take self, team: Str, move: Move) -> Shelf {
  claim if succeeds {
    result.day == @day
      and (@place_of(team) is none) == (move is :request(_))
      and (result.place_of(team) is none) == (move is :leave)
  }

  var shelf = take self
  match move {
    :request(branch) => shelf.request(team, branch)
    :renew => shelf.renew(team)
    :leave => shelf.leave(team)
  }

  shelf
}

fn Shelf.request(edit self, team: Str, branch: Branch) {
  // A request joins the back of the line.
  claim fails == (old @line).any(place => place.team == team)
  claim if succeeds {
    @line.map(place => place.team) == (old @line).map(place => place.team) + [team]
  }

  claim if succeeds {
    only_serves(old @line + [Place { team, branch, since: @day }], @line, @day)
  }

  // It never takes a day from a team that already has the book in hand.
  claim every was in old @line {
    if was.loan is some(loan) and loan.arrives <= @day {
      @due_back(loan) == (old self).due_back(loan)
    }
  }

  if @place_of(team) is not none { fail Refusal.already_requested }

  @line.push(Place { team, branch, since: @day })
  send_copies(edit @line, edit @free, @day)
  prove waiting_since(@line) == waiting_since(old @line)
    or (waiting_since(old @line) is none and waiting_since(@line) == @day)
}

// The new period starts today, or when the book arrives if it's still on the van. It doesn't start
// when the old one ends, or a rival who asked tomorrow could wait for nearly two.
fn Shelf.renew(edit self, team: Str) {
  claim if (old @line).any(place => place.loan is none) { fails and @line == old @line }
  claim succeeds
    == ((old self).place_of(team) is not none and (old @line).all(it => it.loan is not none))
  claim @line.size == (old @line).size and every at, was in old @line {
    if succeeds and was.team == team {
      was.loan is some(loan)
        and @line[at] == Place { ..was, loan: Loan { ..loan, due: max(@day, loan.arrives) + 7 } }
    } else {
      @line[at] == was
    }
  }

  // Nobody's book arrives on another day, can be read any earlier, or has to go back sooner.
  claim every at, was in old @line {
    @is_in_hand(was.team) == (old self).is_in_hand(was.team)
      and if was.loan is some(before) {
        @line[at].loan is some(after)
          and after.arrives == before.arrives
          and @due_back(after) >= (old self).due_back(before)
      }
  }

  at = @line.find_where(place => place.team == team) else fail Refusal.not_requested
  loan = @line[at].loan else fail Refusal.not_in_hand
  if @line.any(place => place.loan is none) { fail Refusal.rival_waiting }

  @line[at].loan = Loan { ..loan, due: max(@day, loan.arrives) + loan_days }
}

// Returns the team's copy, or gives up its place if it's still waiting.
fn Shelf.leave(edit self, team: Str) {
  claim extends_no_loan(old @line, @line)
  claim @line.all(place => place.team != team)
  claim if (old @line).find_where(place => place.team == team) is some(at) {
    succeeds and only_serves((old @line).without(at), @line, @day)
  } else {
    fails and @line == old @line
  }

  at = @line.find_where(place => place.team == team) else fail Refusal.not_requested
  if @line.remove(at).loan is some(loan) { @free.push(loan.home) }
  send_copies(edit @line, edit @free, @day)
}

// The copies of one edition, and the line of teams that have them or are waiting for one.
//
// Nothing runs when a van calls. A shelf is saved as of some day, and whoever looks at it next
// brings it up to date, so the vans keep to their days even while the server is down.
import server/store
import ./branches { Branch, van_days }
import ./calendar { Day }

// This counts from the day that a copy is sent, since it's kept from rivals from then on.
pub const loan_days = 7

// The team has the copy from the start of the day that it arrives, to the start of the day it's
// due back. `due` is the day that the team was promised, and `due_back` is the one that it's shown,
// which a waiting rival may bring forward.
pub data Loan { home: Branch, sent: Day, arrives: Int, due: Int }

// A team's place in the line. It has no loan while the team is waiting.
pub data Place { team: Text, branch: Branch, since: Day, loan: Loan? = none }

// All that a team can do to a line.
pub type Move = request(Branch) | renew | leave

pub type Refusal = already_requested | not_requested | not_in_hand | rival_waiting

pub type Shelf {
  pub readonly day: Day = 1,
  pub readonly line: List<Place> = [],  // In the order that the teams asked.
  free: List<Branch>,
  readers: Set<Text> = Set(),  // The teams that a copy has ever reached.
}
  // No team keeps a copy from a waiting rival for more than one loan period.
  // allow(slow-guard): a line has at most one place for each of a hunt's teams
  claim every holder in @line {
    every rival in @line {
      if holder.loan is some(loan) and rival.loan is none {
        @day < loan.due_back(waiting_since(@line)) <= max(loan.sent, rival.since) + loan_days
      }
    }
  }
  // Nor does it get a second turn first. It has one place, and nobody behind a waiting team is
  // served.
  // allow(slow-guard): as above
  claim is_in_turn(@line)
  // No copy is ever overdue, or promised for more than a loan period from today or from its
  // arrival.
  // allow(slow-guard): as above
  claim every place in @line {
    place.since <= @day
      and if place.loan is some(loan) {
        @day < loan.due_back(waiting_since(@line))
          and loan.due <= max(@day, loan.arrives) + loan_days
      }
  }
  // A copy spends three to five days on the van.
  claim every place in @line {
    if place.loan is some(loan) {
      place.since + 3 <= loan.arrives <= loan.sent + 5
        and (@day < loan.arrives or @readers.has(place.team))
    }
  }
  // Whatever anyone does, a loan has the week from the day that it was sent. So it reaches its team
  // before it's due back.
  // allow(slow-guard): as above
  claim every place in @line {
    if place.loan is some(loan) {
      loan.sent <= @day and loan.sent + 7 <= loan.due_back(waiting_since(@line))
    }
  }
  // No copy sits idle while a team waits. So a free copy goes to the first who waits.
  claim @free.is_empty() or every place in @line { place.loan is not none }
  // Only a day's passing brings a book to a team.
  claim every method { @day > old @day or @readers == old @readers }
  // No copy is lost or doubled, and each goes back to its own branch.
  claim every method {
    every branch: Branch { @copies_from(branch) == (old self).copies_from(branch) }
  }

pub Shelf is store.Row

// Whether each team has one place, in the order that they asked, with those who wait at the back.
spec fn is_in_turn(line: [Place]) -> Bool {
  every later in 0..line.size {
    every earlier in 0..later {
      line[earlier].team != line[later].team
        and line[earlier].since <= line[later].since
        and (line[earlier].loan is not none or line[later].loan is none)
    }
  }
}

// The day that the first team which is still waiting asked.
fn waiting_since(line: [Place]) -> Day? { line.first_where(place => place.loan is none)?.since }

// Which copy is nearest to a team's branch. A tie goes to the home that's first in the ring.
fn distance(home: Branch, to: Branch) -> (Int, Int) { (van_days(home, to), Int(home)) }

fn Loan.new(home: Branch, to: Branch, today: Day) -> Loan {
  Loan { home, sent: today, arrives: today + van_days(home, to), due: today + loan_days }
}

// The day that the copy is due back, if a rival has waited since that day. A loan that was renewed
// on the van could run for more than a loan period after they asked, so it's cut short.
fn Loan.due_back(self, rival_since: Day?) -> Int {
  since = rival_since else return @due
  min(@due, max(@sent, since) + loan_days)
}

// The same, as the line stands. If that's early, and no waiting team is then sent this copy, it
// stays until its own `due`.
pub fn Shelf.due_back(self, loan: Loan) -> Int {
  // A loan is cut short only for a waiting rival, and by no more than that rival is owed.
  claim result <= loan.due
  claim result == loan.due or any rival in @line {
    rival.loan is none and result == max(loan.sent, rival.since) + 7
  }

  loan.due_back(waiting_since(@line))
}

// Whether each of these places was there before, with the same loan if it had one.
spec fn extends_no_loan(before: [Place], after: [Place]) -> Bool {
  every place in after {
    any was in before {
      was.team == place.team
        and was.since == place.since
        and (was.loan is none or was.loan == place.loan)
    }
  }
}

// Whether this is the same place, with no change but that a waiting team may have been sent a copy
// on that day.
spec fn is_same_or_served(before: Place, after: Place, day: Int) -> Bool {
  after.team == before.team
    and after.branch == before.branch
    and after.since == before.since
    and (after.loan == before.loan
      or (before.loan is none
        and after.loan is some(loan)
        and loan.sent == day
        and day + 3 <= loan.arrives <= day + 5
        and loan.due == day + 7))
}

spec fn only_serves(before: [Place], after: [Place], day: Int) -> Bool {
  after.size == before.size
    and every at in 0..before.size { is_same_or_served(before[at], after[at], day) }
}

spec fn lent_from(line: [Place], branch: Branch) -> Int {
  line.count(place => place.loan is some(loan) and loan.home == branch)
}

// How many of the copies are that branch's, whether they're free or lent.
pub spec fn Shelf.copies_from(self, branch: Branch) -> Int {
  @free.count_of(branch) + lent_from(@line, branch)
}

spec fn is_waiting(line: [Place], team: Str) -> Bool {
  any place in line { place.team == team and place.loan is none }
}

// Whether any two of these teams were in the line before, in the same order.
spec fn keeps_order(before: [Place], after: [Place]) -> Bool {
  every later in 0..after.size {
    every earlier in 0..later {
      any j in 0..before.size {
        any i in 0..j {
          before[i].team == after[earlier].team and before[j].team == after[later].team
        }
      }
    }
  }
}

// Whether a team that was waiting has been sent that loan's copy on that day.
spec fn is_passed_on(loan: Loan, before: [Place], after: [Place], day: Int) -> Bool {
  any place in after {
    is_waiting(before, place.team)
      and place.loan is some(next)
      and next.home == loan.home
      and next.sent == day
  }
}

pub fn Shelf.new(copies: [Branch]) -> Shelf {
  claim result.line.is_empty() and result.readers.is_empty()
  claim every branch: Branch { result.copies_from(branch) == copies.count_of(branch) }

  Shelf { free: copy copies }
}

pub fn Shelf.place_of(self, team: Str) -> Place? { @line.first_where(place => place.team == team) }

pub fn Shelf.is_in_hand(self, team: Str) -> Bool {
  claim result == @line.any(place => {
    place.team == team and place.loan is some(loan) and loan.arrives <= @day < @due_back(loan)
  })

  @place_of(team)?.loan is some(loan) and loan.arrives <= @day
}

pub fn Shelf.has_reached(self, team: Str) -> Bool { @readers.has(team) }

// The shelf as it is on that day, if nobody makes a move until then.
pub fn Shelf.on(take self, today: Day) -> Shelf {
  claim result.day == max(@day, today)
  claim if today <= @day { identical(result, self) }

  var shelf = take self
  shelf.advance_to(today)
  shelf
}

// A shelf never goes back, even if the clock does.
fn Shelf.advance_to(edit self, today: Day) {
  claim @day == max(old @day, today)
  claim extends_no_loan(old @line, @line)

  // A team loses its place only once it has had the book, and any loan that it had has run out.
  claim every was in old @line {
    (any place in @line { place.team == was.team })
      or (@has_reached(was.team)
        and if was.loan is some(loan) { (old self).due_back(loan) <= @day })
  }

  // Nobody is served before a team that was ahead of it.
  claim every later in 0..(old @line).size {
    every earlier in 0..later {
      if is_waiting(@line, (old @line)[earlier].team) { is_waiting(@line, (old @line)[later].team) }
    }
  }

  // Whatever the others hold, the first team that's waiting is sent a copy within a week.
  claim if @day >= old @day + 7 and any branch: Branch { @copies_from(branch) > 0 } {
    if (old @line).first_where(place => place.loan is none) is some(first) {
      not is_waiting(@line, first.team)
    }
  }

  // A book reaches only a team that's in line, and no sooner than a van could bring it.
  claim every team: Text {
    if @has_reached(team) and not (old self).has_reached(team) {
      any was in old @line {
        was.team == team and (was.loan?.arrives else old @day + 3) <= @day
      }
    }
  }

  while @day < today {
    invariant @day >= old @day and extends_no_loan(old @line, @line)
    invariant keeps_order(old @line, @line)
    invariant every later in 0..(old @line).size {
      every earlier in 0..later {
        if is_waiting(@line, (old @line)[earlier].team) {
          is_waiting(@line, (old @line)[later].team)
        }
      }
    }

    invariant every place in @line {
      if place.loan is some(loan) {
        any was in old @line {
          was.team == place.team and (was.loan?.arrives else old @day + 3) <= loan.arrives
        }
      }
    }

    invariant every team: Text {
      if @has_reached(team) and not (old self).has_reached(team) {
        any was in old @line {
          was.team == team and (was.loan?.arrives else old @day + 3) <= @day
        }
      }
    }

    @start_next_day()
  }
}

// The vans' call. Books arrive, the copies that are due go to waiting teams, and the rest of the
// loans that have run out go back on the shelf.
fn Shelf.start_next_day(edit self) {
  require @day < calendar.last_day
  claim @day == old @day + 1

  // Those who stay keep their order, and nothing changes for them unless they're sent a copy.
  claim keeps_order(old @line, @line)
  claim every place in @line {
    any was in old @line { is_same_or_served(was, place, @day) }
  }

  // A team loses its place only on the day that its loan was shown as due.
  claim every was in old @line {
    (was.loan is some(loan) and (old self).due_back(loan) <= @day)
      or any place in @line { is_same_or_served(was, place, @day) }
  }

  claim every team: Text {
    @readers.has(team)
      == ((old @readers).has(team)
        or any was in old @line { was.team == team and was.loan?.arrives == @day })
  }

  // A loan ends early only if its copy is sent to a waiting team that day.
  claim every was in old @line {
    if was.loan is some(loan) and @day < loan.due and not @line.has(was) {
      is_passed_on(loan, old @line, @line, @day)
    }
  }

  @day += 1
  note_arrivals(@line, edit @readers, @day)
  pass_on_due_copies(edit @line, @day)
  shelve_finished_loans(edit @line, edit @free, @day)
}

fn note_arrivals(line: [Place], edit readers: Set<Text>, today: Day) {
  claim every team: Text {
    readers.has(team)
      == ((old readers).has(team)
        or any place in line { place.team == team and place.loan?.arrives == today })
  }

  for place in line {
    if place.loan?.arrives == today { readers.add(place.team) }
  }
}

// Sends each waiting team in turn the nearest copy that's due back, which ends that loan. There's
// no other to choose from, since no copy is free while a team waits.
fn pass_on_due_copies(edit line: List<Place>, today: Day) {
  proved require is_in_turn(line)
  claim is_in_turn(line) and keeps_order(old line, line)
  claim every branch: Branch { lent_from(line, branch) == lent_from(old line, branch) }
  claim every place in line {
    any was in old line { is_same_or_served(was, place, today) }
  }

  // A team loses its place only if its copy was due back, and has been passed on.
  claim every was in old line {
    (any place in line { is_same_or_served(was, place, today) })
      or (was.loan is some(loan)
        and loan.due_back(waiting_since(old line)) <= today
        and is_passed_on(loan, old line, line, today))
  }

  // If anyone still waits, then no team has kept a copy that was due back.
  claim waiting_since(line) is none or every place in line {
    if place.loan is some(loan) { today < loan.due_back(waiting_since(old line)) }
  }

  // A copy that was shown as due stays on offer, even once the rival who shortened it is served.
  rival_since = waiting_since(line)
  while line.find_where(place => place.loan is none) is some(next) {
    to = line[next].branch
    (holder, home) = nearest_due(line[..next], to, today, rival_since) else return
    line[next].loan = Loan(home, to, today)
    _ = line.remove(holder)
  }
}

// Of the copies that are due back, the one that's nearest to that branch: its holder's position in
// the line, and its home.
fn nearest_due(holders: [Place], to: Branch, today: Day, rival_since: Day?) -> (Int, Branch)? {
  claim if result is some((at, home)) {
    holders.get(at)?.loan is some(loan)
      and loan.home == home
      and loan.due_back(rival_since) <= today
  } else {
    every place in holders {
      if place.loan is some(loan) { today < loan.due_back(rival_since) }
    }
  }

  var due = List<(Int, Branch)>()
  for at, place in holders {
    if place.loan is some(loan) and loan.due_back(rival_since) <= today {
      due.push((at, loan.home))
    }
  }

  due.min_by(((_, home)) => distance(home, to))
}

// Ends the loans that have run their full course. One that was only shortened goes on, since no
// rival was sent its copy.
fn shelve_finished_loans(edit line: List<Place>, edit free: List<Branch>, today: Day) {
  proved require is_in_turn(line)
  claim is_in_turn(line) and keeps_order(old line, line)
  claim every branch: Branch {
    free.count_of(branch) + lent_from(line, branch)
      == (old free).count_of(branch) + lent_from(old line, branch)
  }

  claim every place in line { (old line).has(place) }
  claim every was in old line {
    line.has(was) == if was.loan is some(loan) { today < loan.due } else { true }
  }

  // Nothing changes unless a loan has run out, so no copy is left idle while a team waits.
  claim (line == old line and free == old free)
    or any was in old line { was.loan is some(loan) and loan.due <= today }

  while line.find_where(place => place.loan is some(loan) and loan.due <= today) is some(at) {
    give_up_place(edit line, edit free, at)
  }
}

// Removes a place from the line, and frees its copy if it had one.
fn give_up_place(edit line: List<Place>, edit free: List<Branch>, at: Int) {
  if line.remove(at).loan is some(loan) { free.push(loan.home) }
}

// Sends each waiting team in turn the nearest free copy, for as long as there is one.
fn send_copies(edit line: List<Place>, edit free: List<Branch>, today: Day) {
  claim only_serves(old line, line, today)
  claim free.is_empty() or every place in line { place.loan is not none }
  claim every later in 0..line.size {
    every earlier in 0..later {
      if line[earlier].loan is none { line[later].loan == (old line)[later].loan }
    }
  }

  claim every branch: Branch {
    free.count_of(branch) + lent_from(line, branch)
      == (old free).count_of(branch) + lent_from(old line, branch)
  }

  claim every branch: Branch {
    free.count_of(branch) == (old free).count_of(branch) or any at in 0..line.size {
      (old line)[at].loan is none and line[at].loan?.home == branch
    }
  }

  while line.find_where(place => place.loan is none) is some(next) {
    to = line[next].branch
    nearest = free.find_min_by(home => distance(home, to)) else return
    line[next].loan = Loan(free.remove(nearest), to, today)
  }
}

pub fn Shelf.after(take self, team: Str, move: Move) -> Shelf {
  claim if succeeds {
    result.day == @day
      and (@place_of(team) is none) == (move is :request(_))
      and (result.place_of(team) is none) == (move is :leave)
  }

  var shelf = take self
  match move {
    :request(branch) => shelf.request(team, branch)
    :renew => shelf.renew(team)
    :leave => shelf.leave(team)
  }

  shelf
}

fn Shelf.request(edit self, team: Str, branch: Branch) {
  // A request joins the back of the line.
  claim fails == (old @line).any(place => place.team == team)
  claim if succeeds {
    @line.map(place => place.team) == (old @line).map(place => place.team) + [team]
  }

  claim if succeeds {
    only_serves(old @line + [Place { team, branch, since: @day }], @line, @day)
  }

  // It never takes a day from a team that already has the book in hand.
  claim every was in old @line {
    if was.loan is some(loan) and loan.arrives <= @day {
      @due_back(loan) == (old self).due_back(loan)
    }
  }

  if @place_of(team) is not none { fail Refusal.already_requested }

  @line.push(Place { team, branch, since: @day })
  send_copies(edit @line, edit @free, @day)
  prove waiting_since(@line) == waiting_since(old @line)
    or (waiting_since(old @line) is none and waiting_since(@line) == @day)
}

// The new period starts today, or when the book arrives if it's still on the van. It doesn't start
// when the old one ends, or a rival who asked tomorrow could wait for nearly two.
fn Shelf.renew(edit self, team: Str) {
  claim if (old @line).any(place => place.loan is none) { fails and @line == old @line }
  claim succeeds
    == ((old self).place_of(team) is not none and (old @line).all(it => it.loan is not none))
  claim @line.size == (old @line).size and every at, was in old @line {
    if succeeds and was.team == team {
      was.loan is some(loan)
        and @line[at] == Place { ..was, loan: Loan { ..loan, due: max(@day, loan.arrives) + 7 } }
    } else {
      @line[at] == was
    }
  }

  // Nobody's book arrives on another day, can be read any earlier, or has to go back sooner.
  claim every at, was in old @line {
    @is_in_hand(was.team) == (old self).is_in_hand(was.team)
      and if was.loan is some(before) {
        @line[at].loan is some(after)
          and after.arrives == before.arrives
          and @due_back(after) >= (old self).due_back(before)
      }
  }

  at = @line.find_where(place => place.team == team) else fail Refusal.not_requested
  loan = @line[at].loan else fail Refusal.not_in_hand
  if @line.any(place => place.loan is none) { fail Refusal.rival_waiting }

  @line[at].loan = Loan { ..loan, due: max(@day, loan.arrives) + loan_days }
}

// Returns the team's copy, or gives up its place if it's still waiting.
fn Shelf.leave(edit self, team: Str) {
  claim extends_no_loan(old @line, @line)
  claim @line.all(place => place.team != team)
  claim if (old @line).find_where(place => place.team == team) is some(at) {
    succeeds and only_serves((old @line).without(at), @line, @day)
  } else {
    fails and @line == old @line
  }

  at = @line.find_where(place => place.team == team) else fail Refusal.not_requested
  give_up_place(edit @line, edit @free, at)
  send_copies(edit @line, edit @free, @day)
}

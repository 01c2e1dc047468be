// The copies of one edition, and the line of teams that have them or are waiting for one.
//
// Nothing runs when a van calls. A shelf is saved as of some day, and whoever looks at it next
// brings it up to date, so the vans keep to their days even while the server is down.
import server/store
import ./branches { Branch, van_days }
import ./calendar { Day }

// This counts from the day that a copy is sent, since it's kept from rivals from then on.
pub const loan_days = 7

// The team has the copy from the start of the day that it arrives, to the start of the day it's
// due.
pub data Loan { home: Branch, sent: Day, arrives: Int, due: Int }

// A team's place in the line. It has no loan while the team is waiting.
pub data Place { team: Text, branch: Branch, since: Day, loan: Loan? = none }

pub type Refusal = already_requested | not_requested | not_in_hand | rival_waiting

pub type Shelf {
  pub readonly day: Day = 1,
  pub readonly line: List<Place> = [],  // In the order that the teams asked.
  free: List<Branch>,
  readers: Set<Text> = Set(),  // The teams that a copy has ever reached.
}
  // No team keeps a copy from a waiting rival for more than one loan period.
  // allow(slow-guard): a line has at most one place for each of a hunt's teams
  claim every holder in @line {
    every rival in @line {
      if holder.loan is some(loan) and rival.loan is none {
        loan.due <= max(loan.sent, rival.since) + loan_days
      }
    }
  }
  // Nor does it get a second turn first. It has one place, and nobody behind a waiting team is
  // served.
  // allow(slow-guard): as above
  claim every later in 0..@line.size {
    every earlier in 0..later {
      @line[earlier].team != @line[later].team
        and (@line[earlier].loan is not none or @line[later].loan is none)
    }
  }
  // No copy is ever overdue, or promised for more than a loan period from today.
  claim every place in @line {
    place.since <= @day and if place.loan is some(loan) { @day < loan.due <= @day + loan_days }
  }

pub Shelf is store.Row

// Whether each of these places was there before, with the same loan if it had one.
spec fn extends_no_loan(before: [Place], after: [Place]) -> Bool {
  every place in after {
    any was in before {
      was.team == place.team
        and was.since == place.since
        and (was.loan is none or was.loan == place.loan)
    }
  }
}

pub fn Shelf.new(copies: [Branch]) -> Shelf { Shelf { free: copy copies } }

pub fn Shelf.place_of(self, team: Str) -> Place? { @line.first_where(place => place.team == team) }

pub fn Shelf.is_in_hand(self, team: Str) -> Bool {
  claim result == @line.any(place => {
    place.team == team and place.loan is some(loan) and loan.arrives <= @day < loan.due
  })

  @place_of(team)?.loan is some(loan) and loan.arrives <= @day
}

pub fn Shelf.has_reached(self, team: Str) -> Bool { @readers.has(team) }

// A shelf never goes back, even if the clock does.
pub fn Shelf.advance_to(edit self, today: Day) {
  claim @day == max(old @day, today)
  claim extends_no_loan(old @line, @line)

  while @day < today { @start_next_day() }
}

fn Shelf.start_next_day(edit self) {
  require @day < calendar.last_day
  claim @day == old @day + 1 and extends_no_loan(old @line, @line)

  today = @day + 1
  for place in @line {
    loan = place.loan else continue
    if loan.arrives == today { @readers.add(place.team) }
    if loan.due <= today { @free.push(loan.home) }
  }

  @line.retain(place => not place.is_due(today))
  @day = today
  @send_copies()
}

fn Place.is_due(self, today: Int) -> Bool { @loan is some(loan) and loan.due <= today }

// Sends each waiting team in turn the nearest free copy, for as long as there is one.
fn Shelf.send_copies(edit self) {
  claim extends_no_loan(old @line, @line)

  while @line.find_where(place => place.loan is none) is some(next) {
    to = @line[next].branch
    nearest = @free.find_min_by(home => (van_days(home, to), Int(home))) else return
    home = @free.remove(nearest)
    @line[next].loan = Loan {
      home,
      sent: @day,
      arrives: @day + van_days(home, to),
      due: @day + loan_days,
    }
  }
}

pub fn Shelf.request(edit self, team: Str, branch: Branch) {
  // A request joins the back of the line.
  claim fails == (old @line).any(place => place.team == team)
  claim if succeeds {
    @line.map(place => place.team) == (old @line).map(place => place.team) + [team]
  }

  claim if succeeds {
    extends_no_loan(old @line + [Place { team, branch, since: @day }], @line)
  }

  if @place_of(team) is not none { fail Refusal.already_requested }

  @line.push(Place { team, branch, since: @day })
  @send_copies()
}

// The new period starts today, and not when the old one ends. Otherwise a rival who asked tomorrow
// could wait for nearly two.
pub fn Shelf.renew(edit self, team: Str) {
  claim if (old @line).any(place => place.loan is none) { fails and @line == old @line }

  at = @line.find_where(place => place.team == team) else fail Refusal.not_requested
  loan = @line[at].loan else fail Refusal.not_in_hand
  if loan.arrives > @day { fail Refusal.not_in_hand }
  if @line.any(place => place.loan is none) { fail Refusal.rival_waiting }

  @line[at].loan = Loan { ..loan, due: @day + loan_days }
}

// Returns the team's copy, or gives up its place if it's still waiting.
pub fn Shelf.leave(edit self, team: Str) {
  claim extends_no_loan(old @line, @line)
  claim @line.all(place => place.team != team)

  at = @line.find_where(place => place.team == team) else fail Refusal.not_requested
  if @line.remove(at).loan is some(loan) { @free.push(loan.home) }
  @send_copies()
}

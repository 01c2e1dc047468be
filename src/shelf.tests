import random

fn due_of(shelf: Shelf, team: Str) -> Int? { shelf.due_back(try shelf.place_of(team)?.loan) }

test "the nearest copy is sent, arrives by van, and goes back after a week" {
  var shelf = Shelf([:corrin, :eastholm])
  shelf.request("owls", :alderwick)
  shelf.advance_to(4)
  expect not shelf.is_in_hand("owls") and not shelf.has_reached("owls")

  shelf.advance_to(5)
  expect shelf.is_in_hand("owls")

  shelf.advance_to(7)
  expect shelf.is_in_hand("owls")

  shelf.advance_to(8)
  expect shelf.place_of("owls") is none and shelf.has_reached("owls")
}

test "a copy passes down the line on its days, though nobody looks" {
  var shelf = Shelf([:corrin])
  for team in ["owls", "moths", "mice"] { shelf.request(team, :corrin) }
  shelf.advance_to(16)
  expect shelf.has_reached("moths") and due_of(shelf, "mice") == 22

  shelf.advance_to(2)
  expect shelf.day == 16
}

test "a renewal runs from today, and is refused once a rival waits" {
  var shelf = Shelf([:corrin])
  shelf.request("owls", :corrin)
  shelf.advance_to(4)
  for _ in 0..3 { shelf.renew("owls") }
  expect due_of(shelf, "owls") == 11

  shelf.request("moths", :corrin)
  expect shelf.renew("owls") fails :rival_waiting
  expect shelf.renew("moths") fails :not_in_hand
}

// The Owls are sent the only copy on day 1, and renew it. It arrives on day 6.
fn renewed_on_van() -> Shelf {
  Shelf([:alderwick]).after("owls", :request(:corrin)).after("owls", :renew)
}

test "a renewal on the van runs from the book's arrival, and is refused once a rival waits" {
  var shelf = renewed_on_van()
  expect due_of(shelf, "owls") == 13

  shelf.request("moths", :corrin)
  expect shelf.renew("owls") fails :rival_waiting
}

test "a rival waits no more than a week for a book that was renewed on the van" {
  (asked, due) = each((1, 8), (3, 10), (5, 12), (6, 13), (12, 13))
  var shelf = renewed_on_van().on(asked)
  shelf.request("moths", :corrin)
  expect due_of(shelf, "owls") == due and shelf.on(due - 1).is_in_hand("owls")

  shelf.advance_to(due)
  expect shelf.place_of("owls") is none and due_of(shelf, "moths") == due + 7
}

test "a rival who cancels no longer shortens a renewal" {
  var shelf = renewed_on_van().on(2).after("moths", :request(:corrin)).on(4)
  shelf.request("mice", :corrin)
  expect due_of(shelf, "owls") == 9

  shelf.advance_to(8)
  shelf.leave("moths")
  expect due_of(shelf, "owls") == 11

  shelf.leave("mice")
  expect due_of(shelf, "owls") == 13 and shelf.on(12).is_in_hand("owls")
}

test "nor does a rival who is sent another copy" {
  var shelf = Shelf([:alderwick, :corrin])
  for team in ["mice", "owls"] { shelf.request(team, :corrin) }
  shelf.renew("owls")
  shelf.advance_to(3)
  shelf.request("moths", :corrin)
  expect due_of(shelf, "owls") == 10

  shelf.advance_to(12)
  expect due_of(shelf, "moths") == 15 and due_of(shelf, "owls") == 13
}

test "a team that asks again goes behind its rival" {
  var shelf = Shelf([:corrin])
  for team in ["owls", "moths"] { shelf.request(team, :corrin) }
  expect shelf.request("owls", :corrin) fails :already_requested

  shelf.leave("owls")
  shelf.request("owls", :corrin)
  expect due_of(shelf, "moths") == 8 and due_of(shelf, "owls") is none

  shelf.advance_to(5)
  expect not shelf.has_reached("owls")
}

type Name = owls | moths | mice | wrens
type Step = request | renew | leave
type Copies = List<Branch> where 1 <= it.size <= 3

// This watches from outside, and counts the days on which each team has a copy and a rival waits.
test "whatever teams do for a month, none keeps a waiting rival from a book for over a week" (
  copies: Copies,
  seed: i128,
) {
  var rng = random.new(seed), shelf = Shelf(copies), days_kept = Map<(Name, Name), Int>()
  for day in 1..=30 {
    shelf.advance_to(day)
    for _ in 0..rng.below(6) {
      team = Name.all[rng.below(4)]
      match [Step.request, :request, :renew, :renew, :renew, :leave][rng.below(6)] {
        :request => shelf.request(team.name, Branch.all[Int(team)]) catch _ {}
        :renew => shelf.renew(team.name) catch _ {}
        :leave => {
          shelf.leave(team.name) catch _ {}
          days_kept.retain(((_, rival), _) => rival != team)
        }
      }
    }

    holders = Name.all.filter(team => due_of(shelf, team.name) is not none)
    waiting = Name.all.filter(team => shelf.place_of(team.name) is some(it) and it.loan is none)
    expect holders.size == min(copies.size, holders.size + waiting.size)

    days_kept.retain(((_, rival), _) => waiting.has(rival))
    for holder in holders {
      for rival in waiting { days_kept.increment((holder, rival)) }
    }

    expect days_kept.all((_, days) => days <= 7)
  }
}

// A slow model of lending, which follows each copy. An edition has at most one at a branch.
data Held { team: Name, sent: Int, arrives: Int, due: Int }
data Model { copies: List<Branch>, held: Map<Branch, Held>, waiting: List<(Name, Int)> }

fn branch_of(team: Name) -> Branch { Branch.all[Int(team)] }

fn Model.shown_due(self, held: Held) -> Int {
  (_, asked) = @waiting.first() else return held.due
  min(held.due, max(held.sent, asked) + 7)
}

// Each waiting team in turn takes the nearest copy that's free or shown as due. Any other stays
// where it is until its own loan runs out.
fn Model.run_vans(edit self, day: Int) {
  var offered = @copies.filter(home => @held.get(home).map(it => @shown_due(it) <= day) else true)
  while @waiting.first() is some((team, _)) {
    home = offered.min_by(it => (van_days(it, branch_of(team)), Int(it))) else break
    arrives = day + van_days(home, branch_of(team))
    @held[home] = Held { team, sent: day, arrives, due: day + 7 }
    offered.retain(it => it != home)
    _ = @waiting.remove(0)
  }

  @held.retain((_, held) => day < held.due)
}

fn Model.make_move(edit self, team: Name, step: Step, day: Int) {
  match step {
    :request => if not @held.any((_, it) => it.team == team)
        and not @waiting.any(it => it.0 == team) {
      @waiting.push((team, day))
    }
    :renew => for home in @held.keys() {
      edit held = @held.get(home) else continue
      if held.team == team and @waiting.is_empty() { held.due = max(day, held.arrives) + 7 }
    }
    :leave => {
      @held.retain((_, it) => it.team != team)
      @waiting.retain(it => it.0 != team)
    }
  }

  @run_vans(day)
}

test "whatever teams do for a month, each has the copy and the dates that the model gives it" (
  seed: i128,
) {
  var rng = random.new(seed)
  copies = rng.sample(Branch.all, each(1..=3))
  var shelf = Shelf(copies), model = Model { copies, held: Map(), waiting: [] }
  for day in 1..=30 {
    shelf.advance_to(day)
    model.run_vans(day)

    // Moves come in bursts, so that teams renew on the same vans, and loans then run their course.
    for _ in 0..(if rng.chance(0.2) { 2 + rng.below(3) } else { 0 }) {
      team = Name.all[rng.below(4)]
      steps: List<Step> = match rng.below(6) {
        0 => [:leave]
        1 => [:request]
        else => [:request, :renew]
      }

      for step in steps {
        model.make_move(team, step, day)
        match step {
          :request => shelf.request(team.name, branch_of(team)) catch _ {}
          :renew => shelf.renew(team.name) catch _ {}
          :leave => shelf.leave(team.name) catch _ {}
        }
      }
    }

    expect shelf.line.filter(it => it.loan is none).map(it => copy it.team)
      == model.waiting.map(it => "{it.0}")
    expect shelf.line.count(it => it.loan is not none) == model.held.size
    for home, held in model.held {
      expect shelf.place_of(held.team.name)?.loan is some(loan)
        and (loan.home, loan.arrives, shelf.due_back(loan))
          == (home, held.arrives, model.shown_due(held))
    }
  }
}

// The consortium's branches, in their order on the vans' circular route.

pub type Branch = alderwick | brayford | corrin | dunmere | eastholm

// A photocopy takes this long from any branch, even while every copy of the book is on loan.
pub const photocopy_days = 2

// A loan takes three days, and one more for each stop between the branches, the shorter way round.
pub fn van_days(from: Branch, to: Branch) -> Int {
  claim 3 <= result <= 5

  stops = (Int(from) - Int(to)).abs()
  3 + min(stops, Branch.all.size - stops)
}

test van_days {
  :corrin, :corrin      => 3
  :alderwick, :eastholm => 4
  :dunmere, :brayford   => 5
  :alderwick, :dunmere  => 5
}

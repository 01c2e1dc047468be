// The consortium's branches, in their order on the vans' circular route.

pub type Branch = alderwick | brayford | corrin | dunmere | eastholm

// A photocopy takes this long from any branch, even while every copy of the book is on loan.
pub const photocopy_days = 2

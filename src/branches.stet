// The consortium's branches, in their order on the vans' circular route.

pub type Branch = alderwick | brayford | corrin | dunmere | eastholm

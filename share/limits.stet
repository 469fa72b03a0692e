// The sizes that the server allows. The page uses them to offer only what would be accepted.

pub const max_shelves = 30
pub const max_per_shelf = 30

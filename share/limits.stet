// What the server allows. The page uses these to offer only what would be accepted.

pub const max_shelves = 30
pub const max_per_shelf = 30
pub const max_people = 30
pub const invitation_days = 14

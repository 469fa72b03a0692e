// The limits as the claims know them. These repeat the code's own on purpose, and only claims may
// use them. So a slip in one of the code's limits breaks a proof, where it would otherwise change
// the claim too. To change a limit, change both.

pub const per_shelf = 30                 // max_per_shelf in share/limits.stet
pub const entries_a_day = 2000           // max_entries_a_day in state.stet
pub const invitations_a_day = 40         // max_invitations_a_day in people.stet
pub const invitations_to_an_address = 3  // max_invitations_to_an_address in people.stet
pub const shown_steps = 10               // shown_steps in putting_back.stet

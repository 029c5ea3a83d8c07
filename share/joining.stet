// Whether people can create their own accounts. The plan names the store's customers, so a floor
// manager has to invite each planner.
pub const anyone_may_join = false

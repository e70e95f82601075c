// Whether people can create their own accounts. The board shows unpublished work, so a leader has
// to invite each of them.
pub const anyone_may_join = false

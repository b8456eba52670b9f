// Whether people can create their own accounts. They can't, since nobody else could undo a
// stranger's bookings, so a manager invites each of them.
pub const anyone_may_join = false

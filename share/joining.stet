// Whether people can create their own accounts. They see nothing until an admin gives them a role.
// If this is false, an admin has to invite each of them.
pub const anyone_may_join = true

// Whether people can create their own accounts. The laboratory invites each of them instead, since
// a stranger has no business with the plant's water.
pub const anyone_may_join = false

// Whether people can create their own accounts. Every member may read the brigade's timelines, so
// an admin has to invite each of them.
pub const anyone_may_join = false

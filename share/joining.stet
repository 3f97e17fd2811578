// Whether people can create their own accounts. If not, staff have to invite each of them.
// A load shows only its hauler's name, so a stranger who joined could pose as any hauler.
pub const anyone_may_join = false

// Whether people can create their own accounts. The schedule says when each engineer is away, so a
// team lead has to invite them. `State.rules` insists on that too.
pub const anyone_may_join = false

// Whether people can create their own accounts. The desk holds travelers' names, so a supervisor
// has to invite each agent.
pub const anyone_may_join = false

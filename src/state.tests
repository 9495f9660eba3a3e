// Only this module can make a State, since some of its tables are private.
pub fn empty_state() -> State { State {} }

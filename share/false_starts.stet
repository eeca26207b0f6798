// How long a clerk has to undo a start. The server and the desk both go by this.
pub fn can_be_undone(started: Moment, now: Moment) -> Bool { now - started < 30s }

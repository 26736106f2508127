// What the server does as its memory fills. Near the limit, any change to the sessions may panic.
import serving
import tasks

const retry_interval = 1s

// The server has no room for another session or invitation, and nothing has changed.
pub data NoMemory {}

// How full memory may be for each, in percent of its limit. From 75, connections start to be
// stopped, so the rest is left for the sessions that are already there.
pub table Addition | max_use: Int {
  session          | 55
  invitation       | 60
}

pub fn has_room_for(addition: Addition) -> Bool { not serving.lasts_past(addition.max_use, 0) }

// Runs one round of a background loop, and sleeps for as long as it returns. Returns false if the
// loop has been canceled. A panic in the background would end the server, so a round that runs out
// of memory is left to be tried again.
pub fn work_and_pause(round: concurrent fn() -> Duration) -> Bool {
  pause = tasks.isolated(round) catch _ { retry_interval }
  tasks.sleep(pause) is :woke
}

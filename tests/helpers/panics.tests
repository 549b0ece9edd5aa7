// For the tests of calls that have to stop the program.

import sim
import tasks

pub fn is_stopped(call: fn()) -> Bool {
  sim.allow_panics(3)
  tasks.isolated(() => call()) catch stop { return stop.reason == :panic }
  false
}

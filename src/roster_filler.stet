// Fills the roster after a start, in small changes. Until that's done, a new startup gets LATER.
import tasks
import server/rules
import ./state { database }

// Each change is small, so that it needs little memory and little is wasted if it's refused.
const records_per_change = 100
const retry_interval = 1s

// Gives up if a change is refused or stopped, as when the disk is full or memory is short. What has
// been done by then is kept.
pub fn try_now() {
  while not database.state().evidence.has_filled_roster() and tasks.yield_now() {
    tasks.isolated(() => {
      database.change(rules.no_caller(), (state, _) => state.fill_roster(records_per_change))
    }) catch _ {
      return
    }
  }
}

// Runs until it's canceled.
pub fn keep_trying() {
  while tasks.sleep(retry_interval) is :woke { try_now() }
}

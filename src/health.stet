// The health check, which passes while the database answers.
import tasks
import server/db

// A database that hangs counts as down, soon enough for the health check to say so in 10 seconds.
pub fn is_database_up() -> Bool {
  _ = tasks.limit_waits(3s, () => db.one<Int>("select 1")) catch _ { return false }
  true
}

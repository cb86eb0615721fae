// Tells monitoring whether this copy can reach its database. One task keeps asking the database, so
// a probe is answered at once, even if the database has gone silent.
import tasks
import server/db { Db }
import server/http
import ./access { User }

// A loss shows after `max_silence`. The way back takes at most a question that times out and a
// pause. Both have to be under 15 s.
const pause = 2s
const max_wait = 5s
const max_silence = 10s

pub data LastAnswer { at: MonotonicTime }

pub fn LastAnswer.record(edit self, at: MonotonicTime) { @at = at }
pub fn LastAnswer.time(self) -> MonotonicTime { @at }

pub locked port Heard = LastAnswer { record, time }

// The task asks one question at a time, so it uses one connection. That's apart from the routes',
// since after a failover, getting past all of their silent ones could take over 15 s.
pub fn open_database() -> db.Database {
  var watched = db.open_from_settings(db.all_serializable())

  // This opens no more connections. The library counts all calls to one database server together,
  // and only starts ours while that count is under our limit. With the usual 16, the task would
  // wait behind busy routes and report a loss, so it takes the highest limit that's allowed.
  watched.set_max_connections(1_024)
  watched
}

pub fn add_routes(edit router: http.Router<User>, watched: db.Database) {
  from watched

  router.background(() => {
    with Db = watched { watch_database() }
  })

  router.health("/healthz", () => Clock.monotonic() - Heard.time() < max_silence)
}

fn watch_database() {
  while tasks.sleep(pause) is :woke {
    _ = tasks.limit_waits(max_wait, () => db.one<Int>("select 1")) catch _ { continue }
    Heard.record(Clock.monotonic())
  }
}

// A planner's write holds a connection to the database while it waits for the outfitter's lock. So
// only a few are let that far, and a long push leaves the other connections free for reads.
import error
import server/http
import server/slots
import ./access { User }

pub const max_body = 1 << 20

const max_running = 4
const max_wait = 30s

pub data WriteQueue {}

pub WriteQueue is http.Order<User> {
  fn answer(self, edit arrived: http.Arrived<User>, steps: http.OrderSteps<User>) -> http.Response {
    arrived.require_path()
    route = arrived.require_route()

    // Accounts are written without the lock, and only staff get as far as it.
    takes_lock = route.writes
      and not arrived.pattern(route).starts_with("/accounts")
      and arrived.caller()?.role is some(:planner | :admin)
    if not takes_lock { return arrived.run(steps, route) }

    // This keeps a slow client from holding a slot. It also refuses a body that's too large, which
    // `run` would only do after trying `Planner.admit` in a transaction that can't take the lock.
    arrived.read_body(steps, max_body)
    slots.run_when_free("writes", () => max_running, max_wait, () => arrived.run(steps, route))
      else fail error.with_retry_after(error.unavailable("Too many writes are waiting."), 1s)
  }
}

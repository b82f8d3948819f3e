// Fills the memory of a server that was started with 64M.
import tasks
import web
import ./readme { check_write_documented }
import ./server { outcome }

const senders = 16
pub const padding: Text = "x".repeat(980)

// The names alone of this many would take more than the server's memory.
const max_strays = 70_000

// Sends a request for each number below `limit`, until each sender has had one refused. Returns the
// numbers that were.
pub fn until_refused(request: Str, limit: Int, send: concurrent fn(Int) -> Text) -> List<Int> {
  refused: List<Int?> = tasks.map_index(senders, first => {
    for number in first..limit by senders {
      reply = send(number)
      if reply != "200" {
        check_write_documented(request, reply)
        return some(number)
      }
    }

    none
  })

  refused.filter_map(number => number)
}

// Uploads outputs on Linux under new names. Every number below the result has one.
pub fn fill_with_strays(machine: web.Client) -> Int {
  refused = until_refused("an upload", max_strays, number => {
    outcome(machine, "PUT", "/actual/linux/stray/{number}/{padding}", "o")
  })

  refused.min() else panic("memory didn't fill")
}

// Opens the data folder of a build whose translations kept only their sources' own wordings.
//
// In version 1, article/cancel and article/leave include snippet/refund, which includes
// snippet/days, and their German translations write both out. Version 2 rewords article/leave. The
// release "longer" changes snippet/days and then puts article/cancel@de, and "back" undoes
// version 2.
import io
import server/listener
import ./client { as_writer, ask, check, publish, with_server }

const old_data = embed "old_data/"

fn after_upgrade(edit writer: listener.Connection) {
  check(edit writer, "STALE", "OK 2\narticle/leave@de")
  check(edit writer, "PREVIEW longer", "OK 2.14\npage cancel 2")

  // It has no ticks, and can take some.
  digest = ask(edit writer, "DIGEST longer 2.14")
  if digest.count(line => line.starts_with("passage ")) != 2 { panic("a passage is left out") }
  check(edit writer, "TICK longer 2.14 1 2", "OK")
  check(edit writer, "DIGEST longer 2.14", "OK end")

  // Its stamp was 2.16, from a preview that had no such last line.
  check(edit writer, "PREVIEW back", "OK 2.17\npage leave 1\ncleared article/leave@de")
  _ = publish(edit writer, [("snippet/days", "7 days")])
  check(edit writer, "STALE", "OK 3\narticle/cancel@de\narticle/leave@de")
}

// The translations aren't taken to be made from "7 days" now.
fn after_restart(edit writer: listener.Connection) {
  _ = publish(edit writer, [("snippet/days", "14 days")])
  check(edit writer, "STALE", "OK 4\narticle/leave@de")
}

fn main() {
  io.make_folders("data")
  for (name, contents) in old_data { io.save("data/{name}", contents) }
  port = client.free_port()
  with_server(port, () => as_writer(port, after_upgrade))
  with_server(port, () => as_writer(port, after_restart))
}

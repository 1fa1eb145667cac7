// previews --listen HOST:PORT [--data DIR]
//
// Serves help articles, and previews and publishes releases of them. The variable WRITERS holds the
// writers' tokens, as in "ann:TOKEN,bo:TOKEN". README.md describes the protocol.
import cli
import net
import system
import tasks
import server/config
import server/listener
import server/rules
import server/saved_state
import ./guarantees
import ./privacy
import ./state { database }
import ./talk

data Options is cli.Cli {
  listen: net.Address,  // where clients connect
  data: cli.File?,      // the folder that holds the content (data by default)
}

// A commit is one change, and saves the links of every page that it changes. A small release can
// change them all, so only the store's room limits its size.
const store_options: saved_state.Options = saved_state.Options { max_change_bytes: system.no_limit }

fn serve(address: net.Address, writers: config.Tokens) {
  has_listened = listener.serve(
    address.host,
    address.port,
    talk.options,
    port => Console.line("listening on {address.line_with_port(port)}"),
    connection => talk.handle_connection(edit connection, writers),
    talk.send_goodbye,
  )
  if not has_listened { tasks.quit(1) }
}

fn main() {
  system.private_file_modes()  // so that this machine's other users can't read the drafts
  options = cli.read<Options>("previews")
  writers = config.tokens_from_env("WRITERS")
  folder: Path = options.data?.path() else "data"
  with saved_state.Store = database.open_in(folder, store_options) {
    if not database.state().is_upgraded {
      database.change(rules.no_caller(), (state, _) => state.upgrade())
    }

    database.upkeep().run(() => serve(options.listen, writers))
  }
}

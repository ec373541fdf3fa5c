// stutter --games HOST:PORT --agents HOST:PORT [--data DIR]
//
// Collects frame timings from players' games, and explains their stutter to support agents.
// README.md describes the protocols.

import cli
import net
import system
import tasks
import server/config
import server/listener
import server/saved_state
import server/saved_state_disk
import ./collector
import ./state { database }
import ./talk

data Options is cli.Cli {
  games: net.Address,   // where games send their datagrams, over UDP
  agents: net.Address,  // where support agents connect, over TCP
  data: cli.File?,      // the folder that holds the sessions (data by default)
}

fn serve(options: Options, tokens: config.Tokens, games: net.Socket) {
  // These are the only two ways from the network to the sessions, and each has its own claims.
  claim never uses saved_state.Store except [talk.handle_connection, collector.handle_datagram]

  has_listened = listener.serve(
    options.agents.host,
    options.agents.port,
    talk.options,
    port => Console.line("listening for agents on {options.agents.line_with_port(port)}"),
    connection => talk.handle_connection(edit connection, tokens),
    talk.send_goodbye,
    background: () => {
      collector.serve(games)
      if not tasks.is_canceled() {
        Log.line("the socket for games failed")
        tasks.quit(1)
      }
    },
  )
  if not has_listened { tasks.quit(1) }
}

// The exit code is 2 for a bad setting, 3 if the data is in use, 4 if it's damaged, and 1 for any
// other failure.
fn main() {
  system.private_file_modes()  // so that this machine's other users can't read what it saves
  options = cli.read<Options>("stutter")
  tokens = config.tokens_from_env("AGENT_TOKENS")
  data: Path = options.data?.path() else "data"
  with saved_state.Store = saved_state_disk.open_in(database, data) {
    games = net.listen_udp(options.games.host, options.games.port)
    database.upkeep().run(() => serve(options, tokens, games))
  }
}

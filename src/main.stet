// bargain --listen HOST:PORT --cluster FILE [--data DIR] [--lapse TIME]
//
// Answers requests for cluster time with counteroffers. README.md describes the dialogue.
import cli
import net
import settings
import system
import tasks
import server/config
import server/listener
import server/rules
import server/saved_state
import ./cluster { Cluster }
import ./commands { Lab }
import ./doubts
import ./replies
import ./state { database, Overbooked }
import ./talk
import ./units { clock_minute }

// Bookings are only made, moved, extended or canceled by a request on a connection, and each has
// one route. So the claims of talk.handle_connection, talk.answer and the functions named here
// cover them all.
claim never uses state.State.book except [commands.accept]
claim never uses state.State.move except [commands.accept]
claim never uses state.State.free_a_place except [commands.accept]
claim never uses replies.booked except [commands.accept]
claim never uses state.State.extend except [commands.extend]
claim never uses replies.extended except [commands.extend]
claim never uses state.State.cancel except [commands.run]
claim never uses commands.accept except [commands.run]
claim never uses commands.extend except [commands.run]
claim never uses commands.run except [talk.handle_connection]

claim never uses saved_state.Database.change except [
  commands.run,
  set_cluster,
  doubts.try_to_settle,
]

type Lapse = Duration where 1s <= it <= 24h, "must be from 1s to 24h"

// Bargains over cluster time. TOKENS lists the researchers, as name:token,name:token.
data Options is cli.Cli {
  listen: net.Address,  // where callers connect
  cluster: cli.File,    // the JSON file that lists the machines
  data: cli.File?,      // the folder that holds the bookings (data by default)
  lapse: Lapse = 2m,    // how long a caller may be silent before their offers lapse
}

// Starting on a cluster that has shrunk would break a promise without telling anyone.
fn set_cluster(cluster: Cluster) {
  database.change(
    rules.no_caller(),
    (state, tx) => state.set_cluster(cluster, clock_minute(tx.now)),
  ) catch Overbooked { machine } {
    fail config.exit_error(2, "machine {machine} is missing, or too small for its bookings")
  }
}

fn serve(address: net.Address, lab: Lab, tokens: config.Tokens) {
  has_listened = listener.serve(
    address.host,
    address.port,
    talk.options,
    port => Console.line("listening on {address.line_with_port(port)}"),
    connection => talk.handle_connection(edit connection, lab, tokens),
    talk.send_goodbye,
    background: doubts.keep_settling,
  )
  if not has_listened { tasks.quit(1) }
}

fn main() {
  system.private_file_modes()  // so that this machine's other users can't read what it saves
  options = cli.read<Options>("bargain")
  tokens = config.tokens_from_env("TOKENS")
  lab = Lab { cluster: settings.json_file<Cluster>(options.cluster.path()), lapse: options.lapse }
  data: Path = options.data?.path() else "data"
  with saved_state.Store = database.open_in(data) {
    set_cluster(lab.cluster)
    database.upkeep().run(() => serve(options.listen, lab, tokens))
  }
}

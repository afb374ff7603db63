// broker --listen HOST:PORT
//
// Passes calls among render workers. README.md describes the protocol. A peer that gives the
// environment variable OPERATOR_KEY is an operator.

import cli
import net
import settings
import tasks
import server/listener
import ./all_askers { AllAskers }
import ./operators { OperatorKey }
import ./quotas { Quotas }
import ./state { Shared }
import ./talk
import ./watch

data Options is cli.Cli {
  listen: net.Address,  // where workers and callers connect
}

// The exit code is 2 for a bad option, and 1 for any other failure.
fn main() { serve(Quotas {}) }

fn serve(quotas: Quotas) {
  Options { listen: address } = cli.read<Options>("broker")
  key = settings.secret("OPERATOR_KEY").map(secret => OperatorKey(secret.expose()))
  with Shared = state.new(quotas, key), AllAskers = all_askers.new() {
    has_listened = listener.serve(
      address.host,
      address.port,
      talk.options,
      port => Console.line("listening on {address.line_with_port(port)}"),
      connection => talk.handle_connection(edit connection),
      talk.send_goodbye,
      background: watch.run,
    )
    if not has_listened { tasks.quit(1) }
  }
}

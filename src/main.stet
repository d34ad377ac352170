// A broker that warns fish farm workers of falling oxygen in time for them to reach the pond.
// README.md has its settings and its protocol.

import cli
import net
import tasks
import server/config
import server/listener
import ./broker { Broker, Shared }
import ./pond { Pond, SilenceLimit }
import ./protocol
import ./talk

// Readings come only from a connection, which has to have signed in as the pond's probe.
claim never uses Pond.publish except [Broker.publish]
claim never uses Broker.publish except [talk.handle_connection]

data Options is cli.Cli {
  listen: net.Address,         // where probes and workers connect
  silence: SilenceLimit = 5m,  // how long a probe may go without a reading
}

// The exit code is 2 for a bad setting, and 1 for any other failure.
fn main() {
  Options { listen: address, silence } = cli.read<Options>("broker")
  credentials = talk.Credentials {
    probes: config.tokens_from_env("PROBE_TOKENS"),
    workers: config.tokens_from_env("WORKER_TOKENS"),
  }

  if credentials.probes.overlaps(credentials.workers) {
    fail config.exit_error(2, "a token can't be in both PROBE_TOKENS and WORKER_TOKENS")
  }

  pond_names = credentials.probes.names()
  if not pond_names.all(name => protocol.is_pond_name(name)) {
    fail config.exit_error(
      2,
      "PROBE_TOKENS: a pond's name is one ASCII word of up to {protocol.max_name_size} characters",
    )
  }

  with Shared = broker.new(pond_names, silence) {
    has_listened = listener.serve(
      address.host,
      address.port,
      talk.options,
      port => Console.line("listening on {address.line_with_port(port)}"),
      connection => talk.handle_connection(edit connection, credentials),
      talk.send_goodbye,
      background: broker.keep_checking,
    )
    if not has_listened { tasks.quit(1) }
  }
}

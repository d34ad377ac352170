// A broker that warns fish farm workers of falling oxygen in time for them to reach the pond.
// README.md has its settings and its protocol.

import cli
import json
import net
import settings
import tasks
import server/config
import server/listener
import ./broker { Broker, Shared }
import ./monitor { SilenceLimit }
import ./pond { Pond }
import ./protocol
import ./talk

// Readings come only from a connection, which has to have signed in as the pond's probe.
claim never uses Pond.publish except [Broker.publish]
claim never uses Broker.publish except [talk.handle_connection]

data Options is cli.Cli {
  listen: net.Address,         // where probes and workers connect
  silence: SilenceLimit = 5m,  // how long a probe may go without a reading
}

// The exit code is 2 for a bad setting, and 1 for any other failure.
fn main() {
  Options { listen: address, silence } = cli.read<Options>("broker")
  credentials = talk.Credentials {
    probes: config.tokens_from_env("PROBE_TOKENS"),
    workers: config.tokens_from_env("WORKER_TOKENS"),
  }

  if credentials.probes.overlaps(credentials.workers) {
    fail config.exit_error(2, "a token can't be in both PROBE_TOKENS and WORKER_TOKENS")
  }

  pond_names = credentials.probes.names()
  if not pond_names.all(name => protocol.is_pond_name(name)) {
    fail config.exit_error(
      2,
      "PROBE_TOKENS: a pond's name is one ASCII word of up to {protocol.max_name_size} characters",
    )
  }

  // With two probes under one name, a live one would hide a dead one.
  probe_list = settings.secret("PROBE_TOKENS") else panic("its tokens have just been read")
  if first_repeat(listed_names(probe_list.expose())) is some(name) {
    fail config.exit_error(
      2,
      "PROBE_TOKENS: the pond {name} is listed twice, so give each probe a pond name of its own",
    )
  }

  with Shared = broker.new(pond_names, credentials.workers.names(), silence) {
    has_listened = listener.serve(
      address.host,
      address.port,
      talk.options,
      port => Console.line("listening on {address.line_with_port(port)}"),
      connection => talk.handle_connection(edit connection, credentials),
      talk.send_goodbye,
      background: broker.keep_checking,
    )
    if not has_listened { tasks.quit(1) }
  }
}

// The name of each token in a list that `config.tokens_from_env` has accepted, which is a JSON
// object or name:token pairs. `Tokens.names` won't do, since it leaves out repeats.
fn listed_names(list: Str) -> List<Text> {
  if not list.trim_start().starts_with("\{") {
    return list.split(',').map(pair => "{pair.cut(':').0}")
  }

  names_by_token = json.decode<Map<Text, Text>>(list) catch _ { panic("the list was accepted") }
  names_by_token.values()
}

fn first_repeat(names: [Text]) -> Text? {
  var seen = Set<Text>()
  for name in names {
    if not seen.add(name) { return name }
  }

  none
}

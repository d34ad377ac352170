// The state that all connections share. A change runs on a draft, so if it fails or panics, the
// state stays as it was and the other connections carry on.
import shared_state { SharedState, Table, Visitor }
import ./units { Reading }

pub shared port Shared = SharedState<Broker>

pub type Broker { ponds: Table<Text, Reading?> = Table() }

fn Broker.visit_tables(edit self, edit visitor: Visitor) { @ponds.visit(edit visitor) }

pub fn new(pond_names: [Text]) -> SharedState<Broker> {
  var broker = Broker {}
  for name in pond_names { broker.ponds.put(name, none) }
  shared_state.new(broker, Broker.visit_tables)
}

pub fn Broker.publish(edit self, pond_name: Str, reading: Reading) {
  @ponds.put(pond_name, reading)
}

// The helpers that every scene uses. A scene is a test that runs the real main on a simulated
// network and clock, so a wait takes no time and a race can be repeated. Each other file in this
// folder has the scenes for one topic, and the helpers that only it needs.
//
// Start the broker with `with_server`, or with `with_farm` for other settings. Then:
// - If only the order of the lines matters, or clients race, use `send` and `receive` below.
// - If it matters just when a line is sent, use a `Night`, from night.tests.
import server/scenarios { Checkpoint, checkpoint, write_bytes }
import /src/main

with scenarios

pub const host = "127.0.0.1"
pub const port = 8090

pub fn token_of(name: Str) -> Text { "{name.replace(" ", "-")}-0123456789abcdef" }

pub fn token_list(names: [Text]) -> Text { names.map(name => "{name}:{token_of(name)}").join(",") }

// The broker's settings.
pub data Farm {
  probe_tokens: Text = token_list(["north", "south"]),
  worker_tokens: Text = token_list(["ann", "bob", "cat", "cy", "Dee Lee"]),
  flags: List<Text> = [],
}

fn run(farm: Farm, autostart: Bool, scene: fn()) {
  tokens: List<Text> = ["PROBE_TOKENS={farm.probe_tokens}", "WORKER_TOKENS={farm.worker_tokens}"]
  settings = tokens + ["--listen", "{host}:{port}"] + farm.flags
  scenarios.run(main.main, autostart, settings.map(setting => setting[..]), scene)
}

pub fn with_server(scene: fn()) { with_farm(Farm {}, scene) }

pub fn with_farm(farm: Farm, scene: fn()) { run(farm, autostart: true, scene) }

// This is for settings that the broker may refuse. The checkpoint is from before it was started.
pub fn try_to_start(farm: Farm, scene: fn(Checkpoint)) {
  run(farm, autostart: false, () => {
    since = checkpoint()
    _ = scenarios.start([])
    scene(since)
  })
}

// Sends text on the named connection, which stays open, and returns what arrives at once. That
// takes 100 ms of the scene's time, and a few more that vary.
pub fn send(connection: Str, text: Str) -> Text {
  write_bytes(connection, text, 100ms).bytes().utf8_lossy()
}

pub fn receive(connection: Str) -> Text { send(connection, "") }

// Opens a connection that's named after the pond.
pub fn connect_probe(pond: Str) { expect send(pond, "probe {token_of(pond)}\n") == "ok\n" }

pub fn publish(pond: Str, oxygen: Str) { expect send(pond, "oxygen {oxygen}\n") == "ok\n" }

// Opens a connection that's named after the worker.
pub fn connect_worker(name: Str) { expect send(name, "worker {token_of(name)}\n") == "ok\n" }

// Connects a worker and subscribes, and returns the notice that follows.
pub fn subscribe(name: Str, terms: Str) -> Text {
  connect_worker(name)
  send(name, "subscribe {terms}\n").strip_prefix("ok\n") else panic("it was refused")
}

// The lines, with each notice cut off after its oxygen.
pub fn starts_of_lines(text: Str) -> List<Text> {
  text.lines().map(line => "{line.cut_text(" age=").0}")
}

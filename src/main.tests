// These tests run the real main on a simulated network, disk and clock.
import tasks
import server/scenarios { checkpoint, close, power_loss, send_sigterm, start, wait, write_bytes }

with scenarios

fn with_server(scenario: fn()) {
  scenarios.run(main, settings: ["--listen", "127.0.0.1:8090", "--data", "data"], scenario)
}

// Sends a line on the named connection, which stays open, and returns the lines that come back.
fn send(connection: Str, line: Str) -> List<Text> { exchange(connection, "{line}\n") }

fn receive(connection: Str) -> List<Text> { exchange(connection, "") }

fn exchange(connection: Str, text: Str) -> List<Text> {
  write_bytes(connection, text, 2s).bytes().utf8_lossy().lines().map(line => Text(line))
}

fn join_line(writer: Str, key: Str = "0123456789abcdef", document: Str = "plan") -> Text {
  `{"type":"join","document":"` + "{document}\",\"writer\":\"{writer}\",\"key\":\"{key}\"}"
}

fn refusal(reason: Str) -> Text { "\{\"type\":\"error\",\"reason\":\"{reason}\"}" }

fn is_welcome(lines: [Text]) -> Bool { lines[0].starts_with(`{"type":"joined"`) }

test "a name in a document belongs to the key that it first joined with" {
  with_server(() => {
    expect is_welcome(send("ann", join_line("ann")))
    power_loss()
    start([])
    expect send("thief", join_line("ann", "not the right key")) == [refusal("wrong_key")]
    expect is_welcome(send("ann again", join_line("ann")))
    expect is_welcome(send("other ann", join_line("ann", "not the right key", "menu")))
  })
}

test "when several ask for a name at once, one gets it" {
  with_server(() => {
    replies = simulate(only: [], () => {
      tasks.map_index(3, i => send("client {i}", join_line("ann", "a key of my very own {i}")))
    })

    expect replies.count(lines => is_welcome(lines)) == 1
  })
}

test "a first line that isn't a join closes the connection" {
  line = each("", "hello", "\{}", join_line(""), join_line("ann", "short"), "x".repeat(5_000))
  with_server(() => {
    reply = write_bytes("stranger", "{line}\n{join_line("ann")}\n", 1s)
    expect reply.bytes() == "{refusal("bad_request")}\n"
    expect reply.is_closed()
  })
}

test "writers hear who comes and goes in their own document" {
  with_server(() => {
    expect send("ann", join_line("ann")) == [`{"type":"joined","revision":0,"text":""}`]
    expect send("bob", join_line("bob"))[1..] == [`{"type":"present","writer":"ann"}`]
    expect send("cy", join_line("cy", document: "menu")).size == 1
    expect receive("ann") == [`{"type":"present","writer":"bob"}`]

    wait(5m)
    close("bob")
    expect receive("ann") == [`{"type":"left","writer":"bob"}`]
    expect receive("cy") == []
  })
}

test "a writer's new connection replaces the old one, unless it has the wrong key" {
  with_server(() => {
    _ = send("old", join_line("ann"))
    _ = send("thief", join_line("ann", "not the right key"))
    expect receive("old") == []

    _ = send("new", join_line("ann"))
    expect receive("old") == [refusal("replaced")]
    expect send("bob", join_line("bob"))[1..] == [`{"type":"present","writer":"ann"}`]
  })
}

test "a shutdown doesn't wait for an idle writer" {
  with_server(() => {
    _ = send("ann", join_line("ann"))
    since = checkpoint()
    send_sigterm()
    expect since.exit_codes() == [0]
    expect checkpoint().at - since.at < 1_000
    expect receive("ann") == [refusal("unavailable")]
  })
}

// These tests run the real main on a simulated network, disk and clock.
import json
import random
import tasks
import server/scenarios {
  checkpoint, close, kill, power_loss, send_sigterm, set_disk_fault, start, wait, write_bytes,
}
import ./testing/client { Client }
import ./testing/client_app { App, Resend }
import ./testing/connections {
  exchange, expect_texts, join_all, receive, release, restart, saved_text, send, send_and_wait,
}
import ./testing/lines {
  continuing, edit_line, edited, is_welcome, join_line, joined, keystrokes, mine, present,
  redo_line, redone, refusal, release_line, released, restoring, select_line, undo_line, undone,
  usual_key, with_field,
}
import ./testing/model { Atom }

with scenarios

fn with_server(scenario: fn()) {
  scenarios.run(main, settings: ["--listen", "127.0.0.1:8090", "--data", "data"], scenario)
}

test "a name in a document belongs to the key that it first joined with" {
  with_server(() => {
    expect is_welcome(send("ann", join_line("ann")))
    power_loss()
    start([])
    expect send("thief", join_line("ann", "not the right key")) == [refusal("wrong_key")]
    expect is_welcome(send("ann again", join_line("ann")))
    expect is_welcome(send("other ann", join_line("ann", "not the right key", "menu")))
  })
}

test "names that look alike, or differ only in case, each have a key of their own" {
  names = ["\u{e9}", "e\u{301}", "\u{c9}"]
  with_server(() => {
    for i, name in names {
      expect is_welcome(send("client {i}", join_line(name, "a key of my very own {i}")))
    }

    expect send("thief", join_line(names[0], "a key of my very own 1")) == [refusal("wrong_key")]
  })
}

test "when several ask for a name at once, one gets it" {
  with_server(() => {
    replies = simulate(only: [], () => {
      tasks.map_index(3, i => send("client {i}", join_line("ann", "a key of my very own {i}")))
    })

    expect replies.count(lines => is_welcome(lines)) == 1
  })
}

// All that Bob and a thief are sent in a document where Ann has that key.
fn overheard(document: Str, key: Str) -> List<Text> {
  (ann, bob) = ("ann in {document}", "bob in {document}")
  _ = send(ann, "{join_line("ann", key, document)}\n{edit_line(1, 0, `{"insert":"abc"}`)}")
  var heard = send(bob, join_line("bob", document: document))
  for i, guess in ["a secret of Ann'", "a secret of Ann's!", "a secret of Ann'S", usual_key] {
    heard += send("thief {i} in {document}", join_line("ann", guess, document))
    heard += send("returning thief {i} in {document}", join_line("ann", guess, document, since: 9))
  }

  _ = send(ann, "{select_line(1, 0, 2)}\n{undo_line(2)}")
  heard += send(bob, "{edit_line(1, 1, `{"delete":1}`)}\n{undo_line(2)}\n{undo_line(2)}")
  close(ann)
  heard + receive(bob) + send(bob, undo_line(9))
}

test "nothing that others are sent depends on a writer's key, however near a guess comes" {
  with_server(() => {
    heard = overheard("plan", "a secret of Ann's")
    expect heard == overheard("menu", "z".repeat(200))
    expect heard.count(line => line == refusal("wrong_key")) == 8
    expect heard.last_items(2) == [`{"type":"left","writer":"ann"}`, refusal("bad_seq")]
  })
}

test "a first line that isn't a join closes the connection" {
  line = each(
    "",
    "hello",
    "\{}",
    join_line(""),
    join_line("ann", "short"),
    "x".repeat(5_000),
    with_field(join_line("ann"), "device", `{"id":"laptop"}`),
  )
  with_server(() => {
    reply = write_bytes("stranger", "{line}\n{join_line("ann")}\n", 1s)
    expect reply.bytes() == "{refusal("bad_request")}\n"
    expect reply.is_closed()
  })
}

test "writers hear who comes and goes in their own document" {
  with_server(() => {
    expect send("ann", join_line("ann")) == [`{"type":"joined","revision":0,"seq":0,"text":""}`]
    expect send("bob", join_line("bob"))[1..] == [`{"type":"present","writer":"ann"}`]
    expect send("cy", join_line("cy", document: "menu")).size == 1
    expect receive("ann") == [`{"type":"present","writer":"bob"}`]

    wait(5m)
    close("bob")
    expect receive("ann") == [`{"type":"left","writer":"bob"}`]
    expect receive("cy") == []
  })
}

test "a writer's new connection replaces the old one, unless it has the wrong key" {
  with_server(() => {
    _ = send("old", join_line("ann"))
    _ = send("thief", join_line("ann", "not the right key"))
    expect receive("old") == []

    _ = send("new", join_line("ann"))
    expect receive("old") == [refusal("replaced")]
    expect send("bob", join_line("bob"))[1..] == [`{"type":"present","writer":"ann"}`]
  })
}

test "a connection has 60 seconds to join, or to go on with a line that it has begun" {
  sent = each(Text(""), Text(`{"type":`), "{join_line("ann")}\n\{")
  with_server(() => {
    _ = exchange("ann", sent, 1s)
    wait(55s)
    expect not write_bytes("ann", "", 1s).is_closed()
    wait(5s)
    expect write_bytes("ann", "", 1s).is_closed()
  })
}

test "a join has 60 seconds in all, however it trickles in" {
  pause = each(4s, 29s, 58s)
  with_server(() => {
    since = checkpoint()
    while not write_bytes("ann", " ", pause).is_closed() {
      expect checkpoint().at - since.at < 61_000
    }

    expect checkpoint().at - since.at >= 60_000
  })
}

test "any later line may take as long as it needs, if it keeps coming" {
  with_server(() => {
    join_all(["ann"])
    for _ in 0..5 { expect exchange("ann", " ", 50s) == [] }
    expect send("ann", edit_line(1, 0, "")) == [edited(1, "ann", 1, "")]
  })
}

test "a writer who has joined may be silent for a year" {
  with_server(() => {
    join_all(["ann"])
    wait(24h * 365, jumps: 10)
    expect send("ann", edit_line(1, 0, "")) == [edited(1, "ann", 1, "")]
  })
}

test "a writer who stalls for 60 seconds in reading is dropped" {
  with_server(() => {
    join_all(["ann", "bob"])
    _ = send("ann", edit_line(1, 0, "\{\"insert\":\"{"a".repeat(200_000)}\"}"))
    wait(50s)
    expect receive("ann") == []
    wait(15s)
    expect receive("ann") == [`{"type":"left","writer":"bob"}`]
  })
}

test "a shutdown doesn't wait for an idle writer" {
  with_server(() => {
    _ = send("ann", join_line("ann"))
    since = checkpoint()
    send_sigterm()
    expect since.exit_codes() == [0]
    expect checkpoint().at - since.at < 1_000
    expect receive("ann") == [refusal("unavailable")]
  })
}

// ## Editing

test "an edit goes to everyone in its document, and confirms itself to its writer" {
  with_server(() => {
    join_all(["ann", "bob"])
    _ = send("cy", join_line("cy", document: "plans"))
    expect send("ann", edit_line(1, 0, `{"insert":"héllo\n"}`))
      == [edited(1, "ann", 1, `{"insert":"héllo\n"}`)]
    expect receive("bob") == [edited(1, "ann", 1, `{"insert":"héllo\n"}`)]
    expect receive("cy") == []

    _ = send("bob", edit_line(1, 1, `{"keep":2},{"delete":3}`))
    expect receive("ann") == [edited(2, "bob", 1, `{"keep":2},{"delete":3}`)]
    expect saved_text() == "hé\n"
  })
}

test "an edit that's sent twice is applied once" {
  with_server(() => {
    join_all(["ann"])
    _ = send("ann", edit_line(1, 0, `{"insert":"a"}`))
    expect send("ann", edit_line(1, 0, `{"insert":"a"}`)) == [`{"type":"duplicate","seq":1}`]
    expect saved_text() == "a"
  })
}

test "a refused edit changes nothing, and nor do those behind it" {
  (line, reason) = each(
    (edit_line(3, 1, `{"insert":"x"}`), "bad_seq"),
    (edit_line(2, 2, `{"insert":"x"}`), "bad_revision"),
    (edit_line(2, 0, `{"keep":4},{"insert":"x"}`), "out_of_range"),
    (edit_line(2, 1, `{"insert":"x"},{"delete":4}`), "out_of_range"),
    (edit_line(2, 1, `{"keep":4294967295},{"keep":4294967295}`), "out_of_range"),
    (edit_line(2, 1, `{"keep":9223372036854775807},{"keep":1}`), "bad_request"),
    (edit_line(2, 1, `{"delete":-1}`), "bad_request"),
    (edit_line(2, 1, `{"insert":""}`), "bad_request"),
    (edit_line(2, 1, `{"insert":"\ud800"}`), "bad_request"),
    (edit_line(0, 1, ""), "bad_request"),
    (continuing(edit_line(2, 1, ""), "1"), "bad_request"),
    (continuing(edit_line(2, 1, ""), "null"), "bad_request"),
    (continuing(edit_line(2, 1, ""), `"true"`), "bad_request"),
    (continuing(undo_line(2)), "bad_request"),
    (join_line("bob"), "bad_request"),
  )
  with_server(() => {
    join_all(["ann"])
    _ = send("ann", edit_line(1, 0, `{"insert":"abc"}`))
    expect send("ann", "{line}\n{edit_line(2, 1, `{"delete":1}`)}") == [refusal(reason)]
    expect saved_text() == "abc"
  })
}

test "confirmed edits survive a power failure" {
  count = each(3, 100, 205)
  with_server(() => {
    join_all(["ann"])
    for i in 0..count {
      expect send("ann", edit_line(i + 1, i, `{"insert":"a"}`)).size == 1
    }

    power_loss()
    start([])
    expect send("ann again", join_line("ann")) == [
      "\{\"type\":\"joined\",\"revision\":{count},\"seq\":{count},\"text\":\"{"a".repeat(count)}\"}",
    ]
  })
}

// ## Merging

test "words typed inside a passage that someone else is deleting survive" {
  with_server(() => {
    join_all(["ann", "bob"])
    _ = send("ann", edit_line(1, 0, `{"insert":"keep [cut this] end"}`))
    simulate(only: [], () => {
      _ = tasks.all(
        () => send("ann", edit_line(2, 1, `{"keep":5},{"delete":11}`)),
        () => send("bob", edit_line(1, 1, `{"keep":10},{"insert":"my words "}`)),
      )
    })

    expect saved_text() == "keep my words end"
  })
}

test "a writer can keep typing before anything is confirmed" {
  with_server(() => {
    join_all(["ann", "bob"])
    _ = send("ann", edit_line(1, 0, `{"insert":"-"}`))
    _ = send("bob", edit_line(1, 1, `{"insert":"B"}`))

    // Ann's copy goes from "-" to "aa-" and "aa-!", and she still hasn't seen Bob's edit.
    _ = send("ann", edit_line(2, 1, `{"insert":"aa"}`))
    expect send("ann", edit_line(3, 1, `{"keep":3},{"insert":"!"}`))
      == [edited(4, "ann", 3, `{"keep":4},{"insert":"!"}`)]
    expect send("ann", edit_line(4, 0, "")) == [refusal("bad_revision")]
    expect saved_text() == "aaB-!"
  })
}

// ## Runs of typing

// Types at the end of the client's copy, and returns the line to send.
fn press(edit client: Client, key: Char) -> Text {
  client.make_edit(model.insertion(client.text.size, "{key}"))
}

test "two words that are typed at one place at once each stay whole" {
  with_server(() => {
    join_all(["ann", "bob"])
    var ann = Client.new("ann"), bob = Client.new("bob")
    var for_ann = List<Text>(), for_bob = List<Text>()
    for i in 0..5 {
      for_ann += send("ann", press(edit ann, Char("hello"[i])))
      for_bob += send("bob", press(edit bob, Char("WORLD"[i])))
    }

    for line in for_ann + receive("ann") { ann.receive(line) }
    for line in for_bob { bob.receive(line) }
    expect [ann.text, bob.text, saved_text()].all(text => text == "WORLDhello")
  })
}

test "words stay whole when they're resent after a restart, shifted or not" {
  with_server(() => {
    join_all(["ann", "bob"])
    var bob = Client.new("bob")
    hello = keystrokes("hello", 0, 0)
    world = "WORLD".char_list().map(key => press(edit bob, key))
    for i in 0..2 { _ = (send("ann", hello[i]), send("bob", world[i])) }
    kill()
    start([])

    _ = send("ann again", join_line("ann", since: 0))
    for line in send("bob again", join_line("bob", since: 0)) { bob.receive(line) }
    rest = bob.resend(true)
    expect rest.size == 3
    for i, line in hello {
      _ = send("ann again", line)
      if i >= 2 { _ = send("bob again", rest[i - 2]) }
    }

    expect saved_text() == "WORLDhello"
  })
}

test "someone who has received a word can type inside it" {
  with_server(() => {
    join_all(["ann", "bob"])
    for line in keystrokes("helo", 0, 0) { _ = send("ann", line) }
    _ = send("bob", keystrokes("L", 3, 4)[0])
    expect saved_text() == "helLo"
  })
}

// ## Coming back

test "a returning writer gets what they missed, and can resend all that's unconfirmed" {
  with_server(() => {
    join_all(["ann", "bob"])
    first = edit_line(1, 0, `{"insert":"ab"}`)
    second = edit_line(2, 0, `{"keep":2},{"insert":"c"}`)
    _ = send("bob", edit_line(1, 0, `{"insert":"X"}`))
    _ = exchange("ann", "{first}\n{second[..20]}")
    close("ann")
    close("bob")
    power_loss()
    start([])

    expect send("ann", join_line("ann", since: 0)) == [
      `{"type":"joined","revision":2,"seq":1}`,
      edited(1, "bob", 1, `{"insert":"X"}`),
      edited(2, "ann", 1, `{"insert":"ab"}`),
    ]
    expect send("ann", "{first}\n{second}")
      == [`{"type":"duplicate","seq":1}`, edited(3, "ann", 2, `{"keep":2},{"insert":"c"}`)]
    expect saved_text() == "abcX"
    expect send("bob", join_line("bob", since: 4)) == [refusal("bad_revision")]
  })
}

test "a writer who stops reading holds nobody up, and later gets every revision in order" {
  with_server(() => {
    join_all(["ann", "bob"])
    change = "\{\"insert\":\"{"a".repeat(20_000)}\"}"
    for i in 0..12 { expect send("ann", edit_line(i + 1, i, change)).size == 1 }
    expect receive("bob") == List.filled_by(12, i => edited(i + 1, "ann", i + 1, change))
  })
}

test "a returning writer may send a lot before reading the lot that they missed" {
  with_server(() => {
    join_all(["ann"])
    change = "\{\"insert\":\"{"a".repeat(300_000)}\"}"
    _ = send("ann", edit_line(1, 0, change))
    missed = send("bob", "{join_line("bob", since: 0)}\n{edit_line(1, 0, change)}")
    expect (missed + receive("bob")).size == 4
    expect saved_text().size == 600_000
  })
}

test "nobody hears of an edit that couldn't be saved" {
  with_server(() => {
    join_all(["ann", "bob"])
    set_disk_fault(:full)
    expect send("ann", edit_line(1, 0, `{"insert":"lost"}`)) == [refusal("full")]
    expect receive("bob") == [`{"type":"left","writer":"ann"}`]

    set_disk_fault(:ok)
    expect send("bob", edit_line(1, 0, `{"insert":"b"}`)) == [edited(1, "bob", 1, `{"insert":"b"}`)]
    expect saved_text() == "b"
  })
}

test "a writer who leaves while the disk is failing has left once it works again" {
  with_server(() => {
    join_all(["ann", "bob"])
    set_disk_fault(:error)
    expect send("ann", edit_line(1, 0, `{"insert":"lost"}`)) == [refusal("unavailable")]
    wait(1m)

    set_disk_fault(:ok)
    wait(2m)
    expect receive("bob") == [`{"type":"left","writer":"ann"}`]
  })
}

// Has the disk fail at a drawn moment. `simulate` won't do, since it follows a failed sync with a
// power cut, which empties every room.
test "whenever the disk fails, just the writers who are connected end up present" {
  set_time_limit(120s)
  (fault, seed) = (each(scenarios.DiskFault.full, :error, :slow(20s)), each(0..6))
  with_server(() => {
    var rng = random.new(seed), connected = List<Text>()
    failing_from = rng.below(8)
    for turn in 0..12 {
      if turn == failing_from { set_disk_fault(fault, optional: true) }
      if rng.below(3) == 0 and rng.choice(connected) is some(writer) {
        close(writer)
        connected.retain(other => other != writer)
      } else {
        writer = "writer {turn}"
        lines = "{join_line(writer)}\n{edit_line(1, 0, `{"insert":"a"}`)}\n"
        if not write_bytes(writer, lines, 2s).is_closed() { connected.push(writer) }
      }
    }

    set_disk_fault(:ok)
    wait(2m)
    connected.retain(writer => not write_bytes(writer, "", 2s).is_closed())
    present = send("eve", join_line("eve"))[1..].map(line => json.parse(line).at("writer").text())
    expect present.sorted() == connected.sorted()
  })
}

// Each run has a different crash, power failure or disk fault inside `simulate`.
test "whatever fails, an edit that anyone heard of is kept, and resending it applies it once" {
  with_server(() => {
    join_all(["ann", "bob"])
    (line, revision) = (edit_line(1, 0, `{"insert":"a"}`), edited(1, "ann", 1, `{"insert":"a"}`))
    heard = simulate(() => send("ann", line) + receive("bob"))
    if heard.has(revision) { expect saved_text() == "a" }

    expect send("ann again", "{join_line("ann", since: 0)}\n{line}").count(it => it == revision)
      == 1
    expect saved_text() == "a"
  })
}

// ## Undoing

test "a writer's undos take back their own edits, latest first, and leave everyone else's" {
  with_server(() => {
    join_all(["ann", "bob"])
    _ = send("ann", edit_line(1, 0, `{"insert":"one three"}`))
    _ = send("ann", edit_line(2, 1, `{"delete":2}`))
    _ = send("bob", edit_line(1, 1, `{"keep":4},{"insert":"two "}`))
    _ = receive("ann")

    expect send("ann", undo_line(3)) == [undone(4, "ann", 3, `{"insert":"on"}`)]
    expect send("ann", undo_line(3)) == [`{"type":"duplicate","seq":3}`]
    expect send("ann", undo_line(4))
      == [undone(5, "ann", 4, `{"delete":4},{"keep":4},{"delete":5}`)]
    expect send("ann", undo_line(5)) == [undone(6, "ann", 5, "")]
    expect receive("bob").size == 3
    expect saved_text() == "two "
  })
}

test "a writer who is only listening hears at once of a revision that changes nothing" {
  (line, revision) =
    each((undo_line(1), undone(1, "ann", 1, "")), (edit_line(1, 0, ""), edited(1, "ann", 1, "")))
  with_server(() => {
    join_all(["ann", "bob"])
    expect send("ann", line) == [revision]
    expect receive("bob") == [revision]
  })
}

test "an empty revision reaches a writer who was still being sent the one before" {
  with_server(() => {
    join_all(["ann", "bob"])
    _ = send("ann", edit_line(1, 0, "\{\"insert\":\"{"a".repeat(200_000)}\"}"))
    _ = send("ann", edit_line(2, 1, ""))
    expect receive("bob")[1..] == [edited(2, "ann", 2, "")]
  })
}

test "typing that crosses an undo survives it" {
  with_server(() => {
    join_all(["ann", "bob"])
    _ = send("ann", edit_line(1, 0, `{"insert":"()"}`))
    simulate(only: [], () => {
      _ = tasks.all(
        () => send("ann", undo_line(2)),
        () => send("bob", edit_line(1, 1, `{"keep":1},{"insert":"mine"}`)),
      )
    })

    expect saved_text() == "mine"
  })
}

test "who typed what is remembered after a restart, however much came after" {
  filler = each(0, 100)
  with_server(() => {
    join_all(["ann", "bob"])
    _ = send("ann", edit_line(1, 0, `{"insert":"abc"}`))
    _ = send("bob", edit_line(1, 1, `{"keep":1},{"insert":"X"}`))
    _ = send("bob", "{edit_line(2, 2, `{"delete":4}`)}\n{undo_line(3)}")
    for i in 0..filler {
      _ = send("cy", if i == 0 { join_line("cy") } else { undo_line(i) })
    }

    power_loss()
    start([])
    _ = send("ann again", "{join_line("ann")}\n{undo_line(2)}")
    expect saved_text() == "X"
  })
}

test "an undo puts a passage back around words that crossed its deletion" {
  is_deletion_first = each(true, false)
  with_server(() => {
    join_all(["ann", "bob"])
    _ = send("ann", edit_line(1, 0, `{"insert":"one three"}`))
    if is_deletion_first { _ = send("ann", edit_line(2, 1, `{"delete":9}`)) }
    _ = send("bob", edit_line(1, 1, `{"keep":4},{"insert":"two "}`))
    if not is_deletion_first { _ = send("ann", edit_line(2, 1, `{"delete":9}`)) }
    expect saved_text() == "two "

    _ = send("ann", undo_line(3))
    expect saved_text() == "one two three"
    _ = send("ann", undo_line(4))
    expect saved_text() == "two "
  })
}

test "keys that crossed a deletion keep their place in it through restarts" {
  with_server(() => {
    join_all(["ann", "bob"])
    _ = send("ann", edit_line(1, 0, `{"insert":"one three"}`))
    _ = send("ann", edit_line(2, 1, `{"delete":9}`))
    restart()
    for line in keystrokes("two ", 4, 1) { _ = send("bob", line) }
    expect saved_text() == "two "

    restart()
    _ = send("ann", undo_line(3))
    expect saved_text() == "one two three"
    _ = send("ann", undo_line(4))
    expect saved_text() == "two "
  })
}

test "each insert goes back where it was typed, or in front if its writer knew of the deletion" {
  (lines, deleted, restored) = each(
    (keystrokes("X", 3, 1) + keystrokes("Y", 6, 1, 2), "aXYf", "abcXdeYf"),
    (keystrokes("Z", 1, 2), "aZf", "aZbcdef"),
  )
  with_server(() => {
    join_all(["ann", "bob"])
    _ = send("ann", edit_line(1, 0, `{"insert":"abcdef"}`))
    _ = send("ann", edit_line(2, 1, `{"keep":1},{"delete":4}`))
    for line in lines { _ = send("bob", line) }
    expect saved_text() == deleted

    _ = send("ann", undo_line(3))
    expect saved_text() == restored
  })
}

test "typing is back in its place even if the deletion and its undo both arrive first" {
  keys_before_undo = each(0..=4)
  with_server(() => {
    join_all(["ann", "bob"])
    _ = send("ann", edit_line(1, 0, `{"insert":"one three"}`))
    _ = send("ann", edit_line(2, 1, `{"delete":9}`))
    keys = keystrokes("two ", 4, 1)
    for line in keys[..keys_before_undo] { _ = send("bob", line) }
    _ = send("ann", undo_line(3))
    restart()
    for line in keys[keys_before_undo..] { _ = send("bob", line) }
    expect saved_text() == "one two three"
  })
}

test "typing keeps its place in a passage that its writer deleted some of too" {
  is_undo_first = each(true, false)
  with_server(() => {
    join_all(["ann", "bob"])
    _ = send("ann", edit_line(1, 0, `{"insert":"abcdef"}`))
    _ = send("ann", edit_line(2, 1, `{"keep":1},{"delete":4}`))
    if is_undo_first { _ = send("ann", undo_line(3)) }
    _ = send("bob", edit_line(1, 1, `{"keep":2},{"delete":1}`))
    restart()
    _ = send("bob", keystrokes("X", 3, 1, 2)[0])
    if not is_undo_first { _ = send("ann", undo_line(3)) }
    expect saved_text() == "abcdXef"
  })
}

test "typing from inside a deleted passage goes behind what's been typed in front of it" {
  (unaware, aware) = (keystrokes("X", 3, 1)[0], keystrokes("Z", 1, 2)[0])
  requests = each([("bob", unaware), ("cy", aware)], [("cy", aware), ("bob", unaware)])
  with_server(() => {
    join_all(["ann", "bob", "cy"])
    _ = send("ann", edit_line(1, 0, `{"insert":"abcdef"}`))
    _ = send("ann", edit_line(2, 1, `{"keep":1},{"delete":4}`))
    for (writer, line) in requests { _ = send(writer, line) }
    _ = send("ann", undo_line(3))
    expect saved_text() == "aZbcXdef"
  })
}

test "inserts in an order that the passage doesn't allow stay so, with the first in its place" {
  with_server(() => {
    join_all(["ann", "bob", "cy"])
    _ = send("ann", edit_line(1, 0, `{"insert":"abcdef"}`))
    _ = send("ann", edit_line(2, 1, `{"keep":1},{"delete":4}`))
    _ = send("cy", keystrokes("Y", 4, 1)[0])
    _ = send("bob", keystrokes("X", 2, 1)[0])
    expect saved_text() == "aYXf"

    _ = send("ann", undo_line(3))
    expect saved_text() == "abcdYXef"
  })
}

test "a deletion next to a run doesn't let typing from beyond it split the run" {
  with_server(() => {
    join_all(["ann", "bob", "cy"])
    _ = send("cy", edit_line(1, 0, `{"insert":"-"}`))
    for line in keystrokes("he", 0, 1) { _ = send("ann", line) }
    _ = send("cy", edit_line(2, 3, `{"keep":2},{"delete":1}`))
    for line in keystrokes("llo", 2, 1, 3) { _ = send("ann", line) }
    _ = send("bob", keystrokes("X", 1, 1)[0])
    expect saved_text() == "helloX"
  })
}

test "an edit whose deleted text has been forgotten isn't half undone" {
  set_time_limit(120s)
  is_restarted = each(false, true)
  with_server(() => {
    join_all(["ann"])
    for i, letter in ["a", "b", "c"] {
      deletion = if i == 0 { "" } else { `{"delete":800000},` }
      _ = send_and_wait(
        "ann",
        edit_line(i + 1, i, "{deletion}\{\"insert\":\"{letter.repeat(800_000)}\"}"),
      )
    }

    if is_restarted {
      power_loss()
      start([])
      close("ann")
      expect is_welcome(send_and_wait("ann", join_line("ann", since: 3)))
    }

    expect send_and_wait("ann", undo_line(4)).size == 1
    expect send_and_wait("ann", undo_line(5)) == [undone(5, "ann", 5, "")]
    expect saved_text() == "b".repeat(800_000)
  })
}

// ## Redoing

test "a character is there when the step that typed it stands, and none that deleted it does" {
  with_server(() => {
    join_all(["ann", "bob"])
    expect_texts([
      ("ann", edit_line(1, 0, `{"insert":"abcdef"}`), "abcdef"),
      ("bob", edit_line(1, 1, `{"keep":2},{"delete":2}`), "abef"),
      ("ann", undo_line(2), ""),
      ("ann", redo_line(3), "abef"),
      ("ann", undo_line(4), ""),
      ("bob", undo_line(2), ""),
      ("ann", redo_line(5), "abcdef"),
      ("bob", redo_line(3), "abef"),
    ])
  })
}

test "a redo deletes again what someone else has deleted since, and has to be undone too" {
  with_server(() => {
    join_all(["ann", "bob"])
    _ = send("bob", edit_line(1, 0, `{"insert":"abc"}`))
    _ = send("ann", "{edit_line(1, 1, `{"keep":1},{"delete":1}`)}\n{undo_line(2)}")
    _ = send("bob", edit_line(2, 3, `{"keep":1},{"delete":1}`))
    expect send("ann", redo_line(3)).last() == redone(5, "ann", 3, "")
    restart()
    expect_texts([("bob", undo_line(3), "ac"), ("ann", undo_line(4), "abc")])
  })
}

test "only a writer's own edit discards what they could redo" {
  (writer, line, seq, text) = each(
    ("ann", edit_line(3, 2, ""), 4, ""),
    ("ann", edit_line(1, 0, `{"insert":"a"}`), 3, "a"),
    ("ann", edit_line(3, 2, `{"delete":1}`), 3, "a"),
    ("ann", undo_line(3), 4, "a"),
    ("ann", select_line(2, 0, 0), 3, "a"),
    ("bob", edit_line(1, 2, `{"insert":"b"}`), 3, "ba"),
    ("bob", redo_line(1), 3, "a"),
  )
  with_server(() => {
    join_all(["ann", "bob"])
    _ = send("ann", "{edit_line(1, 0, `{"insert":"a"}`)}\n{undo_line(2)}")
    _ = send(writer, line)
    restart()
    expect_texts([("ann", redo_line(seq), text)])
  })
}

test "a redo moves its writer's cursor as someone else's edit would" {
  with_server(() => {
    join_all(["ann"])
    _ = send("ann", "{edit_line(1, 0, `{"insert":"abc"}`)}\n{undo_line(2)}")
    _ = send("ann", "{select_line(2, 0, 0)}\n{redo_line(3)}")
    expect send("bob", join_line("bob"))[1..] == [present("ann", 0, 0)]
  })
}

test "a redo that would make the text too long can still be made later" {
  set_time_limit(120s)
  with_server(() => {
    join_all(["ann"])
    (a, b) = ("a".repeat(600_000), "b".repeat(500_000))
    _ = send_and_wait("ann", edit_line(1, 0, "\{\"insert\":\"{a}\"}"))
    _ = send_and_wait("ann", undo_line(2))
    _ = send_and_wait("bob", "{join_line("bob")}\n{edit_line(1, 2, "\{\"insert\":\"{b}\"}")}")
    expect send_and_wait("ann", redo_line(3)).last() == refusal("too_long")

    _ = send_and_wait("bob", edit_line(2, 3, `{"delete":100000}`))
    _ = send_and_wait("ann again", "{join_line("ann")}\n{redo_line(3)}")
    expect saved_text() == b[..400_000] + a
  })
}

test "whatever fails, a redo that anyone heard of is kept, and resending it applies it once" {
  with_server(() => {
    join_all(["ann"])
    _ = send("ann", "{edit_line(1, 0, `{"insert":"a"}`)}\n{edit_line(2, 1, `{"insert":"b"}`)}")
    _ = send("ann", "{undo_line(3)}\n{undo_line(4)}")
    heard = simulate(() => send("ann", redo_line(5)))
    if heard.any(line => line.contains("redone")) { expect saved_text() == "a" }

    expect_texts([("ann again", "{join_line("ann", since: 4)}\n{redo_line(5)}", "a")])
    expect_texts([("ann again", redo_line(6), "ba")])
  })
}

// ## Steps

test "an undo takes back a whole step, and redos go on through the undone steps" {
  with_server(() => {
    join_all(["ann"])
    _ = send("ann", edit_line(1, 0, `{"insert":"t"}`))
    for i, change in [
      `{"keep":1},{"insert":"e"}`,
      `{"keep":1},{"delete":1}`,
      `{"keep":1},{"insert":"h"}`,
      `{"keep":2},{"insert":"e"}`,
    ] {
      expect send("ann", continuing(edit_line(i + 2, i + 1, change)))
        == [edited(i + 2, "ann", i + 2, change)]
    }

    _ = send("ann", continuing(edit_line(6, 5, `{"keep":3},{"insert":" end"}`), "false"))
    expect send("ann", undo_line(7)) == [undone(7, "ann", 7, `{"keep":3},{"delete":4}`)]
    expect send("ann", undo_line(8)) == [undone(8, "ann", 8, `{"delete":3}`)]
    expect send("ann", undo_line(9)) == [undone(9, "ann", 9, "")]
    expect_texts([("ann", redo_line(10), "the"), ("ann", redo_line(11), "the end")])
    expect send("ann", redo_line(12)).last() == redone(12, "ann", 12, "")
  })
}

test "neither another writer's revision nor a restart ends a step, or discards a redo" {
  with_server(() => {
    join_all(["ann", "bob"])
    _ = send("ann", edit_line(1, 0, `{"insert":"one "}`))
    _ = send("bob", continuing(edit_line(1, 1, `{"keep":4},{"insert":"two "}`)))
    restart()
    _ = send("ann", select_line(2, 8, 8))
    _ = send("ann", continuing(edit_line(2, 2, `{"keep":8},{"insert":"three"}`)))
    expect_texts([("ann", undo_line(3), "two ")])
    restart()
    expect_texts([("ann", redo_line(4), "one two three"), ("bob", undo_line(2), "one three")])
  })
}

test "an edit after an undo starts a step and discards the redo, and a redo is applied once" {
  with_server(() => {
    join_all(["ann"])
    expect_texts([
      ("ann", edit_line(1, 0, `{"insert":"a"}`), "a"),
      ("ann", edit_line(2, 1, `{"keep":1},{"insert":"b"}`), "ab"),
      ("ann", undo_line(3), "a"),
      ("ann", continuing(edit_line(4, 3, `{"keep":1},{"insert":"c"}`)), "ac"),
    ])
    expect send("ann", redo_line(5)).last() == redone(5, "ann", 5, "")
    expect_texts([("ann", undo_line(6), "a")])
    line = restoring(redone(7, "ann", 7, `{"keep":1},{"insert":"c"}`), "[6,1,1]")
    expect send("ann", redo_line(7)).last() == line

    expect send("ann again", join_line("ann", since: 6))[1..] == [line]
    expect send("ann again", redo_line(7)) == [`{"type":"duplicate","seq":7}`]
    expect saved_text() == "ac"
  })
}

test "a redo ends a step even with nothing to redo, but a duplicate doesn't" {
  (line, seq, text) = each((redo_line(2), 3, "a"), (redo_line(1), 2, ""))
  with_server(() => {
    join_all(["ann"])
    _ = send("ann", "{edit_line(1, 0, `{"insert":"a"}`)}\n{line}")
    _ = send("ann", continuing(edit_line(seq, 1, `{"insert":"b"}`)))
    expect_texts([("ann", undo_line(seq + 1), text)])
  })
}

// ## Where undone and redone text goes

// Sends Ann's lines, with Bob's after that many of them.
fn send_crossing(anns: [Text], count: Int, bobs: Str) {
  for line in anns[..count] { _ = send("ann", line) }
  _ = send("bob", bobs)
  for line in anns[count..] { _ = send("ann", line) }
}

test "undoing a step puts a passage back around what was typed inside it, and its redo spares that" {
  arrival = each(0..=5)
  with_server(() => {
    join_all(["ann", "bob"])
    _ = send("bob", edit_line(1, 0, `{"insert":"abcdef"}`))
    backspaces = List.filled_by(4, i => {
      continuing(edit_line(i + 1, 1, "\{\"keep\":{4 - i}},\{\"delete\":1}"))
    })

    send_crossing(backspaces + [undo_line(5)], arrival, keystrokes("X", 3, 1, 2)[0])
    expect saved_text() == "abcXdef"
    expect_texts([("ann", redo_line(6), "aXf")])
  })
}

test "a redo puts a passage back around what was typed inside it" {
  arrival = each(0..=2)
  with_server(() => {
    join_all(["ann", "bob"])
    _ = send("ann", edit_line(1, 0, `{"insert":"one three"}`))
    typed = edit_line(1, 1, `{"keep":4},{"insert":"two "}`)
    send_crossing([undo_line(2), redo_line(3)], arrival, typed)
    expect saved_text() == "one two three"
    expect_texts([("ann", undo_line(4), "two ")])
  })
}

test "an undo says which revisions had taken out its characters, and what's still out after them" {
  with_server(() => {
    join_all(["ann", "bob"])
    _ = send("bob", edit_line(1, 0, `{"insert":"abcdef"}`))
    _ = send("ann", edit_line(1, 1, `{"keep":2},{"delete":2}`))
    _ = send("ann", continuing(edit_line(2, 2, `{"keep":1},{"delete":1}`)))
    _ = send("bob", edit_line(2, 3, `{"keep":1},{"delete":2}`))
    expect send("ann", undo_line(3)).last()
      == restoring(undone(5, "ann", 3, `{"keep":1},{"insert":"bcd"}`), "[3,1,1],[2,1,2],[4,1,0]")
  })
}

test "typing keeps its place in a passage that's replaced and then brought back" {
  arrival = each(0..=4)
  with_server(() => {
    join_all(["ann", "bob"])
    _ = send("bob", edit_line(1, 0, `{"insert":"ab"}`))
    _ = send("ann", "{edit_line(1, 1, `{"delete":2}`)}\n{edit_line(2, 2, `{"insert":"Z"}`)}")
    _ = send("ann", "{undo_line(3)}\n{undo_line(4)}")
    anns = [redo_line(5), redo_line(6), undo_line(7), undo_line(8)]
    send_crossing(anns, arrival, keystrokes("X", 1, 5, 2)[0])
    expect saved_text() == "aXb"
  })
}

test "what's typed after seeing an undo stays in front of the redone text" {
  arrival = each(0..=1)
  with_server(() => {
    join_all(["ann", "bob"])
    _ = send("ann", "{edit_line(1, 0, `{"insert":"abc"}`)}\n{undo_line(2)}")
    send_crossing([redo_line(3)], arrival, keystrokes("X", 0, 2)[0])
    expect saved_text() == "Xabc"
  })
}

test "typing that crossed an undo only passes deleted text once the document has had a step" {
  (continues, text) = each(("false", "X-"), ("true", "-X"))
  with_server(() => {
    join_all(["ann", "bob", "cy"])
    _ = send("ann", edit_line(1, 0, `{"insert":"ab"}`))
    _ = send(
      "cy",
      "{edit_line(1, 1, `{"insert":"-"}`)}\n{continuing(edit_line(2, 2, ""), continues)}",
    )
    _ = send("cy", edit_line(3, 3, `{"delete":1}`))
    send_crossing([undo_line(2)], 1, keystrokes("X", 1, 4)[0])
    expect_texts([("cy", undo_line(4), text)])
  })
}

test "typing that crossed an undo keeps its place in a passage that had some of it deleted" {
  with_server(() => {
    join_all(["ann", "bob"])
    _ = send("ann", edit_line(1, 0, `{"insert":"abcd"}`))
    _ = send("bob", edit_line(1, 1, `{"keep":1},{"delete":1}`))
    send_crossing([undo_line(2), redo_line(3)], 1, keystrokes("X", 2, 2, 2)[0])
    expect saved_text() == "acXd"
  })
}

// ## Selections

test "a selection is shifted past what its writer hadn't seen, and then travels with the text" {
  with_server(() => {
    join_all(["ann", "bob"])
    _ = send("ann", edit_line(1, 0, `{"insert":"a cat"}`))
    _ = send("ann", edit_line(2, 1, `{"keep":2},{"insert":"big "}`))

    // Bob has seen neither "big " nor the confirmation of his own quote mark.
    _ = send("bob", edit_line(1, 1, `{"insert":"'"}`))
    expect send("bob", select_line(1, 6, 3)) == []
    expect receive("ann")[1..] == [present("bob", 10, 7)]

    _ = send("ann", select_line(3, 3, 3))
    _ = send("ann", "{edit_line(3, 3, `{"keep":3},{"insert":"very "}`)}\n{undo_line(4)}")
    _ = send("ann", edit_line(5, 5, `{"keep":3},{"insert":"too "}`))
    expect send("cy", join_line("cy"))[1..] == [present("ann", 7, 7), present("bob", 14, 11)]
    expect saved_text() == "'a too big cat"
  })
}

test "a selection lasts as long as its connection, and each new connection is announced" {
  with_server(() => {
    join_all(["ann", "bob"])
    _ = send("ann", "{edit_line(1, 0, `{"insert":"abc"}`)}\n{select_line(0, 1, 2)}")
    expect receive("bob")[1..] == [present("ann", 1, 2)]

    for connection in ["ann again", "ann once more"] {
      _ = send(connection, join_line("ann"))
      expect receive("bob") == [`{"type":"present","writer":"ann"}`]
    }
  })
}

test "a selection past the end is refused" {
  with_server(() => {
    join_all(["ann"])
    _ = send("ann", edit_line(1, 0, `{"insert":"abc"}`))
    expect send("ann", select_line(1, 0, 3)) == []
    expect send("ann", select_line(1, 4, 0)) == [refusal("out_of_range")]
  })
}

// ## Releasing a name

const key_a = "the key that Ann has"
const key_c = "the key that Cy has"
const key_d = "the key that Dee has"

// Ann has joined as "editor", and has written "draft".
fn with_draft(scenario: fn()) {
  with_server(() => {
    _ = send("ann", "{join_line("editor", key_a)}\n{edit_line(1, 0, `{"insert":"draft"}`)}")
    scenario()
  })
}

test "a release closes its connection, and the others only hear that the writer has left" {
  with_draft(() => {
    join_all(["bob"])
    _ = receive("ann")
    reply = write_bytes("ann", "{release_line}\n", 2s)
    expect reply.bytes() == "{released}\n" and reply.is_closed()
    expect receive("bob") == [`{"type":"left","writer":"editor"}`]
    expect send("reader", join_line("reader"))
      == [joined(1, 0, "draft"), `{"type":"present","writer":"bob"}`]
  })
}

test "a released name goes to the next key, and its numbering goes on" {
  with_draft(() => {
    release("ann")
    expect send("cy", join_line("editor", key_c)) == [joined(1, 1, "draft")]
    change = `{"keep":5},{"insert":" two"}`
    expect send("cy", edit_line(2, 1, change)) == [edited(2, "editor", 2, change)]
    expect send("ann again", join_line("editor", key_a)) == [refusal("wrong_key")]
    expect send("cy", edit_line(2, 1, change)) == [`{"type":"duplicate","seq":2}`]
    expect saved_text() == "draft two"
  })
}

test "a release, and the name's next key, survive a kill or a power failure" {
  is_killed = each(true, false)
  with_draft(() => {
    release("ann")
    if is_killed { kill() } else { power_loss() }
    start([])
    expect send("cy", join_line("editor", key_c)) == [joined(1, 1, "draft")]

    if is_killed { kill() } else { power_loss() }
    start([])
    expect send("ann again", join_line("editor", key_a)) == [refusal("wrong_key")]
    expect send("cy again", join_line("editor", key_c)) == [joined(1, 1, "draft")]
  })
}

test "the old key may take a released name again" {
  with_draft(() => {
    release("ann")
    expect send("ann again", join_line("editor", key_a)) == [joined(1, 1, "draft")]
    expect send("cy", join_line("editor", key_c)) == [refusal("wrong_key")]
  })
}

test "a release leaves the same name in another document alone" {
  with_draft(() => {
    _ = send("ann in menu", join_line("editor", key_a, "menu"))
    release("ann")
    expect send("cy", join_line("editor", key_c, "menu")) == [refusal("wrong_key")]
    expect send("ann in menu", undo_line(1)) == [undone(1, "editor", 1, "")]
  })
}

test "requests before a release are carried out, and those behind it aren't" {
  with_draft(() => {
    (before, behind) = (`{"keep":5},{"insert":"!"}`, `{"keep":6},{"insert":"?"}`)
    expect send("ann", "{edit_line(2, 1, before)}\n{release_line}\n{edit_line(3, 1, behind)}")
      == [edited(2, "editor", 2, before), released]
    expect send("cy", join_line("editor", key_c)) == [joined(2, 2, "draft!")]
  })
}

test "a writer who is far behind gets their confirmations before `released`" {
  with_draft(() => {
    long = "\{\"insert\":\"{"a".repeat(70_000)}\"}"
    for i in 1..=5 { _ = send("ann", edit_line(i + 1, i, long)) }
    rejoin = join_line("editor", key_a, since: 1)
    lines = "{rejoin}\n{undo_line(7)}\n{release_line}\n"
    reply = scenarios.write_bytes_until("ann again", lines, 30s, it => it.is_closed())
    expect reply.bytes().utf8_lossy().lines().map(line => Text(line))[1..]
      == List.filled_by(5, i => edited(i + 2, "editor", i + 2, long))
        + [undone(7, "editor", 7, `{"delete":70000}`), released]
  })
}

test "a join that's refused leaves a name free" {
  with_draft(() => {
    release("ann")
    expect send("cy", join_line("editor", key_c, since: 99)) == [refusal("bad_revision")]
    expect send("dee", join_line("editor", key_d)) == [joined(1, 1, "draft")]
    expect send("cy again", join_line("editor", key_c)) == [refusal("wrong_key")]
  })
}

test "a release frees nothing if it has another field, or comes without a join that succeeded" {
  with_draft(() => {
    expect send("stranger", release_line) == [refusal("bad_request")]
    expect send("thief", "{join_line("editor", key_c)}\n{release_line}") == [refusal("wrong_key")]
    expect send("ann", `{"type":"release","seq":2}`) == [refusal("bad_request")]
    expect send("cy", join_line("editor", key_c)) == [refusal("wrong_key")]
  })
}

test "a name's next holder can't undo, redo or continue what the last one did" {
  key = each(key_a, key_c)
  (line, seq, text) = each(
    (undo_line(5), 6, "!draft"),
    (redo_line(5), 6, "!draft"),
    (continuing(edit_line(5, 4, `{"insert":"?"}`)), 6, "?!draft"),
  )
  with_draft(() => {
    _ = send("ann", "{edit_line(2, 1, `{"insert":"!"}`)}\n{edit_line(3, 2, `{"delete":6}`)}")
    _ = send("ann", undo_line(4))
    release("ann")
    _ = send("next", join_line("editor", key))
    expect_texts([
      ("next", line, text),
      ("next", undo_line(seq), "!draft"),
      ("next", undo_line(seq + 1), "!draft"),
    ])
  })
}

test "a step that's open at a release ends there" {
  with_draft(() => {
    release("ann")
    _ = send("cy", join_line("editor", key_c))
    expect_texts([
      ("cy", continuing(edit_line(2, 1, `{"keep":5},{"insert":" two"}`)), "draft two"),
      ("cy", undo_line(3), "draft"),
      ("cy", redo_line(4), "draft two"),
    ])
  })
}

test "a name's next holder is shifted past the last one's edits, as past anyone else's" {
  (since, change) = each((0, `{"insert":"!"}`), (1, `{"keep":5},{"insert":"!"}`))
  with_draft(() => {
    _ = send("ann", edit_line(2, 1, `{"insert":"a "}`))
    release("ann")
    expect send("cy", join_line("editor", key_c, since: since))[0]
      == `{"type":"joined","revision":2,"seq":2}`
    expect_texts([("cy", edit_line(3, since, change), ["!a draft", "a draft!"][since])])
  })
}

test "when several ask for a name as it's released, at most one gets it, and keeps it" {
  keys = [key_c, key_d, "the key that Eve has"]
  with_draft(() => {
    (heard, replies) = simulate(only: [], () => {
      tasks.all(
        () => send("ann", release_line),
        () => tasks.map_index(3, i => send("client {i}", join_line("editor", keys[i]))),
      )
    })

    expect heard == [released] and replies.count(lines => is_welcome(lines)) <= 1
    holder = replies.find_where(lines => is_welcome(lines)) else 0
    for i, key in keys {
      expect is_welcome(send("again {i}", join_line("editor", key))) == (i == holder)
    }
  })
}

test "a release that crosses its writer's new connection never frees the name under that" {
  with_draft(() => {
    (heard, reply) = simulate(only: [], () => {
      tasks.all(
        () => send("ann", release_line),
        () => send("ann again", join_line("editor", key_a)),
      )
    })

    expect heard == [released] or heard == [refusal("replaced")]
    expect reply == [joined(1, 1, "draft")]
    expect send("cy", join_line("editor", key_c)) == [refusal("wrong_key")]
    expect send("ann again", edit_line(2, 1, "")) == [edited(2, "editor", 2, "")]
  })
}

test "a release that couldn't be saved isn't confirmed, and leaves the name as it was" {
  with_draft(() => {
    set_disk_fault(:full)
    expect send("ann", release_line) == [refusal("full")]
    set_disk_fault(:ok)
    expect send("cy", join_line("editor", key_c)) == [refusal("wrong_key")]
    _ = send("ann again", join_line("editor", key_a))
    expect_texts([("ann again", undo_line(2), "")])
  })
}

test "whatever fails, a release that was confirmed is kept, and any other can be sent again" {
  with_draft(() => {
    lines = "{edit_line(2, 1, `{"keep":5},{"insert":"!"}`)}\n{release_line}"
    heard = simulate(() => send("ann", lines) + receive("ann"))
    if not heard.has(released) {
      expect is_welcome(send("ann again", join_line("editor", key_a, since: 1)))
      expect send("ann again", lines).last() == released
    }

    power_loss()
    start([])
    expect send("cy", join_line("editor", key_c)) == [joined(2, 2, "draft!")]
    expect send("ann once more", join_line("editor", key_a)) == [refusal("wrong_key")]
  })
}

// ## A crowd on bad connections

// What one edit meant to do. No character is typed twice, so each can be followed.
data Intent { writer: Text, typed: List<Char>, deleted: List<Char>, is_undone: Bool = false }

// With no device, it has to wait for the answer to its join before it resends.
fn reconnect(edit app: App, as_shifted: Bool) {
  app.connect(if as_shifted { :once_joined } else { :at_once })
  app.exchange(1)
  if as_shifted { app.read(1) }
}

fn draw_intent(
  edit app: App,
  edit rng: random.Rng,
  edit intents: List<Intent>,
  continues: Bool = false,
) {
  var intent = Intent { writer: app.client.name, typed: [], deleted: [] }, atoms = List<Atom>()
  chars = app.client.text.char_list()
  for at in 0..=rng.below(chars.size + 1) {
    while rng.below(chars.size + 2) < 1 {
      char = model.numbered_char(50 * intents.size + intent.typed.size)
      intent.typed.push(char)
      atoms.push(:insert(char))
    }

    if at == chars.size { break }
    is_deleted = rng.below(if atoms.last() == :delete { 2 } else { 2 * chars.size + 4 }) == 0
    if is_deleted { intent.deleted.push(chars[at]) }
    atoms.push(if is_deleted { :delete } else { :keep })
  }

  intents.push(intent)
  app.make_edit(atoms, continues)
}

fn undo_intent(edit app: App, edit intents: List<Intent>) {
  latest = intents.find_last_where(it => it.writer == app.client.name and not it.is_undone)
  if latest is some(index) { intents[index].is_undone = true }
  app.undo()
}

fn expect_intents_met(text: Str, intents: [Intent]) {
  for intent in intents {
    for char in intent.typed {
      deleters = intents.filter(it => it.deleted.has(char))
      copies = text.char_list().count(it => it == char)
      if intent.is_undone {
        expect copies == 0
      } else if deleters.all(it => it.is_undone) {
        expect copies == 1
      } else {
        // Of two who deleted it at once, only the one who got there first can bring it back.
        expect copies <= if deleters.any(it => it.is_undone) { 1 } else { 0 }
      }
    }
  }
}

test "through delays, drops and power failures, all end with one text, which is what they meant" {
  set_time_limit(120s)
  seed = each(0..26)
  has_steps = seed >= 20
  with_server(() => {
    var rng = random.new(seed), intents = List<Intent>()
    var apps = ["ann", "bob", "cy"].map(name => App.without_device(name))
    for edit app in apps { reconnect(edit app, false) }

    for _ in 0..500 {
      if rng.below(200) == 0 {
        power_loss()
        start([])
        for edit app in apps { reconnect(edit app, rng.below(2) == 0) }
      }

      edit app = apps[rng.below(apps.size)]
      match rng.below(if has_steps { 26 } else { 20 }) {
        0..=5 => draw_intent(edit app, edit rng, edit intents)
        20..=22 => draw_intent(edit app, edit rng, edit intents, continues: true)
        23..=25 => app.redo()
        6 | 7 => undo_intent(edit app, edit intents)
        8..=13 => app.exchange(rng.below(app.outgoing.size + 1))
        14..=18 => app.read(rng.below(app.incoming.size + 1))
        else => reconnect(edit app, rng.below(2) == 0)
      }
    }

    _ = tasks.each(edit apps, (_, app) => app.exchange(app.outgoing.size))
    text = saved_text()
    for edit app in apps {
      app.exchange(0)
      app.read_all()
      expect app.client.is_confirmed() and app.client.text == text
    }

    // With steps, the text depends on the order of arrival, so state.tests has that model.
    if not has_steps { expect_intents_met(text, intents) }
  })
}

// ## Devices, line by line

// Ann has joined from her laptop, with attempt 1, and has written "draft".
fn with_laptop(scenario: fn()) {
  with_server(() => {
    join = join_line("ann", device: ("laptop", 1))
    _ = send("laptop 1", "{join}\n{edit_line(1, 0, `{"insert":"draft"}`)}")
    scenario()
  })
}

// Ann joins on a new connection, which is named for the device and the attempt.
fn join_from(device: Str, attempt: Int, since: Int? = none) -> List<Text> {
  send("{device} {attempt}", join_line("ann", since: since, device: (Text(device), attempt)))
}

test "a device's id has 1 to 200 bytes, and its attempt is at least 1" {
  with_server(() => {
    for (id, attempt) in [(Text(""), 1), ("é".repeat(101), 1), (Text("laptop"), 0)] {
      expect join_from(id, attempt) == [refusal("bad_request")]
    }

    expect join_from("é".repeat(100), 1) == [joined(0, 0, "")]
  })
}

test "only the device that made a revision is told that it's theirs, and nobody learns its id" {
  with_server(() => {
    from_laptop = join_line("ann", device: ("laptop", 1))
    change = `{"insert":"a"}`
    join_all(["bob"])
    expect send("laptop", "{from_laptop}\n{edit_line(1, 0, change)}").last()
      == mine(edited(1, "ann", 1, change))
    expect receive("bob").last() == edited(1, "ann", 1, change)

    from_phone = join_line("ann", since: 0, device: ("phone", 1))
    expect send("phone", from_phone)[1] == edited(1, "ann", 1, change)
    expect send("phone", edit_line(1, 0, change)) == [refusal("conflict")]
  })
}

test "an attempt is only used up by a join that succeeds" {
  with_laptop(() => {
    expect join_from("laptop", 8, since: 9) == [refusal("bad_revision")]
    expect join_from("laptop", 2) == [joined(1, 1, "draft")]
    expect send("late", join_line("ann", device: ("laptop", 2))) == [refusal("replaced")]

    change = `{"keep":5},{"insert":"!"}`
    expect send("laptop 2", edit_line(2, 1, change)) == [mine(edited(2, "ann", 2, change))]
    expect saved_text() == "draft!"
  })
}

test "the same id under another name, or in another document, is another device" {
  with_laptop(() => {
    heard = send("bob", join_line("bob", since: 0, device: ("laptop", 1)))
    expect is_welcome(heard) and heard[1] == edited(1, "ann", 1, `{"insert":"draft"}`)
    expect send("menu", join_line("ann", document: "menu", device: ("laptop", 1)))
      == [joined(0, 0, "")]
  })
}

test "a copy that's behind another device's edit can't select or edit until it has caught up" {
  with_laptop(() => {
    _ = join_from("phone", 1)
    _ = send("phone 1", edit_line(2, 1, `{"insert":"my "}`))

    _ = join_from("laptop", 2, since: 1)
    expect send("laptop 2", select_line(1, 5, 5)) == [refusal("conflict")]
    _ = join_from("laptop", 3, since: 1)
    expect send("laptop 3", keystrokes("!", 5, 1, 3)[0]) == [refusal("conflict")]
    _ = join_from("laptop", 4, since: 2)
    expect_texts([("laptop 4", keystrokes("!", 8, 2, 3)[0], "my draft!")])
  })
}

test "a step can be begun on one device, continued and undone on another, and redone on the first" {
  with_laptop(() => {
    _ = join_from("phone", 1)
    _ = send("phone 1", continuing(edit_line(2, 1, `{"insert":"my "}`)))
    undo = undone(3, "ann", 3, `{"delete":8}`)
    expect send("phone 1", undo_line(3)) == [mine(undo)]
    expect saved_text() == ""

    expect join_from("laptop", 2, since: 1)[1..] == [edited(2, "ann", 2, `{"insert":"my "}`), undo]
    expect send("laptop 2", redo_line(4))
      == [mine(restoring(redone(4, "ann", 4, `{"insert":"my draft"}`), "[3,1,8]"))]
    expect saved_text() == "my draft"
  })
}

test "a client with no device gets neither `mine` nor `conflict`, and its edit is no device's" {
  with_laptop(() => {
    expect send("ann", join_line("ann", since: 0))[1..]
      == [edited(1, "ann", 1, `{"insert":"draft"}`)]
    expect send("ann", edit_line(1, 1, `{"insert":"?"}`)) == [`{"type":"duplicate","seq":1}`]
    line = keystrokes("!", 5, 1, 2)[0]
    _ = send("ann", line)

    _ = join_from("laptop", 2, since: 1)
    expect send("laptop 2", line) == [refusal("conflict")]
    expect saved_text() == "draft!"
  })
}

test "a device's attempt, its revisions and what it had missed are all kept through a kill" {
  with_server(() => {
    join_all(["ann"])
    _ = send("ann", edit_line(1, 0, `{"insert":"abcdef"}`))
    _ = send("ann", edit_line(2, 1, `{"keep":1},{"delete":4},{"insert":"PASTE"}`))
    _ = send("desk", "{join_line("bob", device: ("desk", 1))}\n{keystrokes("X", 3, 1)[0]}")
    kill()
    start([])

    expect send("late", join_line("bob", device: ("desk", 1))) == [refusal("replaced")]
    expect send("desk again", join_line("bob", since: 1, device: ("desk", 2))).last()
      == mine(edited(3, "bob", 1, `{"keep":1},{"insert":"X"}`))
    expect_texts([
      ("desk again", keystrokes("Y", 4, 1, 2)[0], "aXYPASTEf"),
      ("ann again", "{join_line("ann")}\n{undo_line(3)}", "abcXYdef"),
    ])
  })
}

// ## Devices, with whole clients

// Ann has written "draft" on it.
fn laptop_with_draft() -> App {
  var laptop = App.online("ann", "laptop")
  laptop.insert(0, "draft")
  laptop.settle()
  laptop
}

fn type_on_phone(text: Str, label: Str = "phone") {
  var phone = App.online("ann", label)
  phone.insert(0, text)
  phone.settle()
}

fn release_from_phone() { release(App.online("ann", "phone").connection()) }

test "a device whose numbers were used by another is told that its typing wasn't saved" {
  (keys, resend) = (each("!", "!?"), each(Resend.all))
  meanwhile = each("typing", "typing and a restart", "another holder")
  with_server(() => {
    var laptop = laptop_with_draft()
    laptop.drop()
    for i, key in keys.char_list() { laptop.insert(5 + i, "{key}") }
    if meanwhile == "another holder" {
      release_from_phone()
      _ = send("cy", "{join_line("ann", key_c)}\n{edit_line(2, 1, `{"insert":"my "}`)}")
      release("cy")
    } else {
      type_on_phone("my ")
    }

    if meanwhile == "typing and a restart" {
      kill()
      start([])
    }

    laptop.connect(resend)
    laptop.settle()
    expect saved_text() == "my draft" and laptop.client.text == "my draft"
    expect laptop.client.unsaved.size == keys.size
  })
}

test "a device's typing that was saved is confirmed, though another device has typed since" {
  resend = each(Resend.all)
  with_server(() => {
    var laptop = laptop_with_draft()
    laptop.insert(5, "!")
    laptop.exchange(1)
    laptop.drop()
    type_on_phone("my ")

    laptop.connect(resend)
    laptop.settle()
    expect saved_text() == "my draft!" and laptop.client.text == "my draft!"
    expect laptop.client.unsaved == []
  })
}

test "a device can resend the rest of its typing after its name was released from another" {
  resend = each(Resend.all)
  with_server(() => {
    var laptop = laptop_with_draft()
    laptop.insert(0, "(")
    laptop.insert(1, "a ")
    laptop.exchange(1)
    laptop.drop()
    release_from_phone()

    laptop.connect(resend)
    laptop.settle()
    expect saved_text() == "(a draft" and laptop.client.text == "(a draft"
  })
}

test "a try at reconnecting that was abandoned can arrive at any time, or never" {
  arrival = each("before the next", "before the resent edit", "last", "never")
  is_restarted = each(false, true)
  with_server(() => {
    var ann = App.online("ann", "desk"), bob = App.online("bob", "laptop")
    ann.insert(0, "abc")
    ann.settle()
    bob.settle()
    bob.drop()
    bob.insert(2, "X")
    ann.make_edit(List.filled(3, Atom.delete))
    ann.settle()

    bob.connect()
    (abandoned, lines) = bob.abandon()
    if arrival == "before the next" { _ = exchange(abandoned, lines) }
    bob.connect(:once_caught_up)
    bob.exchange(1)
    bob.read_all()
    ann.undo()
    ann.settle()
    bob.exchange(0)
    bob.read_all()

    if is_restarted {
      power_loss()
      start([])
    }

    if arrival == "before the resent edit" { _ = exchange(abandoned, lines) }
    if is_restarted { bob.connect() }
    bob.settle()
    if arrival == "last" { _ = exchange(abandoned, lines) }
    bob.settle()
    text = if arrival == "before the next" { "abXc" } else { "Xabc" }
    expect bob.client.text == saved_text() and bob.client.text == text
  })
}

test "a join that's late leaves a released name free, and a wrong key's attempt doesn't count" {
  with_server(() => {
    var laptop = App.new("editor", "laptop")
    laptop.connect()
    (abandoned, lines) = laptop.abandon()
    laptop.settle()
    guess = join_line("editor", key_c, device: ("laptop", 99))
    expect send("thief", guess) == [refusal("wrong_key")]
    laptop.connect()
    laptop.settle()
    release(laptop.connection())

    expect exchange(abandoned, lines) == [refusal("replaced")]
    expect is_welcome(send("cy", join_line("editor", key_c)))
  })
}

// Types a character that nobody has typed before, perhaps in place of another.
fn draw_edit(edit app: App, edit rng: random.Rng, edit typed: List<Char>) {
  char = model.numbered_char(typed.size)
  typed.push(char)
  size = app.client.text.char_count()
  at = rng.below(size + 1)
  deleted = List.filled(rng.below(min(size - at, 3) + 1), Atom.delete)
  atoms = List.filled(at, Atom.keep) + deleted + [Atom.insert(char)]
  app.make_edit(atoms, continues: rng.below(8) == 0)
}

// An abandoned connection may not disturb its device's next one, once that has joined.
fn arrive_late(connection: Str, lines: Str, apps: [App]) {
  heard = exchange(connection, lines)
  for app in apps {
    if connection.starts_with(app.label) and app.is_online and app.client.is_caught_up() {
      expect not heard.any(line => line.starts_with(`{"type":"joined"`))
    }
  }
}

// Every character was either typed by exactly one revision, or is known not to have been saved.
fn expect_saved_once_or_reported(typed: [Char], apps: [App]) {
  edits =
    send("historian", join_line("historian", since: 0)).filter(line => line.contains("edited"))
  unsaved = apps.flat_map(app => app.client.unsaved)
  for char in typed {
    expect (edits + unsaved).count(line => line.contains("{char}")) == 1
  }
}

// The lines on a connection that's been abandoned may arrive at any later time.
test "whichever devices are used, all end with one text, and no typing is lost unnoticed or doubled" {
  set_time_limit(120s)
  seed = each(0..24)
  with_server(() => {
    var rng = random.new(seed), typed = List<Char>(), held_up = List<(Text, Text)>()
    var apps = [("ann", "laptop"), ("ann", "phone"), ("bob", "desk")].map(((writer, label)) => {
      App.online(writer, label)
    })

    for turn in 0..300 {
      if rng.below(100) == 0 {
        _ = send("kiosk {turn}", "{join_line("ann")}\n{release_line}")
      }

      edit app = apps[rng.below(apps.size)]
      match rng.below(34) {
        0..=4 => if app.client.has_copy { draw_edit(edit app, edit rng, edit typed) }
        5 => if app.client.has_copy { app.undo() }
        6 => if app.client.has_copy { app.redo() }
        7..=14 => app.exchange(rng.below(app.outgoing.size + 1))
        15..=22 => app.read(1 + rng.below(6))
        23..=25 => app.settle()
        26..=31 => {
          if not app.outgoing.is_empty() { held_up.push(app.abandon()) }
          app.connect(Resend.all[rng.below(3)])
        }
        else => if not held_up.is_empty() {
          (connection, lines) = held_up.remove(rng.below(held_up.size))
          arrive_late(connection, lines, apps)
        }
      }
    }

    for _ in 0..2 {
      for edit app in apps {
        app.connect()
        app.settle()
      }
    }

    for (connection, lines) in held_up { arrive_late(connection, lines, apps) }
    text = saved_text()
    expect apps.all(app => app.client.text == text)
    expect_saved_once_or_reported(typed, apps)
  })
}

// ## Selections that cross edits

// Once all is delivered, the others and a newcomer have each selection where its owner does.
fn expect_same_selections(edit apps: [App]) {
  for _ in 0..2 {
    for edit app in apps { app.settle() }
  }

  newcomer = App.online("newcomer", "tablet {checkpoint().at}")
  for owner in apps {
    expect owner.client.text == newcomer.client.text
    expect newcomer.client.others.get(owner.client.name) == owner.client.selection
    for other in apps {
      if other.label == owner.label { continue }
      expect other.client.others.get(owner.client.name) == owner.client.selection
    }
  }
}

test "everyone has a cursor where its owner does, though their key crossed an edit beside it" {
  (start_text, cursor, anns, bobs, text, end) = each(
    (
      "a cat sat",
      5,
      `[{"keep":5},{"insert":"s"}]`,
      `[{"keep":2},{"delete":3},{"insert":"dog"}]`,
      "a dogs sat",
      6,
    ),
    ("abc", 2, `[{"keep":1},{"delete":1}]`, `[{"keep":1},{"insert":"XYZ"}]`, "aXYZc", 1),
  )
  first = each(0, 1)
  with_server(() => {
    var apps = [App.online("ann", "laptop"), App.online("bob", "desk")]
    apps[0].insert(0, start_text)
    apps[0].select(cursor, cursor)
    for edit app in apps { app.settle() }
    for who, change in [anns, bobs] {
      apps[who].make_edit(client.read_atoms(json.parse(change).root()))
    }

    for who in [first, 1 - first] { apps[who].exchange(1) }
    expect_same_selections(edit apps)
    expect apps[0].client.text == text and apps[0].client.selection == (end, end)
  })
}

test "whatever crosses, everyone ends up with each selection where its owner has it" {
  set_time_limit(120s)
  seed = each(0..16)
  with_server(() => {
    var rng = random.new(seed), typed = List<Char>()
    var apps = ["ann", "bob", "cy"].map(writer => App.online(writer, "{writer}'s laptop"))
    for turn in 1..=300 {
      if turn % 30 == 0 { expect_same_selections(edit apps) }
      if rng.below(60) == 0 { type_on_phone("my ", "phone {turn}") }

      edit app = apps[rng.below(apps.size)]
      if not app.client.has_copy { continue }
      size = app.client.text.char_count()
      match rng.below(24) {
        0..=6 => draw_edit(edit app, edit rng, edit typed)
        7 => app.undo()
        8 => app.redo()
        9 | 10 => app.select(rng.below(size + 1), rng.below(size + 1))
        11..=16 => app.exchange(rng.below(app.outgoing.size + 1))
        17..=22 => app.read(1 + rng.below(4))
        else => app.connect(Resend.all[rng.below(3)])
      }
    }
  })
}

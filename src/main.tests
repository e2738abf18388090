// These tests run the real main on a simulated network, disk and clock.
import server/scenarios { checkpoint, power_loss, send_sigterm, start, write_bytes }

with scenarios

fn token_of(owner: Str) -> Text { "0123456789abcdef-{owner}" }

fn with_server(scenario: fn()) {
  tokens = "TOKENS=ann:{token_of("ann")},bo:{token_of("bo")}"
  scenarios.run(main, settings: ["--listen", "127.0.0.1:8090", "--data", "data", tokens], scenario)
}

// Sends text on the named connection, which stays open, and returns the reply.
fn send(connection: Str, text: Str) -> Text {
  write_bytes(connection, text, 30s).bytes().utf8_lossy()
}

// Opens a new connection that has this name, and signs in.
fn sign_in(connection: Str, owner: Str) {
  expect send(connection, "LOGIN {token_of(owner)}\n") == "OK\n"
}

// Expects the text to get this refusal and nothing else, and the connection to be closed.
fn expect_refusal(connection: Str, text: Str, refusal: Str) {
  reply = write_bytes(connection, text, 30s)
  expect reply.bytes().utf8_lossy() == "ERR {refusal}\n"
  expect reply.is_closed()
}

// ## Connections

test "nothing is done for a caller who hasn't signed in" {
  with_server(() => {
    expect_refusal("stranger", "BEGIN home\n", "bad_request")
    expect_refusal("guesser", "LOGIN {token_of("eve")}\nBEGIN home\n", "denied")

    sign_in("ann", "ann")
    expect send("ann", "BEGIN home\n") == "OK 1\n"
  })
}

test "a line that isn't a request ends the connection" {
  with_server(() => {
    sign_in("ann", "ann")
    expect_refusal("ann", "{each("HELLO", "x".repeat(600))}\nBEGIN home\n", "bad_request")
  })
}

test "an id isn't given out again after a power failure" {
  with_server(() => {
    sign_in("ann", "ann")
    expect send("ann", "BEGIN home\n") == "OK 1\n"

    power_loss()
    start([])
    sign_in("bo", "bo")
    expect send("bo", "BEGIN home\n") == "OK 2\n"
  })
}

test "a shutdown doesn't wait for an idle caller" {
  with_server(() => {
    sign_in("ann", "ann")
    since = checkpoint()
    send_sigterm()
    expect since.exit_codes() == [0]
    expect checkpoint().at - since.at < 1000
  })
}

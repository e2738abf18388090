// Signing in, malformed requests and shutting down.
import server/scenarios { checkpoint, send_sigterm }
import ./helpers/wire { begin, expect_refusal, send, sign_in, token_of, with_server }

with scenarios

test "nothing is done for a caller who hasn't signed in" {
  with_server(() => {
    expect_refusal("stranger", "BEGIN home\n", "bad_request")
    expect_refusal("guesser", "LOGIN {token_of("eve")}\nBEGIN home\n", "denied")

    sign_in("ann", "ann")
    expect send("ann", "BEGIN home\n") == "OK 1\n"
  })
}

test "a line that isn't a request ends the connection" {
  with_server(() => {
    sign_in("ann", "ann")
    expect_refusal("ann", "{each("HELLO", "x".repeat(600))}\nBEGIN home\n", "bad_request")
  })
}

test "a request that's out of turn is refused" {
  with_server(() => {
    sign_in("ann", "ann")
    expect_refusal("ann", each("FINISH\n", "ADD 1\nFILE 644 a\n"), "bad_request")
    _ = begin("bo", "bo")
    expect_refusal("bo", "BEGIN again\n", "bad_request")
  })
}

test "a shutdown doesn't wait for an idle caller" {
  with_server(() => {
    sign_in("ann", "ann")
    since = checkpoint()
    send_sigterm()
    expect since.exit_codes() == [0]
    expect checkpoint().at - since.at < 1000
  })
}

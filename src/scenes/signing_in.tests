// A connection's first line.
import server/scenarios { write_bytes }
import /src/main { with_class, with_token }
import ./clients { lines_in, receive, send, turned_away }

with scenarios

test "a bad first line closes the connection, and the lines after it aren't run" {
  with_class(() => {
    for (greeting, reason) in [("TEACH guess", "wrong_token"), ("HELLO", "bad_greeting")] {
      reply = write_bytes(reason, "{greeting}\nDELETE a\n", 1s)
      expect lines_in(reply) == "BYE {reason}" and reply.is_closed()
    }

    expect receive("ann") == ""
  })
}

test "a passphrase signs in, and has to match exactly" {
  passphrase = "correct horse battery staple"
  with_token(passphrase, () => {
    for at, given in [passphrase, "   {passphrase}", "{passphrase}  "] {
      expect send("teacher{at}", "TEACH {given}") == "CLEAR; OK"
    }

    for wrong in ["correct horse", "{passphrase} x", "correct horse  battery staple"] {
      expect turned_away("TEACH {wrong}") == "BYE wrong_token"
    }

    for empty in ["TEACH", "TEACH  "] { expect turned_away(empty) == "BYE bad_greeting" }
  })
}

test "a token of 1,018 bytes fits in a line, and a longer one doesn't" {
  (size, reply) = each((1018, "CLEAR; OK"), (1019, "BYE line_too_long"))
  long = "x".repeat(size)
  with_token(long, () => { expect send("teacher", "TEACH {long}") == reply })
}

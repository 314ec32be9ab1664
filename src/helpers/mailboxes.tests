// Reading the mail that the server has sent.
import server/scenarios { Checkpoint, becomes_true, last_as_reply }
import ./mensahs { Who }

// Abena is the organizer, and has that address.
pub fn mailbox(who: Who) -> Text {
  if who is :abena { "MAIL admin@example.com" } else { "MAIL {who.name}@example.com" }
}

// Returns the code in the newest mail to them, which starts with a link that ends in it.
pub fn mailed_code(name: Str, since: Checkpoint) -> Text {
  to_them: Text = "MAIL {name.lower_ascii()}@example.com"
  expect becomes_true(20s, () => not since.outgoing_calls(to_them).is_empty())
  line = copy last_as_reply(since.outgoing_calls(to_them)).body.lines()[0]
  Text(line.cut('#').1 else line)
}

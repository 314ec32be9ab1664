// Reading the mail that the server has sent.
import server/scenarios { Checkpoint, OutgoingCall, becomes_true, checkpoint, last_as_reply, wait }
import ./mensahs { Who }

// `opening` is how its first line ends, after the words that introduce the writer.
pub table Mail          | subject: Str                                | opening: Str                              | has_request: Bool {
  news                  | "Family news"                               | "has news for you."                       | false
  hear_first            | "Family news, for you to hear first"        | "would like you to hear some news first." | true
  carry                 | "Family news, for you to carry to an elder" | "asks you to carry news to an elder."     | true
  new_venue             | "A family gathering's place has changed"    | "has changed the place of a gathering."   | false
  call_off              | "A family gathering has been called off"    | "has called off a gathering."             | false
  call_off_with_request | "A family gathering has been called off"    | "has called off a gathering."             | true
  invitation            | "You're invited to read the family's news"  | ""                                        | false
}

fn Mail.describes(self, sent: OutgoingCall) -> Bool {
  sent.header("subject") == @subject
    and (sent.body.lines()[0].cut_last(',').1?.trim() else "") == @opening
    and sent.body.contains("Please") == @has_request
}

// All that they've been sent, in full. Abena is the organizer, and has that address.
pub fn mailbox(since: Checkpoint, who: Who) -> List<OutgoingCall> {
  since.outgoing_calls("MAIL {if who is :abena { "admin" } else { who.name }}@example.com")
}

pub fn only_mail_to(since: Checkpoint, who: Who) -> OutgoingCall {
  [sent] = mailbox(since, who) else panic("{who.name} should have one mail")
  sent
}

// Gives the mail a minute to go out, and says which ones each of these people has had.
pub fn mail_to_each(since: Checkpoint, people: [Who]) -> List<List<Mail>> {
  wait(1m)
  people.map(who => mailbox(since, who).map(sent => {
    Mail.all.first_where(mail => mail.describes(sent)) else panic("an unknown mail: {sent.body}")
  }))
}

pub fn mail_to(since: Checkpoint, who: Who) -> List<Mail> { mail_to_each(since, [who])[0] }

// Lets the mail so far go out.
pub fn quiet_moment() -> Checkpoint {
  wait(1m)
  checkpoint()
}

// Returns the code in the newest mail to them, which starts with a link that ends in it.
pub fn mailed_code(name: Str, since: Checkpoint) -> Text {
  to_them: Text = "MAIL {name.lower_ascii()}@example.com"
  expect becomes_true(20s, () => not since.outgoing_calls(to_them).is_empty())
  line = copy last_as_reply(since.outgoing_calls(to_them)).body.lines()[0]
  Text(line.cut('#').1 else line)
}

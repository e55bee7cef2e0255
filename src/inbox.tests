// Reading the mail that a scene's server has sent.
import server/scenarios { Checkpoint, becomes_true, last_as_reply, wait }

// Who has been mailed, once for each mail, after allowing a few seconds for it.
pub fn mailed(since: Checkpoint) -> List<Text> {
  wait(5s)
  mails = since.outgoing_calls("MAIL")
  mails.map(mail => Text(mail.text["MAIL ".size..].cut('@').0)).sorted()
}

pub fn mail_to(name: Str, since: Checkpoint) -> Text {
  copy last_as_reply(since.outgoing_calls("MAIL {name}@example.com")).body
}

// The code at the end of the link that starts the newest mail to them.
pub fn mailed_code(name: Str, since: Checkpoint) -> Text {
  expect becomes_true(20s, () => not since.outgoing_calls("MAIL {name}@example.com").is_empty())
  link = copy mail_to(name, since).lines()[0]
  Text(link.cut('#').1 else panic("a link ends in its code"))
}

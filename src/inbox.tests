// The mail that a scene's server has sent, and the relay that it goes through.
import server/scenarios {
  Behavior, Checkpoint, becomes_true, last_as_reply, set_peer, set_peer_behavior, wait,
}

// The text of each mail so far to this login at example.com, earliest first.
pub fn letters_to(login: Str, since: Checkpoint) -> List<Text> {
  since.outgoing_calls("MAIL {login}@example.com").map(letter => Text(letter.body.trim()))
}

// Everyone who has been written to, once the mail has had time to go. They're in order, once for
// each mail, as in "ann ann ben". An address that isn't at example.com is given in full.
pub fn emailed(since: Checkpoint) -> Text {
  wait(30s)
  since.outgoing_calls("MAIL")
    .map(call => call.text.words().list()[1].replace("@example.com", ""))
    .sorted()
    .join(" ")
}

// Returns the code that ends the link in the newest mail to them.
pub fn mailed_code(login: Str, since: Checkpoint) -> Text {
  to_them: Text = "MAIL {login}@example.com"
  expect becomes_true(20s, () => not since.outgoing_calls(to_them).is_empty())
  line = copy last_as_reply(since.outgoing_calls(to_them)).body.lines()[0]
  Text(line.cut('#').1 else line)
}

// Has the relay treat one person's mail in this way.
pub fn answer_mail_to(login: Str, response: scenarios.PeerResponse) {
  set_peer_behavior("smtp", Behavior { response, path: "{login}@example.com" })
}

// Ends an outage, and waits for the letters that it held up.
pub fn bring_mail_back() {
  set_peer("smtp", :ok)
  wait(30m)
}

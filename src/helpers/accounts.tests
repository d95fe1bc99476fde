// The people in a scene, and their mail. Each has an address at example.com unless a test says
// otherwise, and the password "a-password".
//
// `Server.FILE.NAME(…)` makes the call that the page would. A client's `send` sends it and returns
// the result, or fails as it would on the page. `post_call` returns the whole reply.
import server/scenarios {
  Checkpoint, Reply, TestClient, anonymous, as_user, becomes_true, checkpoint, last_as_reply, wait,
}
import ../account
import ../people { Person }
import ../reset
import ../roles { Role }

pub data Account { id: Text, client: TestClient }

// Returns someone whom the admin has invited, and who has accepted. `mailbox` is the start of their
// address, if that isn't their name.
pub fn invited(
  name: Str,
  role: Role = :insurer,
  mailbox: Str? = none,
  domain: Str = "example.com",
) -> Account {
  own_mailbox = Text(mailbox else name).lower_ascii()
  (admin, since) = (signed_in("admin"), checkpoint())
  admin.send(Server.people.invite(name, "{own_mailbox}@{domain}", role))
  code = mailed_code(own_mailbox, since, domain: domain)
  anonymous().send(Server.reset.set_password(code, "a-password"))
  client = signed_in(own_mailbox, domain: domain)
  Account { id: id_of(admin, own_mailbox, domain: domain), client }
}

pub fn new_broker(name: Str = "bea") -> TestClient { invited(name, :broker).client }

// Her name has Ace's address in it, and then enough room to push her own out of sight.
pub fn eve_as_ace() -> Account {
  invited("Ace (ace@example.com){"\u{2003}".repeat(79)}", mailbox: "eve", domain: "example.org")
}

// Returns the id of an insurer who is added at that address, and doesn't accept.
pub fn added(staff: TestClient, name: Str, mailbox: Str) -> Text {
  since = checkpoint()
  staff.send(Server.people.invite(name, "{mailbox}@example.com", :insurer))
  _ = mailed_code(mailbox, since)  // so that it isn't taken for a later one
  id_of(staff, mailbox)
}

// Returns an insurer who has created their own account.
pub fn joined(name: Str) -> TestClient {
  since = checkpoint()
  _ = post_join(name, none)
  as_user(name).with_login(post_join(name, mailed_code(name, since)))
}

pub fn post_join(name: Str, code: Text?) -> Reply {
  anonymous().post_call(Server.account.join(name, "{name}@example.com", "a-password", code))
}

// The settings in `play` add an admin, who is `signed_in("admin")`.
pub fn signed_in(mailbox: Str, domain: Str = "example.com") -> TestClient {
  signing_in = Server.account.sign_in("{mailbox}@{domain}", "a-password")
  as_user(mailbox).with_login(anonymous().post_call(signing_in))
}

pub fn person_at(staff: TestClient, mailbox: Str, domain: Str = "example.com") -> Person? {
  staff.send(Server.people.list()).first_where(it => it.email == "{mailbox}@{domain}")
}

pub fn id_of(staff: TestClient, mailbox: Str, domain: Str = "example.com") -> Text {
  person_at(staff, mailbox, domain: domain)?.id else panic("not listed")
}

// ## Mail

// Returns the code in the newest mail to them, which starts with that or with a link that ends in
// it.
pub fn mailed_code(mailbox: Str, since: Checkpoint, domain: Str = "example.com") -> Text {
  to_them: Text = "MAIL {mailbox.lower_ascii()}@{domain}"
  expect becomes_true(20s, () => not since.outgoing_calls(to_them).is_empty())
  line = copy last_as_reply(since.outgoing_calls(to_them)).body.lines()[0]
  Text(line.cut('#').1 else line)
}

// The text of each mail that they've been sent since then.
pub fn mail_to(mailbox: Str, since: Checkpoint) -> List<Text> {
  wait(10s)
  sent = since.outgoing_calls("MAIL {mailbox}@example.com")
  List.filled_by(sent.size, i => Text(last_as_reply(sent[..i + 1]).body))
}

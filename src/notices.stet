// The mail that tells people when a round opens or changes. It only links to the app, so that
// no quote or result sits in a mailbox.
import error
import json { Json }
import smtp
import time
import server/backend { Tx }
import server/jobs
import server/mail
import server/members { Members }
import server/private_rows
import ../share/placement { Stage }
import ./account
import ./mail_settings
import ./refusals { what_ends }
import ./state { database, State }

pub type News = invited | extended | canceled | closed

data Notice { placement_id: Text, recipient_id: Text, news: News, round_number: Int = 0 }

Notice is Json {
  is_saved = true
  round_number as "round"
}

data Notices {}

Notices is jobs.Queue {
  name = "notices"
  Value = Notice
}

// Call this in the change that the news is about, so that a crash can't lose it.
pub fn tell(edit tx: Tx, recipient_ids: [Text], placement_id: Str, round_number: Int, news: News) {
  for recipient_id in recipient_ids {
    Notices {}.add(edit tx, placement_id, Notice { placement_id, recipient_id, news, round_number })
  }
}

// Runs until the server stops. A mail that can't be sent is tried again.
pub fn send_all() {
  Notices {}.run_calls(
    database,
    :one_peer,
    job => send(database.state(), database.members(), job.value),
  )
}

// It's handed the store's contents, since fetching those may run the invariants, which read quotes.
fn send(db: State, accounts: Members, notice: Notice) {
  // It can't look inside a quote or a tower, even through src/access.stet.
  claim never uses private_rows.read_as

  placement = db.placements.get(notice.placement_id) else return
  member = accounts.get(notice.recipient_id) else return
  if member.disabled { return }

  address = smtp.Address.parse_international(member.name)
    else fail jobs.give_up(error.other("the member's address can't be mailed"))
  (mailer, site_url) = (mail_settings.mailer(), mail_settings.site_url())
  link: Href = if member.id == placement.broker_id {
    "{site_url}/placements/{notice.placement_id}"
  } else {
    "{site_url}/invitations/{notice.placement_id}"
  }

  // A mail may go out late, and still mustn't tell of any round but its own.
  round = placement.round(notice.round_number) else return
  own_round = placement.rounds_of(member.id).count(number => number < notice.round_number)
  broker = account.name_of(db, placement.broker_id)
  message = smtp.Mail {
    sender: smtp.Mailbox { name: "Towerline", address: mailer.sender },
    to: [smtp.Mailbox { name: "", address }],
    subject: "{headline(notice.news)}: {placement.risk.property.words().list().join(" ")}",
    text: "{explanation(notice.news, broker, own_round)}{deadline_of(round.stage)}\n\n{link}\n",
  }

  with mail.Transport = mailer.relay { jobs.require_sent(mail.try_send("", message)) }
}

table headline(news: News) -> Str {
  :invited  => "You're invited to quote"
  :extended => "More time to quote"
  :canceled => "Canceled"
  :closed   => "Quoting has closed"
}

fn explanation(news: News, broker: Str, own_round: Int) -> Text {
  match news {
    :invited => "{broker} has invited you to send sealed quotes."
    :extended => "{broker} has extended the deadline."
    :canceled =>
      "{broker} has canceled this {what_ends(:to_insurer(own_round))}. No quote will be opened."
    :closed => "The layers have been filled. Sign in to see the result."
  }
}

// The server doesn't know the reader's time zone.
fn deadline_of(stage: Stage) -> Text {
  :open(deadline) = stage else return ""
  clock = time.time_of_day(deadline)
  " Quotes close on {time.date(deadline)} at {clock.hour.zero_pad(2)}:{clock.minute.zero_pad(2)} UTC."
}

// The emails that tell someone of an offer, or that theirs has been accepted. Each is queued in the
// change that causes it, so none is lost in a crash. They say nothing of rankings or counts.
import error
import json { Json }
import smtp
import server/backend { Tx }
import server/jobs
import server/mail
import ./account
import ./mail_settings { Mailer }
import ./state { database }

pub type News = offered | accepted

News is Json { is_saved = true }

pub data Notice { news: News, round_id: Text, from_id: Text, to_id: Text }

Notice is Json { is_saved = true }

data Notices {}

Notices is jobs.Queue {
  name = "notices"
  Value = Notice
}

pub fn add(edit tx: Tx, notice: Notice) { Notices {}.add(edit tx, notice.to_id, notice) }

// Runs until the server stops. `account_mail.send_links` logs what's wrong with the settings.
pub fn send_queued() {
  (mailer, site_url) = (mail_settings.mailer(), mail_settings.site_url()) catch _ { return }
  Notices {}.run_calls(database, :one_peer, job => send(mailer, site_url, job.value))
}

// If this fails, it's called again later.
fn send(mailer: Mailer, site_url: Href, notice: Notice) {
  member = database.members().get(notice.to_id) else return
  if member.disabled { return }
  address =
    smtp.Address.parse_international(member.name) else fail jobs.give_up(error.other("bad address"))

  // A name may have a line break in it, which a subject can't.
  name = account.name_of(database.state(), notice.from_id).words().list().join(" ")
  subject = match notice.news {
    :offered => "{name} has offered you a trial"
    :accepted => "{name} has accepted your offer of a trial"
  }

  link: Href = "{site_url}/rounds/{notice.round_id}"
  message = smtp.Mail {
    sender: smtp.Mailbox { name: "Enough to Argue About", address: mailer.sender },
    to: [smtp.Mailbox { name: "", address }],
    subject,
    text: "{subject}. Have a look:\n\n{link}\n",
  }

  with mail.Transport = mailer.relay { jobs.require_sent(mail.try_send("", message)) }
}

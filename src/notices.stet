// The emails that tell someone of an offer, or of what has come of one. Each is queued or held in
// the change that causes it, so none is lost in a crash. They say nothing of rankings or counts.
import error
import json { Json }
import smtp
import unicode
import server/backend { Tx }
import server/jobs
import server/mail
import ../share/typed { in_sentence }
import ./account
import ./mail_settings { Mailer }
import ./state { database, DuoKey, QuietHour, QuietHourKey, State, Trial }

pub type News = offered | accepted | due | ended | teamed | parted

pub News is Json { is_saved = true }

data Notice { news: News, round_id: Text, from_id: Text, to_id: Text }

Notice is Json { is_saved = true }

data Notices {}

Notices is jobs.Queue {
  name = "notices"
  Value = Notice
}

pub fn tell(edit tx: Tx, news: News, round_id: Str, from_id: Str, to_id: Str) {
  Notices {}.add(edit tx, to_id, Notice { news, round_id, from_id, to_id })
}

pub fn tell_both(edit tx: Tx, news: News, key: DuoKey) {
  (round_id, writer_id, art_director_id) = key
  tell(edit tx, news, round_id, writer_id, art_director_id)
  tell(edit tx, news, round_id, art_director_id, writer_id)
}

// An offer can be taken back and made again at will, so mailing each at once could flood an inbox.
pub fn tell_of_offer(edit db: State, edit tx: Tx, round_id: Str, from_id: Str, to_id: Str) {
  key: QuietHourKey = (round_id, from_id, to_id)
  is_quiet = db.quiet_hours.update(key, hour => { hour.holds_mail = true })
  if is_quiet { return }

  tell(edit tx, :offered, round_id, from_id, to_id)
  db.quiet_hours.put(key, QuietHour { until: tx.now + 1h })
}

// Runs until the server stops.
pub fn end_quiet_hours() {
  jobs.when_due(database, db => db.quiet_hours.times(it => it.ends), end_quiet_hour)
}

fn end_quiet_hour(edit db: State, edit tx: Tx, key: QuietHourKey) {
  hour = db.quiet_hours.get(key) else panic("a row that's due is there")
  db.quiet_hours.remove(key)
  (round_id, from_id, to_id) = key
  is_hidden = db.team_count(from_id) > 0 or db.team_count(to_id) > 0
  if hour.holds_mail and is_waiting(db, round_id, from_id, to_id) and not is_hidden {
    tell_of_offer(edit db, edit tx, round_id, from_id, to_id)
  }
}

// The trial's key has the writer first, who may be either of them.
fn is_waiting(db: State, round_id: Str, from_id: Str, to_id: Str) -> Bool {
  trial = db.trials.get((round_id, from_id, to_id))
    else db.trials.get((round_id, to_id, from_id))
    else return false
  trial.stage is :offered and trial.proposer_id == from_id
}

// Runs until the server stops.
pub fn remind_of_due_trials() {
  jobs.when_due(database, db => db.trials.times(it => it.reminders), remind)
}

fn remind(edit db: State, edit tx: Tx, key: DuoKey) {
  trial = db.trials.get(key) else panic("a row that's due is there")
  if not trial.needs_reminder(tx.now) { return }  // The clock was put back, so it's tried again.
  db.trials.put(key, Trial { ..trial, is_reminded: true })
  tell_both(edit tx, :due, key)
}

// Runs until the server stops. `account_mail.send_links` logs what's wrong with the settings.
pub fn send_queued() {
  (mailer, site_url) = (mail_settings.mailer(), mail_settings.site_url()) catch _ { return }
  Notices {}.run_calls(database, :one_peer, job => send(mailer, site_url, job.value))
}

// If this fails, it's called again later.
fn send(mailer: Mailer, site_url: Href, notice: Notice) {
  member = database.members().get(notice.to_id) else return
  if member.disabled { return }
  address =
    smtp.Address.parse_international(member.name) else fail jobs.give_up(error.other("bad address"))

  other =
    database.members().get(notice.from_id) else panic("someone who has ranked keeps their account")

  // A name may have a line break in it, which a subject can't.
  name = in_sentence(account.name_of(database.state(), notice.from_id).words().list().join(" "))
  subject = match notice.news {
    :offered => "{name} has offered you a trial"
    :accepted => "{name} has accepted your offer of a trial"
    :due => "Your trial with {name} is due"
    :ended => "Your trial with {name} has ended"
    :teamed => "You and {name} are a team"
    :parted => "You and {name} are no longer a team"
  }

  // Unicode has more line breaks, and one in a name could give a false address a line of its own.
  opening = unicode.words(subject).join(" ")
  link: Href = match notice.news {
    :offered | :accepted | :ended => "{site_url}/rounds/{notice.round_id}"
    :due => "{site_url}/rounds/{notice.round_id}/with/{notice.from_id}"
    :teamed | :parted => "{site_url}/"
  }

  message = smtp.Mail {
    sender: smtp.Mailbox { name: "Enough to Argue About", address: mailer.sender },
    to: [smtp.Mailbox { name: "", address }],
    subject,
    text: "{opening}. They sign in as:\n\n{other.name}\n\nHave a look:\n\n{link}\n",
  }

  with mail.Transport = mailer.relay { jobs.require_sent(mail.try_send("", message)) }
}

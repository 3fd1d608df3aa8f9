import random
import server/scenarios { Checkpoint, checkpoint, kill, last_as_reply, start, wait }
import ./agency { Colleague, after_the_mail, entrant, mail_since, matched_pair, pair_up }
import ./main { play }

with scenarios

fn only_mail_to(address: Str, since: Checkpoint) -> Text {
  wait(20s)
  expect since.outgoing_calls("MAIL {address}").size == 1
  copy last_as_reply(since.outgoing_calls("MAIL {address}")).body
}

test "an offer and its acceptance are each mailed to the other person" {
  play(() => {
    (round, wes, ada) = matched_pair()
    since = checkpoint()
    wes.offer(round, ada)
    ada.accept(round, wes)
    to_ada = only_mail_to("ada@example.com", since)
    expect to_ada.starts_with("Wes has offered you a trial.")
    expect to_ada.contains("https://app.example/rounds/{round}")
    expect only_mail_to("wes@example.com", since).starts_with("Ada has accepted your offer")
  })
}

// two_worlds doesn't compare mail, so this pins down all that's sent.
test "mail says nothing of rankings or counts, and none is sent about a no" {
  play(() => {
    (round, wes, ada) = matched_pair()
    since = checkpoint()
    wes.offer(round, ada)
    ada.decline(round, wes)
    rest =
      "They sign in as:\n\nwes@example.com\n\nHave a look:\n\nhttps://app.example/rounds/{round}"
    expect only_mail_to("ada@example.com", since).trim() == "Wes has offered you a trial. {rest}"
    expect since.outgoing_calls("MAIL").size == 1

    ada.offer(round, wes)
    wait(20s)
    later = checkpoint()
    wes.accept(round, ada)
    expect only_mail_to("ada@example.com", later).trim()
      == "Wes has accepted your offer of a trial. {rest}"
    expect later.outgoing_calls("MAIL").size == 1

    last = checkpoint()
    wes.end_trial(round, ada)
    expect only_mail_to("ada@example.com", last).trim() == "Your trial with Wes has ended. {rest}"
    expect last.outgoing_calls("MAIL").size == 1
  })
}

test "a partner who has left isn't mailed that the trial has ended" {
  play(() => {
    (round, wes, ada) = matched_pair()
    pair_up(round, wes, ada)
    ada.set_left(true)
    since = after_the_mail()
    wes.end_trial(round, ada)
    expect mail_since(since) == []
  })
}

test "a line break in a name doesn't stop the mail" {
  play(() => {
    (round, wes, ada) = matched_pair()
    wes.set_profile("Wes\r\nLee")
    since = checkpoint()
    wes.offer(round, ada)
    expect only_mail_to("ada@example.com", since).starts_with("Wes Lee has offered")
  })
}

test "a subject keeps a name's wide space" {
  play(() => {
    (round, wes, ada) = matched_pair()
    wes.set_profile("Wes\u{3000}Lee")
    since = checkpoint()
    wes.offer(round, ada)
    wait(20s)
    expect since.outgoing_calls("MAIL").map(mail => mail.header("subject"))
      == ["Wes\u{3000}Lee has offered you a trial"]
  })
}

test "offering and taking back, over and over, doesn't flood someone's inbox" {
  play(() => {
    (round, wes, ada) = matched_pair()
    since = checkpoint()
    for _ in 0..10 {
      wes.offer(round, ada)
      wes.take_back(round, ada)
    }

    wait(3h)
    expect since.outgoing_calls("MAIL ada@example.com").size == 1
  })
}

test "an offer that's made again within the hour is mailed once the hour is up" {
  play(() => {
    (round, wes, ada) = matched_pair()
    (from, to, address) = if each(true, false) { (wes, ada, "ada") } else { (ada, wes, "wes") }
    from.offer(round, to)
    wait(10m)
    from.take_back(round, to)
    since = checkpoint()
    from.offer(round, to)
    wait(49m)
    expect since.outgoing_calls("MAIL").is_empty()
    wait(3h)
    expect only_mail_to("{address}@example.com", since).contains("has offered you a trial")
  })
}

// ## When a trial is due

const both_reminders: List<Text> = [
  "ada: Your trial with Wes is due",
  "wes: Your trial with Ada is due",
]

test "both partners are mailed once when the weeks are up, unless the trial has ended" {
  play(() => {
    (round, wes, ada) = matched_pair()
    win = entrant(round, "Win", :writer, "ABCDE", 2, 6)
    mal = entrant(round, "Mal", :art_director, "BCAED", 3, 7)
    pair_up(round, wes, ada)
    pair_up(round, win, mal)
    seen = wes.sees(round, ada)
    wait(24h * 13)
    win.end_trial(round, mal)
    since = after_the_mail()
    wait(23h + 58m)
    expect mail_since(since) == []
    wait(2m)
    expect mail_since(since) == both_reminders
    expect only_mail_to("wes@example.com", since).trim()
      == "Your trial with Ada is due. They sign in as:\n\nada@example.com\n\nHave a look:\n\n"
        + "https://app.example/rounds/{round}/with/{ada.id}"

    kill()
    start([])
    wait(24h * 7)
    expect mail_since(since) == both_reminders
    expect wes.view_of(round, ada).standing is :partners
      and wes.sees(round, ada).value == seen.value
  })
}

test "a trial that fell due while the server was stopped is mailed about when it starts" {
  play(() => {
    (round, wes, ada) = matched_pair()
    pair_up(round, wes, ada)
    since = after_the_mail()
    kill()
    wait(24h * 20)
    start([])
    expect mail_since(since) == both_reminders
  })
}

test "a second trial has a reminder of its own, which a partner who has left doesn't get" {
  play(() => {
    (round, wes, ada) = matched_pair()
    pair_up(round, wes, ada)
    wait(24h * 15)
    wes.end_trial(round, ada)
    pair_up(round, wes, ada)
    since = after_the_mail()
    ada.set_left(true)
    wait(24h * 14)
    expect mail_since(since) == ["wes: Your trial with Ada is due"]
  })
}

// ## Whatever two people do

// Makes one of the moves that are open to `me`. Returns whether that was to start or end a trial.
fn make_a_move(edit rng: random.Rng, round: Str, me: Colleague, other: Colleague) -> Bool {
  match me.view_of(round, other).standing {
    :untried | :you_declined | :ended => me.offer(round, other)
    :you_offered => me.take_back(round, other)
    :they_offered if rng.below(2) == 0 => me.decline(round, other)
    :they_offered => {
      me.accept(round, other)
      return true
    }
    :partners => {
      me.end_trial(round, other)
      return true
    }
    :they_declined => {}
  }

  false
}

// She only asked for mail about a trial that she agreed to. A minute is allowed for sending.
fn expect_fair_mail(since: Checkpoint, round: Str, ada: Colleague, wes: Colleague, asked: Int) {
  mail = since.outgoing_calls("MAIL ada@example.com")
  times =
    mail.filter(it => not (it.contains("accepted") or it.contains("has ended"))).map(it => it.at)
  expect mail.size - times.size == asked
  for i in 1..times.size { expect times[i] - times[i - 1] >= (59m).ms() }

  shown = ada.view_of(round, wes)
  if shown.standing is :they_offered and shown.terms is some(offer) {
    made_at = offer.since.ms() - since.at + since.since  // Calls are timed from the scene's start.
    expect checkpoint().since - made_at < (61m).ms() or times.any(at => at >= made_at)
  }
}

test "nobody is mailed unasked twice in an hour, or left untold of an offer for one" (seed: u64) {
  set_time_limit(5m)
  play(() => {
    (round, wes, ada) = matched_pair()
    since = checkpoint()
    var rng = random.new(seed), asked = 0
    for _ in 0..30 {
      match rng.below(10) {
        0..=4 => if make_a_move(edit rng, round, wes, ada) { asked += 1 }
        5..=6 => _ = make_a_move(edit rng, round, ada, wes)
        7..=8 => for _ in 0..rng.below(9) { wait(9m) }
        else => {
          kill()
          start([])
        }
      }

      wait(5s)
      expect_fair_mail(since, round, ada, wes, asked)
    }
  })
}

import calls { Edit }
import server/scenarios { Checkpoint, checkpoint, last_as_reply, wait }
import ./account { Profile }
import ./agency { matched_pair }
import ./main { play }

with scenarios

fn only_mail_to(address: Str, since: Checkpoint) -> Text {
  wait(20s)
  expect since.outgoing_calls("MAIL {address}").size == 1
  copy last_as_reply(since.outgoing_calls("MAIL {address}")).body
}

test "an offer and its acceptance are each mailed to the other person" {
  play(() => {
    (round, wes, ada) = matched_pair()
    since = checkpoint()
    wes.offer(round, ada)
    ada.accept(round, wes)
    to_ada = only_mail_to("ada@example.com", since)
    expect to_ada.starts_with("Wes has offered you a trial.")
    expect to_ada.contains("https://app.example/rounds/{round}")
    expect only_mail_to("wes@example.com", since).starts_with("Ada has accepted your offer")
  })
}

// two_worlds doesn't compare mail, so this pins down all that's sent.
test "mail says nothing of rankings or counts, and none is sent about a no or an ending" {
  play(() => {
    (round, wes, ada) = matched_pair()
    since = checkpoint()
    wes.offer(round, ada)
    ada.decline(round, wes)
    look = "Have a look:\n\nhttps://app.example/rounds/{round}"
    expect only_mail_to("ada@example.com", since).trim() == "Wes has offered you a trial. {look}"
    expect since.outgoing_calls("MAIL").size == 1

    ada.offer(round, wes)
    wait(20s)
    later = checkpoint()
    wes.accept(round, ada)
    wes.end_trial(round, ada)
    expect only_mail_to("ada@example.com", later).trim()
      == "Wes has accepted your offer of a trial. {look}"
    expect later.outgoing_calls("MAIL").size == 1
  })
}

test "a line break in a name doesn't stop the mail" {
  play(() => {
    (round, wes, ada) = matched_pair()
    renaming =
      Edit.of(Profile { name: "Wes", about: "" }, Profile { name: "Wes\r\nLee", about: "" })
    _ = wes.client.send(Server.account.edit_profile(renaming))
    since = checkpoint()
    wes.offer(round, ada)
    expect only_mail_to("ada@example.com", since).starts_with("Wes Lee has offered")
  })
}

test "offering and taking back, over and over, doesn't flood someone's inbox" {
  play(() => {
    (round, wes, ada) = matched_pair()
    since = checkpoint()
    for _ in 0..10 {
      wes.offer(round, ada)
      wes.take_back(round, ada)
    }

    wait(3h)
    expect since.outgoing_calls("MAIL ada@example.com").size == 1
  })
}

// People may share a name, so they're told apart by the address that they sign in with.
import test_tabs { css, in_row }
import server/scenarios { Checkpoint, checkpoint, wait }
import ./agency { entrant, matched_pair }
import ./main { play }
import ./partners

with scenarios

// For each mail to this person, the lines that are an address and nothing else.
fn addresses_mailed_to(name: Str, since: Checkpoint) -> List<List<Text>> {
  wait(20s)
  since.outgoing_calls("MAIL {name}@example.com").map(mail => {
    mail.body.lines().filter(line => line.has('@') and not line.has(' ')).map(line => Text(line))
  })
}

test "two offers under one name are told apart by their addresses" with test_tabs {
  play(() => {
    (round, wes, ada) = matched_pair()
    mal = entrant(round, "Mal", :art_director, "BCAED", 3, 7)
    mal.set_profile("Ada")
    since = checkpoint()
    mal.offer(round, wes)
    wait(1m)
    ada.offer(round, wes)

    tab = wes.client.open_tab("/rounds/{round}")
    expect tab.texts(css(".suggestion h3")) == ["Ada", "Ada"]
    expect tab.texts(css(".suggestion .address")).sorted() == ["ada@example.com", "mal@example.com"]
    expect addresses_mailed_to("wes", since) == [["mal@example.com"], ["ada@example.com"]]
    expect since.outgoing_calls("MAIL").map(mail => mail.header("subject"))
      == ["Ada has offered you a trial", "Ada has offered you a trial"]

    tab.click(in_row("ada@example.com", "Accept Ada's offer"))
    expect tab.address() == "/rounds/{round}/with/{ada.id}"
    expect tab.texts(css(".address")) == ["ada@example.com"]
    expect addresses_mailed_to("ada", since) == [["wes@example.com"]]
    expect mal.client.send(Server.partners.compare(round, wes.id)) fails e and e.kind is :not_found
  })
}

test "an address that's typed as a name or a profile doesn't take the real one's place"
    with test_tabs {
  play(() => {
    (round, wes, _) = matched_pair()
    mal = entrant(round, "Mal", :art_director, "BCAED", 3, 7)
    mal.set_profile("Ada ada@example.com", about: "ada@example.com")

    tab = wes.client.open_tab("/rounds/{round}")
    expect tab.texts(css(".suggestion h3")) == ["Ada", "Ada ada@example.com"]
    expect tab.texts(css(".suggestion .address")) == ["ada@example.com", "mal@example.com"]
    tab.click("Offer Ada ada@example.com a trial")
    expect tab.texts(css("dialog .address")) == ["mal@example.com"]

    hers = mal.client.open_tab("/account")
    expect hers.texts(css(".address")) == ["mal@example.com"]
    expect hers.has_text(css("main"), "Those you're suggested to see it")
  })
}

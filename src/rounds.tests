import test_tabs { css }
import server/scenarios { anonymous, kill, start }
import ./agency { brief_of, hire, oat_milk }
import ./main { play }

with scenarios

test "only a director posts a round, and only members see it" {
  play(() => {
    (dee, wes) = (hire("Dee", :director).client, hire("Wes").client)
    expect wes.send(Server.rounds.post(oat_milk())) fails e and e.kind is :forbidden
    _ = dee.send(Server.rounds.post(oat_milk()))
    expect wes.send(Server.rounds.list()).map(round => round.brief) == [oat_milk()]
    expect anonymous().send(Server.rounds.list()) fails e and e.kind is :signed_out
  })
}

test "a round is posted once, even if it's sent again after the server is killed" {
  play(() => {
    dee = hire("Dee", :director).client
    same_call = dee.with_header("idempotency-key", "k1")
    id = same_call.send(Server.rounds.post(oat_milk()))
    kill()
    start([])
    expect same_call.send(Server.rounds.post(oat_milk())) == id
    expect dee.send(Server.rounds.list()).size == 1
  })
}

test "two ideas can't have the same headline" {
  play(() => {
    brief = brief_of("Tea", ["Steep", "Stir", "Sip", " STEEP"])
    expect hire("Dee", :director).client.send(Server.rounds.post(brief)) fails e
      and e.message.contains("Give each its own headline")
  })
}

// ## Through the page

test "the newest round is listed first" with test_tabs {
  play(() => {
    dee = hire("Dee", :director).client
    tab = hire("Wes").client.open_tab("/")
    expect tab.is_visible("Nothing to argue about yet")
    _ = dee.send(Server.rounds.post(oat_milk()))
    _ = dee.send(Server.rounds.post(brief_of("Tea", ["Steep", "Stir", "Sip", "Spill"])))
    tab.reload()
    expect tab.texts(css(".round-card h2")) == ["Tea", "Oat milk"]
  })
}

import tasks
import test_tabs { css }
import server/scenarios { TestClient, becomes_true, kill, start, wait }
import ./agency {
  Colleague, TwoRounds, after_the_mail, disabling, hire, mail_since, pair_up, post_round, signed_in,
  team_up, two_rounds,
}
import ./desk
import ./main { play }
import ./partners
import ./suggestions

with scenarios

fn shows_yes(colleague: Colleague, round: Str, other: Colleague) -> Bool {
  colleague.client.send(Server.partners.compare(round, other.id)).has_said_yes
}

test "two yeses at one time make a team, and end the trial" {
  play(() => {
    TwoRounds { oats, wes, ada, .. } = two_rounds()
    since = after_the_mail()
    expect not wes.say_yes(oats, ada)
    expect not wes.say_yes(oats, ada)
    kill()
    start([])
    expect shows_yes(wes, oats, ada) and not shows_yes(ada, oats, wes)
    wes.take_back_yes(oats, ada)
    expect not shows_yes(wes, oats, ada)
    expect not ada.say_yes(oats, wes)
    wes.take_back_yes(oats, ada)  // This leaves hers alone.
    expect wes.teammate() is none and ada.teammate() is none and mail_since(since) == []

    expect wes.say_yes(oats, ada)
    expect wes.teammate() == "Ada" and ada.teammate() == "Wes"
    for (one, other) in [(wes, ada), (ada, wes)] {
      expect shows_yes(one, oats, other) fails e and e.kind is :not_found
    }

    wait(24h * 15)
    expect mail_since(since) == ["ada: You and Wes are a team", "wes: You and Ada are a team"]
    expect since.outgoing_calls("MAIL wes@example.com")[0].body.trim()
      == "You and Ada are a team. They sign in as:\n\nada@example.com\n\nHave a look:\n\nhttps://app.example/"
  })
}

test "a yes belongs to one trial" {
  play(() => {
    TwoRounds { oats, tea, wes, ada, .. } = two_rounds()
    late_yes = Server.teams.say_yes(oats, ada.id, wes.sees(oats, ada))
    expect not wes.client.send(late_yes)
    since = after_the_mail()
    ada.end_trial(oats, wes)
    expect mail_since(since) == ["wes: Your trial with Ada has ended"]
    expect wes.client.send(late_yes) fails e and e.kind is :not_found

    pair_up(oats, wes, ada)
    expect not ada.say_yes(oats, wes)
    expect wes.client.send(late_yes) fails e and e.code == "changed_elsewhere"
    expect not shows_yes(wes, oats, ada)

    pair_up(tea, wes, ada)
    expect not wes.say_yes(tea, ada)
    expect wes.teammate() is none
  })
}

test "only a partner can say yes, and not before the offer is accepted" {
  play(() => {
    TwoRounds { oats, tea, wes, win, ada, .. } = two_rounds()
    expect not ada.say_yes(oats, wes)
    expect win.client.send(Server.teams.say_yes(oats, ada.id, wes.sees(oats, ada))) fails e
      and e.kind is :not_found
    win.offer(tea, ada)
    expect win.say_yes(tea, ada) fails e and e.kind is :not_found
  })
}

test "if two partners answer one writer's yeses at once, just one is in a team with him" {
  play(() => {
    TwoRounds { oats, tea, wes, ada, mal, .. } = two_rounds()
    pair_up(tea, wes, mal)
    rivals = [(oats, ada, "Ada"), (tea, mal, "Mal")]
    for (round, rival, _) in rivals { expect not wes.say_yes(round, rival) }
    yeses =
      rivals.map(((round, rival, _)) => Server.teams.say_yes(round, wes.id, rival.sees(round, wes)))
    simulate(only: [], () => {
      statuses = tasks.map_index(2, i => Int(rivals[i].1.client.post_call(yeses[i]).status()))
      expect statuses.sorted() == [200, 403]
      for i, (round, rival, name) in rivals {
        if statuses[i] == 200 {
          expect wes.teammate() == name and rival.teammate() == "Wes"
        } else {
          expect rival.teammate() is none and rival.view_of(round, wes).standing is :partners
          expect not shows_yes(wes, round, rival) and not shows_yes(rival, round, wes)
        }
      }
    })
  })
}

test "if both partners say yes at once, they're a team" {
  play(() => {
    TwoRounds { oats, wes, ada, .. } = two_rounds()
    (both, seen) = ([wes, ada], wes.sees(oats, ada))
    simulate(only: [], () => {
      made = tasks.map_index(
        2,
        i => both[i].client.send(Server.teams.say_yes(oats, both[1 - i].id, seen)),
      )
      expect made.sorted() == [false, true] and wes.teammate() == "Ada"
    })
  })
}

test "a team is saved once, even if the server crashes or its disk fails" {
  play(() => {
    TwoRounds { oats, wes, ada, .. } = two_rounds()
    expect not wes.say_yes(oats, ada)
    second_yes = Server.teams.say_yes(oats, wes.id, ada.sees(oats, wes))
    same_call = ada.client.with_header("idempotency-key", "yes")
    _ = simulate(() => same_call.post_call(second_yes))
    expect same_call.send(second_yes) and wes.teammate() == "Ada"
  })
}

// ## Being a team

// The sentence above the suggestions, any advice, and then the name on each card.
fn suggestions_on(colleague: Colleague, round: Str) -> List<Text> {
  read_page(colleague, "/rounds/{round}", ".two-columns hgroup p, .empty > *, .suggestion h3")
}

// The badge on each round's card, newest first.
fn badges(colleague: Colleague) -> List<Text> { read_page(colleague, "/", ".round-card .badge") }

fn read_page(colleague: Colleague, address: Str, selector: Str) -> List<Text> {
  tab = colleague.client.open_tab(address)
  texts = tab.texts(css(selector))
  tab.close()
  texts
}

test "a team is out of the suggestions, and its offers are hidden, until it parts" with test_tabs {
  play(() => {
    TwoRounds { oats, tea, wes, win, ada, mal, .. } = two_rounds()
    win.offer(tea, ada)
    accepting = Server.trials.accept(tea, win.id, ada.sees(tea, win))
    team_up(oats, wes, ada)
    expect suggestions_on(win, each(oats, tea))
      == ["1 art director has ranked. 1 fits both your range and their own.", "Mal"]
    expect suggestions_on(ada, tea) == ["You're in a team with Wes."]
    expect badges(ada) == ["In a team with Wes", "In a team with Wes"]
    expect read_page(ada, "/", ".round-card .end") == ["4 ranked", "4 ranked"]
    expect badges(win) == ["1 suggestion", "1 suggestion"]

    expect ada.client.send(accepting) fails e and e.message == "You're in a team."
    expect wes.offer(tea, mal) fails e and e.message == "You're in a team."
    expect wes.offer(oats, ada) fails e and e.message == "You're in a team."
    expect mal.offer(tea, wes) fails e and e.message == "Wes is in a team."

    since = after_the_mail()
    wes.part()
    expect mail_since(since) == ["ada: You and Wes are no longer a team"]
    expect suggestions_on(win, tea)
      == ["2 art directors have ranked. 2 fit both your range and their own.", "Ada", "Mal"]
    expect badges(ada) == ["1 offer to answer", "2 suggestions"]
    ada.client.send(accepting)
  })
}

test "a team holds in a round that's posted later, which its two can still rank" with test_tabs {
  play(() => {
    TwoRounds { oats, dee, wes, ada, mal, .. } = two_rounds()
    team_up(oats, wes, ada)
    later = post_round(dee)
    expect badges(wes)[0] == "Waiting for your ranking"
    wes.rank(later, :writer, "ABCDE", 2, 6)
    mal.rank(later, :art_director, "BCAED", 3, 7)
    ada.rank(later, :observer, "BCAED", 3, 7)
    expect badges(wes)[0] == "In a team with Ada" and badges(ada)[0] == "Ranked, not looking"
    expect suggestions_on(wes, later) == ["You're in a team with Ada."]
    expect suggestions_on(mal, later) == [
      "0 writers have ranked. 0 fit both your range and their own.",
      "Nobody fits yet",
      "More may appear as people rank.",
    ]
    expect suggestions_on(ada, later)[1].starts_with("1 writer and 1 art director have ranked.")
  })
}

test "a trial in another round carries on" with test_tabs {
  play(() => {
    TwoRounds { oats, tea, wes, ada, mal, .. } = two_rounds()
    pair_up(tea, wes, mal)
    expect not wes.say_yes(tea, mal)
    team_up(oats, wes, ada)
    expect not shows_yes(wes, tea, mal) and not shows_yes(mal, tea, wes)
    expect badges(wes) == ["In a trial with Mal", "In a team with Ada"]
    expect suggestions_on(wes, tea) == ["You're in a team with Ada.", "Mal"]
    expect suggestions_on(mal, tea)
      == ["2 writers have ranked. 2 fit both your range and their own.", "Wes", "Win"]
    expect mal.say_yes(tea, wes) fails e and e.message == "Wes is in a team."
    expect wes.say_yes(tea, mal) fails e and e.message == "You're in a team."

    wes.part()
    expect not mal.say_yes(tea, wes)
    expect wes.say_yes(tea, mal)
  })
}

test "once that other trial ends, its partner no longer has the card or counts them"
    with test_tabs {
  play(() => {
    TwoRounds { oats, tea, wes, ada, mal, .. } = two_rounds()
    pair_up(tea, wes, mal)
    team_up(oats, wes, ada)
    mal.end_trial(tea, wes)
    expect suggestions_on(mal, tea)
      == ["1 writer has ranked. 1 fits both your range and their own.", "Win"]
  })
}

test "two who have parted can team up in their trial that carried on, with fresh yeses" {
  play(() => {
    TwoRounds { oats, tea, wes, ada, .. } = two_rounds()
    pair_up(tea, wes, ada)
    expect not wes.say_yes(tea, ada)
    team_up(oats, wes, ada)
    wes.part()
    team_up(tea, ada, wes)
    expect wes.teammate() == "Ada"
  })
}

test "a held mail isn't sent about an offer that a team has hidden" {
  play(() => {
    TwoRounds { oats, tea, wes, win, ada, mal, .. } = two_rounds()
    for (from, to) in [(win, ada), (wes, mal)] {
      from.offer(tea, to)
      from.take_back(tea, to)
      from.offer(tea, to)
    }

    team_up(oats, wes, ada)
    since = after_the_mail()
    wait(3h)
    expect mail_since(since) == []

    wes.part()
    wait(3h)
    expect mail_since(since) == ["ada: You and Wes are no longer a team"]
  })
}

test "if an offer is accepted just as a team forms, the trial only starts if it came first" {
  play(() => {
    TwoRounds { oats, tea, wes, ada, mal, .. } = two_rounds()
    wes.offer(tea, mal)
    expect not wes.say_yes(oats, ada)
    moves = [
      ada.client.new_call(Server.teams.say_yes(oats, wes.id, ada.sees(oats, wes))),
      mal.client.new_call(Server.trials.accept(tea, wes.id, mal.sees(tea, wes))),
    ]
    simulate(only: [], () => {
      statuses = tasks.map_index(2, i => Int(moves[i].send().status()))
      cards = wes.client.send(Server.suggestions.list(tea)).size
      expect (statuses, cards) == ([200, 200], 1) or (statuses, cards) == ([200, 403], 0)
    })
  })
}

// ## Parting and leaving

test "teaming up again takes a new trial, and a late call to part doesn't undo it" {
  play(() => {
    TwoRounds { oats, wes, ada, .. } = two_rounds()
    team_up(oats, wes, ada)
    late_parting = wes.parting()
    ada.part()
    expect wes.teammate() is none and ada.teammate() is none
    expect wes.client.send(late_parting) fails e and e.kind is :not_found
    expect wes.say_yes(oats, ada) fails e and e.kind is :not_found

    pair_up(oats, wes, ada)
    team_up(oats, ada, wes)
    expect wes.client.send(late_parting) fails e and e.code == "changed_elsewhere"
  })
}

test "a team wipes the yeses that were said to either of them" {
  play(() => {
    TwoRounds { oats, tea, wes, win, ada, mal, .. } = two_rounds()
    others = [(mal, wes), (win, ada)]
    for (admirer, admired) in others {
      pair_up(tea, admirer, admired)
      expect not admirer.say_yes(tea, admired)
    }

    team_up(oats, wes, ada)
    wes.part()
    for (admirer, admired) in others {
      expect not shows_yes(admirer, tea, admired) and not admired.say_yes(tea, admirer)
    }
  })
}

test "if both teammates part at once, just the slower is mailed" {
  play(() => {
    TwoRounds { oats, wes, ada, .. } = two_rounds()
    team_up(oats, wes, ada)
    moves = [wes, ada].map(it => it.client.new_call(it.parting()))
    since = after_the_mail()
    simulate(only: [], () => {
      statuses = tasks.map_index(2, i => Int(moves[i].send().status()))
      outcome = (statuses, mail_since(since))
      expect outcome == ([200, 404], ["ada: You and Wes are no longer a team"])
        or outcome == ([404, 200], ["wes: You and Ada are no longer a team"])
    })
  })
}

test "disabling someone parts their team, and enabling them doesn't restore it" {
  play(() => {
    TwoRounds { oats, dee, wes, ada, mal, .. } = two_rounds()
    team_up(oats, wes, ada)
    ada.set_left(false)
    expect wes.teammate() == "Ada"

    since = after_the_mail()
    dee.client.send(disabling(dee.client, ada.id))
    expect mail_since(since) == ["wes: You and Ada are no longer a team"]
    expect since.outgoing_calls("MAIL")[0].body.contains("\nada@example.com\n")
    expect wes.view_of(oats, mal).may_offer
    ada.set_left(false)
    expect wes.teammate() is none and signed_in("ada").send(Server.teams.mine()) is none
  })
}

test "disabling someone wipes every yes by or to them" {
  play(() => {
    TwoRounds { oats, tea, wes, win, ada, .. } = two_rounds()
    pair_up(tea, win, ada)
    expect not ada.say_yes(oats, wes) and not win.say_yes(tea, ada)
    ada.set_left(true)
    expect wes.say_yes(oats, ada) fails e and e.message == "Ada has left the agency."

    ada.set_left(false)
    back = Colleague { client: signed_in("ada"), id: ada.id }
    expect not wes.say_yes(oats, back) and not back.say_yes(tea, win)
    expect back.say_yes(oats, wes)
  })
}

test "someone who is disabled just as they say the second yes is left in no team" {
  play(() => {
    TwoRounds { oats, dee, wes, ada, .. } = two_rounds()
    expect not wes.say_yes(oats, ada)
    moves = [
      ada.client.new_call(Server.teams.say_yes(oats, wes.id, ada.sees(oats, wes))),
      dee.client.new_call(disabling(dee.client, ada.id)),
    ]
    simulate(only: [], () => {
      statuses = tasks.map_index(2, i => Int(moves[i].send().status()))
      expect statuses[0] is 200 | 401 | 403 and statuses[1] == 200
      expect wes.teammate() is none
    })
  })
}

// ## Through the page

test "partners say yes on their screen, and the team is at the top of their first" with test_tabs {
  play(() => {
    TwoRounds { oats, wes, ada, .. } = two_rounds()
    wait(48h)
    his = wes.client.open_tab("/rounds/{oats}/with/{ada.id}")
    hers = ada.client.open_tab("/rounds/{oats}/with/{wes.id}")
    expect his.has_text(css(".yes"), "unless Ada says it too. Then you're a team at once")
    his.click("I'd like to team up")
    kill()
    start([])
    his.reload()
    expect his.is_visible("You've said yes") and not his.is_visible("I'd like to team up")
    his.click("Take it back")
    hers.click("I'd like to team up")
    wait(15s)
    expect hers.is_visible("You've said yes") and not his.is_visible("You've said yes")

    his.set_network(each(:ok, :lost_reply(1)))
    his.click("I'd like to team up")
    wait(45s)
    expect his.address() == "/"
    expect his.texts(css("main > :first-child :is(h2, .address, dd)"))
      == ["You're in a team with Ada", "ada@example.com", "Oat milk", "Mar 3, 2027"]
    expect hers.is_visible("You and Wes are a team, so your trial has ended.")
    expect hers.count(css(".letter")) == 0
  })
}

// How many bytes an open page is sent in the few seconds after `act`. Some come on a timer.
fn bytes_pushed(client: TestClient, address: Str, act: fn()) -> Int {
  tab = client.open_tab(address)
  wait(1s)
  before = tab.received_text().size
  act()
  wait(6s)
  pushed = tab.received_text().size - before
  tab.close()
  pushed
}

// secrets.tests compares replies, but not what's pushed to a page that's open.
test "a yes sends nothing to the pages that others have open" with test_tabs {
  play(() => {
    TwoRounds { oats, dee, wes, ada, .. } = two_rounds()
    dee.rank(oats, :observer, "BCAED", 3, 7)
    (client, address) = each(
      (copy ada.client, "/rounds/{oats}/with/{wes.id}"),
      (copy dee.client, "/rounds/{oats}/desk"),
      (signed_in("admin"), "/rounds/{oats}"),
      (copy dee.client, "/people"),
    )

    usual = bytes_pushed(client, address, () => {})
    expect bytes_pushed(client, address, () => { _ = wes.say_yes(oats, ada) }) == usual
    expect bytes_pushed(client, address, () => hire("New").rank(oats, :writer, "ABCDE", 2, 6))
      > usual
  })
}

test "a teammate parts after confirming" with test_tabs {
  play(() => {
    TwoRounds { oats, wes, ada, .. } = two_rounds()
    team_up(oats, wes, ada)
    (his, hers) = (wes.client.open_tab("/"), ada.client.open_tab("/"))
    expect hers.texts(css(".own-team .address")) == ["wes@example.com"]
    his.click("Part ways")
    his.click("Cancel")
    expect wes.teammate() == "Ada"
    his.click("Part ways")
    his.click("Part")
    expect his.count(css(".own-team")) == 0
    expect becomes_true(15s, () => hers.count(css(".own-team")) == 0)
  })
}

test "a round's desk lists its standing teams, once the director has ranked it" with test_tabs {
  play(() => {
    TwoRounds { oats, tea, dee, wes, ada, .. } = two_rounds()
    wait(48h)
    team_up(oats, wes, ada)
    listed = ".trial h3, .standing-team :is(h3, p), p.empty"
    (no_trial, no_team) = ("No trial is under way.", "No standing team came from this round.")
    dee.rank(tea, :observer, "BCAED", 3, 7)
    expect dee.client.send(Server.desk.overview(oats)).teams is none
    expect read_page(dee, "/rounds/{oats}/desk", listed) == []
    expect read_page(dee, "/rounds/{tea}/desk", listed) == [no_trial, no_team]

    dee.rank(oats, :observer, "BCAED", 3, 7)
    expect read_page(dee, "/rounds/{oats}/desk", listed)
      == [no_trial, "Wes & Ada", "Since Mar 3, 2027"]
    dee.client.send(disabling(dee.client, ada.id))
    expect read_page(dee, "/rounds/{oats}/desk", listed) == [no_trial, no_team]
  })
}

test "the reason takes the button's place, and doesn't name a teammate" with test_tabs {
  play(() => {
    TwoRounds { oats, tea, wes, ada, mal, .. } = two_rounds()
    pair_up(tea, wes, mal)
    team_up(oats, wes, ada)
    hers = mal.client.open_tab("/")
    for path in ["/rounds/{oats}", "/rounds/{tea}", "/rounds/{tea}/with/{wes.id}"] {
      hers.visit(path)
    }

    expect hers.texts(css(".yes .row p")) == ["Wes is in a team."]
      and hers.count(css(".yes button")) == 0
    sent = hers.received_text()
    expect not (sent.contains("Ada") or sent.contains("ada@") or sent.contains(ada.id))

    hers.click("End the trial")
    expect hers.is_visible("You'll stop seeing each other's rankings.")
    hers.click("Cancel")

    wes.set_left(true)
    expect becomes_true(15s, () => hers.texts(css(".yes .row p")) == ["Wes has left the agency."])
  })
}

import tasks
import server/scenarios { kill, start, wait }
import ./agency {
  Colleague, after_the_mail, brief_of, hire, mail_since, oat_milk, order_of, pair_up, team_up,
}
import ./entries { Submission }
import ./main { play }
import ./partners
import ./rounds
import ../share/brief { Brief }
import ../share/crafts { Craft }
import ../share/ranges { Range }

with scenarios

// Two rounds, in which each writer fits each art director. Dee is a director, and hasn't ranked.
data Agency {
  oats: Text,
  tea: Text,
  dee: Colleague,
  wes: Colleague,
  win: Colleague,
  ada: Colleague,
  mal: Colleague,
}

// Wes and Ada have just begun a trial in Oat milk.
fn agency() -> Agency {
  dee = hire("Dee", :director)
  oats = dee.client.send(Server.rounds.post(oat_milk()))
  tea = dee.client.send(Server.rounds.post(Brief { ..oat_milk(), title: "Tea" }))
  (wes, win, ada, mal) = (hire("Wes"), hire("Win"), hire("Ada"), hire("Mal"))
  for round in [oats, tea] {
    for writer in [wes, win] { rank(writer, round, :writer) }
    for art_director in [ada, mal] { rank(art_director, round, :art_director) }
  }

  pair_up(oats, wes, ada)
  Agency { oats, tea, dee, wes, win, ada, mal }
}

fn rank(colleague: Colleague, round: Str, craft: Craft) {
  (letters, low) = if craft is :writer { ("ABCDE", 2) } else { ("BCAED", 3) }
  submission = Submission { craft, order: order_of(letters), range: Range { low, high: low + 4 } }
  seen = Seen.of(colleague.client.send(Server.rounds.one(round)).brief)
  colleague.client.send(Server.entries.submit(round, seen, submission))
}

fn shows_yes(colleague: Colleague, round: Str, other: Colleague) -> Bool {
  colleague.client.send(Server.partners.compare(round, other.id)).has_said_yes
}

test "two yeses at one time make a team, and end the trial" {
  play(() => {
    Agency { oats, wes, ada, .. } = agency()
    since = after_the_mail()
    expect not wes.say_yes(oats, ada)
    expect not wes.say_yes(oats, ada)
    kill()
    start([])
    expect shows_yes(wes, oats, ada) and not shows_yes(ada, oats, wes)
    wes.take_back_yes(oats, ada)
    expect not shows_yes(wes, oats, ada)
    expect not ada.say_yes(oats, wes)
    wes.take_back_yes(oats, ada)  // This leaves hers alone.
    expect wes.teammate() is none and ada.teammate() is none and mail_since(since) == []

    expect wes.say_yes(oats, ada)
    expect wes.teammate() == "Ada" and ada.teammate() == "Wes"
    for (one, other) in [(wes, ada), (ada, wes)] {
      expect shows_yes(one, oats, other) fails e and e.kind is :not_found
    }

    wait(24h * 15)
    expect mail_since(since) == ["ada: You and Wes are a team", "wes: You and Ada are a team"]
    expect since.outgoing_calls("MAIL wes@example.com")[0].body.trim()
      == "You and Ada are a team. They sign in as:\n\nada@example.com\n\nHave a look:\n\nhttps://app.example/"
  })
}

test "a yes belongs to one trial" {
  play(() => {
    Agency { oats, tea, wes, ada, .. } = agency()
    late_yes = Server.teams.say_yes(oats, ada.id, wes.sees(oats, ada))
    expect not wes.client.send(late_yes)
    since = after_the_mail()
    ada.end_trial(oats, wes)
    expect mail_since(since) == ["wes: Your trial with Ada has ended"]
    expect wes.client.send(late_yes) fails e and e.kind is :not_found

    pair_up(oats, wes, ada)
    expect not ada.say_yes(oats, wes)
    expect wes.client.send(late_yes) fails e and e.code == "changed_elsewhere"
    expect not shows_yes(wes, oats, ada)

    pair_up(tea, wes, ada)
    expect not wes.say_yes(tea, ada)
    expect wes.teammate() is none
  })
}

test "only a partner can say yes, and not before the offer is accepted" {
  play(() => {
    Agency { oats, tea, wes, win, ada, .. } = agency()
    expect not ada.say_yes(oats, wes)
    expect win.client.send(Server.teams.say_yes(oats, ada.id, wes.sees(oats, ada))) fails e
      and e.kind is :not_found
    win.offer(tea, ada)
    expect win.say_yes(tea, ada) fails e and e.kind is :not_found
  })
}

test "if two partners answer one writer's yeses at once, just one is in a team with him" {
  play(() => {
    Agency { oats, tea, wes, ada, mal, .. } = agency()
    pair_up(tea, wes, mal)
    rivals = [(oats, ada, "Ada"), (tea, mal, "Mal")]
    for (round, rival, _) in rivals { expect not wes.say_yes(round, rival) }
    yeses =
      rivals.map(((round, rival, _)) => Server.teams.say_yes(round, wes.id, rival.sees(round, wes)))
    simulate(only: [], () => {
      statuses = tasks.map_index(2, i => Int(rivals[i].1.client.post_call(yeses[i]).status()))
      expect statuses.sorted() == [200, 403]
      for i, (round, rival, name) in rivals {
        if statuses[i] == 200 {
          expect wes.teammate() == name and rival.teammate() == "Wes"
        } else {
          expect rival.teammate() is none and rival.view_of(round, wes).standing is :partners
          expect not shows_yes(wes, round, rival) and not shows_yes(rival, round, wes)
        }
      }
    })
  })
}

test "if both partners say yes at once, they're a team" {
  play(() => {
    Agency { oats, wes, ada, .. } = agency()
    (both, seen) = ([wes, ada], wes.sees(oats, ada))
    simulate(only: [], () => {
      made = tasks.map_index(
        2,
        i => both[i].client.send(Server.teams.say_yes(oats, both[1 - i].id, seen)),
      )
      expect made.sorted() == [false, true] and wes.teammate() == "Ada"
    })
  })
}

test "a team is saved once, even if the server crashes or its disk fails" {
  play(() => {
    Agency { oats, wes, ada, .. } = agency()
    expect not wes.say_yes(oats, ada)
    second_yes = Server.teams.say_yes(oats, wes.id, ada.sees(oats, wes))
    same_call = ada.client.with_header("idempotency-key", "yes")
    _ = simulate(() => same_call.post_call(second_yes))
    expect same_call.send(second_yes) and wes.teammate() == "Ada"
  })
}

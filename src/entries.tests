import calls { Edit }
import tasks
import server/scenarios { kill, start }
import ./agency { entrant, hire, oat_milk, order_of, post_round, submitting }
import ./main { play }
import ./rounds

with scenarios

test "a ranking is locked once it's submitted, even after a restart" {
  play(() => {
    round = post_round(hire("Dee", :director))
    wes = entrant(round, "Wes", :writer, "BACED", 2, 5).client
    kill()
    start([])
    expect wes.send(submitting(round, :art_director, "ABCDE")) fails e
      and e.message.contains("locked")
    expect wes.send(Server.entries.mine(round))
      == Submission { craft: :writer, order: [1, 0, 2, 4, 3], range: Range { low: 2, high: 5 } }
  })
}

test "of two rankings that one person sends at once, just one is kept" {
  play(() => {
    (round, wes) = (post_round(hire("Dee", :director)), hire("Wes").client)
    orders = ["ABCDE", "EDCBA"]
    simulate(only: [], () => {
      replies = tasks.map_index(2, i => wes.post_call(submitting(round, :writer, orders[i])))
      expect replies.count(reply => reply.status() == 200) == 1
      kept = replies.find_where(reply => reply.status() == 200) else never
      expect wes.send(Server.entries.mine(round))?.order == order_of(orders[kept])
    })
  })
}

test "a ranking that leaves an idea out, or a range that could give one away, is refused" {
  play(() => {
    (round, wes) = (post_round(hire("Dee", :director)), hire("Wes").client)
    expect wes.send(submitting(round, :writer, "ABCD")) fails e
      and e.message == "Rank every idea exactly once."
    for (low, high) in [(0, 0), (10, 10), (1, 5), (3, 9), (3, 11)] {
      expect wes.send(submitting(round, :writer, "ABCDE", low, high)) fails e
        and e.message.starts_with("Choose a range from 0 to 10")
    }

    expect wes.send(Server.entries.mine(round)) is none
  })
}

test "a range can be widened, but not narrowed or moved" {
  play(() => {
    round = post_round(hire("Dee", :director))
    wes = entrant(round, "Wes", :writer, "ABCDE", 3, 5).client
    for (low, high) in [(4, 5), (3, 4), (4, 8), (1, 5)] {
      expect wes.send(Server.entries.widen(round, Range { low, high })) fails e
        and e.kind is :invalid
    }

    wes.send(Server.entries.widen(round, Range { low: 2, high: 6 }))
    expect wes.send(Server.entries.mine(round))?.range == Range { low: 2, high: 6 }
    expect hire("Ada").client.send(Server.entries.widen(round, Range { low: 0, high: 10 })) fails e
      and e.message == "Lock in your ranking first."
  })
}

test "a closed round takes no rankings until a director reopens it" {
  play(() => {
    (dee, wes) = (hire("Dee", :director), hire("Wes").client)
    round = post_round(dee)
    dee.client.send(Server.rounds.set_open(round, false))
    expect wes.send(submitting(round, :writer, "ABCDE")) fails e
      and e.message.contains("has closed")
    expect wes.send(Server.rounds.set_open(round, true)) fails e and e.kind is :forbidden
    dee.client.send(Server.rounds.set_open(round, true))
    wes.send(submitting(round, :writer, "ABCDE"))
  })
}

test "ideas can't be reworded under someone who is ranking them, or who has" {
  play(() => {
    (dee, wes) = (hire("Dee", :director), hire("Wes").client)
    (round, soy) = (post_round(dee), Brief { ..oat_milk(), title: "Soy milk" })
    _ = dee.client.send(Server.rounds.reword(round, Edit.of(oat_milk(), soy)))
    expect wes.send(submitting(round, :writer, "ABCDE")) fails e
      and e.message.contains("have changed")

    _ = dee.client.send(Server.rounds.reword(round, Edit.of(soy, oat_milk())))
    wes.send(submitting(round, :writer, "ABCDE"))
    expect dee.client.send(Server.rounds.reword(round, Edit.of(oat_milk(), soy))) fails e
      and e.message.contains("has to stay as it is")
    expect dee.client.send(Server.rounds.delete(round, Seen.of(oat_milk()))) fails e
      and e.message.contains("has to stay as it is")
  })
}

// Plays random moves on the server and on a plain model of NOTES.md, in rounds of every size, and
// compares what everyone is sent after each move. The model calls none of the app's logic.
import calls { ExportCall, Seen }
import random
import server/scenarios { kill, start }
import ../share/crafts { Craft }
import ../share/ranges { Range }
import ./account { signed_in }
import ./agency { Colleague, brief_of, hire, posters }
import ./desk
import ./entries { Submission }
import ./main { play }
import ./partners
import ./people
import ./rounds
import ./suggestions { Standing }
import ./trials { Terms }

// People are known by their positions here. Dee is the director, and isn't looking for a partner.
const names: List<Text> = ["Wes", "Win", "Ada", "Abe", "Dee"]
const their_crafts: List<Craft> = [:writer, :writer, :art_director, :art_director, :observer]
const dee = 4

type IdeaCount = Int where 4 <= it <= 8
type Answer = offer | take_back | accept | decline | end

// `standings` has how things stand for each of the two, by that person and the other.
data Model {
  pairs: Int,
  is_open: Bool = true,
  entries: Map<Int, Submission> = Map(),
  standings: Map<(Int, Int), Standing> = Map(),
  leavers: Set<Int> = Set(),
}

fn email_of(person: Int) -> Text { "{names[person].lower_ascii()}@example.com" }

fn opposites(one: [Int], another: [Int]) -> Int {
  var count = 0
  for at, higher in one {
    for lower in one[at + 1..] {
      if (another.find(lower) else never) < (another.find(higher) else never) { count += 1 }
    }
  }

  count
}

fn is_within(count: Int, range: Range) -> Bool { range.low <= count <= range.high }

fn Model.is_candidate(self, me: Int, other: Int) -> Bool {
  if not (@entries.has(me) and @entries.has(other)) or me == dee or other == dee { return false }
  their_crafts[me] != their_crafts[other]
    and (not @leavers.has(other) or @standing(me, other) is :partners)
}

// Their count, if the other is suggested.
fn Model.count(self, me: Int, other: Int) -> Int? {
  (mine, theirs) = (try @entries.get(me), try @entries.get(other))
  if not @is_candidate(me, other) { return none }
  count = opposites(mine.order, theirs.order)
  if is_within(count, mine.range) and is_within(count, theirs.range) { count } else { none }
}

fn Model.standing(self, me: Int, other: Int) -> Standing {
  @standings.get((me, other)) else :untried
}

fn Model.is_taken(self, person: Int) -> Bool {
  @standings.any((key, standing) => key.0 == person and standing is :partners)
}

// How things would stand for each of the two afterward, or none if it isn't allowed.
fn Model.outcome(self, me: Int, other: Int, answer: Answer) -> (Standing, Standing)? {
  _ = try @count(me, other)
  are_free = not @is_taken(me) and not @is_taken(other)
  match (answer, @standing(me, other)) {
    (:offer, :untried | :you_declined | :ended) if are_free => (:you_offered, :they_offered)
    (:take_back, :you_offered) => (:untried, :untried)
    (:accept, :they_offered) if are_free => (:partners, :partners)
    (:decline, :they_offered) => (:you_declined, :they_declined)
    (:end, :partners) => (:ended, :ended)
    else => none
  }
}

fn Model.can_choose(self, range: Range) -> Bool {
  range.high <= @pairs
    and is_within(0, range) == is_within(1, range)
    and is_within(@pairs, range) == is_within(@pairs - 1, range)
}

fn Model.shown(self, count: Int) -> Text {
  if count < 2 { return "0–1" }
  if count > @pairs - 2 { "{@pairs - 1}–{@pairs}" } else { "{count}" }
}

fn expect_replies(model: Model, round: Str, people: [Colleague], me: Int) {
  client = people[me].client
  suggested = client.send(Server.suggestions.list(round))
  for other, colleague in people {
    count = model.count(me, other)
    found = suggested.filter(it => it.suggestion.person_id == colleague.id)
    expect found.size == if count is none { 0 } else { 1 }
    if count is some(exact) {
      expect found[0].email == email_of(other)
      expect found[0].suggestion.count.label() == model.shown(exact)
      expect found[0].suggestion.standing == model.standing(me, other)
      expect found[0].suggestion.may_offer == (model.outcome(me, other, :offer) is not none)
    }

    comparing = Server.partners.compare(round, colleague.id)
    if model.standing(me, other) is :partners {
      both = client.send(comparing)
      expect both.me.order == model.entries[me].order
        and both.partner.order == model.entries[other].order
      expect both.arguments.size == count and both.partner_email == email_of(other)
    } else {
      expect client.send(comparing) fails e and e.kind is :not_found
    }
  }

  expect client.send(Server.suggestions.candidate_count(round))
    == positions(people.size).count(other => model.is_candidate(me, other))
  expect client.send(Server.entries.mine(round)) == model.entries.get(me)
}

fn expect_desk(model: Model, round: Str, director: Colleague) {
  var teams = List<Text>()
  for (one, other), standing in model.standings {
    if standing is :partners and one < other { teams.push("{names[one]} & {names[other]}") }
  }

  shown = director.client.send(Server.desk.overview(round)).trials
  expect (shown is not none) == model.entries.has(dee)
  if shown is some(running) {
    expect running.map(it => "{it.writer} & {it.art_director}").sorted() == teams.sorted()
  }
}

fn answering(round: Str, me: Colleague, other: Colleague, answer: Answer) -> ExportCall<()> {
  suggested = me.client.send(Server.suggestions.list(round)).map(it => it.suggestion)
  shown = suggested.first_where(it => it.person_id == other.id)
  seen = Seen.of(shown?.terms else Terms { project: posters(), since: Moment.epoch() })
  match answer {
    :offer => Server.trials.offer(round, other.id, posters())
    :take_back => Server.trials.take_back(round, other.id, seen)
    :accept => Server.trials.accept(round, other.id, seen)
    :decline => Server.trials.decline(round, other.id, seen)
    :end => Server.trials.end(round, other.id, seen)
  }
}

// A refusal has to be the mutation's own. A rule that's broken gives 500.
fn expect_verdict(person: Colleague, call: ExportCall<()>, is_allowed: Bool) {
  status = person.client.post_call(call).status()
  expect if is_allowed { status == 200 } else { 400 <= status < 500 }
}

test "the server agrees with a plain model, for 4 to 8 ideas" (seed: u64, size: IdeaCount)
    with scenarios {
  set_time_limit(5m)
  play(() => {
    var rng = random.new(seed)
    var model = Model { pairs: opposites(positions(size), positions(size).reversed()) }
    var people = names.map(name => hire(name, if name == "Dee" { :director } else { :member }))
    brief = brief_of("Tea", ["A", "B", "C", "D", "E", "F", "G", "H"][..size])
    round = people[dee].client.send(Server.rounds.post(brief))
    for _ in 0..48 {
      me = rng.below(names.size)
      low = rng.below(model.pairs / 2)
      range = Range { low, high: model.pairs + 1 - rng.below(model.pairs / 2 + 1) }
      roll = rng.below(22)
      if model.leavers.has(me) {
        _ = model.leavers.swap_remove(me)
        signed_in("admin").send(Server.people.set_disabled(people[me].id, false))
        people[me].client = signed_in(names[me])
      } else if roll >= 20 and me != dee {
        _ = model.leavers.add(me)
        signed_in("admin").send(Server.people.set_disabled(people[me].id, true))
      } else if roll == 0 {
        model.is_open = not model.is_open
        people[dee].client.send(Server.rounds.set_open(round, model.is_open))
      } else if roll == 1 {
        kill()
        start([])
      } else if roll < 6 {
        earlier = model.entries.get(me)?.range
        is_allowed = model.can_choose(range)
          and earlier is some(it)
          and range.low <= it.low
          and it.high <= range.high
        expect_verdict(people[me], Server.entries.widen(round, range), is_allowed)
        if is_allowed { model.entries[me].range = range }
      } else if roll == 6 or not model.entries.has(me) {
        var order = positions(size)
        rng.shuffle(edit order)
        sent = Submission { craft: their_crafts[me], order, range }
        is_allowed = model.is_open and not model.entries.has(me) and model.can_choose(range)
        expect_verdict(people[me], Server.entries.submit(round, Seen.of(brief), sent), is_allowed)
        if is_allowed { model.entries[me] = sent }
      } else {
        try_answers(edit model, edit rng, round, people, me)
      }

      for person in 0..people.size {
        if not model.leavers.has(person) { expect_replies(model, round, people, person) }
      }

      expect_desk(model, round, people[dee])
    }
  })
}

fn positions(size: Int) -> List<Int> { List.filled_by(size, at => Int(at)) }

// Tries answers to anyone, in a random order, until one is allowed.
fn try_answers(edit model: Model, edit rng: random.Rng, round: Str, people: [Colleague], me: Int) {
  var choices = positions(people.size).flat_map(other => Answer.all.map(answer => (other, answer)))
  rng.shuffle(edit choices)
  for (other, answer) in choices {
    outcome = model.outcome(me, other, answer)
    expect_verdict(
      people[me],
      answering(round, people[me], people[other], answer),
      outcome is not none,
    )
    (mine, theirs) = outcome else continue
    model.standings[(me, other)] = mine
    model.standings[(other, me)] = theirs
    return
  }
}

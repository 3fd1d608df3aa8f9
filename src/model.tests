// Plays random moves on the server and on a plain model of NOTES.md, in rounds of every size, and
// compares what everyone is sent after each move. The model calls none of the app's logic.
import calls { Seen }
import random
import server/scenarios { Call, TestClient, kill, start }
import ../share/crafts { Craft }
import ../share/ranges { Range }
import ./agency {
  Colleague, after_the_mail, brief_of, hire, mail_since, post_round, posters, signed_in, submitting,
}
import ./desk
import ./entries { Submission }
import ./main { play }
import ./partners
import ./people
import ./rounds
import ./suggestions { Standing }
import ./teams
import ./trials { Terms }

// People are known by their positions here. Dee is the director, and isn't looking for a partner.
const names: List<Text> = ["Wes", "Win", "Ada", "Abe", "Dee"]
const their_crafts: List<Craft> = [:writer, :writer, :art_director, :art_director, :observer]
const dee = 4

type IdeaCount = Int where 4 <= it <= 8
type Answer = offer | take_back | accept | decline | end | say_yes | take_back_yes

// What holds across rounds. A yes is by its round, who said it and to whom. `teams` has each
// teammate's other half, and their round. `mail` is what's expected about endings and teams.
data Agency {
  leavers: Set<Int> = Set(),
  yeses: List<(Text, Int, Int)> = [],
  teams: Map<Int, (Int, Text)> = Map(),
  mail: List<Text> = [],
}

// One round. `standings` has how things stand for each of the two, by that person and the other.
data Model {
  round: Text,
  pairs: Int,
  is_open: Bool = true,
  entries: Map<Int, Submission> = Map(),
  standings: Map<(Int, Int), Standing> = Map(),
}

fn email_of(person: Int) -> Text { "{names[person].lower_ascii()}@example.com" }

fn opposites(one: [Int], another: [Int]) -> Int {
  var count = 0
  for at, higher in one {
    for lower in one[at + 1..] {
      if (another.find(lower) else never) < (another.find(higher) else never) { count += 1 }
    }
  }

  count
}

fn is_within(count: Int, range: Range) -> Bool { range.low <= count <= range.high }

fn Agency.is_free(self, person: Int) -> Bool { not @leavers.has(person) and not @teams.has(person) }

fn Agency.tell(edit self, person: Int, subject: Str) {
  if not @leavers.has(person) { @mail.push("{names[person].lower_ascii()}: {subject}") }
}

fn Agency.wipe_yeses(edit self, person: Int) {
  @yeses.retain(((_, from, to)) => from != person and to != person)
}

fn Agency.part(edit self, me: Int) {
  (other, _) = @teams.swap_remove(me) else return
  _ = @teams.swap_remove(other)
  @tell(other, "You and {names[me]} are no longer a team")
}

// What an answer that was allowed does beyond the two people's standings.
fn Agency.follow_up(edit self, round: Str, me: Int, other: Int, answer: Answer) {
  mine = (Text(round), me, other)
  theirs = (Text(round), other, me)
  match answer {
    :say_yes if @yeses.has(theirs) => for (one, another) in [(me, other), (other, me)] {
      @teams[one] = (another, round)
      @wipe_yeses(one)
      @tell(one, "You and {names[another]} are a team")
    }
    :say_yes => @yeses.push(mine)
    :take_back_yes => @yeses.retain(yes => yes != mine)
    :end => {
      @yeses.retain(yes => yes != mine and yes != theirs)
      @tell(other, "Your trial with {names[me]} has ended")
    }
    else => {}
  }
}

fn Model.is_candidate(self, agency: Agency, me: Int, other: Int) -> Bool {
  if not (@entries.has(me) and @entries.has(other)) or me == dee or other == dee { return false }
  their_crafts[me] != their_crafts[other]
    and ((agency.is_free(me) and agency.is_free(other)) or @standing(me, other) is :partners)
}

// Their count, if the other is suggested.
fn Model.count(self, agency: Agency, me: Int, other: Int) -> Int? {
  (mine, theirs) = (try @entries.get(me), try @entries.get(other))
  if not @is_candidate(agency, me, other) { return none }
  count = opposites(mine.order, theirs.order)
  if is_within(count, mine.range) and is_within(count, theirs.range) { count } else { none }
}

fn Model.standing(self, me: Int, other: Int) -> Standing {
  @standings.get((me, other)) else :untried
}

fn Model.is_taken(self, person: Int) -> Bool {
  @standings.any((key, standing) => key.0 == person and standing is :partners)
}

// How things would stand for each of the two afterward, or none if it isn't allowed.
fn Model.outcome(
  self,
  agency: Agency,
  me: Int,
  other: Int,
  answer: Answer,
) -> (Standing, Standing)? {
  _ = try @count(agency, me, other)
  are_free = not @is_taken(me) and not @is_taken(other)
  match (answer, @standing(me, other)) {
    (:offer, :untried | :you_declined | :ended) if are_free => (:you_offered, :they_offered)
    (:take_back, :you_offered) => (:untried, :untried)
    (:accept, :they_offered) if are_free => (:partners, :partners)
    (:decline, :they_offered) => (:you_declined, :they_declined)
    (:end, :partners) => (:ended, :ended)
    (:say_yes, :partners) if agency.is_free(me) and agency.is_free(other) => if agency.yeses.has(
      (@round, other, me)
    ) {
      (:ended, :ended)
    } else {
      (:partners, :partners)
    }
    (:take_back_yes, :partners) => (:partners, :partners)
    else => none
  }
}

fn Model.can_choose(self, range: Range) -> Bool {
  range.high <= @pairs
    and is_within(0, range) == is_within(1, range)
    and is_within(@pairs, range) == is_within(@pairs - 1, range)
}

fn Model.shown(self, count: Int) -> Text {
  if count < 2 { return "0–1" }
  if count > @pairs - 2 { "{@pairs - 1}–{@pairs}" } else { "{count}" }
}

fn expect_replies(model: Model, agency: Agency, people: [Colleague], me: Int) {
  (client, round) = (people[me].client, model.round)
  suggested = client.send(Server.suggestions.list(round))
  for other, colleague in people {
    count = model.count(agency, me, other)
    found = suggested.filter(it => it.suggestion.person_id == colleague.id)
    expect found.size == if count is none { 0 } else { 1 }
    if count is some(exact) {
      expect found[0].email == email_of(other)
      expect found[0].suggestion.count.label() == model.shown(exact)
      expect found[0].suggestion.standing == model.standing(me, other)
      expect found[0].suggestion.may_offer == (model.outcome(agency, me, other, :offer) is not none)
    }

    comparing = Server.partners.compare(round, colleague.id)
    if model.standing(me, other) is :partners {
      both = client.send(comparing)
      expect both.me.order == model.entries[me].order
        and both.partner.order == model.entries[other].order
      expect both.arguments.size == count and both.partner_email == email_of(other)
      expect both.has_said_yes == agency.yeses.has((round, me, other))
      expect (both.yes_refusal is none) == (model.outcome(agency, me, other, :say_yes) is not none)
    } else {
      expect client.send(comparing) fails e and e.kind is :not_found
    }
  }

  expect client.send(Server.suggestions.candidate_count(round))
    == positions(people.size).count(other => model.is_candidate(agency, me, other))
  expect client.send(Server.entries.mine(round)) == model.entries.get(me)
  team = client.send(Server.teams.mine())
  expect team.map(it => (it.email, it.membership.round_id))
    == agency.teams.get(me).map(it => (email_of(it.0), it.1))
}

fn expect_desk(model: Model, agency: Agency, director: Colleague) {
  var partners = List<Text>(), standing_teams = List<Text>()
  for (one, other), standing in model.standings {
    if standing is :partners and one < other { partners.push("{names[one]} & {names[other]}") }
  }

  for one, (other, round) in agency.teams {
    if round == model.round and one < other { standing_teams.push("{names[one]} & {names[other]}") }
  }

  shown = director.client.send(Server.desk.overview(model.round))
  expect (shown.trials is not none) == model.entries.has(dee)
  expect (shown.teams is not none) == model.entries.has(dee)
  if (shown.trials, shown.teams) is (some(running), some(formed)) {
    expect running.map(it => "{it.writer} & {it.art_director}").sorted() == partners.sorted()
    expect formed.map(it => "{it.writer} & {it.art_director}").sorted() == standing_teams.sorted()
  }
}

// `ranked` has the rounds that the director has ranked.
fn expect_teammates(agency: Agency, people: [Colleague], director: TestClient, ranked: [Text]) {
  listed = director.send(Server.people.list())
  for person, colleague in people {
    shown = listed.first_where(it => it.id == colleague.id) else panic("they aren't listed")
    if agency.teams.get(person) is some((other, round)) and ranked.has(round) {
      expect shown.teammate.map(it => (it.name, it.email)) == (names[other], email_of(other))
    } else {
      expect shown.teammate is none
    }
  }
}

fn expect_round(model: Model, agency: Agency, people: [Colleague]) {
  for person in 0..people.size {
    if not agency.leavers.has(person) { expect_replies(model, agency, people, person) }
  }

  expect_desk(model, agency, people[dee])
}

fn answering(round: Str, me: Colleague, other: Colleague, answer: Answer) -> Call {
  suggested = me.client.send(Server.suggestions.list(round)).map(it => it.suggestion)
  shown = suggested.first_where(it => it.person_id == other.id)
  seen = Seen.of(shown?.terms else Terms { project: posters(), since: Moment.epoch() })
  match answer {
    :offer => me.client.new_call(Server.trials.offer(round, other.id, posters()))
    :take_back => me.client.new_call(Server.trials.take_back(round, other.id, seen))
    :accept => me.client.new_call(Server.trials.accept(round, other.id, seen))
    :decline => me.client.new_call(Server.trials.decline(round, other.id, seen))
    :end => me.client.new_call(Server.trials.end(round, other.id, seen))
    :say_yes => me.client.new_call(Server.teams.say_yes(round, other.id, seen))
    :take_back_yes => me.client.new_call(Server.teams.take_back_yes(round, other.id, seen))
  }
}

// A refusal has to be the mutation's own. A rule that's broken gives 500.
fn expect_verdict(call: Call, is_allowed: Bool) {
  status = call.send().status()
  expect if is_allowed { status == 200 } else { 400 <= status < 500 }
}

fn hire_everyone() -> List<Colleague> {
  names.map(name => hire(name, if name == "Dee" { :director } else { :member }))
}

fn leave_or_return(edit agency: Agency, edit people: List<Colleague>, me: Int) {
  people[me].set_left(not agency.leavers.has(me))
  if agency.leavers.has(me) {
    _ = agency.leavers.swap_remove(me)
    people[me].client = signed_in(names[me])
  } else {
    _ = agency.leavers.add(me)
    agency.part(me)
    agency.wipe_yeses(me)
  }
}

test "the server agrees with a plain model, for 4 to 8 ideas" (seed: u64, size: IdeaCount)
    with scenarios {
  set_time_limit(5m)
  play(() => {
    var rng = random.new(seed)
    var people = hire_everyone(), agency = Agency {}
    brief = brief_of("Tea", ["A", "B", "C", "D", "E", "F", "G", "H"][..size])
    round = people[dee].client.send(Server.rounds.post(brief))
    var model = Model { round, pairs: opposites(positions(size), positions(size).reversed()) }
    for _ in 0..48 {
      me = rng.below(names.size)
      low = rng.below(model.pairs / 2)
      range = Range { low, high: model.pairs + 1 - rng.below(model.pairs / 2 + 1) }
      roll = rng.below(22)
      if agency.leavers.has(me) or (roll >= 20 and me != dee) {
        leave_or_return(edit agency, edit people, me)
      } else if roll == 0 {
        model.is_open = not model.is_open
        people[dee].client.send(Server.rounds.set_open(round, model.is_open))
      } else if roll == 1 {
        kill()
        start([])
      } else if roll < 6 {
        earlier = model.entries.get(me)?.range
        is_allowed = model.can_choose(range)
          and earlier is some(it)
          and range.low <= it.low
          and it.high <= range.high
        expect_verdict(people[me].client.new_call(Server.entries.widen(round, range)), is_allowed)
        if is_allowed { model.entries[me].range = range }
      } else if roll == 6 or not model.entries.has(me) {
        var order = positions(size)
        rng.shuffle(edit order)
        sent = Submission { craft: their_crafts[me], order, range }
        is_allowed = model.is_open and not model.entries.has(me) and model.can_choose(range)
        locking_in = people[me].client.new_call(Server.entries.submit(round, Seen.of(brief), sent))
        expect_verdict(locking_in, is_allowed)
        if is_allowed { model.entries[me] = sent }
      } else {
        try_answers(edit model, edit agency, edit rng, people, me, Answer.all)
      }

      expect_round(model, agency, people)
    }
  })
}

// A team takes four moves, which the test above seldom makes in a row.
const eager_answers: List<Answer> = [:offer, :accept, :say_yes]

test "the server agrees with a plain model as teams form and part, across two rounds" (seed: u64)
    with scenarios {
  set_time_limit(5m)
  play(() => {
    var rng = random.new(seed), people = hire_everyone(), agency = Agency {}
    var models = List<Model>()
    for _ in 0..2 {
      var model = Model { round: post_round(people[dee]), pairs: 10 }
      for person, craft in their_crafts {
        people[person].rank(model.round, craft, "ABCDE")
        model.entries[person] = Submission {
          craft,
          order: positions(5),
          range: Range { low: 0, high: 10 },
        }
      }

      models.push(model)
    }

    // The admin only ranks the first round.
    (admin, rounds_posted) = (signed_in("admin"), models.map(it => it.round))
    admin.send(submitting(rounds_posted[0], :observer, "ABCDE"))

    since = after_the_mail()
    for _ in 0..60 {
      (me, roll) = (rng.below(dee), rng.below(20))
      if agency.leavers.has(me) or roll == 0 {
        leave_or_return(edit agency, edit people, me)
      } else if roll == 1 {
        kill()
        start([])
      } else if roll < 8 and agency.teams.has(me) {
        people[me].part()
        agency.part(me)
      } else {
        answers: [Answer] = if roll < 6 { Answer.all } else { eager_answers }
        try_answers(edit models[rng.below(2)], edit agency, edit rng, people, me, answers)
      }

      expect mail_since(since).filter(it => not it.contains("offer")) == agency.mail.sorted()
      for model in models { expect_round(model, agency, people) }
      expect_teammates(agency, people, people[dee].client, rounds_posted)
      expect_teammates(agency, people, admin, rounds_posted[..1])
    }
  })
}

fn positions(size: Int) -> List<Int> { List.filled_by(size, at => Int(at)) }

// Tries answers to anyone, in a random order, until one is allowed.
fn try_answers(
  edit model: Model,
  edit agency: Agency,
  edit rng: random.Rng,
  people: [Colleague],
  me: Int,
  answers: [Answer],
) {
  var choices = positions(people.size).flat_map(other => answers.map(answer => (other, answer)))
  rng.shuffle(edit choices)
  for (other, answer) in choices {
    outcome = model.outcome(agency, me, other, answer)
    expect_verdict(answering(model.round, people[me], people[other], answer), outcome is not none)
    (mine, theirs) = outcome else continue
    model.standings[(me, other)] = mine
    model.standings[(other, me)] = theirs
    agency.follow_up(model.round, me, other, answer)
    return
  }
}

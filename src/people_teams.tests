// The teams on People, and the question that comes before disabling someone.
import tasks
import test_tabs { BrowserTab, css }
import server/scenarios { becomes_true, wait }
import ./agency {
  TwoRounds, after_the_mail, disabling, mail_since, pair_up, question, signed_in, team_up,
  two_rounds,
}
import ./main { play }
import ./people
import ./rounds
import ./teams

with scenarios, test_tabs

// Wes and Ada are a team, from Oat milk, and Dee has ranked both rounds. The admin hasn't ranked.
fn two_rounds_and_a_team() -> TwoRounds {
  everyone = two_rounds()
  for round in [everyone.oats, everyone.tea] { everyone.dee.rank(round, :observer, "BCAED", 3, 7) }
  team_up(everyone.oats, everyone.wes, everyone.ada)
  everyone
}

// Each row's address, up to the "@".
fn logins(tab: BrowserTab) -> List<Text> {
  tab.texts(css("tbody .email")).map(email => Text(email.cut('@').0))
}

// Each Team cell that isn't empty, after its row's login.
fn team_cells(tab: BrowserTab) -> List<Text> {
  cells = tab.texts(css("tbody td:nth-child(3)"))
  var filled = List<Text>()
  for row, login in logins(tab) {
    if not cells[row].is_empty() { filled.push("{login}: {cells[row]}") }
  }

  filled
}

const wes_and_ada: List<Text> = ["ada: Wes wes@example.com", "wes: Ada ada@example.com"]

test "People gives each person's teammate, and finds them by the teammate's name or address" {
  play(() => {
    TwoRounds { dee, win, ada, .. } = two_rounds_and_a_team()
    tab = dee.client.open_tab("/people")
    expect tab.texts(css("thead th"))[..3] == ["Name", "Role", "Team"]
    expect logins(tab) == ["ada", "admin", "dee", "mal", "wes", "win"]
    expect team_cells(tab) == wes_and_ada
    tab.type("Search", "ada@")
    expect becomes_true(5s, () => logins(tab) == ["ada", "wes"])

    ada.set_profile("Lovelace")
    tab.type("Search", "lovelace")
    expect becomes_true(15s, () => tab.is_visible("Lovelace") and logins(tab) == ["ada", "wes"])
    expect win.client.send(Server.people.list()) fails e and e.kind is :forbidden
  })
}

test "the Team column keeps up with changes, and a trial isn't a team" {
  play(() => {
    TwoRounds { tea, dee, wes, win, mal, .. } = two_rounds_and_a_team()
    tab = dee.client.open_tab("/people")
    pair_up(tea, win, mal)
    expect not win.say_yes(tea, mal)
    wait(15s)
    expect team_cells(tab) == wes_and_ada

    expect mal.say_yes(tea, win)
    win_and_mal: List<Text> = ["mal: Win win@example.com", "win: Mal mal@example.com"]
    expect becomes_true(15s, () => team_cells(tab) == (wes_and_ada + win_and_mal).sorted())
    wes.part()
    expect becomes_true(15s, () => team_cells(tab) == win_and_mal)
  })
}

test "the Team column sorts by the teammate's name, and tells two of one name apart" {
  play(() => {
    TwoRounds { tea, dee, win, mal, .. } = two_rounds_and_a_team()
    pair_up(tea, win, mal)
    team_up(tea, win, mal)
    tab = dee.client.open_tab("/people")
    tab.click("Team")
    expect logins(tab)[..4] == ["wes", "win", "ada", "mal"]

    mal.set_profile("Ada")
    expect becomes_true(15s, () => team_cells(tab).has("win: Ada mal@example.com"))
    expect team_cells(tab).has("wes: Ada ada@example.com")

    // By their teammates' addresses, Win would come before Ada and Mal.
    mal.set_profile("Zoe")
    expect becomes_true(15s, () => logins(tab)[..4] == ["wes", "ada", "mal", "win"])
  })
}

test "a team only shows once the director has ranked its round, and People says so" {
  play(() => {
    TwoRounds { oats, tea, dee, wes, ada, .. } = two_rounds()
    team_up(oats, wes, ada)
    dee.rank(tea, :observer, "BCAED", 3, 7)
    tab = dee.client.open_tab("/people")
    caveat = "Teams from a round that you haven't ranked aren't shown."
    expect team_cells(tab) == [] and tab.is_visible(caveat)
    tab.type("Search", "ada@")
    expect becomes_true(5s, () => logins(tab) == ["ada"])

    dee.rank(oats, :observer, "BCAED", 3, 7)
    expect becomes_true(15s, () => team_cells(tab) == wes_and_ada and not tab.is_visible(caveat))
  })
}

test "even an admin isn't shown a team from a closed round that they haven't ranked" {
  play(() => {
    TwoRounds { oats, dee, .. } = two_rounds_and_a_team()
    dee.client.send(Server.rounds.set_open(oats, false))
    expect team_cells(signed_in("admin").open_tab("/people")) == []
    expect team_cells(dee.client.open_tab("/people")) == wes_and_ada
  })
}

test "the longest name is whole in a Team cell, and nothing scrolls sideways" {
  play(() => {
    TwoRounds { dee, ada, .. } = two_rounds_and_a_team()
    ada.set_profile("W".repeat(100))
    tab = dee.client.open_tab("/people")
    for width in [390, 920, 1280] {
      tab.resize(width, 800)
      expect tab.texts(css("tr:nth-child(4) :is(.email, .teammate)"))
        == ["wes@example.com", "{"W".repeat(100)} ada@example.com"]
      for box in tab.bounding_boxes(css(".teammate, .teammate .address")) {
        expect 0.0 <= box.x and box.x + box.width <= F64(width)
      }

      expect not tab.overflows_horizontally(
        css("html, :has(> table), td.wrap, .teammate, .address")
      )
    }
  })
}

// ## Asking before disabling

fn choose(tab: BrowserTab, login: Str, item: Str) {
  tab.click("Manage {login}@example.com")
  tab.click(item)
}

fn confirm(tab: BrowserTab) { tab.click(css("dialog button", text: "Disable")) }

fn disabled_logins(tab: BrowserTab) -> List<Text> {
  tab.texts(css("tr:has(.badge.danger) .email")).map(email => Text(email.cut('@').0))
}

const what_follows = "They won't be able to sign in or be suggested."

test "disabling a teammate asks first, and enabling them doesn't" {
  play(() => {
    TwoRounds { dee, wes, .. } = two_rounds_and_a_team()
    (tab, since) = (dee.client.open_tab("/people"), after_the_mail())
    choose(tab, "ada", "Disable")
    expect question(tab) == [
      "Disable Ada?",
      "ada@example.com",
      what_follows,
      "This parts their team with Wes, and enabling them won't restore it.",
    ]

    // Enter cancels too, so that a second slip does no harm.
    way_out = each("Cancel", "escape", "enter")
    if way_out == "Cancel" { tab.click(way_out) } else { tab.press(way_out) }
    expect question(tab) == [] and mail_since(since) == []
    expect signed_in("ada").send(Server.teams.mine())?.name == "Wes"
    expect team_cells(tab) == wes_and_ada and disabled_logins(tab) == []

    choose(tab, "ada", "Disable")
    confirm(tab)
    expect question(tab) == [] and team_cells(tab) == [] and disabled_logins(tab) == ["ada"]
    expect mail_since(since) == ["wes: You and Ada are no longer a team"]

    choose(tab, "ada", "Enable")
    expect question(tab) == [] and team_cells(tab) == [] and disabled_logins(tab) == []
    expect wes.teammate() is none
  })
}

test "disabling someone who is in no team names no teammate" {
  play(() => {
    TwoRounds { dee, win, .. } = two_rounds_and_a_team()
    tab = dee.client.open_tab("/people")
    choose(tab, "win", "Disable")
    expect question(tab) == ["Disable Win?", "win@example.com", what_follows]
    confirm(tab)
    expect disabled_logins(tab) == ["win"] and team_cells(tab) == wes_and_ada
    expect win.teammate() fails e and e.kind is :signed_out
  })
}

test "a team that forms while the question is open isn't parted until it has been read" {
  play(() => {
    TwoRounds { tea, dee, win, mal, .. } = two_rounds_and_a_team()
    pair_up(tea, win, mal)
    tab = dee.client.open_tab("/people")
    choose(tab, "win", "Disable")
    team_up(tea, win, mal)

    // The page has heard of the team by then, or else only the server knows.
    wait(each(15s, 0s))
    confirm(tab)
    expect win.teammate() == "Mal"
    warning = "This parts their team with Mal, and enabling them won't restore it."
    expect becomes_true(15s, () => question(tab).has(warning))

    wait(5s)
    confirm(tab)
    expect disabled_logins(tab) == ["win"] and mal.teammate() is none
  })
}

test "if a team forms just as one of its two is disabled, only the first of those happens" {
  play(() => {
    TwoRounds { tea, dee, win, mal, .. } = two_rounds_and_a_team()
    pair_up(tea, win, mal)
    expect not win.say_yes(tea, mal)
    moves = [
      mal.client.new_call(Server.teams.say_yes(tea, win.id, mal.sees(tea, win))),
      dee.client.new_call(disabling(dee.client, win.id)),
    ]
    simulate(only: [], () => {
      statuses = tasks.map_index(2, i => Int(moves[i].send().status()))
      outcome = (statuses, mal.teammate())
      expect outcome == ([200, 400], "Win") or outcome == ([403, 200], none)
    })
  })
}

test "someone who hasn't ranked is warned in the same words, whether or not there's a team" {
  play(() => {
    _ = two_rounds_and_a_team()
    tab = signed_in("admin").open_tab("/people")
    login = each("ada", "win")
    choose(tab, login, "Disable")
    expect question(tab)[2..] == [
      what_follows,
      "If they're in a team from a round that you haven't ranked, this parts it, and enabling them won't restore it.",
    ]
    confirm(tab)
    expect disabled_logins(tab) == [login]
  })
}

test "the longest name wraps in the question on a phone" {
  play(() => {
    TwoRounds { dee, ada, .. } = two_rounds_and_a_team()
    ada.set_profile("W".repeat(100))
    tab = dee.client.open_tab("/people")
    tab.resize(390, 800)
    choose(tab, each("ada", "wes"), "Disable")
    expect tab.has_text(css("dialog"), "W".repeat(100))
    expect not tab.overflows_horizontally(css("html, dialog, dialog h2, dialog p"))
  })
}

import calls { Seen }
import server/access_test { Customer }
import server/scenarios { anonymous }
import ../share/ranges { Range }
import ./agency { Colleague, disabling, hire, pair_up, post_round, signed_in, team_up }
import ./entries
import ./main { play }
import ./partners

// This fails if a user can see or change what's another's, or use what's only for staff. It finds
// each export by itself, so list here whatever is meant to be shared.
test "each route keeps users apart" with scenarios {
  set_time_limit(5m)
  access_test.run(play, set_up_users, [
    :shared("/_calls/reset/*"),
    :shared("/_calls/rounds/list"),
    :shared("/_calls/rounds/one"),
    :shared_input("/_calls/entries/*", "round_id"),  // Every member may rank every round.
  ])
}

// List what a lower role may use after `except`, so that a route that's added later is refused too.
const only_for_admins = """
  /_calls/people/* except /_calls/people/list /_calls/people/invite /_calls/people/withdraw
  /_calls/people/disable /_calls/people/enable /_calls/people/may_hide_teams
  """

// This is called for each of two users, on one server. If the test can't make an export work, it
// prints a line to add here, and a release waits for that.
fn set_up_users(name: Str) -> Customer {
  (user, signed_out, admin) = (hire(name), hire("old-{name}").client, signed_in("admin"))
  expect signed_out.post("/_calls/sign_out", "").status() == 204
  (director, leaver) = (hire("director-{name}", :director), hire("left-{name}", :director))
  round = post_round(director)
  defense = "Ask {name}"  // The test knows a leak by the user's name.
  user.rank(round, :writer, "ABCDE", 0, 5, defense)
  leaver.rank(round, :art_director, "BCAED", 0, 5, defense)
  user.client.send(Server.entries.widen(round, Range { low: 0, high: 6 }))

  partner = hire("partner-{name}")
  partner.rank(round, :art_director, "BCAED", 0, 5, defense)
  try_every_answer(round, user, partner)
  user.client.send(Server.partners.set_conceded(round, partner.id, 0, true))
  Customer {
    people: [user.client, partner.client],
    staff: [copy admin, copy director.client],
    staff_only: [
      "/_calls/desk/*", "/_calls/people/*", "/_calls/rounds/post", "/_calls/rounds/reword",
      "/_calls/rounds/delete", "/_calls/rounds/set_open",
    ],
    refused: [(signed_out, "/_calls/account/my_name"), (director.client, only_for_admins)],
    leavers: [(leaver.client, admin.new_call(disabling(admin, leaver.id)))],
  }
}

// This leaves them in a trial, in which the user has said yes.
fn try_every_answer(round: Str, user: Colleague, partner: Colleague) {
  user.offer(round, partner)
  user.take_back(round, partner)
  partner.offer(round, user)
  user.decline(round, partner)
  pair_up(round, user, partner)
  user.end_trial(round, partner)
  pair_up(round, partner, user)
  team_up(round, user, partner)
  user.part()
  pair_up(round, user, partner)
  expect not user.say_yes(round, partner)
  user.take_back_yes(round, partner)
  expect not user.say_yes(round, partner)
}

// Nothing that people type may turn the app's own words round, on the page or in mail.
import test_tabs { css }
import server/scenarios
import ../share/projects { Project }
import ./agency { after_the_mail, entrant, hire, mail_since, post_round }
import ./main { play }
import ./trials

with scenarios, test_tabs

test "a right-to-left override in a name or a title doesn't reach the words that follow it" {
  play(() => {
    round = post_round(hire("Dee", :director))
    (wes, ada) =
      (entrant(round, "Wes", :writer, "ABCDE", 2, 6), entrant(round, "Ada", :art_director, "BCAED"))
    wes.set_profile("Wes\u{202e}")
    since = after_the_mail()
    wes.client.send(Server.trials.offer(round, ada.id, Project {
      title: "Posters\u{202e}",
      weeks: 12,
    }))

    expect mail_since(since) == ["ada: Wes has offered you a trial"]

    tab = ada.client.open_tab("/rounds/{round}")
    expect tab.texts(css(".project p")) == ["Posters, for 12 weeks"]
    tab.click("Accept Wes's offer")
    tab.click("Start the trial")
    expect tab.has_text(css(".yes"), "Nobody is told of your yes unless Wes says it too.")
  })
}

test "a Hebrew or an Arabic name is shown as it was typed, and is set apart in a sentence" {
  name = each("מיכל", "ليلى")
  play(() => {
    round = post_round(hire("Dee", :director))
    (wes, mal) =
      (entrant(round, "Wes", :writer, "ABCDE", 2, 6), entrant(round, "Mal", :art_director, "CBEDA"))
    mal.set_profile(name)
    since = after_the_mail()
    mal.offer(round, wes)
    expect wes.client.open_tab("/rounds/{round}").texts(css(".suggestion h3")) == [name]

    // A mail reader would otherwise lay the whole subject out from the right.
    expect mail_since(since) == ["wes: \u{2068}{name}\u{2069} has offered you a trial"]
  })
}

# Notes

## Open questions about the spec
None.

## Rules that must always hold
Who may see and do what:
- A **visitor** can sign in, and sees nothing else.
- A **member** sees every round and its ideas, and how many people have ranked them. They rank as a
  writer, as an art director, or as someone who isn't looking for a partner.
- A **creative director** also posts, edits, closes and deletes rounds, and sees who has ranked. They
  invite, disable and enable members, even one whom an admin disabled. Once they've ranked a round
  themselves, if only as someone who isn't looking, they see its agreed trials and the standing
  teams that came from it, and not before. That goes for People as well as the desk, even for an
  admin, and even once the round has closed.
- People is only for directors and admins.
- An **admin** also gives out roles. No role is sent another person's ranking or range.
- Everyone joins by invitation, which needs no second person. Directors and admins are trusted not
  to invite accounts of their own. README.md says what they could learn that way.
- An invitation stops working for good once its sender is disabled or demoted. It belongs to whoever
  sent it last. Accepted ones are left alone, and so are those from before senders were saved.

Addresses:
- Names needn't be unique, and anyone can change theirs. The address that people sign in with tells
  them apart.
- Wherever I can offer or accept a trial, I see the other person's own sign-in address, whatever they
  call themselves.
- A member is never sent the address of a colleague who hasn't been suggested to them. Directors and
  admins see everyone's.

Typed text:
- The app's own words read properly, on the page and in mail, whatever anyone has typed or saved.

Ranking:
- A ranking has each of the round's ideas exactly once.
- Only I can submit my ranking, once, and only while the round is open.
- Once I've submitted, my ranking and my craft are locked. My range can only get wider, since an
  offer may rest on it.
- Once anyone has ranked a round's ideas, the round can't be reworded or deleted, even if they leave.
- My unsent ranking is shown to nobody else, and is gone from the device once I sign out there.

Matching:
- Our disagreement is the number of pairs of ideas that we put in opposite order.
- The two lowest counts are treated as one ("0–1"), and so are the two highest ("9–10", of 10), since
  an extreme count would give a ranking away. A range takes in both or neither, and only partners get
  the exact count. That colleagues can pool their counts is an accepted limit, which README.md gives.
- A suggestion always joins one writer with one art director, and satisfies both people's ranges.
  So does every offer and every trial.
- Nobody sees a match before submitting their own ranking.
- Nobody is put in a trial without agreeing: one of us offers, and only the other can accept.
- I only accept or pass on the offer that I was asked about.
- Only the person who made an offer can take it back, and only until it's answered.
- After a no, only the person who said it can make the next offer between the two. A no holds only in
  its own round.
- A trial that's under way can be ended, but not reworded, redated or deleted.
- Nobody has two partners at once in a round.
- Full rankings are shared only between agreed partners, and only while their trial lasts.

Teams:
- I'm in a team only if we both said yes in the same trial. While I am, I join no second team and
  start no trial: no offer can be made or accepted, by me or to me, in any round.
- Unless we become a team, nobody can tell whether I've said yes: not my partner, a director or an
  admin. That someone can say yes and then part is an accepted limit, which README.md gives.
- Only I can say my yes or take it back. It's refused while either of us is in a team or has left.
- A yes is wiped when its trial ends, and when either partner joins a team or is disabled. Nothing
  brings it back.
- A team ends only when a teammate parts or is disabled. Enabling them doesn't restore it.
- Apart from the desk and People, nobody else is told who is in a team with whom.
- A teammate who is shown on People is that person's own, in a team that still stands.

## Other rules that a user would notice
- A round has 4 to 8 ideas with different headlines. Any director can manage any round.
- When a round is posted or edited, headlines are compared ignoring case and invisible characters,
  with any run of white space as one space. A round that was saved with two alike can still be
  ranked and closed, but an edit has to tell them apart.
- Each person's ideas start in a shuffled order, which nobody else can work out.
- People choose their craft afresh in each round.
- A ranking or a round that hasn't been sent is kept on that device, even if the session ends or
  someone else signs in. Unless its owner sends or discards it, it's only lost when they sign out
  there, when it hasn't been opened for six months, or when the browser's storage is cleared.
- "Sign in with it", after choosing a password by a link, signs out anyone else who is still signed
  in on that browser, and so erases their unsent work. It keeps that of the password's owner.
- My partner is listed first, then offers to me, then those nearest the middle of my range.
- The address is under the name on every suggestion's card, in the form for an offer, in the question
  before answering one, and on the partners' screen. It has a look that nothing typed can have, and
  wraps rather than being cut short.
- Text is saved as it was typed, and Hebrew and Arabic are welcome. In one of the app's sentences or a
  mail's subject, it loses the invisible characters that override direction, and anything that runs
  from the right is set apart by invisible isolates.
- When two edits of a form clash, the question ends with the text that it quotes.
- The Account screen shows me my address, and says that those I'm suggested to see it.
- Someone who has left or is in a team isn't suggested, or counted in the sentence above my
  suggestions, unless they're still my partner in that round. They count again once they're enabled,
  or have parted. A round's card, the desk and the page for someone who isn't looking count everyone
  who has ranked.
- When that sentence counts nobody, the advice is only "More may appear as people rank.", or "The
  round has closed." The Widen button stays.
- Closing a round stops new rankings. Those who have ranked can still widen, offer and accept.
- An offer names a project and 1 to 12 weeks.
- Accepting asks "Start a trial with Ada?", and passing asks "Pass on Ada's offer?", each with her
  address and the project. Accepting adds that each will see the other's full ranking. Cancelling
  changes nothing.
- That question stays as it was asked, however the list moves. If its offer has been taken back or
  replaced, confirming is refused each time, and says why.
- Taking an offer back leaves a clean slate, even after an ended trial, or after a no, since whoever
  said no chose to make that offer.
- While I'm in a trial, my other offers in that round wait, and my suggestions can see that I'm taken.
- A trial doesn't end by itself when its weeks are up. Either partner can end it at any time.
- Disabling someone doesn't end their trial. Their partner still sees their ranking, and can end it.
- Ending a trial hides the partners' rankings from each other again. Its confirmation only says that
  both will be free if neither is in a team or has left.
- A partner can concede an argument, or take that back. Nobody can award one to themselves.
- If the same two start another trial in that round, their concessions still stand.
- The partners' screen has "I'd like to team up", what follows if both say it, and my own yes. If a
  yes would be refused, the reason takes the button's place, such as "Wes is in a team."
- The second yes makes the team at once, and ends that trial. Trials in other rounds carry on, with
  their cards and comparisons. If the first still has the partners' screen open, it says that
  they're a team.
- The top of my first screen has my teammate's name and address, the round that we came from, and
  the date. I can part there, alone, after confirming.
- While I'm in a team I can still rank, but nobody is suggested to me except a partner in that round.
  Where I've ranked as a writer or an art director, "You're in a team with Ada." replaces the sentence
  and the advice. The round's card says "In a team with Ada", unless I'm in a trial there.
- A team hides the waiting offers by and to its two people, until it parts. A page that was already
  open can still take one back, or pass on it.
- Two who have parted may team up, with fresh yeses, in another trial of theirs that carried on.
- A desk with no trial says "No trial is under way."
- People has a "Team" column after "Role", with each teammate's name and, under it, their address.
  It's empty for someone in no team, even if they're in a trial. It sorts by the teammate's name,
  keeps up with changes, and wraps on a phone. The search finds people by their teammate's name or
  address too.
- "Disable" asks "Disable Ada?", gives her address, and says that she won't be able to sign in or be
  suggested. If she has a teammate on People, it adds "This parts their team with Wes, and enabling
  them won't restore it." For a director or an admin, it adds "Any invitations of theirs that are
  still waiting are withdrawn." Cancelling changes nothing, and "Enable" doesn't ask.
- Someone whose invitation is withdrawn is gone from People, and can be invited afresh. Nobody is
  mailed about it. Any lowering of a role withdraws invitations, even one that undoes a promotion.
- If that teammate changes while the question is open, the first press is refused, and the question
  shows how things stand now.
- If there's a round that I haven't ranked, People says that its teams aren't shown. Where "Disable"
  names no teammate, it then warns that any team from such a round would be parted.
- People get an email when they're offered a trial, and when their offer is accepted. Also:
  - "Your trial with Ada is due" goes to both, once, when its weeks are up and it's still under way,
    however long ago that was.
  - "Your trial with Ada has ended" goes to the partner who didn't end it, unless it ended in a team.
  - "You and Ada are a team" goes to both.
  - "You and Ada are no longer a team" goes to the teammate who didn't part or leave.
- Each of those has a link, and gives the other person's address on a line of its own, even if they've
  left by the time that it's sent. Any line break in their name becomes a space. Nobody who has left
  is mailed.
- One person's offers to another in a round are mailed at most once an hour. A later offer is mailed
  when the hour is up, if it's still waiting. If a team hides it then, the mail is dropped for good.

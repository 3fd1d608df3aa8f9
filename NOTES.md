# Notes

## Open questions about the spec
None.

## Rules that must always hold
Who may see and do what:
- A **visitor** can sign in, and sees nothing else. Everyone joins by invitation.
- A **member** sees every round and its ideas, and how many people have ranked them.
- A **creative director** also posts, edits, closes and deletes any round, sees who has ranked, and
  has People. There they invite, disable and enable members, even one whom an admin disabled.
- An **admin** also gives out roles. No role is sent another person's ranking or range.
- A director or an admin sees a round's agreed trials, and the standing teams that came from it, once
  they've ranked it themselves and not before. That goes for the desk and People, even once the round
  has closed. Nobody else is told who is in a team with whom.
- An invitation belongs to whoever sent it last, and stops working for good once they're disabled or
  demoted, even if that only undoes a promotion.

Names and addresses:
- Names needn't be unique, and anyone can change theirs. So wherever I can offer or accept a trial, I
  see the other person's own sign-in address. A teammate on People is likewise that person's own.
- A member is never sent the address of a colleague who hasn't been suggested to them. Directors and
  admins see everyone's.
- The app's own words read properly, on the page and in mail, whatever anyone has typed or saved.

Ranking:
- Only I can submit my ranking, once, while the round is open, and it has each idea exactly once.
- My ranking and my craft are then locked. My range can only get wider, since an offer may rest on it.
- Once anyone has ranked a round's ideas, the round can't be reworded or deleted, even if they leave.
- My unsent work is shown to nobody else, and is gone from the device once I sign out there.

Matching:
- Our disagreement is the number of pairs of ideas that we put in opposite order.
- The two lowest counts are treated as one ("0–1"), and so are the two highest ("9–10", of 10), since
  an extreme count would give a ranking away. A range takes in both or neither, and only partners get
  the exact count.
- Every suggestion, offer and trial joins one writer with one art director, within both their ranges.
- Nobody sees a match before submitting their own ranking.
- Full rankings are shared only between agreed partners, and only while their trial lasts.

Trials:
- One of us offers a trial, and only the other can accept or pass, on just the offer that they were
  asked about. Until then, only whoever made it can take it back.
- After a no, only the person who said it can make the next offer between the two in that round.
- Nobody has two partners at once in a round.
- A trial that's under way can be ended, but not reworded, redated or deleted.

Teams:
- I'm in a team only if we both said yes in the same trial. While I am, I join no second team, and no
  offer can be made or accepted, by me or to me, in any round.
- Only I can say my yes or take it back. Unless we become a team, nobody can tell whether I've said
  it: not my partner, a director or an admin.
- A yes is refused while either of us is in a team or has left. It's wiped for good when its trial
  ends, and when either of us joins a team or is disabled.
- A team ends only when a teammate parts or is disabled. Enabling them doesn't restore it.

## Other rules that a user would notice
Rounds and rankings:
- A round has 4 to 8 ideas. Closing it stops new rankings, but those who have ranked can still widen,
  offer and accept.
- People choose afresh in each round whether to rank as a writer, as an art director, or as someone
  who isn't looking for a partner. Any of those counts as having ranked.
- Each person's ideas start in a shuffled order, which nobody else can work out.

Suggestions:
- My partner is listed first, then offers to me, then those nearest the middle of my range.
- Someone who has left or is in a team isn't suggested, or counted in the sentence above my
  suggestions, unless they're my partner in that round. Every other count includes them.
- When that sentence counts nobody, the advice is only "More may appear as people rank.", or "The
  round has closed."

Offers and trials:
- An offer names a project and 1 to 12 weeks.
- Accepting asks "Start a trial with Ada?", adding that each will see the other's full ranking, and
  passing asks "Pass on Ada's offer?" Both give the project, and stay as they were asked. If that
  offer has been taken back or replaced, confirming is refused each time, and says why.
- Taking an offer back leaves a clean slate, even after an ended trial or a no.
- While I'm in a trial, my other offers in that round wait, and my suggestions can see that I'm taken.
- Either partner can end a trial at any time. It doesn't end when its weeks are up, or when one of
  them is disabled. The confirmation only says that both will be free if neither is in a team or has
  left.
- A partner can concede an argument, or take that back. Concessions still stand if the same two start
  another trial in that round.
- A desk with no trial says "No trial is under way."

Teams:
- The partners' screen has "I'd like to team up", what follows if both say it, and my own yes. If a
  yes would be refused, the reason takes the button's place, such as "Wes is in a team."
- If whoever said yes first still has that screen open after the second, it says that they're a team.
- A team's trials in other rounds carry on, and once they've parted they may team up in one of those,
  with fresh yeses.
- The top of my first screen has my teammate, the round that we came from, and the date. I can part
  there, alone, after confirming.
- While I'm in a team I can still rank, but only a partner in that round is suggested to me. Where
  I've ranked as a writer or an art director, "You're in a team with Ada." replaces the sentence and
  the advice, and the round's card says "In a team with Ada", unless I'm in a trial there.
- A team hides the waiting offers by and to its two people, until it parts. A page that was already
  open can still take one back, or pass on it.

People:
- The "Team" column, after "Role", has each person's standing teammate. It sorts by their name, keeps
  up with changes and wraps on a phone. The search also finds a teammate's name or address.
- "Disable" asks "Disable Ada?", and says that she won't be able to sign in or be suggested. If she
  has a teammate on People, it adds "This parts their team with Wes, and enabling them won't restore
  it." For a director or an admin, it adds "Any invitations of theirs that are still waiting are
  withdrawn." "Enable" asks nothing.
- If that teammate changes while the question is open, the first press is refused, and the question
  shows how things stand now.
- If there's a round that I haven't ranked, People says that its teams aren't shown. Where "Disable"
  names no teammate, it then warns that any team from such a round would be parted.
- Someone whose invitation is withdrawn is gone from People, and can be invited afresh. Nobody is
  mailed about it.

Addresses and typed text:
- The address is under the name on a suggestion's card, in the form for an offer, in the questions
  before answering and disabling, on the partners' screen, and wherever a teammate is on People or my
  first screen. It has a look that nothing typed can have, and wraps rather than being cut short.
- The Account screen shows me my address, and says that those I'm suggested to see it.
- Text is saved as it was typed. In one of the app's sentences or a mail's subject, it loses the
  invisible characters that override direction, and anything that runs from the right, such as Hebrew
  or Arabic, is set apart by invisible isolates.
- When two edits of a form clash, the question ends with the text that it quotes.

Mail:
- People get an email when they're offered a trial, and when their offer is accepted. Also:
  - "Your trial with Ada is due" goes to both, once, when its weeks are up and it's still under way,
    however long ago that was.
  - "Your trial with Ada has ended" goes to the partner who didn't end it, unless it ended in a team.
  - "You and Ada are a team" goes to both.
  - "You and Ada are no longer a team" goes to the teammate who didn't part or leave.
- Each of those has a link, and gives the other person's address on a line of its own, even if they've
  left by the time that it's sent. Any line break in their name becomes a space. Nobody who has left
  is mailed.
- One person's offers to another in a round are mailed at most once an hour. A later offer is mailed
  when the hour is up, if it's still waiting. If a team hides it then, the mail is dropped for good.

# Notes

## Open questions about the spec
1. **A count can give a ranking away.** Someone who disagrees with you on no pairs has your ranking,
   and someone who disagrees on all of them has its reverse. Yet rankings are only for agreed
   partners. So the two lowest counts are treated as one ("0–1"), and so are the two highest
   ("9–10", of 10). A range takes in both of them or neither, and only partners get the exact count.
   But three colleagues who pool their counts can often work out a ranking of four or five ideas
   exactly. Is that acceptable? Coarser counts, or more ideas in a round, would make it harder.
2. **May a creative director see who has paired up without ranking?** The spec says that nobody sees
   a match before submitting, so no. A director ranks too, as someone who isn't looking for a partner.
3. **Is the range locked with the ranking?** The spec locks only the ranking. A range can be widened
   later, for someone who has no suggestions. It can't be narrowed, since an offer may rest on it.
4. **Who may join?** Campaign ideas are confidential, and a second account would be a way to see
   matches early. So everyone is invited. That trusts directors and admins, who could invite accounts
   of their own, and pool those accounts' counts. That works even for eight ideas, and breaks the
   spec's rule about rankings. Should an invitation need a second person?
5. **May two people have the same name?** They may, and anyone can change theirs. An offer shows only
   a name and a profile, so someone can pass as a colleague, and see the ranking of whoever accepts.
   Should names be unique, or set only by a director, or should an offer show an email address?
6. **Should a no outlast an offer that's taken back?** If Ada passes on Wes, then offers him a trial
   and takes that back, he may offer again. She would have to pass a second time.

## Rules that must always hold
Who may see and do what:
- A **visitor** can sign in, and sees nothing else.
- A **member** sees every round and its ideas, and how many people have ranked them. They rank as a
  writer, as an art director, or as someone who isn't looking for a partner.
- A **creative director** also posts, edits, closes and deletes rounds, and sees who has ranked. They
  invite, disable and enable members, even one whom an admin disabled. Once they've ranked a round
  themselves, they see its agreed trials.
- An **admin** also gives out roles. No role is sent another person's ranking or range.

Ranking:
- A ranking has each of the round's ideas exactly once.
- Only I can submit my ranking, once, and only while the round is open.
- Once I've submitted, my ranking and my craft are locked. My range can only get wider.
- Once anyone has ranked a round's ideas, the round can't be reworded or deleted.

Matching:
- Our disagreement is the number of pairs of ideas that we put in opposite order.
- A suggestion always joins one writer with one art director, and satisfies both people's ranges.
  So does every offer and every trial.
- Nobody sees a match before submitting their own ranking.
- Nobody is put in a trial without agreeing: one of us offers, and only the other can accept.
- Only the person who made an offer can take it back, and only until it's answered.
- After a no, only the person who said it can make the next offer between the two.
- A trial that's under way can be ended, but not reworded, redated or deleted.
- Nobody has two partners at once in a round.
- Full rankings are shared only between agreed partners, and only while their trial lasts.

## Other rules that a user would notice
- A round has 4 to 8 ideas with different headlines. Any director can manage any round.
- Each person's ideas start in a shuffled order, which nobody else can work out.
- People choose their craft afresh in each round.
- A ranking or a round that hasn't been sent is kept on that device, until its owner signs out.
- My partner is listed first, then offers to me, then those nearest the middle of my range.
- Someone who has left isn't suggested.
- Closing a round stops new rankings. Those who have ranked can still widen, offer and accept.
- An offer names a project and 1 to 12 weeks.
- Taking an offer back leaves a clean slate, even if that offer followed a no or an ended trial.
- While I'm in a trial, my other offers in that round wait, and my suggestions can see that I'm taken.
- A trial doesn't end by itself when its weeks are up. Either partner can end it at any time.
- Ending a trial hides the partners' rankings from each other again.
- A partner can concede an argument, or take that back. Nobody can award one to themselves.
- If the same two start another trial in that round, their concessions still stand.
- People get an email when they're offered a trial, and when their offer is accepted.
- One person's offers to another in a round are mailed at most once an hour. A later offer is mailed
  when the hour is up, if it's still waiting.

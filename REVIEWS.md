# Reviews

## 2027-01-09, of 3e86a2d
I found two small bugs, both in what the page says. I found no lost data, panic, wrong match, or leak
beyond those that README.md lists.

### What I tried
The built server with Chromium and a mail relay, and some scenes that aren't committed.
- **Size:** 200 people ranked 50 rounds of 8 ideas. Each person's suggestions in one round matched my
  own count. The list of rounds took 30 ms.
- **Races and restarts:** eight callers made about 8,500 offers, answers, yeses and partings at once.
  Two admins disabled or demoted each other at once. I repeated a second yes, killed the server, and
  restarted it with mail queued and the relay down.
- **Strangers:** a visitor and a member asked for People, the desk and others' comparisons, and tried
  to disable someone. A second person signed in on a browser that held a draft.
- **The page:** dragging the ranking and the slider, ideas changing under a ranking or its
  confirmation, two directors editing one round, and the highest and lowest counts. On People: search,
  order, a phone, a double click, and a team parting while "Disable" was open.
- **Odd text:** 18 names with control characters, markup or emoji, on the page and in the mail. The
  longest titles and headlines.

### Bugs
1. **One invisible character in a name makes other people's warnings unreadable.**
   - Input: Wes saves his name as "Wes" and then U+202E, the right-to-left override. Ada, his partner,
     opens their comparison. Or a teammate has that character in their name, and a director chooses
     "Disable" for the other.
   - Right answer: the app's own sentences can be read, whatever someone calls themselves. NOTES.md
     says that the partners' screen tells what follows from a yes, and gives the words of the warning.
   - What it did: the name is accepted, and the rest of the paragraph is drawn backwards. Ada reads
     "Nobody is told of your yes unless Wes.oot ti syas ruoy ,sdne lairt siht…". With U+202E and then
     "evil" as the name, the director reads "This parts their team with t'now meht gnilbane dna ,live
     .ti erotser". Addresses weren't affected.
2. **The question before parting can say something false.**
   - Input: Wes and Ada are in trials in two rounds, and team up in the first. Wes presses "Part ways".
   - Right answer: it doesn't say that they'd need a new trial. NOTES.md says that they may team up in
     their trial that carried on.
   - What it did: it said "Teaming up again takes a new trial." He parted, both said yes in the second
     round, and they were a team again with no new trial.

### For the owner to decide
I saw each of these happen. README.md or NOTES.md already gives the first three.
- **A director or admin can part a team that they can't see.** An admin who hadn't ranked saw an empty
  Team column, and got the same general warning that they get for everyone. Confirming parted a team
  for good. The ticket "Show the teams on People" makes no such exception. A director who is hired later
  sees no team from a closed round until they reopen it, to everyone, and rank it.
- **A director can work out anyone's ranking.** Four accounts of her own gave Dee a member's exact order
  of five ideas, though that member had agreed to nothing. SPEC.md shares rankings only between agreed
  partners. Colleagues who pool their counts have the same means.
- **A partner can unseal a yes** by saying yes and parting at once. The other is then mailed that
  they're a team, and that they no longer are, and their trial is over.
- **A no only holds in its own round.** Wes passed on an offer, and the same person could at once make
  him another in a second round. NOTES.md says "between the two", and names no round.

### Also noticed
- At 390 pixels, a round's title of 80 letters with no space makes the desk and the partners' screen
  840 pixels wide. One with spaces wraps on the desk.

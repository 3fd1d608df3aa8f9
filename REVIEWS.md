# Reviews

## 2027-01-09, of 3e86a2d
I found two small bugs, both in what the page says. I found no lost data, panic, wrong match, or leak
beyond those that README.md lists.

### What I tried
The built server with Chromium and a mail relay, and some scenes that aren't committed.
- **Size:** 200 people ranked 50 rounds of 8 ideas. Each person's suggestions in one round matched my
  own count. The list of rounds took 30 ms.
- **Races and restarts:** eight callers made about 8,500 offers, answers, yeses and partings at once.
  Two admins disabled or demoted each other at once. I repeated a second yes, killed the server, and
  restarted it with mail queued and the relay down.
- **Strangers:** a visitor and a member asked for People, the desk and others' comparisons, and tried
  to disable someone. A second person signed in on a browser that held a draft.
- **The page:** dragging the ranking and the slider, ideas changing under a ranking or its
  confirmation, two directors editing one round, and the highest and lowest counts. On People: search,
  order, a phone, a double click, and a team parting while "Disable" was open.
- **Odd text:** 18 names with control characters, markup or emoji, on the page and in the mail. The
  longest titles and headlines.

### Bugs
1. **One invisible character in a name makes other people's warnings unreadable.**
   - Input: Wes saves his name as "Wes" and then U+202E, the right-to-left override. Ada, his partner,
     opens their comparison. Or a teammate has that character in their name, and a director chooses
     "Disable" for the other.
   - Right answer: the app's own sentences can be read, whatever someone calls themselves. NOTES.md
     says that the partners' screen tells what follows from a yes, and gives the words of the warning.
   - What it did: the name is accepted, and the rest of the paragraph is drawn backwards. Ada reads
     "Nobody is told of your yes unless Wes.oot ti syas ruoy ,sdne lairt siht…". With U+202E and then
     "evil" as the name, the director reads "This parts their team with t'now meht gnilbane dna ,live
     .ti erotser". Addresses weren't affected.
2. **The question before parting can say something false.**
   - Input: Wes and Ada are in trials in two rounds, and team up in the first. Wes presses "Part ways".
   - Right answer: it doesn't say that they'd need a new trial. NOTES.md says that they may team up in
     their trial that carried on.
   - What it did: it said "Teaming up again takes a new trial." He parted, both said yes in the second
     round, and they were a team again with no new trial.

### For the owner to decide
I saw each of these happen. README.md or NOTES.md already gives the first three.
- **A director or admin can part a team that they can't see.** An admin who hadn't ranked saw an empty
  Team column, and got the same general warning that they get for everyone. Confirming parted a team
  for good. The ticket "Show the teams on People" makes no such exception. A director who is hired later
  sees no team from a closed round until they reopen it, to everyone, and rank it.
- **A director can work out anyone's ranking.** Four accounts of her own gave Dee a member's exact order
  of five ideas, though that member had agreed to nothing. SPEC.md shares rankings only between agreed
  partners. Colleagues who pool their counts have the same means.
- **A partner can unseal a yes** by saying yes and parting at once. The other is then mailed that
  they're a team, and that they no longer are, and their trial is over.
- **A no only holds in its own round.** Wes passed on an offer, and the same person could at once make
  him another in a second round. NOTES.md says "between the two", and names no round.

### Also noticed
- At 390 pixels, a round's title of 80 letters with no space makes the desk and the partners' screen
  840 pixels wide. One with spaces wraps on the desk.

## 2027-01-09, of 227c014
A second review of the same code, looking where the first didn't. I found two bugs, one of which loses
unsent work. I found no panic, wrong match or new leak, and nothing that the server had saved was lost.

### What I tried
The built server with Chromium and a mail relay, and a scene that isn't committed.
- **Sessions:** one that expires or is ended elsewhere, someone else signing in after that, Back and a
  second tab after signing out, a director demoted with pages open, and a link from another site.
- **Invitations:** repeated, withdrawn, disabled, and across ranks. 15 odd addresses.
- **Mail:** a relay that refused one address and deferred five. Other mail wasn't held up, and the
  five arrived later.
- **Upgrading:** data saved by e461199, with a trial, a concession, a no and a leaver, opened by this
  version and carried on to a team. `stet release` passes. I couldn't try `--verify`, `stet deploy` or
  backups, since their tools aren't installed here.
- **The page:** ranking by keyboard and in two tabs, a round closed or deleted meanwhile, crossed
  offers, double clicks, cards moving under a click or a tap, two edits of one profile, the longest
  offer at 360 pixels, and another time zone.
- **A yes:** a partner's reply headers and live updates were the same before and after one.
- **Load:** 150 callers followed a list of 31 rounds while 60 ranked. No submission took over 12 ms.

### Bugs
1. **An unsent round or ranking is erased when a session ends, though its owner never signed out.**
   - Input: Dee signs in on her laptop. 29½ days later she types half a round into "Post a round", and
     closes the tab. 15 hours later she opens it again, and is asked to sign in, since every session
     ends after 30 days. Or, with no wait: she types a round and a ranking, closes the tab, changes her
     password on another device, and then signs in on the laptop.
   - Right answer: her work is still there. NOTES.md says that it "is kept on that device, until its
     owner signs out", and README.md says the same of a ranking.
   - What it did: the round's form was blank. In the second case the ranking's order and opening
     statement were gone too. It said only "Your last change may not have been saved before you left.
     Please check." Resetting a forgotten password also lost an unsent ranking. The work does survive
     if the session hasn't ended, or if she signs in again in a tab that stayed open.
2. **A round can have two headlines that look exactly the same.**
   - Input: post a round with "Ask a cow", and the same again with two spaces after "Ask".
   - Right answer: "Two of the ideas are the same. Give each its own headline.", which a trailing space
     or a change of case does get. NOTES.md says that a round's ideas have different headlines.
   - What it did: it posted the round, and the ranking form shows "Ask a cow" twice. A no-break space
     or a zero-width space gets through too. After the first ranking, the round can't be corrected.

### For the owner to decide
I saw each of these happen.
- **Disabling an admin leaves their invitations working.** Al invited his home address as an admin,
  and was then disabled. He used the link, signed in as an admin, and enabled his old account. NOTES.md
  trusts admins not to invite themselves, but "Disable" is also the remedy for one who isn't trusted,
  and its question doesn't mention their invitations. They're marked "Invited" on People.
- **One press shares a ranking, on a card that can move.** Wes was about to accept Mal's offer when
  one from Ada took its place. A click or a tap 0.9 seconds later started a trial with Ada, who could
  then read his ranking. One within 0.3 seconds was dropped. Likewise, a second press on "Pass" after
  0.7 seconds passed on the next person's offer.
- **A click outside the form for an offer discards what was typed,** without asking.
- **Disabling someone doesn't end their trial.** Their partner can still read their ranking. With both
  partners disabled, the desk still lists the trial as under way, and doesn't say that they've left.
  Only a partner can end it.
- **The desk doesn't tell two people of one name apart.** After Mal renamed herself, it showed
  "Wes & Ada" and "Win & Ada", with no addresses.
- **The server's log names whoever says yes,** by their account's id, as README.md warns.

# Enough to Argue About

This web app helps an advertising agency to pair its writers with its art directors, by finding each a partner who disagrees with them as much as they enjoy.

A creative director posts a *round* of campaign ideas. Everyone ranks them, and chooses the *range* of disagreement that they'd like in a partner. The app counts the pairs of ideas that two people put in opposite order, and suggests those who fall within both ranges. Two who agree to a *trial* project become *partners*, and see their rankings side by side. Either can then say a sealed *yes*, which means that they'd like to stay together. If both do, they're a *team*, and are suggested to nobody until they part.

SPEC.md is the owner's brief, and NOTES.md has the rest of the rules.

## Trying a round
In this example you play an admin, a writer called Wes and an art director called Ada. An admin can do all that a creative director can, and can also demote or disable any other admin.

**1. Start the app.** Run this in the project's folder, and wait until it prints `ready 8080`. The two settings add the first admin, and without them nobody can sign in. Everything is saved in the folder data/.

    ADMIN_EMAIL=you@example.com ADMIN_PASSWORD=a-long-password stet run --watch

**2. Invite two people.** Open http://127.0.0.1:8081, and sign in with that address and password. On People, invite Wes as wes@example.com and Ada as ada@example.com, both as members. No mail is sent. The terminal prints each invitation instead, with a link like this one:

    mail: not sent, to "wes@example.com": "You're invited"
    mail:   "http://127.0.0.1:8080/reset#983222aac10216e2e92bc24965735a3n"

**3. Post a round.** On Rounds, choose "Post a round", and give it the title Oat milk. Choose "Add an idea" so that there are five, and type the headlines Ask a cow, Barista tears, Cereal killer, Dairy diary and Eat a field. The app calls these A to E. Choose "Post these ideas".

**4. Become Wes and Ada.** A browser's ordinary windows all share one sign-in, so be Wes in this window, and Ada in a private window or another browser. The printed links name port 8080, which is the server's, but the page is on 8081. So copy each link without its quotes, **change 8080 to 8081,** and open it in that person's window. Type a password such as a-long-password, choose "Set password" and then "Sign in with it", and sign in with their address. In Wes's window, that signs the admin out.

**5. Rank the ideas.** Open Oat milk in both windows. As Wes, drag the ideas into the order A, B, C, D, E, and choose "Writer". As Ada, drag them into the order B, C, A, E, D, and choose "Art director". Leave both ranges at 2–6. In each window, choose "Lock in my ranking" and then "Lock it in". Each of them now has a card for the other, which says "You differ on 3 of 10 pairs".

**6. Offer a trial.** As Wes, choose "Offer a trial", type Three posters as the project, and choose "Send the offer".

**7. Accept it.** As Ada, choose "Accept and share rankings" and then "Start the trial".

**8. Compare the rankings.** Ada now sees both rankings, and Wes does once he chooses "Compare rankings". Their strands cross three times, and there's an argument for each crossing: A against B, A against C, and D against E.

## What's proved, and what's only tested
`stet prove` shows that each thing that's called proved holds for every input. `stet test` runs the tests, which try many cases but not all, and which need Node 22.15 or later and Chromium. Here someone has *left* while "Disable" has them marked as gone from the agency.

### The rules in SPEC.md
**The app counts the pairs of ideas that two people put in opposite order.** That's proved for any number of ideas, and so is that the count is the same from either side. It's also proved that a suggestion blurs the two lowest counts into one ("0–1"), and the two highest, that every other count is exact, and that no range which can be chosen tells blurred counts apart.

**A suggestion always joins one writer with one art director, and satisfies both people's ranges.** That's proved, and so is that every such match is listed once. The only ones left out are those who have left or are in a team, and everyone if the user is in a team, though the user's partner is always listed. Two people's first offer in a round is proved to be a match too, and they stay one, since rankings are locked and ranges only widen. The order of the suggestions is only tested.

**Nobody sees a match before submitting their own ranking.** That's proved of the suggestions, a round's card, the director's desk and the teammates on People. That no other reply gives a match away is only tested.

**A ranking is locked once it's submitted.** It's proved that people rank only for themselves, while the round is open, and rank each idea once. No later change can alter that ranking or its craft, or narrow its range.

**Two people can agree to a trial project.** It's proved that a trial starts only when one of the two accepts the other's offer, and is for the project that was offered.

**Full rankings are shared only between agreed partners.** It's proved that only partners in a trial get a comparison, and that they always do. The compiler checks that, apart from the rules about what's saved, just three functions can open a ranking: for its owner, for a partner, and to find a match (src/main.stet). A match is proved to tell no more of the other's ranking than the blurred count does (src/secrecy.stet). That nothing else in a reply gives a ranking away is only tested, and [counts can still add up](#where-the-secrecy-of-rankings-stops).

### What else is proved
**Every change that's saved keeps these rules,** even if it's made by code that's added later (src/rules.stet). Each is also checked as the change is saved.
- Only a director or an admin can change someone else's profile, or post or change a round. A round that has been ranked isn't reworded or deleted.
- Nobody has two partners at once in a round, or concedes an argument for someone else.
- A waiting offer can only be taken back by whoever made it, or answered by the other. After a no, only whoever said it can make the next offer between them in that round.
- A trial that's under way can only be ended by one of its partners. It can't be reworded, redated or deleted.
- A team forms only when one partner acts on the other's yes in a trial that's under way, and that ends the trial. Nobody is in two teams, and no offer is made or accepted by or to someone who is in one.
- People say yes only for themselves, in their own trial, while neither partner is in a team or has left. A yes is wiped when that trial ends, or when either partner joins a team or leaves. Otherwise only its owner can take it back.
- Only a teammate can end a team, unless one of them leaves, which always ends it.
- An invitation is only recorded under the person who makes that change, and the change in which someone leaves removes all that are recorded under them. That it's recorded at all, and that its link then stops working, are only tested.

**The page is sent the truth** about these things. The claims on each query compare it with src/promises.stet.
- Each suggestion has the right name, blurred count and project, and says truly whether it's the partner or an offer to answer. A round's card counts those suggestions or offers, or names the partner or the teammate.
- The number in "3 art directors have ranked" counts everyone of the other craft who has, leaving out the same people as the suggestions do. Everyone who is suggested is among them.
- Once a director has ranked a round, its desk has all of its trials that are under way, and no offer, refusal or ended trial. It also has just the standing teams that came from that round, with their dates.
- A comparison has the user's own ranking on their side and the partner's on the other, one argument for each opposite pair, and who has conceded it. It shows the user's own yes. It gives a reason that they can't say one if either partner is in a team or has left, and not otherwise.
- A teammate who is listed on People is that person's own, with the right name and address, in a standing team from a round that the director has ranked. No such teammate is missing from a row.
- Someone who is in a team is sent their own teammate's name, their round and their date, and anyone else is sent no team of their own. That the request is always answered is only tested.
- Each suggestion, comparison and team has the address of that person's own account. The function that looks up a colleague's address for a member can only be called for someone who is suggested to the user, or is their partner or teammate. The compiler checks that only access.stet, notices.stet, and people.stet with its parts look an account up (package.stet).

**That a yes stays secret is only partly proved.** In a trial that's under way, whether a yes is refused doesn't depend on whether the partner has said one, and a first yes changes nothing but the saved yeses. The compiler checks that just two functions use `Yeses.has` to ask about one: to show the user their own, and to make a team (src/main.stet). It doesn't check the code in src/state.stet, which holds the yeses and could give one away. The rest is tested.

**These calls do what they're asked.**
- A valid ranking, widening, offer, answer, taking back, ending, yes or parting succeeds, and is saved as it was asked for (src/entries.stet, src/trials.stet and src/teams.stet).
- Accepting or passing only succeeds if the offer that the call names still waits, with the same project and date, and it changes no other offer.
- Any saved round can be closed or reopened (src/rounds.stet).
- Changing someone's role to a lower one leaves no invitation recorded under them (src/appointments.stet).
- Confirming "Disable" is refused if the person's teammate on People has changed since the question was asked (src/leaving.stet). That doesn't protect a team from a round that the director hasn't ranked.

### Where the proofs stop
- They trust Stet's store, and that signing in found the right person and role. They say nothing of a call that panics, of a full disk, or of what the page does with a reply.
- The proof about addresses doesn't cover the mail, or each person's own address on People, which are looked up separately.
- The rules are about changes. Rows that another release saved aren't checked again.
- The proof about a match takes for granted that the saved rankings and ranges are ones that the rules allow.

### What's only tested
- Nothing else in a reply gives away a ranking, a range, an offer, a no, a trial, a concession, a yes, or who is in a team with whom, even to an admin (src/secrets.tests). A ranking is tried as the secret before any offer, and while its owner has made one, has passed on one, is in a trial with someone else, or has ended one. How long a reply takes isn't compared.
- A yes sends no mail, and nothing to the pages that others have open (src/teams.tests).
- The rest of what a suggestion says is right, such as whether an offer can be made. src/model.tests compares the server with a plain model on random moves, in rounds of 4 to 8 ideas, and as teams form and part across two rounds.
- A round says truly how many people have ranked it and who they are, and a comparison has the right project and dates.
- A valid round, profile or concession is accepted, and each refusal has the right words.
- Each email goes to the right person with the right address in it, a trial's reminder goes out when it's due, and repeated offers can't flood an inbox (src/notices.tests).
- The page shows each address whole and in its own place, whatever people call themselves (src/addresses.tests), and no other reply gives a member one (src/secrets.tests).
- Signing in and invitations work, and a visitor can't join. Only admins give out roles, and only directors and admins get the desk and People. People lists everyone, and disabling someone marks them as having left.
- A disabled or demoted sender's waiting invitations go from People, their links are refused for good, and no others are touched (src/invitations.tests).
- Accepting and passing ask first, and the page answers only the offer in the question (src/answers.tests).
- The app's own words stay in order whatever is typed (src/direction.tests), and two headlines which read the same are refused (src/rounds.tests).
- The Team column on People searches, sorts and wraps. Disabling asks first, and a director who hasn't ranked every round is warned (src/people_teams.tests).
- Unsent work survives a reload, outlasts a session, is shown to nobody else, and is erased by signing out (src/unsent.tests).
- The app copes with races, lost replies, crashes and restarts.
- The page draws what it's sent, including its figures, advice and drawings. Nothing about the page is proved.

## Limits
- **Invitations** that someone has accepted are left alone when their sender is disabled or demoted. So are those sent before the app saved who sent each, unless they're sent again, so look for "Invited" on People and withdraw those by hand.
- **Headlines** have to differ when a round is posted or edited. They're compared ignoring case, control characters and those that Unicode calls ignorable, with any run of white space as one space. Look-alike letters from other alphabets aren't caught, and nor is a headline that's typed backwards after a right-to-left override. A round that was saved with two alike can still be ranked and closed, but an edit has to tell them apart.
- **An unsent ranking or round** stays on its device when a session ends, or someone else signs in. Unless its owner sends or discards it, it's only lost when they sign out there, when it hasn't been opened for six months, or when the browser's storage is cleared. "Sign in with it", after choosing a password by a link, keeps the work of the password's owner, but counts as signing out for anyone else who is still signed in on that browser.

## Known flaws
- "Part ways" says that teaming up again takes a new trial, even if another trial of theirs carried on.
- A click outside the form for an offer discards what was typed.
- "Take it back" is one press, on a card that can move.
- The desk gives no addresses, and doesn't say that a trial's partners have left.
- On a phone, a long title with no spaces makes the desk and the partners' screen scroll sideways.

## Where the secrecy of rankings stops
The app sends a ranking only to its owner and their partner. But it shows counts, and counts add up.
- **Colleagues can pool their counts.** Say that someone is suggested to three colleagues, who ranked at random. Their three counts fix that person's ranking exactly 65% of the time for four ideas, and 28% for five (share/ranges.tests). More ideas take more colleagues.
- **A director or an admin can do that alone,** by inviting accounts of their own and ranking with each. Up to nine were enough in each of 20 tries, with 4 to 8 ideas. That also shows them matches before they rank as themselves. An invitation needs no second person, so they're trusted not to do this. Each such account is listed on People.
- **A suggestion says something of a range,** since the count is within it. Pooled suggestions say more.
- **Someone can take a colleague's name,** but not their address, which is beside every offer. Whoever accepts without reading it may share their ranking with the wrong person.
- **A partner can remember a ranking** after the trial has ended.
- **Whoever can read the server's files** can read every ranking.
- **Whoever can open a browser's storage** can read a ranking that wasn't locked in there, until its owner signs out on that device. A session's ending doesn't erase it, and nor does being disabled. The app shows it to nobody else.

## Where the secrecy of a yes stops
- **Someone can learn of a yes by saying yes and then parting.** If their partner had said it, they become a team, and both are mailed about it. If not, they learn that too, and can take their own yes back unseen.
- **Whoever can read the server's files or its log** can see who has said yes.
- **Colleagues may guess who has teamed up with whom,** since both drop out of the suggestions at the same moment.

## The code
- src/ is the server. Start with state.stet, which has what's saved, rules.stet, which says how that may change, and access.stet, which says who may see it. matching.stet finds matches, and refusals.stet says why two people can't pair up just now.
- Each of rounds, entries, suggestions, trials, partners, teams, desk and people exports one feature, and has its scenes in a .tests file. The parts of people.stet are invitations.stet, appointments.stet and leaving.stet.
- share/ has the counting and the types that both sides use, and typed.stet, which fits typed text into a sentence.
- site/ is the page. It uses Stet's look, sortable, data_table, range_slider, drafts, dialog, menus, toasts, avatar and icons. The crossing strands (site/src/braid.stet) are drawn by hand, since Stet has no part for charts. The questions before disabling and before answering an offer share an `AlertDialog` (site/src/asking.stet), since `dialog.confirm` can't draw an address or follow a change. site/catalogs/en.json rewords three of Stet's messages, so that the text they quote comes last.

AGENTS.md says what to keep in mind when you change it.

## Putting it online
Stet's pages are experimental, and `stet doc KNOWN.pages` lists their known bugs.

For a hosting service, run `stet release --verify --target x86_64-linux-gnu` and then `stet deploy docker`, which adds a Dockerfile and out/backup. Ship everything in out/, and give it these settings. `stet doc DEPLOY BACKUPS` has the rest.
- HOST=0.0.0.0 serves other machines, and PORT is 8080 by default. HOSTS lists the names that people call it by, separated by commas, such as notes.example.com or a router's nas.lan or nas.fritz.box. The server refuses any other, apart from an address or a local name such as localhost.
- STET_BEHIND_PROXY=https says that a proxy in front of it handles TLS. With no proxy, as on a local network, set it to `none`. Passwords and cookies then travel unencrypted.
- DATA is the folder that it saves in, which has to be on a disk that lasts. After the first start, set DATA_THERE=1, so that it won't start empty if that disk is missing. Back it up with `out/backup --from FOLDER --to NEW_FOLDER`, and never with cp.
- ADMIN_EMAIL and ADMIN_PASSWORD add an admin. Use an address that's yours, since its mail can reset the password. If no admin can sign in, a new address adds another.
- SMTP is the mail relay's HOST:PORT, and SMTP_LOGIN is user:password@HOST if it needs a login. MAIL_FROM is the sender's address, and SITE_URL is where a mail's links lead.

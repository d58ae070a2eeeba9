# Call for Missing Talks

A call for proposals that shows speakers which topics are still short. Each speaker may send three proposals but can give only one talk, so the app matches speakers to openings, and advertises just the topics on which one more speaker would fill another. Chairs rate the proposals, see a suggested program, and are warned before they choose a talk that would leave a gap elsewhere. They can draft the program in private, announce it in one step, and download the accepted talks with their ratings. NOTES.md has the rules.

## Starting it
It's written in Stet, and its tests and `stet run --watch` need Node 22.15 or later.

    ADMIN_EMAIL=you@example.com ADMIN_PASSWORD=a-long-password stet run --watch

Open http://127.0.0.1:8081, sign in, and list your topics under Setup. Speakers join by themselves, with a mailed code, which `stet run` prints. Admins appoint chairs under People, and can demote or disable each other. With no settings the server still starts, but has no chair.

    stet prove --thorough
    stet test --thorough --scripts    # this needs Python and Chromium

## What's proved
The proofs rely on Stet's store and its sign-in. Nearly all are about what the server saves and answers when a call succeeds, and none covers a call that panics. That the right calls do succeed, and that the page shows those answers and sends what the user chose, are only tested.

**The public page's figures,** for any saved topics and proposals (src/board.stet). Each speaker counts once, an accepted talk takes its opening and its speaker, and a proposal counts for nothing if it's declined, or is waiting and its speaker is disabled.
- The number that "could be filled" is the most talks that the chairs could end up with, by accepting more of those that are waiting.
- A topic is called short exactly when one more speaker on it would fill another opening.
- Its "room for" number is exactly how many new speakers on it would each fill another.
- The numbers wanted, accepted and waiting are right, and it lists just the topics that want talks, once each.
- The search for these always ends. How soon is only measured.

**The chairs' decisions** (src/review.stet, src/decisions.stet, src/ratings.stet).
- A waiting proposal that has a place is marked "Leaves a gap" exactly when no fullest program has it. "Topic full", "Set aside", "Speaker disabled", "In the draft", "Accepted" and "Declined" are right too. Those marks, and Program's number that could be filled, count the drafted talks as accepted.
- "Accept" never lowers the number that could be filled, with the draft or without it, unless its request says that the chair was warned.
- The chairs' list has each proposal once, and a chair is sent the topic, title and abstract that are saved.
- A decision or a rating comes with the topic, title and abstract that the chair read, and is saved only if they still match. A decision also needs the status to match, and changes no other proposal.
- The page accepts, declines or reopens a proposal only after the chair has said yes in a dialog (site/src/app.stet). What that dialog says, and that an announcement waits for its summary to be confirmed, are only tested.

These cover deciding on one proposal at a time, and announcing is below. A new way to decide or rate would need its own claims.

**The suggestion** (src/forecast.stet, src/auction.stet). The search itself isn't proved. **Its answer is checked on every call,** and the call panics if that fails. What's proved is that an answer which passes the check is right.
- The suggested talks make a fullest program, and no fullest program has a higher total rating. Of those that tie, it's one whose proposals are the oldest, adding up their places in the order that they were sent.
- Each rating in that total is the exact average of its scores, or 3 if there are none (src/ratings.stet).

Fetching each proposal's scores, putting the "Suggested" marks on the chairs' lists, and that the search ends and passes its check, are only tested.

**Drafting** (src/drafting.stet). These calls change nothing but the draft and its marks.
- Drafting a talk, or the suggested ones, adds exactly those that were sent, and only if none has been edited since. Taking one out removes just that one, and emptying the draft leaves none.
- Drafting a talk never lowers the number that could be filled with the draft, unless its request says that the chair was warned. For the suggested ones together, that's only tested.

**Announcing** (src/announcing.stet). The store saves all of it or none.
- It makes exactly the decisions that it was sent, on proposals that haven't been edited since, and changes no other proposal.
- Those accept just the drafted talks, and leave none in the draft. With "Decline the rest", they decline just the waiting proposals of speakers who have no accepted or drafted talk and aren't disabled. Nobody loses a talk that was accepted or drafted.
- The public number drops only if the request carries the summary's warning, with the right numbers for before and after.
- The summary names just the talks to be accepted, and just those to be declined that are marked "Edited since drafted". Who is mailed, and the count of them, are only tested.

**The download** (src/program.stet). The first two rules are proved of the list of talks that the file is written from. Writing it out, and working out each talk's Rating and Times rated, are only tested.
- It has each accepted talk exactly once, and no other proposal.
- It goes topic by topic, then by the unrounded rating with an unrated talk as a 3, and then oldest first.
- The compiler checks that its query only reads the store and never uses the network, so it changes nothing and mails nobody. Like any request, it does keep the chair's session alive.

**A speaker's words** (src/proposals.stet). A new proposal is saved as it was submitted, and a speaker's list has all of their proposals, as they're saved. An edit changes no other proposal, and answers with the words that are now saved. That those are the words that the speaker typed is only tested.

**Disabling or enabling an account** (src/people.stet) changes whether that one speaker counts, and changes no decision or rating. The proofs go by the app's own list of who is disabled, which is a copy of what the accounts say. Each change to that list is checked against the account as it's saved, and the compiler checks that no other code disables or enables one. Each start adds those whom an earlier release disabled, which is only tested.

**Every change that the server can save** (src/state.stet). These are also checked at run time. Data that an earlier release saved isn't covered by the proofs, but is checked against the first three rules when a new release starts.
- Counting drafted and accepted talks together, nobody has two, and no topic has more than it wants.
- A drafted talk is waiting, hasn't changed since it was drafted, and has a speaker who isn't disabled.
- Nobody has more than three proposals, and each one's topic exists.
- No talk becomes accepted while its speaker is disabled.
- Only its speaker writes or withdraws a proposal. None is submitted or reworded after the deadline, or reworded while it's accepted or declined, or by the change that decides it. Each rewording, and nothing else, counts as an edit.
- A new or changed title has a letter or a digit. Which characters count as those is only tested.
- Only a chair decides on a proposal, or changes the topics or the conference's details. A speaker's role never counts as a chair's. Who may appoint a chair is only tested.
- Only a chair adds to the draft, or takes someone else's talk out of it.
- Only a chair sets someone else's name, and nobody writes someone else's biography.
- Chairs rate only as themselves, and never their own proposals. A rating is removed exactly when its proposal is.

**What speakers and visitors can learn** (src/privacy.stet). This covers the six queries and three mutations listed there, and a new one has to be added by hand. It says nothing of timing or mail. **That speakers and visitors are refused the chairs' queries, such as Review and the download, is only tested.**
- No answer or refusal from those six queries depends on the draft, on a rating, or on someone else's name or biography.
- Submitting, editing or withdrawing a proposal gets the same answer or refusal, and leaves the same proposals, whatever is in the draft.
- The public page doesn't depend on any title or abstract.
- Asking for someone else's proposal gets the same refusal as if it didn't exist, and a speaker's list has only their own (src/proposals.stet).

**A chair's own proposals** (src/review.stet, src/ratings.stet, src/program.stet). The four queries behind Review, Program and a proposal's screen send them as unrated, with no score, average, note or rater. Each list's order follows from the ratings that it shows. The list behind the download does the same, so **a chair's file has their own talk as unrated.** That an announcement's summary gives none away is only tested, and a new query would need its own claim.

That has a limit: **the suggested program can hint at a rating.** It's made from all the ratings, so a chair can see their own talk, or a rival's, move between "Suggested" and "Also fits". By changing their ratings of its rivals, or the talks wanted, they could narrow down its average. A proposal that they send from a second account isn't known to be theirs.

Proposals, ratings and biographies are private rows. The compiler checks that only the rules and three functions in src/access.stet look inside them, and the one for speakers is proved to open just their own.

## What's only tested
- That the calls which should succeed do, that the others are refused for the right reason, and that none panics. src/agreement.tests takes drawn steps on both the server and a model that tries every program: submissions, edits, withdrawals, decisions, ratings, drafting, announcing, disabling and enabling speakers, changes to the talks wanted, the deadline and restarts. It compares every figure, summary, refusal and download, and each announcement's mail. test/large_call.py checks the figures for 900 proposals on the built server, before and after decisions, and with some speakers disabled. It also announces that call, and one in which 300 speakers are each mailed once. Four chairs rate the first one's proposals, and it checks the suggestion and each chair's download.
- That the proposals which the chairs see as "Suggested" are a best program, and that no older, equally rated one could replace any of them (src/suggestions.tests, src/agreement.tests).
- That a talk is marked "Edited since drafted" for just as long as it should be, and that "Next to rate" ignores the draft.
- That the screens draw what they're sent and fit the window, that Review's filter goes by the marks that are shown, and that a half-written proposal is kept.
- That a half-done edit is kept, that nobody else sees it, and that it replaces a later save only when its speaker says so (src/kept_edits.tests).
- That the page sends a decision, a rating, a talk to draft or an announcement as it showed it, and says a chair was warned only when it has shown the warning.
- That no other reply, such as a mutation's refusal, gives away someone's words, name, biography, email address or rating, or the draft, and that speakers can't use the chairs' queries (src/access.tests).
- That nothing else that a chair is sent depends on the ratings of their own proposals, and that all chairs get the same suggestions (src/own_ratings.tests, src/access.tests).
- That the first release's data still opens. test/first_release has a small call that it saved. To have an older build save the 300 speakers' call, name it in EARLIER_PROGRAM when you run test/large_call.py.
- That topics have different names, and that a speaker with an accepted talk can't submit.
- That refused mail is tried again for as long as it should be, arrives once, and holds up no other (src/refused_mail.tests).
- Ratings' averages, which ratings are marked as older, mail, accounts and the download's cells (src/download.tests).

The figures are worked out afresh for each request. With 6,000 proposals for 300 openings, that took about 25 ms for the public page, 140 ms for the chairs' list and 200 ms for Program. With up to 6,000 openings, none took over 0.7 s. Announcing them took 0.45 s. Downloading 2,000 accepted talks of the greatest length took 0.1 s. A confirmation lists each proposal that it decides, so the server's 2 MB limit on a request allows about 34,000 at once.

## The limit of the rule on titles
A title needs one character that Unicode calls a letter or a decimal digit, and doesn't list as invisible, as it does the Hangul filler U+3164. Emoji, "²" and "Ⅷ" don't count. That doesn't make a title readable: "x" passes, and so does a letter that a chair's fonts lack or draw blank, or one among any number of invisible marks. Titles that were saved before the rule stay as they are, and it doesn't cover abstracts, names or topics.

## Apostrophes in the download
So that a spreadsheet doesn't read text as a formula, a number or a date, the download puts an apostrophe before some of it. **Remove those before publishing from the file.** They can be in a topic, a title, a name, an email address or an abstract, and they go before:
- A cell that begins with `=`, `@`, `+`, `-`, a tab or a line break, such as `@Override` or `-O3 is not enough`.
- An `=`, `@`, `+` or `-` that comes straight after a line break, a tab, a comma or a semicolon, unless it's just a number's sign. So an abstract's line `- one thing` becomes `'- one thing`.
- A whole cell that looks like a number, a date or a time, such as `3/4`, `007`, `1.5`, `100%` or `10:30`, or that says `true` or `false`. A plain whole number of up to 11 digits, such as `2027`, is left alone.

The saved proposals, and the screens, keep the speakers' own words.

## Reading it
Start with src/rows.stet and src/state.stet, for what's saved and its rules. src/forecast.stet puts the proposals to src/matching.stet, and src/board.stet makes the public page's figures from that. src/auction.stet chooses the suggested talks. src/drafting.stet and src/announcing.stet have the draft. src/meaning.stet defines what the claims say of those figures, and src/proofs/ has the reasons. The screens are in site/src/. `fill_harbor_conf()` gives a test or `stet eval src/main.stet` a lifelike call to look at.

The page uses Stet's look, data_table, dialog, drafts, menus, toasts, relative_time, avatar and icons. It leaves out sortable, since the public page orders topics by need, and tabs, since each screen has an address of its own. The seats are drawn by hand, as there's no part for charts.

## Putting it online
Stet's pages are experimental, and `stet doc KNOWN.pages` lists their known bugs.

For a hosting service, run `stet release --verify --target x86_64-linux-gnu` and then `stet deploy docker`, which adds a Dockerfile and out/backup. Ship everything in out/, and give it these settings. `stet doc DEPLOY BACKUPS` has the rest.
- HOST=0.0.0.0 serves other machines, and PORT is 8080 by default. HOSTS lists the names that people call it by, separated by commas, such as notes.example.com or a router's nas.lan or nas.fritz.box. The server refuses any other, apart from an address or a local name such as localhost.
- STET_BEHIND_PROXY=https says that a proxy in front of it handles TLS. With no proxy, as on a local network, set it to `none`. Passwords and cookies then travel unencrypted.
- DATA is the folder that it saves in, which has to be on a disk that lasts. After the first start, set DATA_THERE=1, so that it won't start empty if that disk is missing. Back it up with `out/backup --from FOLDER --to NEW_FOLDER`, and never with cp.
- ADMIN_EMAIL and ADMIN_PASSWORD add an admin. Use an address that's yours, since its mail can reset the password. If no admin can sign in, a new address adds another.
- SMTP is the mail relay's HOST:PORT, and SMTP_LOGIN is user:password@HOST if it needs a login. MAIL_FROM is the sender's address, and SITE_URL is where a mail's links lead.

If mail about a decision, an undone decision or a withdrawn talk can't be sent, it's tried again at least every ten minutes, whatever the relay said. **It's given up after 500 tries, which take about three and a half days,** and never in less than three. Time for which the server is stopped uses up no tries. The log then says `gave up mailing`, with the address.

Take a backup before you upgrade. An earlier release won't start on the data while a talk is drafted or marked "Edited since drafted", nor the first release once an account is marked as disabled (`stet doc STORE-MIGRATIONS.back`).

# Call for Missing Talks

This web app runs one conference's call for talks, and shows speakers which topics still need them. A speaker may send three proposals but can give only one talk, so counting proposals would make a topic look better covered than it is. The app matches speakers to openings instead, and calls a topic **short** when one more speaker on it would fill another opening.

The conference's chairs rate the proposals, see a suggested program, draft their choice in private, and announce it in one step. NOTES.md has the detailed rules, and AGENTS.md has a guide to the code.

## Running a call
You need Stet, and Node 22.15 or later. This starts the app at http://127.0.0.1:8081, and prints each mail instead of sending it.

    ADMIN_EMAIL=you@example.com ADMIN_PASSWORD=a-long-password stet run --watch

1. Press **Sign in or join**, and sign in with those details. You're an admin, which is a chair who can appoint others under **People**.
2. Under **Setup**, add the topics A and B, each with one talk wanted. You can set a deadline there too.
3. Sign out, and **Create an account** for Ann, with the code that's printed. Use **Propose a talk** to send "Forms" on A and "Joins" on B. **The call** now says that 1 of 2 openings could be filled. Both topics are short, since Ann can speak on only one.
4. Do the same for Bo, who proposes "Fonts" on A. Now 2 of 2 could be filled, and neither topic is short.
5. Sign in as yourself again, and open **Review**, where you can read and rate each proposal. "Joins" and "Fonts" are marked "Suggested". "Forms" is marked "Leaves a gap", because accepting it would leave nobody for B.
6. Under **Program**, press **Draft the suggested talks**. The speakers can't see this yet.
7. Press **Announce**, read the summary, and press **Announce now**. Both talks are accepted, and Ann and Bo are each mailed.
8. Press **Download accepted talks** to get the program as a spreadsheet.

### Apostrophes in the download
So that a spreadsheet doesn't read text as a formula, a number or a date, the download puts an apostrophe before some of it. **Remove those before publishing from the file.** They can be in a topic, a title, a name, an email address or an abstract, and they go before:
- A cell that begins with `=`, `@`, `+`, `-`, a tab or a line break, such as `@Override`.
- An `=`, `@`, `+` or `-` straight after a line break, a tab, a comma or a semicolon, unless it's just a number's sign. So an abstract's line `- one thing` becomes `'- one thing`.
- A whole cell that looks like a number, a date or a time, such as `3/4`, `007` or `10:30`, or that says `true` or `false`. A plain whole number of up to 11 digits is left alone.

## What's proved, and what's only tested
    stet prove --thorough
    stet test --thorough --scripts    # this needs Python and Chromium

These things are proved of every call to the server that succeeds. The proofs trust Stet's store and its sign-in, and don't cover what an earlier release saved.
- **The public figures are right.** That covers how many openings could be filled, which topics are short, and how many more speakers each has room for.
- **Nobody gets two talks, and no topic gets too many,** counting drafted talks, even if two chairs act at once. The limit of three proposals, the deadline and the rule that only chairs decide also hold for every change that's saved.
- **Chairs act on what they read.** A rating, a decision or a drafting is refused if the words have changed since, and an announcement makes exactly the decisions that were confirmed.
- **Chairs are warned before they choose a talk that leaves a gap.** Marks such as "Leaves a gap" are right. Accepting, drafting or announcing lowers the number that could be filled only if the request says that the chair was warned. For drafting all the suggested talks at once, that's only tested.
- **The suggestion is the best rated of the fullest programs.** Its search is proved to end, but not to succeed. Its answer is checked on every call, and it's proved that one which passes is best. Fetching the scores for it, and copying its marks to the chairs' lists, are only tested.
- **Speakers are listed just their own proposals.** What the queries in src/privacy.stet tell a speaker or a visitor doesn't depend on the draft, a rating or someone else's profile. That says nothing of timing or mail.
- **Chairs aren't shown how their own proposals were rated,** on Review, on Program, on a proposal's screen or in the download.
- **The download's list has each accepted talk once,** in order. Writing that list to the file is only tested.

The rest is only tested. That includes that the right calls succeed, that speakers are refused the chairs' queries, mail, accounts, the averages that are shown, opening older data, and what the screens show and send. One test takes random steps on both the server and a model that tries every program, and another checks 900 proposals on the built server.

### Limits
- **The tests for leaks don't reach every call.** Some tests in src/access.tests find no arguments for `ratings/rate`, `drafting/add_suggested`, `drafting/empty`, `announcing/announce`, `people/withdraw` or `reset/set_password`, so they'd miss a leak there. Its search for requests that break a rule never gets `people/withdraw` or `reset/set_password` to save a change. `stet release` lists each gap.
- **The suggestion can hint at a chair's own rating,** since it's made from all the ratings.
- **A speaker is an account.** Someone who joins twice counts twice, until a chair notices and disables one.
- **Speed is only measured.** With 6,000 proposals, no call took more than a second. One announcement can decide about 34,000 proposals at most, since a request is limited to 2 MB.

## Putting it online
Stet's web pages are still experimental. Run `stet release`, adding `--target x86_64-linux-gnu` if the server is a different kind of machine. Copy everything in out/ to the server, and run `main` there with these settings in its environment.
- HOST=0.0.0.0 serves other machines, and PORT is 8080 by default. HOSTS lists the names that people call it by, separated by commas. The server refuses any other, apart from an address or a local name such as localhost.
- STET_BEHIND_PROXY=https says that a proxy in front of it handles TLS. With no proxy, set it to `none`, and passwords and cookies then travel unencrypted.
- DATA is the folder that it saves in, which has to be on a disk that lasts. After the first start, set DATA_THERE=1, so that it won't start empty if that disk is missing.
- ADMIN_EMAIL and ADMIN_PASSWORD add an admin. Use an address that's yours, since its mail can reset the password. If no admin can sign in, a new address adds another.
- SMTP is the mail relay's HOST:PORT, and SMTP_LOGIN is user:password@HOST if it needs a login. MAIL_FROM is the sender's address, and SITE_URL is where a mail's links lead.

To back it up, stop the server and copy DATA. Never copy it while the server runs. If your copy of Stet has `stet deploy`, then `stet deploy docker` adds a Dockerfile and a backup tool, which is run as `out/backup --from FOLDER --to NEW_FOLDER`. Take a backup before you upgrade, since an earlier release may refuse the data afterward.

If mail about a decision, an undone decision or a withdrawn talk can't be sent, it's tried again at least every ten minutes. **It's given up after 500 tries, which take about three and a half days,** and never in less than three. Time for which the server is stopped uses up no tries. The log then says `gave up mailing`, with the address.

## The page's parts
The page uses Stet's look, data_table, dialog, drafts, menus, toasts, relative_time, avatar and icons. It leaves out sortable, since the public page orders topics by need, and tabs, since each screen has an address of its own. The seats are drawn by hand, as there's no part for charts.

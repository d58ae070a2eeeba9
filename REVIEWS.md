# Reviews

## 2027-01-08, at 001e3aa
**No bug found.**

### For the owner to decide
Each of these was seen, and could fairly be wanted. Only the first is missing from README.md and NOTES.md.

1. **The download adds apostrophes to ordinary text.** An abstract with the lines `You will learn:`, `- one thing` and `- another` comes out with `'- one thing` and `'- another`. The titles `@Override considered harmful`, `-O3 is not enough` and `3/4` each gain a leading `'` too. That keeps a spreadsheet from taking them for formulas or dates. But a chair who publishes the program from the file, as NOTES.md suggests, publishes those marks, and nothing warns them. Keep it and say so, or offer the exact words as well?
2. **A chair's file says that their own rated talk is unrated.** Two chairs gave Pat's accepted talk a 2 and a 3. Quinn's file has `2.5, 2` for it. Pat's has an empty Rating and `0`, which the schedule maker can't tell from a talk that nobody rated. It's placed as a 3, so a weak talk moves up and a strong one down. This is the open question in NOTES.md.
3. **A chair can narrow down their own average.** Pat's proposal and Ann's compete for one opening. When Pat rates Ann's 2, Pat's is "Suggested", and at 3 it's "Also fits". So Pat learns that it averages at least 2 and under 3. It was 2.5.
4. **A talk rated 1 can be suggested over one rated 4, on the strength of a proposal that can't be accepted.** B has one opening, with Cy's proposal rated 4 and Bo's rated 1. Bo also has a 5 on A, which is already full. Bo's 1 is "Suggested", and "Draft the suggested talks" takes it. NOTES.md ranks speakers by their best proposal. Should one on a full topic count for that?
5. **A second account can take a topic off the short list.** Ann, whose account had been disabled, joined again as ann+2@ and proposed on a topic with room for one. The public page stopped calling it short. NOTES.md leaves it to a chair to notice.

### What was tried
- **The figures.** About 3,900 random steps on the built server, by three chairs and four speakers, with kills and restarts. After each, the public figures, the suggestions, "Leaves a gap", the draft and a chair's download agreed with a new model that tries every program.
- **Strangers, repeats and races.** A visitor and a speaker on the chairs' queries and someone else's proposal, a repeated request, and another user's request key. Of four announcements at once, one went through. After a kill during its mail, every address that the relay would take was mailed, one of them twice, and three refused addresses held up no other.
- **Accounts.** Inviting an existing, a disabled or a higher-ranked person, and restarting with ADMIN_EMAIL set to such addresses.
- **Edges.** Titles at the limit and past it, emoji, quotes, line breaks, look-alike topic names, and deadlines from the year 27 to 9999 and in a skipped or repeated hour.
- **The page.** Double presses, lost replies, Back and Escape during a confirmation, an edit or a withdrawal while a chair is reading, two tabs on one proposal, a half-written proposal through a reload and a sign-out, and Review's search, sorting and filter. Drafting sent nothing to a speaker's open page.
- **Size.** With 6,000 proposals of the greatest length for 4,400 openings, no call took over 0.7 s, and an announcement mailed 2,000 speakers once each.

## 2027-01-08, at 7ddc6ed
**No bug found.** This second look went where the one above didn't, and its five questions still stand.

### For the owner to decide
Each of these was seen, and could fairly be wanted. Only the last is in README.md or NOTES.md.

1. **A relay's sending limit can lose an announcement's mail, and no chair is told.** The relay answered each recipient with `550 Daily sending limit reached` for ten seconds, while a chair accepted three talks and declined two. The page said "Announced. We'll email 5 speakers." All five mails were given up after one try, and none came once the relay was back and the server had restarted. Only the log says so, and it names nobody. Announce has nothing left to send, so a chair would have to undo and redo each decision. `552 5.2.2 Mailbox full` loses a mail too. A 550 does mean "don't try again", and `451` and `550 5.4.5` were both retried and delivered. Should refused mail be retried, or shown to the chairs?
2. **An admin's invitation outlives their own access.** An admin invited door@ as an admin, and another admin then disabled the first. The link still worked, and door@ signed in as an admin. People lists the invitation, but not who sent it. Should disabling someone end the invitations that they sent?
3. **A half-done edit goes without a warning.** Bo opened Edit, rewrote the abstract, looked at "The call", and came back by "My talks" and Edit. The form had the old abstract. The browser's Back button or a reload keeps the rewrite, and a new proposal is kept by any route. Should an edit be kept too?
4. **A speaker can wipe the chairs' verdict while the call is open.** Bo's proposal was declined, and rated 1 with the note "plagiarised". Bo withdrew it and sent the same words again. It came back unrated and "Suggested", and the note was gone. NOTES.md allows each step. Should the chairs be able to tell that they've seen it before?

### What was tried
- **The built server in Chromium.** Two chairs in the same Setup form, moving between half-written ratings, twelve tabs on one sign-in, a second person on one device, and Back after signing out. A proposal being typed through a kill, a closed tab, a changed password, the deadline and its topic's closing. Deadlines across time zones and half erased, punctuation in Review's topic filter, bad addresses in the address bar, and Program in dark mode on a phone. The downloaded file rounds halves as Review does.
- **Accounts.** Two admins demoting each other at once, 150 times, always left one. Joining with an invited address, a disabled person's invitation, and accented, mixed-case and look-alike addresses.
- **Leaks.** Rating, drafting the suggested talks, emptying the draft, announcing and withdrawing an invitation, which some tests in src/access.tests find no arguments for. Speakers and a visitor got the same refusals before and after a talk was drafted and rated.
- **The data.** A journal that was cut short, altered or missing, and a second server on the same folder, each stopped the start with a message. A folder behind a link opened. When writes began to fail, each was refused, and every edit that had been confirmed was there after a kill.
- **Mail.** A relay that was down, deferring or asking for a login, a missing setting that was then mended, and line breaks in the conference's name. Apart from the first item above and a mailbox that doesn't exist, the mail arrived.
- **Size.** With 1,500 speakers, 4,500 proposals and 150 topics, Review, People and Program opened, and drafting and the summary finished, within 2 s each in Chromium. With 500 visitors following the public page, a submission took 0.01 s and the public figures 0.54 s at most.

**Not tried:** out/backup, the Dockerfile and the verifying in `stet release --verify`. They need tools that this copy of Stet lacks. The release itself built.

# Reviews

## 2027-01-08, at 001e3aa
**No bug found.**

### For the owner to decide
Each of these was seen, and could fairly be wanted. Only the first is missing from README.md and NOTES.md.

1. **The download adds apostrophes to ordinary text.** An abstract with the lines `You will learn:`, `- one thing` and `- another` comes out with `'- one thing` and `'- another`. The titles `@Override considered harmful`, `-O3 is not enough` and `3/4` each gain a leading `'` too. That keeps a spreadsheet from taking them for formulas or dates. But a chair who publishes the program from the file, as NOTES.md suggests, publishes those marks, and nothing warns them. Keep it and say so, or offer the exact words as well?
2. **A chair's file says that their own rated talk is unrated.** Two chairs gave Pat's accepted talk a 2 and a 3. Quinn's file has `2.5, 2` for it. Pat's has an empty Rating and `0`, which the schedule maker can't tell from a talk that nobody rated. It's placed as a 3, so a weak talk moves up and a strong one down. This is the open question in NOTES.md.
3. **A chair can narrow down their own average.** Pat's proposal and Ann's compete for one opening. When Pat rates Ann's 2, Pat's is "Suggested", and at 3 it's "Also fits". So Pat learns that it averages at least 2 and under 3. It was 2.5.
4. **A talk rated 1 can be suggested over one rated 4, on the strength of a proposal that can't be accepted.** B has one opening, with Cy's proposal rated 4 and Bo's rated 1. Bo also has a 5 on A, which is already full. Bo's 1 is "Suggested", and "Draft the suggested talks" takes it. NOTES.md ranks speakers by their best proposal. Should one on a full topic count for that?
5. **A second account can take a topic off the short list.** Ann, whose account had been disabled, joined again as ann+2@ and proposed on a topic with room for one. The public page stopped calling it short. NOTES.md leaves it to a chair to notice.

### What was tried
- **The figures.** About 3,900 random steps on the built server, by three chairs and four speakers, with kills and restarts. After each, the public figures, the suggestions, "Leaves a gap", the draft and a chair's download agreed with a new model that tries every program.
- **Strangers, repeats and races.** A visitor and a speaker on the chairs' queries and someone else's proposal, a repeated request, and another user's request key. Of four announcements at once, one went through. After a kill during its mail, every address that the relay would take was mailed, one of them twice, and three refused addresses held up no other.
- **Accounts.** Inviting an existing, a disabled or a higher-ranked person, and restarting with ADMIN_EMAIL set to such addresses.
- **Edges.** Titles at the limit and past it, emoji, quotes, line breaks, look-alike topic names, and deadlines from the year 27 to 9999 and in a skipped or repeated hour.
- **The page.** Double presses, lost replies, Back and Escape during a confirmation, an edit or a withdrawal while a chair is reading, two tabs on one proposal, a half-written proposal through a reload and a sign-out, and Review's search, sorting and filter. Drafting sent nothing to a speaker's open page.
- **Size.** With 6,000 proposals of the greatest length for 4,400 openings, no call took over 0.7 s, and an announcement mailed 2,000 speakers once each.

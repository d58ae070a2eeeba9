# Notes

## Rules that must always hold
### Who may see and do what
- A **visitor** sees the conference's details, its topics, and how much each topic needs. They see no proposal and no name.
- A **speaker** is anyone who has joined. They submit, read, edit and withdraw their own proposals, and nobody else's. They never see a rating.
- A **chair** also sets the details and the topics, reads every proposal, rates other people's, and drafts, accepts or declines any. What they draft, accept or rate is what they read, and they never change a speaker's words.
- An **admin** is a chair who can also appoint chairs.
- Apart from which talks are suggested, nothing that a chair is sent depends on the ratings of their own proposals. Their lists and their download show and place those as unrated, and such a proposal's screen says that they can't rate it or see its ratings.

### Proposals and talks
- Nobody has more than three proposals at a time, counting declined ones. Each is under exactly one topic, which exists.
- Counting drafted and accepted talks together, nobody has two and no topic has more than it wants, even if two chairs act at once. An acceptance, or a cut in the talks wanted, that would break this is refused with the reason.
- Nothing is submitted or reworded after the deadline, or reworded while it's accepted or declined.
- A new or changed title has a character that Unicode calls a letter or a decimal digit, and doesn't list as invisible. An older title without one can stay while its proposal is edited, rated or decided on.
- A half-written proposal or edit stays on its speaker's device, where nobody else can see it, until they save it, cancel or sign out. It may also go once their session has expired. Each proposal has its own, which takes in what another device saves meanwhile, and asks before it overwrites a part that both have changed.
- While an account is disabled, its waiting proposals count for nothing and none of its proposals can be drafted or accepted, even if the two steps are taken at once. Its accepted talk keeps its opening, and chairs may still rate, decline and undo decisions. Disabling or enabling it changes no decision or rating, and sends no mail.

### The figures
- The number of talks that "could be filled" is the most that any program could have, with each speaker giving one talk. An accepted talk takes its opening and its speaker, and a declined proposal counts for nothing.
- A topic is advertised as short exactly when one more speaker on that topic would fill another opening.
- The suggested program is a fullest one that has the accepted and drafted talks, and no other such program has a higher total rating. A rating is the unrounded average of all its scores, or 3 if it has none. A proposal is never suggested if an older, equally rated one could simply replace it. Every chair gets the same suggestion, which changes only when the call does.

### The draft
- Until it's announced, nothing that a speaker or a visitor sees, is refused or is mailed depends on the draft.
- A drafted talk is waiting, in the words that were drafted. So it leaves the draft when it's decided on, withdrawn or edited, or its speaker is disabled, and only a chair can draft it again.
- An announcement makes exactly the decisions that its chair confirmed, or none.

### Mail and the download
- A refusal that ends within three days never loses mail about a decision, an undone decision or a withdrawn talk. Whatever the relay says, such mail is tried at least hourly, through restarts, and holds up no other.
- The download has each accepted talk exactly once, and no other proposal. Downloading changes nothing and mails nobody.

## Other rules
### The call
- With no deadline, the call stays open. After the deadline, the public page still shows what's short, but invites no proposals.
- A topic's "room for" number is how many new speakers on that topic alone would each fill another opening. Topics can share a gap, so those numbers may add up to more than are missing.
- Topics have different names, and want up to 200 talks each. One that has proposals can't be removed, but setting it to want 0 takes it out of the call.
- A title has up to 120 characters, and an abstract up to 3,000.
- Speakers may propose on a topic that's covered or full. Once they have an accepted talk they can't propose, and their other proposals are set aside until that's undone.
- A speaker can withdraw at any time, which deletes the proposal and its ratings. If it was accepted, its opening is free again, and the chairs who aren't disabled are mailed.

### Rating and deciding
- A rating can be changed but not removed. It still counts after the proposal is edited, and is marked as older. It also counts once whoever gave it is no longer a chair.
- "Next to rate" goes round, oldest first, the proposals that this chair may rate and hasn't, and that could be accepted if the draft were empty.
- A speaker sees a decision at once, and is mailed a link to it. A chair can undo any decision, and the speaker is mailed again. Repeating a decision does nothing.
- A chair may accept a talk that lowers the number that could be filled, with the draft or without it, but only after being warned. That goes for a declined one too.
- Chairs see "Speaker disabled" in place of a waiting proposal's outlook, beside "Accepted" or "Declined", and in parentheses after the speaker's name in the download. Review's filter lists and counts a proposal under each of those marks that it shows, and Program leaves out the waiting ones.

### Drafting and announcing
- Chairs share one saved draft. Drafting a waiting proposal is refused, or warns of a gap, wherever accepting it would if the drafted talks were accepted.
- "Draft the suggested talks" adds exactly those that Program showed, or none if the suggestions or their words have changed since. "Empty the draft" asks first, and does nothing if the draft has changed since it was shown.
- Other proposals' outlooks, and Program's number that could be filled, treat a talk that's "In the draft" as accepted. Program gives the public number too, when that differs. "Short" ignores the draft, and Program says why a topic is short when each of its openings shows a talk.
- A talk that was edited out of the draft is marked "Edited since drafted" until it's drafted again or decided on. Emptying the draft or disabling its speaker leaves the mark. Saving a proposal unchanged isn't an edit.
- "Announce" accepts every drafted talk, before or after the deadline, and any number of times. With "Decline the rest", it also declines the waiting proposals of every speaker who's left with no accepted talk and isn't disabled. One that would decide nothing is refused.
- The chair first confirms a summary: the talks to be accepted, how many proposals will be declined and speakers mailed, any to be declined that's marked "Edited since drafted", and the public number before and after, if it would drop.
- If the proposals to be decided, their words or that warning have changed since the summary, nothing happens, and the chair is asked to look again. Words that were changed and changed back count as changed. Nothing else stops it, such as a rating or a new name.
- An announcement mails each speaker once, however many of their proposals it decides. Afterward these are ordinary decisions, and each can be undone.

### The download
- Its columns are Topic, Title, Speaker, Email, Abstract, Rating and Times rated. Rating is the average score to one decimal place, as on Review, and Times rated is how many scores make it up. An unrated talk has an empty Rating and a 0. The file has no notes or raters' names.
- It has the topics in the order that they were added. Within each, the best average comes first, before rounding. An unrated talk is placed as a 3, and ties go to the oldest proposal.

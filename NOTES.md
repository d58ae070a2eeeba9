# Notes

## Rules that must always hold
### Who may see and do what
- A **visitor** sees the conference's details, its topics, and how much each topic needs. They see no proposal and no name.
- A **speaker** is anyone who has joined. They submit, read, edit and withdraw their own proposals, and nobody else's. They never see a rating.
- A **chair** also sets the details and the topics, reads every proposal, rates other people's, and drafts, accepts or declines any. A chair never changes a speaker's words.
- An **admin** is a chair who can also appoint chairs.
- Apart from which talks are suggested, nothing that a chair is sent depends on the ratings of their own proposals.

### Proposals and talks
- Nobody has more than three proposals.
- Each proposal is under exactly one topic, which exists.
- Counting drafted and accepted talks together, nobody has two and no topic has more than it wants, even if two chairs act at once.
- No talk becomes accepted while its speaker is disabled, even if the two steps are taken at once.
- Only a chair decides on a proposal, and what they draft, accept or rate is what they read.
- Nobody else can see a speaker's unsaved edit, and it never overwrites a later saved one without the speaker being asked.
- A submitted or edited title has a letter or a digit, in any script.
- Nothing is submitted or reworded after the deadline, or reworded while it's accepted or declined.

### The suggestion
- The suggested program is a fullest one, and no fullest program has a higher total rating.

### The draft
- Until it's announced, nothing that a speaker or a visitor sees, is refused or is mailed depends on the draft.
- A drafted talk is waiting, in the words that were drafted, and its speaker isn't disabled. So it leaves the draft when it's decided on, withdrawn or edited, or its speaker is disabled.
- An announcement makes exactly the decisions that its chair confirmed, or none.

### What's advertised
- The number of talks that "could be filled" is the most that any program could have, with each speaker giving one talk.
- A topic is advertised as short exactly when one more speaker on that topic would fill another opening.
- Neither of those counts a waiting proposal of a disabled account.

### Mail
- A refusal that ends within three days never loses mail about a decision, an undone decision or a withdrawn talk. Whatever the relay says, such mail is tried at least hourly, through restarts, and holds up no other.

### The download
- It has each accepted talk exactly once, and no other proposal.
- Downloading changes nothing and mails nobody.

## Other rules
- Accepted titles and names aren't published. Chairs can download the program and publish it elsewhere.
- Three proposals means at a time. A declined one keeps its place until it's withdrawn. It may then be sent again, and starts afresh.
- A chair may decide on their own proposal and on its rivals.
- A speaker is an account, and similar addresses, such as ann@ and ann+2@, aren't refused. A chair who spots a second account can disable it.
- An accepted talk is fixed. It takes its opening and its speaker, whose other proposals are set aside until the acceptance is undone. Declined proposals don't count.
- While an account is disabled, its waiting proposals count for nothing, as declined ones do, so Program and "Next to rate" leave them out. Its accepted talk keeps its opening. Chairs may still rate its proposals, decline them and undo decisions. Disabling or enabling an account changes no decision or rating, and sends no mail.
- Chairs see "Speaker disabled" in place of such a waiting proposal's outlook, and beside "Accepted" or "Declined". Review's filter lists and counts a proposal under each of those marks that it shows. In the download "Speaker disabled" follows the speaker's name, in parentheses.
- An invitation, like any appointment, outlasts its sender's access. It's withdrawn under People.
- One server runs one conference. Its call is open until the deadline, if there is one. After that the public page still shows what's short, but invites no proposals.
- A topic's "room for" number is how many new speakers on that topic alone would each fill another opening. Topics can share a gap, so those numbers may add up to more than are missing.
- Speakers may propose on a topic that's covered or full, but not once they have an accepted talk.
- Only titles need a letter or a digit. Names, topics and abstracts don't.
- A title that was saved with no letter or digit still opens, and can be rated and decided on. Its speaker can edit the topic or the abstract without changing it.
- A new proposal that's half written, or a half-done edit, stays on the speaker's device until they save it, cancel or sign out. It may also go once their session has expired. Each proposal has its own.
- If another device saves a proposal meanwhile, a kept edit takes in the parts that it hasn't changed itself. Saving it asks about each part that both have changed.
- A speaker sees a decision at once, and is mailed a link to it. A chair can undo any decision, and the speaker is mailed again.
- A speaker can withdraw at any time, which deletes the proposal and its ratings. If it was accepted, its opening is free again and the chairs are mailed.
- A chair may accept a talk that lowers the number that could be filled, with the draft or without it, but only after being warned. That goes for a declined one too.
- For the suggestion, a rating is the unrounded average, an unrated proposal counts as 3, and accepted and drafted talks are fixed. Where programs tie, any will do, but a proposal is never suggested if an older, equally rated one could simply replace it. The suggestion doesn't change while the call stays the same. Ratings never change the public page.
- There's one suggested program for all chairs, made from all the ratings, so it can hint at a chair's own. But a chair's lists and download show and place their own proposals as unrated, and such a proposal's screen says that they can't rate it or see its ratings.
- A rating can be changed but not removed. It still counts after the proposal is edited, and is marked as older. It also counts once whoever gave it is no longer a chair.
- The download's columns are Topic, Title, Speaker, Email, Abstract, Rating and Times rated. Rating is the average score to one decimal place, as on Review, and Times rated is how many scores make it up. An unrated talk has an empty Rating and a 0. The file has no notes or raters' names.
- The download has the topics in the order that they were added. Within each, the best average comes first, before rounding. An unrated talk is placed as a 3, and ties go to the oldest proposal.
- Topics have different names, and want up to 200 talks each. One that has proposals can't be removed, but setting it to want 0 takes it out of the call.

### Drafting and announcing
- Chairs share one saved draft, which starts empty. Drafting a waiting proposal is refused, or warns of a gap, wherever accepting it would if the drafted talks were accepted.
- "Draft the suggested talks" adds exactly those that Program showed. It adds none if the suggestions or their words have changed since. "Empty the draft" asks first, and does nothing if the draft has changed since it was shown.
- The suggestions, other proposals' outlooks and Program's number that could be filled treat a talk that's "In the draft" as accepted. Program gives the public number too, when that differs. "Short", "Next to rate" and the download ignore the draft.
- Program says why a topic is "Short" when each of its openings shows a talk.
- A talk that was edited out of the draft is marked "Edited since drafted" until it's drafted again or decided on. Emptying the draft or disabling its speaker leaves the mark. Saving a proposal unchanged isn't an edit.
- Enabling a speaker or undoing a decision puts nothing back in the draft.
- Accept and Decline act at once. An acceptance, or a cut in the talks wanted, is refused if the draft would no longer fit, and says why.
- "Announce" accepts every drafted talk, before or after the deadline, and any number of times. With "Decline the rest", it also declines the waiting proposals of every speaker who's left with no accepted talk and isn't disabled. One that would decide nothing is refused.
- The chair first confirms a summary: the talks to be accepted, how many proposals will be declined and speakers mailed, any to be declined that's marked "Edited since drafted", and the public number before and after, if it would drop.
- If the proposals to be decided, their words or that warning have changed since the summary, nothing happens, and the chair is asked to look again. Words that were changed and changed back count as changed. Nothing else stops it, such as a rating or a new name.
- An announcement mails each speaker once, however many of their proposals it decides. Afterward these are ordinary decisions, and each can be undone.

# Notes
A proposal has three people. The **connector** proposes it, the **giver** would be doing the favor and is asked first, and the **receiver** is the second person.

## Open questions
There are none.

## Rules that always hold
1. The receiver never sees a proposal, or any sign of one, unless the giver has said yes. A receiver who is a connector or an admin sees only what all connectors do, which is that the giver has had a request, or has one more in line.
2. Nobody but its three people ever sees a proposal.
3. Nobody is asked once they've had as many requests in the last thirty days as their limit allows, even when two connectors send at once.
4. Every request counts, whichever connector sent it, and even if it was declined or withdrawn. A proposal is a request only once it has been put to its giver, and counts from that moment.
5. Nobody is asked about a topic that they don't welcome.
6. Only you can set your topics and your limit, or your name once you've joined.
7. Only a connector can propose, in their own name, and between two other people.
8. Nobody can answer for you, and the giver always answers first.
9. A proposal is never reworded or deleted, and an answer is never changed.
10. Only its connector can withdraw a proposal, and only while it's in line or waiting for an answer. Nobody can answer it after that.
11. A proposal shows the giver and the receiver each other's email address only when both have said yes.
12. A note that comes with a no is read only by its author and the connector.
13. A proposal keeps its three people's names, and the giver's and the receiver's businesses, as they were when it was made. Every screen, refusal and email about it uses those, whatever anyone does later. One that was saved before proposals kept their names shows the present ones.
14. Apart from an admin who is named in the server's settings, nobody gets a new account without a connector's or an admin's invitation. Any other attempt to join is refused and sends no mail, in the same way whether or not the address has an account.
15. Data that an earlier version saved still loads, with every account, proposal, answer and count.
16. Connectors can be receivers. All connectors see each other member's total of requests, how many are in their line, and the date that a new proposal would get at the back of it. They get no other sign of a hidden proposal, so none learns whose another's are, or whom they're for.
17. A connector's list has only the proposals that they made. So nobody can withdraw a disabled connector's.
18. Being the receiver uses up no request. Topics and the limit apply only to being asked for a favor.
19. The receiver has a say. The two are introduced only when both have said yes.
20. Thirty days are 720 hours, in every time zone. So the date on which someone can be asked again comes with a time.
21. Nobody jumps the line: a member is never asked a proposal while an earlier one for them is still in line.
22. A proposal from the line is asked at most once, and only within the limit and topics that its giver has at that moment, even across races and restarts.
23. Neither the giver nor the receiver ever sees a proposal that hasn't been put to the giver. A member sees no sign of their own line, so their own date leaves it out.
24. Every entry in "Between these two" is a proposal between exactly those two people, and a proposal never lists itself.
25. That list only informs. It never changes whether a proposal is accepted, or what counts against a limit.
26. Nobody joins by an invitation once whoever sent it last has been disabled or given a lower role, even in a race, across a restart, or after that's undone. One from before senders were saved runs its course.
27. A topic is saved as its member wrote it, with its punctuation. Only its spacing is tidied, so a tab or a line break becomes a space.
28. A screen offers an answer exactly when a yes would be accepted. While a proposal is waiting for an answer and its giver or receiver is disabled, it stands at "Gil has left the network" for everyone who can see it, with the giver's name if both are.
29. From 390 to 1280 pixels wide, nothing on the form or a proposal's screen scrolls sideways, whatever the names and addresses. That includes their lists of people, dialogs and refusals, but not the text inside a one-line field.

## Other rules
- The welcome page tells a visitor to ask a connector for an invitation, and offers no way to create an account. The app sets no quota on accounts or invitations.
- A **member** sees their own preferences, the requests made of them and the introductions offered to them. They don't see who else is in the network.
- A **connector** is a member who can also propose and invite. They see each member's name, business, email address, topics, limit, total of recent requests, length of line, and when they can be asked again. They can also list the accounts, and cancel a member's invitation, unless an admin has disabled it.
- An **admin** is a connector who can also give roles and disable accounts. Being one shows no more proposals.
- A canceled invitation leaves Accounts, and its address can be invited afresh. Nobody is emailed. If its invitee is disabled, they stay listed as that, and their address stays taken. Enabling them then removes the account.
- The directory, the accounts and new proposals use present names and businesses. Preferences tells everyone that a new one applies only to new proposals.
- A new member welcomes no topics, so they can't be asked until they've chosen one. Their limit starts at 3.
- A limit is from 0 to 30, and 0 pauses requests. Lowering it, or dropping a topic, doesn't take back requests that were already made.
- A screen that's out of date can't save preferences or withdraw a proposal. The person is told, and can try again.
- Preferences that haven't been saved stay on that device, for that account, until they're saved or discarded.
- A member can welcome up to 12 topics, in their own words. Topics that differ only by case or spacing are one topic. A proposal may spell one either way, and is saved in the member's spelling.
- Enter, leaving the field or saving adds all that was typed or pasted as one topic, and not a suggestion that contains it. A click on a topic, or Backspace, puts it back in the field to be corrected.
- The receiver reads the same reason that the giver did. A note that comes with a yes is read by all three.
- A connector can't repeat a proposal of their own while it's still open, which includes being in line. Another connector can propose the same pair, and isn't told of the first proposal, since that would give it away.
- A request doesn't expire. It waits until it's answered or withdrawn.
- Someone who is disabled, or hasn't accepted their invitation, can't be put in a proposal. Nobody can say yes to meeting someone who has been disabled.
- A proposal that says that someone has left is under "Earlier" in an inbox, and out of the badge's count. Nobody is emailed. It stays in its total and its filter on Proposals, and its connector can withdraw it. A no from a screen that's out of date is still accepted. Enabling the person puts it back as it was.
- Someone who is no longer a connector can still see and withdraw the proposals that they made.
- People are emailed when it's their turn, and when a proposal that they can see is answered or withdrawn by someone else. An email has names and a link, and never the reason or a note. One that's held up is still sent as it was written, even if the proposal has moved on.
- Others see a line break, a control character or a direction mark in a name as a space.
- The sidebar shortens your own name if it doesn't fit.
- On a phone, the directory breaks a word only if it's wider than the whole row, and no long word makes a screen scroll sideways.
- From 390 to 1280 pixels wide, the directory's date, line and button, and where each proposal stands, show without scrolling sideways.
- The search on Proposals finds a row by its names, its topic, the words for where it stands and the name of its total, but not by a date.
- On a phone, Proposals keeps its five totals, its search, its filter and its sorting, and the first proposal begins in the top half of the screen.

### Waiting in line
- For a busy member, the directory and the form offer "Wait in line". That's checked like any proposal, apart from the limit, and is refused during a pause. If the member is free and nobody is in line, they're asked at once.
- An ordinary proposal is refused if the member is at their limit or anyone is in their line, and never joins it. The refusal gives the wait at the back of the line.
- Each member has one line, shared by all connectors, in the order saved. A connector may have at most two proposals in any one line.
- A proposal in line uses no request and sends no mail. Its connector can withdraw it at no cost.
- Its connector sees its place, and its expected date and time. That assumes that the limit stays, and that each one ahead is asked at its first opening and counts from then.
- Its turn comes when it's first and the giver has room. It's put to the giver within a minute, or when the server starts if that was down. The giver and the connector are emailed. Several openings take several proposals, in order.
- It lapses if, at its turn, the giver no longer welcomes its topic, any of its three people is disabled, or its connector is no longer one. That's judged only then. It closes for good as "Not asked", and the next in line gets the opening. Only its connector is emailed, unless they're disabled.
- A lapsed proposal's screen gives one reason, and the email gives none. A reason about the connector comes first, so that someone who is no longer one learns nothing new about the others.
- A topic that the giver has retyped with other capitals is still welcome at its turn. The proposal keeps the spelling that it was saved with.
- A pause holds the line, with places kept and no dates shown. Nothing in line expires.
- Only the connector is shown that a proposal waited, and since when. The other two see it dated, and placed in their inbox, by when the giver was asked.
- Preferences tells everyone that raising a limit may bring requests at once.
- On Proposals, "Closed" has those that were declined, withdrawn or not asked.

### Between these two
- The form has this list above the reason, once both people are chosen. It follows the choice, and what's been typed stays. A proposal's own screen has it too, with the others between its giver and its receiver, whether older or newer.
- A proposal is between two people whichever of them would be doing the favor, and wherever it stands. That goes by their accounts, and not by their names.
- It lists and counts only proposals that the reader may see. So a connector gets those that they made, and each of the two gets those that have been put to them.
- An entry says who would be helping whom, the topic, who proposed it and on what date, and where it stands, and links to the proposal. It has no reason, note, email address or expected date. On the form it opens in a new tab, so that the form stays as it is.
- It shows the newest three, newest first, and then "and 2 more", or however many there are. One that waited in line goes by the date that its reader is shown. With nothing to list, there's no heading.
- The form can be sent while its list is still on the way, or can't be fetched.

# Notes
README.md explains the words connector, giver, receiver and line.

## Open questions
There are none.

## Rules that always hold
1. Nobody but its three people ever sees a proposal, or any sign of one. The giver does only once it has been put to them, so a member sees no sign of their own line, even in their own date. The receiver does only once the giver has said yes. The one exception is that every connector or admin, even one who is the receiver, sees each other member's total of requests, how many are in their line, and the date at the back of it. None of them learns whose another's proposals are, or whom they're for.
2. Nobody is asked once they've had as many requests in the last thirty days as their limit then allows, nor about a topic that they don't then welcome. That holds for a proposal from the line too, and across races and restarts. Thirty days are 720 hours in every time zone, so the date on which someone can be asked again comes with a time.
3. A proposal counts as one request of its giver from the moment that it's put to them, whichever connector sent it, and even if it's declined or withdrawn. Nothing else counts. Topics and the limit don't apply to being the receiver.
4. Nobody jumps the line: a member is never asked a proposal while an earlier one for them is still in line. None is asked twice.
5. Only you can set your topics and your limit, or your name once you've joined.
6. Only a connector can propose, in their own name, and between two other people.
7. Nobody can answer for you, and the giver always answers first. The two are introduced only when both have said yes.
8. A proposal is never reworded or deleted, and an answer is never changed.
9. Only its connector can withdraw a proposal, so nobody can withdraw a disabled connector's. It has to be in line or waiting for an answer, and nobody can answer it afterward.
10. A proposal shows the giver and the receiver each other's email address only when both have said yes. A note that comes with a no is read only by its author and the connector.
11. A proposal keeps its three people's names, and the giver's and the receiver's businesses, as they were when it was made. Every screen, refusal and email about it uses those, whatever anyone does later. One that was saved before proposals kept their names shows the present ones.
12. Every entry in "Between these two" is a proposal between exactly those two people, and a proposal never lists itself.
13. A screen offers an answer exactly when a yes would be accepted. While a proposal is waiting for an answer and its giver or receiver is disabled, it stands at "Gil has left the network" for everyone who can see it, with the giver's name if both are.
14. Apart from an admin who is named in the server's settings, nobody gets a new account without a connector's or an admin's invitation. Any other attempt to join is refused and sends no mail, in the same way whether or not the address has an account.
15. Nobody joins by an invitation once whoever sent it last has been disabled or given a lower role, even in a race, across a restart, or after that's undone. One from before senders were saved runs its course.
16. A topic is saved as its member wrote it, with its punctuation. Only its spacing is tidied, so a tab or a line break becomes a space.
17. Data that an earlier version saved still loads, with every account, proposal, answer and count.
18. From 390 to 1280 pixels wide, nothing on the form or a proposal's screen scrolls sideways, whatever the names and addresses. That includes their lists of people, dialogs and refusals, but not the text inside a one-line field.

## Other rules
### People
- The welcome page tells a visitor to ask a connector for an invitation.
- A **member** sees their own preferences, the requests made of them and the introductions offered to them. They don't see who else is in the network.
- A **connector** is a member who also sees each member's name, business, email address, topics and limit. They can list the accounts, invite a member, and cancel a member's invitation unless an admin has disabled it. Someone who is no longer one can still see and withdraw the proposals that they made.
- An **admin** is a connector who can also give roles and disable accounts.
- A canceled invitation leaves Accounts, and its address can be invited afresh. Nobody is emailed.
- Others see a line break, a control character or a direction mark in a name as a space.

### Preferences
- A new member welcomes no topics, so they can't be asked until they've chosen one. Their limit starts at 3.
- A limit is from 0 to 30, and 0 pauses requests. Lowering it, or dropping a topic, doesn't take back requests that were already made.
- A member can welcome up to 12 topics. Topics that differ only by case or spacing are one topic.
- A topic can have 40 characters, a name or a business 100, a note 500 and a reason 1,000.
- Enter, leaving the field or saving adds all that was typed or pasted as one topic, and not a suggestion that contains it. A click on a topic, or Backspace, puts it back in the field to be corrected.
- Preferences that haven't been saved stay on that device, for that account, until they're saved or discarded.
- Preferences tells everyone that raising a limit may bring requests at once, and that a new name or business applies only to new proposals.
- A screen that's out of date can't save preferences or withdraw a proposal. The person is told, and can try again.

### Proposals
- The receiver reads the same reason that the giver did. A note that comes with a yes is read by all three.
- A proposal is open while it's in line or waiting for an answer, and it never expires.
- Another connector can propose the same pair as an open proposal, and isn't told of it.
- Someone who hasn't accepted their invitation can't be put in a proposal.
- A proposal that says that someone has left is under "Earlier" in an inbox, and out of the badge's count. On Proposals it's counted by whose answer it's waiting for. Nobody is emailed, and enabling the person puts it back as it was.
- People are emailed when it's their turn, and when a proposal that they can see is answered or withdrawn by someone else. An email has names and a link. One that's held up is sent as it was written, even if the proposal has moved on.
- On Proposals, "Closed" has those that were declined, withdrawn or not asked. The search finds a row by its names, its topic, the words for where it stands and the name of its total, but not by a date.

### Waiting in line
- For a busy member, the directory and the form offer "Wait in line". An ordinary proposal never joins a line, and its refusal gives the wait at the back of it.
- Each member has one line, which all connectors share. Joining it sends no mail.
- A proposal's connector sees its place, and its expected date and time. That assumes that the limit stays, and that each one ahead is asked at its first opening and counts from then.
- When it's asked, the giver and the connector are emailed. Several openings take several proposals, in order.
- Whether it lapses is judged only at its turn. It then reads "Not asked", and the next in line gets the opening. Only its connector is emailed, unless they're disabled.
- A lapsed proposal's screen gives one reason, and the email gives none. A reason about the connector comes first, so that someone who is no longer one learns nothing new about the others.
- A pause holds the line, with places kept and no dates shown. Nobody can join it meanwhile.
- Only the connector is shown that a proposal waited, and since when. The other two see it dated, and placed in their inbox, by when the giver was asked.

### Between these two
- The form has this list above the reason, once both people are chosen. It follows the choice, and what's been typed stays. With nothing to list, there's no heading.
- A proposal is between two people whichever of them would be doing the favor, wherever it stands, and whether it's older or newer than the one on the screen. That goes by their accounts, and not by their names.
- An entry says who would be helping whom, the topic, who proposed it and on what date, and where it stands, but has no expected date. It links to the proposal, which the form opens in a new tab.
- The newest comes first, going by the date that the reader is shown.

### Narrow screens
- The sidebar shortens your own name if it doesn't fit.
- On a phone, the directory breaks a word only if it's wider than the whole row, and no long word makes a screen scroll sideways.
- On a phone, Proposals has its five totals, its search, its filter and its sorting, and the first proposal begins in the top half of the screen.
- From 390 to 1280 pixels wide, the directory's date, line and button, and where each proposal stands, show without scrolling sideways.

# Notes
A proposal has three people. The **connector** proposes it, the **giver** would be doing the favor and is asked first, and the **receiver** is the second person.

## Open questions
None.

## Rules that always hold
1. The receiver never sees a proposal, or any sign of one, unless the giver has said yes. A receiver who is a connector or an admin sees only what all connectors do, which is that the giver has had a request.
2. Nobody but its three people ever sees a proposal.
3. Nobody is asked once they've had as many requests in the last thirty days as their limit allows, even when two connectors send at once.
4. Every request counts, whichever connector sent it, and even if it was declined or withdrawn.
5. Nobody is asked about a topic that they don't welcome.
6. Only you can set your topics and your limit, or your name once you've joined.
7. Only a connector can propose, in their own name, and between two other people.
8. Nobody can answer for you, and the giver always answers first.
9. A proposal is never reworded or deleted, and an answer is never changed.
10. Only its connector can withdraw a proposal, and only while it's waiting for an answer. Nobody can answer it after that.
11. A proposal shows the giver and the receiver each other's email address only when both have said yes.
12. A note that comes with a no is read only by its author and the connector.
13. A proposal keeps its three people's names, and the giver's and the receiver's businesses, as they were when it was made. Every screen, refusal and email about it uses those, whatever anyone does later. One that was saved before proposals kept their names shows the present ones.
14. Apart from an admin who is named in the server's settings, nobody gets a new account without a connector's or an admin's invitation. Any other attempt to join is refused and sends no mail, in the same way whether or not the address has an account.
15. Data that an earlier version saved still loads, with every account, proposal, answer and count.
16. Connectors can be receivers. All connectors see each member's total of requests, and the date on which they can be asked again, and get no other sign of a hidden proposal.
17. A connector's list has only the proposals that they made. So nobody can withdraw a disabled connector's.
18. Being the receiver uses up no request. Topics and the limit apply only to being asked for a favor.
19. The receiver has a say. The two are introduced only when both have said yes.
20. Thirty days are 720 hours, in every time zone. So the date on which someone can be asked again comes with a time.

## Other rules
- The welcome page tells a visitor to ask a connector for an invitation, and offers no way to create an account. The app sets no quota on accounts or invitations.
- A **member** sees their own preferences, the requests made of them and the introductions offered to them. They don't see who else is in the network.
- A **connector** is a member who can also propose and invite. They see each member's name, business, email address, topics, limit, total of recent requests, and when they can be asked again. They can also list the accounts, and cancel a member's invitation, unless an admin has disabled it.
- An **admin** is a connector who can also give roles and disable accounts. Being one shows no more proposals.
- The directory, the accounts and new proposals use present names and businesses. Preferences tells everyone that a new one applies only to new proposals.
- A new member welcomes no topics, so they can't be asked until they've chosen one. Their limit starts at 3.
- A limit is from 0 to 30, and 0 pauses requests. Lowering it, or dropping a topic, doesn't take back requests that were already made.
- A screen that's out of date can't save preferences or withdraw a proposal. The person is told, and can try again.
- Preferences that haven't been saved stay on that device, for that account, until they're saved or discarded.
- A member can welcome up to 12 topics, in their own words. Enter adds what they typed, and not a suggestion that contains it. Topics that differ only by case or spacing are one topic.
- The receiver reads the same reason that the giver did. A note that comes with a yes is read by all three.
- A connector can't repeat a proposal of their own while it's still open. Another connector can propose the same pair, since refusing would give the first proposal away.
- A request doesn't expire. It waits until it's answered or withdrawn.
- Someone who is disabled, or hasn't accepted their invitation, can't be put in a proposal. Nobody can say yes to meeting someone who has been disabled.
- Someone who is no longer a connector can still see and withdraw the proposals that they made.
- People are emailed when it's their turn, and when a proposal that they can see is answered or withdrawn. An email has names and a link, and never the reason or a note. One that's held up is still sent as it was written, even if the proposal has moved on.
- Others see a line break, a control character or a direction mark in a name as a space.
- On a phone, the directory breaks a word only if it's wider than the whole row, and no long word makes a screen scroll sideways.
- On a phone, Proposals keeps its four totals, its search, its filter and its sorting, and the first proposal begins in the top half of the screen.

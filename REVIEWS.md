# Reviews

## 2027-01-08, at 07be2ec
Four bugs, all on the page. I found no way to see a hidden proposal, pass a limit, jump a line or lose saved data.

### What I tried
The built server, by direct calls and in Chromium:
- Visitors and outsiders on hidden and missing proposals. Five connectors racing for two openings, and then for places in line. A kill while a line was moving, and two admins disabling each other.
- Invitations that were repeated, disabled or to odd addresses, and an ADMIN_EMAIL that a member already has. A mail relay that put off one recipient, which held up nobody else.
- The form, the answers and Preferences through reloads, Back, and other people's changes made meanwhile. In a scene, screens that were left open past a member's opening.
- Odd and longest text, ten widths from 390 to 1280 pixels, and the searching and sorting of Members and Proposals.
- About 160 members and 4,500 proposals. The directory took 9 ms, and the connector's list 53 ms.

I didn't try an upgrade from old data or a damaged data folder.

### Bugs, worst first
1. **A topic with a comma or a semicolon is saved as several topics.**
   - Input: on Preferences, type `Loans under $10,000` and press Enter. Do the same with `Hiring, but not interns`, and save.
   - Right: those two topics. NOTES.md says that topics are in the member's own words, and that "Enter adds what they typed". The field's hint mentions only Enter.
   - Seen: four topics, which are "Loans under $10", "000", "Hiring" and "but not interns". The pieces do show before saving, with no explanation. The directory listed all four, so the member now welcomes any request about hiring, and a proposal about "000" was accepted.
2. **A refusal that has a long name makes the form scroll sideways.**
   - Input: a busy member's name is 100 Ws, as in the ticket's case 7. Cy has two proposals in their line, and presses "Wait in line" for a third.
   - Right: the refusal fits. NOTES.md says that neither the form nor a proposal's screen scrolls sideways from 390 to 1280 pixels.
   - Seen: "You already have two proposals in line for WWW…" widened the page at all ten widths, by 1,090 pixels at 390 and by 476 at 1280. On a proposal's screen, the Withdraw dialog overflows too if either person has that name. At 390 pixels, it had about 1,450 pixels of content in a width of 337.
3. **Searching Proposals for "declined" finds none of the declined ones.**
   - Input: Cy has proposals whose rows read "… declined" under "Where it stands". He types `declined` in the search.
   - Right: those rows, since the word is on the screen. The search does find `in line` in that column, and the filter can't tell a no from a withdrawal.
   - Seen: "No results", with 4,500 declined. `closed` found them, though no row says that.
4. **A direction mark in a topic turns around the rest of its entry in "Between these two".**
   - Input: Bo saves the topic "Hiring" followed by U+202E. Di proposes that Bo help Rae about it, and then opens another proposal between the two.
   - Right: "Hiring · Proposed by you on Jan 8, 2027". NOTES.md says that an entry gives who proposed it and on what date.
   - Seen: "Hiring7202 ,8 naJ no uoy yb desoporP ·".

### For the owner to decide
README.md or NOTES.md allows each of these, or doesn't rule it out. I saw each happen, and each could hurt someone.
- **A no doesn't stop another connector from asking the same thing.** Nia declined Cy's proposal. Di's list for that pair was empty, and her repeat used a second of Nia's requests. Nia's inbox card had no "Between these two" and no link to it. This is the open question in NOTES.md.
- **A member can pass for another before a proposal is made.** Ned took Rae's name and business, and the giver's card showed just those. The connector's form has the address, but the giver has nothing to tell the two apart. A name of "Eve (see evil.example/login)" also went into the giver's email.
- **A disabled connector's proposals still go ahead, and nobody can withdraw them** (rule 17). After an admin disabled the connector, both people said yes and were introduced. That matters if the connector was disabled for abuse.
- **Mail that's held up can arrive out of order.** The giver got "Cy has withdrawn the proposal", and some minutes later "Cy asks if you'd help" about the same one.
- **A proposal's link tells its giver that it waited in line.** The id's first 14 hex digits are when it was made, in microseconds. It takes some decoding, but a member is meant to see no sign of their line (rule 23).
- **The inbox scrolls sideways from 640 to 1280 pixels** once a giver has said yes to someone whose name is 100 Ws. NOTES.md promises that it fits only on a phone.

### What's called proved
In a scratch copy I made three slips at once, and `stet prove` still proved all 117 claims. The committed code has none of them, and README.md now says that these parts are only tested.
- The test of whether a topic is still welcome at a proposal's turn was given `!=` for `==`. The rule and the code share `Profile.still_welcomes`, which has no claim.
- `account.name_of` gave an x for every letter. The claims about names call it too.
- `access.sent_ids` gave every id twice, which would double the count behind "and 2 more". The claims about the inbox and a line don't rule out repeats either.

## 2027-01-08, at 044fce3
A second look at the same code, where the review above didn't go. Three small bugs, all on the page. I found no way to see a hidden proposal, and the server lost no data by itself. I didn't try the four bugs above again.

### What I tried
The built server, by direct calls and in Chromium, with scenes for anything that takes days:
- Upgrades from 9002dea and 18cf387 after a kill, with old tabs open, and then going back. Proposals and counts were kept, and mail that 9002dea had queued arrived. The old builds refused the new data.
- Each state file removed, emptied, cut short or with a bit flipped. The server had every proposal or refused to start, except that a log cut short after a kill lost its end, with a warning. Also a second server on the same folder, and a folder behind a link.
- A yes, a no, the receiver's yes and a withdrawal all at once, 75 times. A turn or a withdrawal while a dialog was open, and a demotion or a session's end while a form was.
- Two accounts in one browser, old drafts of Preferences, calls from another site, another user's idempotency key, and used or expired links.
- A mail relay that was down for days or refused an address, odd values of SITE_URL, a server that was down for 100 days, a wrong clock, and three time zones.
- Names and topics of control characters, emoji, markup and right-to-left text. Long addresses, reasons and notes at nine widths, and the form's lists of people while open.

I couldn't try README.md's Dockerfile or out/backup, since this copy of Stet lacks the tool behind `stet deploy`.

### Bugs, worst first
1. **On a phone, the form's list of people scrolls sideways, and cuts off their addresses.**
   - Input: a member is "Alexandra Richardson", at alexandra.richardson@northsidebakery.com. At 390 pixels, Cy types `alex` under "Who would they be helping?".
   - Right: the choice fits. NOTES.md says that the form doesn't scroll sideways from 390 to 1280 pixels, and only the address tells two people of one name apart there.
   - Seen: the list had its own sideways scroll bar, with 481 pixels of content in 378, and the choice ended at "@northsid". The page behind it didn't scroll. The giver's list did the same with a longer name and address, at 820 pixels too.
2. **A topic in Hebrew splits the date in the inbox.**
   - Input: Rae welcomes "גיוס עובדים", which has no direction mark, and declines a request about it. She opens her inbox in a browser that's set to British English.
   - Right: "Asked of you", the topic, and then "8 Jan 2027". Topics are in the member's own words, and shouldn't garble what's beside them.
   - Seen: from left to right, "Asked of you · 8 ·", the topic, and then "Jan 2027". It's like bug 4 above, but with ordinary text.
3. **The form shows an account's id as the giver.**
   - Input: Cy presses "Ask" beside Bo in the directory. An admin disables Bo, and Cy reloads the form.
   - Right: an empty field, or word that Bo has left, since someone who is disabled can't be put in a proposal.
   - Seen: "Who would be doing the favor?" read "m06648f463c0f1051b69b0a88143fec0c", with no explanation.

### For the owner to decide
README.md or NOTES.md allows each of these, or doesn't rule it out. I saw each happen.
- **A disabled admin can get back in by an invitation that they sent earlier.** An admin invited a second address as an admin, and was then disabled. The link still worked, and the new account enabled the old one again. Accounts lists the invitation, but not who sent it. A disabled connector's invitations still work too.
- **Mail can be dropped with no sign on any screen.** After the relay was down for 60 hours, the giver's email arrived. After 80 it never did, and the request went on waiting and counting. An invitation that the relay refused showed as "invited", like any other, and only the log said otherwise.
- **A clock that's briefly wrong can pass a limit, and then block the member for as long as it was wrong by.** The clock ran a year fast for one minute. Gil, whose limit is 2, was asked two from his line, which made four in ten days. Once the clock was right, he couldn't be asked for 13 months, and no screen can take those requests back.
- **When one of the two has left, the other can close the request only by declining it.** Rae's yes was refused since Bo had left, so she said no, and Cy was emailed "Rae has declined". In another, Cy's screen said "Waiting for Rae" after Rae herself was disabled, with no sign of that.
- **A former connector still follows the giver's availability.** Di was demoted with a proposal in Gil's line. She was still shown "Expected Feb 7", though it would lapse then, and later saw that Gil had paused.
- **Sending an invitation again can lower its role.** The form goes back to "member", so inviting an invited admin again made them a member, with no warning.
- **A name can be blank to everyone else.** A name of just U+202E, or of a control character, was accepted, and the giver read "Would you help ?".
- **On a tablet, Accounts hides the roles, the statuses and the Disable menu.** With bug 1's member at 820 pixels, they were reached only by scrolling the table sideways.

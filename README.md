# Ask Them First

Ask Them First is a web app that tracks introductions in a small business network. It asks the person who would be doing the favor before the other person hears anything, and it protects each member from too many requests.

A **connector** proposes that two members meet. The **giver**, who would be doing the favor, reads the reason first, and only their yes reveals it to the **receiver**. If both say yes, they get each other's email address.

Members choose their topics, and how many requests they'll consider in any thirty days. Connectors see when a busy member can be asked again. They can also put a proposal in that member's **line**, and the server asks it in its turn. The form and each proposal's screen list what has already passed **between these two** people, as far as the reader may see it.

## Making a first introduction
The app is written in Stet, and needs Node 22.15 or later. Start it from this folder:

    ADMIN_EMAIL=admin@example.com ADMIN_PASSWORD=a-password stet run

Once it prints `ready 8080`, open http://127.0.0.1:8080. You'll play three people, who all have the password `a-password`. To go from one to the next, press **Sign out**.

1. Sign in as admin@example.com. An admin is a connector too.
2. On **Accounts**, invite Gil at gil@example.com, and then Rae at rae@example.com.
3. No mail is set up, so the server prints each invitation, with a link that has `/reset#` in it. Open Rae's link, type the password and press **Set password**. Do the same with Gil's, and then press **Sign in with it**.
4. Sign in as gil@example.com. On **Preferences**, type `Hiring` under "Topics you welcome", and press **Save preferences**.
5. Sign in as the admin. On **Members**, press **Ask** beside Gil. Choose Hiring as the topic and Rae as the person he'd be helping, give a reason, and press **Ask Gil first**. So far, Rae can see nothing.
6. Sign in as Gil, whose inbox asks "Would you help Rae?". Press **Say yes**, and then **Send my yes**.
7. Sign in as rae@example.com, and say yes in the same way. The screen now reads "You can reach Gil at gil@example.com".

Ctrl-C stops the server. It saves in data/, so delete that folder to start afresh, and before you use the app for real.

## What's proved, in short
Stet's prover shows that the server keeps these rules for every input:
- Only a proposal's three people can open it, and the receiver can only after the giver's yes. Anyone else who tries is refused as if there were none.
- Nobody is asked beyond their limit. That counts every connector's requests, including declined ones, and holds when two are sent at once.
- Nobody is asked about a topic that they don't welcome, and nobody jumps the line.
- Nobody answers for another, and a proposal gives out no email address until both have said yes.
- A connector's proposal between two other members is accepted whenever the directory offers it, unless it repeats an open one of theirs.

The proofs trust Stet's libraries to sign people in, and to save one change at a time. The whole page is only tested. So are invitations, the arrival of mail, the timing of turns, and that no count or other reply hints at a hidden proposal. "The proofs in detail" and "What's only tested" have the rest.

## Accounts
People join only by an invitation from a connector or an admin. Admins give roles and disable people on Accounts, and can demote or disable each other.

Disabling someone, or lowering their role, at once cancels every invitation of theirs that hasn't been accepted, and enabling them doesn't bring it back. That has these limits:
- An invitation belongs to whoever sent it last, even if someone else has changed its role since.
- People who have already joined stay, so look through Accounts after you remove an admin.
- A disabled invitee stays listed as disabled, and their address stays taken. Their invitation is canceled too, so enabling them removes the account.
- Invitations from before the app saved their senders run their course, unless they're sent again.

## Known limits
- Mail that's held up can arrive out of order, and is dropped after about three days.
- If the server's clock is briefly fast, it takes turns early, and those members are then blocked for as long as it was wrong by.
- A right-to-left topic can garble the date beside it, and a name can look blank.
- The form shows an account's id if the member behind "Ask" has been disabled.
- Inviting someone again can lower their role, and a long address makes Accounts scroll sideways on a tablet.
- A proposal keeps the names and businesses that it was made with, but one from before the app kept these shows the present ones.
- Names needn't be unique, and aren't checked for web addresses. A proposal shows and emails whatever someone was called when it was made.

## Putting it online
Stet's pages are experimental, and `stet doc KNOWN.pages` lists their known bugs.

For a hosting service, run `stet release --verify --target x86_64-linux-gnu` and then `stet deploy docker`, which adds a Dockerfile and out/backup. Ship everything in out/, and give it these settings. `stet doc DEPLOY BACKUPS` has the rest.
- HOST=0.0.0.0 serves other machines, and PORT is 8080 by default. HOSTS lists the names that people call it by, separated by commas. The server refuses any other, apart from an address or a local name such as localhost.
- STET_BEHIND_PROXY=https says that a proxy in front of it handles TLS. With no proxy, as on a local network, set it to `none`. Passwords and cookies then travel unencrypted.
- DATA is the folder that it saves in, which has to be on a disk that lasts. After the first start, set DATA_THERE=1, so that it won't start empty if that disk is missing. Back it up with `out/backup --from FOLDER --to NEW_FOLDER`, and never with cp.
- ADMIN_EMAIL and ADMIN_PASSWORD add an admin. Use an address that's yours, since its mail can reset the password. The server starts without them, but a new one then has nobody who can sign in. If no admin can sign in, a new address adds another.
- SMTP is the mail relay's HOST:PORT, and SMTP_LOGIN is user:password@HOST if it needs a login. MAIL_FROM is the sender's address, and SITE_URL is where a mail's links lead. Until these are set, the built server refuses every invitation and password reset. To try it on your own machine, SMTP=log has it print each mail, as `stet run` does.

Back up before you upgrade. Once this version has saved a proposal or an invitation, an earlier one may refuse the data.

## Working on it
`stet run --watch` rebuilds the app as you edit, `stet test` runs the tests, and `stet prove` proves the claims. After changing a saved type, run `stet accept`. NOTES.md has the rules, and AGENTS.md has what to watch for.

The server is in src/.
- proposal.stet has the data, and state.stet and state_rules.stet have the rules for changing it.
- access.stet says who may see a proposal, and roles.stet says who is a connector or an admin.
- proposing.stet and answering.stet make the changes. allowance.stet has the thirty days, line.stet has places and turns, and naming.stet has the names that a proposal keeps.
- introductions.stet and history.stet have the queries that show proposals. Each gets a viewer from viewer.stet. showing.stet then picks the proposals, and description.stet says what the page is sent about each.
- secrecy.stet and the two files named *_specs.stet restate the rules for the claims. refusals.stet and offers.stet are proofs, which nothing calls.

The page starts in site/src/app.stet. Its tests are in src/ with the server's, since they run the two together.

The page uses Stet's look, data table, combobox, dialog, menus, toasts, avatars and icons. It leaves out tabs, since the table's filter already narrows the proposals, and tooltips, since who will read what has to be visible on a phone too. The field for topics is the plain combobox with the look's chips, since MultiSelect ends an entry at every comma or semicolon. "Between these two" is the look's plain list, since three links need no table.

## The proofs in detail
These are all about the server.

### Every change to the saved data
- Nobody is asked beyond the limit that they have at the time.
- Nobody is asked about a topic that they don't welcome. A proposal is made with one of their topics, in their own spelling. If it waits in line, they must still have that topic at its turn, in any spelling. Which spellings count as one topic is only tested.
- Every proposal that has been put to its giver counts as one request, from that moment, whoever sent it and however it ends. No other counts.
- Nobody jumps the line: a member is never asked a proposal while an earlier one for them is still in line.
- A proposal has at most one turn, when it's first in line and its giver has room. It's then asked, unless its topic fails that check, one of its people has left or its connector is no longer one. In those cases it lapses for good, and is saved with one of those reasons that applies.
- A line's next turn is scheduled for as soon as its member has room, to within 2 ms, unless they've paused. That the server then takes the turn is only tested.
- Only you can set your topics and your limit.
- Only a connector can propose, in their own name.
- The giver answers first, and the receiver only after a yes. Nobody answers for another, and only its connector can withdraw an open proposal. Apart from its turn in line, nothing else about a proposal ever changes.

### Accounts
The compiler checks these.
- Apart from adding the admin in the settings, only an invitation calls any of Stet's ways to add an account. The list of those ways, in src/main.stet, is kept by hand, and who may invite is only tested.
- Only `people.set_disabled` disables an account. Apart from adding that admin, only `people.set_role` and an invitation set a role. That the right invitations are then canceled is only tested.

### What people are shown
- Five queries show proposals: the inbox, Proposals, a proposal's screen and the two lists of "Between these two". Each works from the present data and accounts, for its caller, and adds no refusal to those given below. The one exception is that its read can fail when the server is too busy.
- The only way for a query or a mutation to look inside a saved proposal is `access.open`. It opens one only for its three people, only for its connector until it has been put to the giver, and for the receiver only after the giver's yes. The job that takes turns looks inside too, and replies to nobody.
- Your inbox has exactly the proposals that have been put to you, and your list of sent ones has exactly those that you made. Neither is ever refused.
- A proposal is shown at the stage that it has reached, with its giver and its receiver the right way round.
- It says that its giver or its receiver has left exactly while it's waiting for an answer and they're disabled, and picks the giver if both are. You're asked for an answer exactly when your yes would be accepted.
- It's shown with the three names and two businesses that it has kept. One from before proposals kept them is shown with the present ones.
- A proposal gives away no email address until both have said yes, and a note with a no only to its author and the connector. You're shown every note and address that you may read. The proof leaves out a place in line and its date, which are worked out without opening anyone's proposal.
- The giver and the receiver are shown a proposal from the line just as if it had been made when it was asked, apart from its id and the names that it has kept.
- If you try to read, answer or withdraw a proposal that's hidden from you, you're refused just as if there were none. None of those three ever refuses in a way that depends on a proposal's reason, notes or addresses, or on anyone's present name if the proposal has kept its own.

### "Between these two"
- Every entry is a proposal between exactly those two people, which you may see, and a proposal never lists itself. The rules above for showing a proposal hold for each entry.
- It lists three, or all if there are fewer, and "and 2 more" counts the rest. On the form, that's out of the ones that you made. On a proposal's screen, it's out of the others that you made or that were put to you. That those three are the newest, and in order, is only tested.
- The form's list is never refused. A proposal's is refused just when the proposal is hidden from you, and then just as if there were none.

### Asking and answering
- Connectors and admins get the directory, and nobody else does.
- The limit that's saved for you is the one that you chose.
- The directory's count is the member's requests in the last thirty days, and each ordinary proposal adds one. It has the length of each line, and never lists the reader.
- An ordinary proposal is accepted exactly when the directory would show its giver as free and list its topic in any spelling, provided that it's from a connector, between two other active members, and doesn't repeat an open one of theirs. Nobody is shown as free while anyone is in their line.
- With the same provisos, "Wait in line" is accepted exactly when the topic is listed and the giver is free, or is busy and has fewer than two of that connector's in line. It joins the line exactly when the giver is busy.
- A new proposal keeps the names and businesses that its people have at that moment.
- If nothing else changes, a busy member with nobody in line is free from exactly the moment that the directory gives, and not before.
- Whoever's turn it is can say no, and can say yes unless the other person has left.
- A proposal, an answer or a withdrawal that's accepted is saved as it was sent, apart from the spelling of its topic, and changes no other proposal. Nothing else can save one, apart from the job that takes turns.

### The email about a proposal
- It's queued only for someone who may see the proposal as it's then saved, and is sent only to that person's address.
- Its subject and text don't depend on the proposal's topic, reason, notes or addresses, or on anyone's present name or business if the proposal has kept its own.

### Where the proofs stop
- They trust Stet's libraries to say who is calling and in what role, to make one change at a time, to keep the indexes, and to hand each queued email over unchanged. They say nothing of the page, of panics, or of how long a reply takes.
- The rules about changes cover those that this version makes, and are also checked before each is saved. For data that another version saved, the server checks just one thing as it starts, which is that each member's total of requests matches the proposals that were put to them.
- They say which proposals are in a list or a line, but not that each is there only once. That's only tested, and so the counts that rest on it are too: "and 2 more", the length of a line, and a connector's two places in it.
- Looking up someone's present name is only tested. The rules about names take its answer as right.
- That only you can set your name, once you've joined, isn't proved. It's checked on every change.
- A proposal's id, its giver and its index keys aren't private, and nor is the address on an account. A new query or refusal could show those, or a member's own line, and only the tests would notice.
- A line goes in the order of its proposals' ids, and Stet is trusted to make those in the order saved. An id also holds the time when it was made, so someone who decodes a proposal's link could tell that it had waited.
- The present data and accounts are whatever Stet's store hands a query while it runs. It fetches the two one after the other, so a change can come between them.
- The proof about refusals covers the exports that are listed in src/refusals.stet.
- The mail about accounts, which is for invitations and passwords, is outside the claims about email.

## What's only tested
- No other reply hints at a hidden proposal, a no's note or someone's address. Each scene is played with two different secrets, and outsiders then try the routes. A connector does see the giver's total go up, but not whom the request was for.
- A member sees no sign of their own line, and no connector learns whose another's are, or whom they're for.
- A turn is taken within a minute, or when the server starts. The tests also check each place in line and its expected date, the date at the back of a line, and which reason is given for a lapse if several are true.
- A proposal that has several things wrong with it is refused for the first that's checked.
- Mail does arrive, the lists are in order, and the inbox's badge has the right count. A plain model of the rules checks those on generated steps, in which people are also disabled and enabled.
- "Between these two" never holds up the form, and its entries show no reason, note or address. The page is sent each of those proposals as its reader could open it. The list only informs, since it comes from queries, which can't save anything.
- An email or a refusal puts each of a proposal's names in the right place.
- Data from before proposals kept their names still loads, with every account, proposal, answer and count.
- Nobody joins by an invitation once its sender has been disabled or demoted. A plain model checks that on generated steps, with restarts, and other tests have races and mail that's held up.
- A request to join is refused alike for any address, and sends no mail.
- Your topics are saved in your own words, each whole and with its punctuation, and no name can add a line to an email.
- No topic, reason or note reaches the log.
- Calls that are made at once act as if they had come one at a time. Each race gets some 200 runs or more. Other tests have lost replies, crashes, restarts and screens that are out of date.
- The tests cover accounts and roles, whom the directory lists, and everything on the page, including the seven steps above and how a busy member's moment is shown as a date.
- The layout on a phone is measured in Chromium. So is that of the directory, Proposals, the form and a proposal's screen, at 18 widths from 390 to 1280 pixels. The last two are also measured with their lists, dialogs and refusals open.

# Ask Them First

An introduction tracker for a small business network. A **connector** proposes that two members meet. The **giver**, who would be doing the favor, reads the reason first, and only their yes reveals it to the **receiver**. If both say yes, they get each other's email address. Members choose their topics and how many requests they'll consider in any thirty days, and connectors see when a busy member can be asked again. NOTES.md has the rules, and the open questions.

## Starting it
It's written in Stet, and these need Node 22.15 or later.

    ADMIN_EMAIL=you@example.com ADMIN_PASSWORD=… stet run --watch    # prints the address to open
    stet test
    stet prove

Sign in as that admin, and use Accounts to invite people or make them connectors. Anyone can join as a member too, unless share/joining.stet says otherwise. Until mail is set up, each email is printed instead. The server also starts with no settings, but then nobody can give out roles. Admins can demote or disable each other.

## What's proved
For every change to the saved data, taking Stet's store on trust:
- Nobody is asked beyond the limit that they have at the time, or about a topic that they don't welcome.
- Every proposal counts as one request, whoever sent it and however it ends.
- Only you can set your topics and your limit.
- Only a connector can propose, in their own name.
- The giver answers first, and the receiver only after a yes. Nobody answers for another, and only its connector can withdraw an open proposal. Nothing else about a proposal ever changes.

For the functions that decide:
- The only way for a query or a mutation to look inside a saved proposal is `access.open`. It opens one only for its three people, and for the receiver only after the giver's yes.
- The list of who may be emailed about a proposal has only people who may see it. That the mail follows that list is only tested.
- When a proposal is prepared for a screen, its contacts have no email address until both have said yes, and the giver's copy leaves out why the receiver said no.
- A member's next opening is the first moment at which they have room. Showing it as a date is only tested.

## What's only tested
- That no count, refusal or email hints at a hidden proposal. A connector does see the giver's total go up, but not whom the request was for.
- That what ought to work does, such as proposing, answering and finding a proposal in your inbox.
- Connectors who send at once, lost replies, crashes, restarts and screens that are out of date.
- Accounts and roles, who may read the directory, and everything on the page.

## Finding your way
The server is in src/. Start with proposal.stet for the data, state.stet and state_rules.stet for its rules, access.stet for who sees what, and allowance.stet for the thirty days. The page starts in site/src/app.stet, and its tests are src/*_screen.tests. After changing a saved type, run `stet accept`.

The page uses Stet's look, data table, combobox, dialog, menus, toasts, avatars and icons. It leaves out tabs, since the table's filter already narrows the proposals, and tooltips, since who will read what has to be visible on a phone too.

## Putting it online
Stet's pages are experimental, and `stet doc KNOWN.pages` lists their known bugs.

For a hosting service, run `stet release --verify --target x86_64-linux-gnu` and then `stet deploy docker`, which adds a Dockerfile and out/backup. Ship everything in out/, and give it these settings. `stet doc DEPLOY BACKUPS` has the rest.
- HOST=0.0.0.0 serves other machines, and PORT is 8080 by default. HOSTS lists the names that people call it by, separated by commas. The server refuses any other, apart from an address or a local name such as localhost.
- STET_BEHIND_PROXY=https says that a proxy in front of it handles TLS. With no proxy, as on a local network, set it to `none`. Passwords and cookies then travel unencrypted.
- DATA is the folder that it saves in, which has to be on a disk that lasts. After the first start, set DATA_THERE=1, so that it won't start empty if that disk is missing. Back it up with `out/backup --from FOLDER --to NEW_FOLDER`, and never with cp.
- ADMIN_EMAIL and ADMIN_PASSWORD add an admin. Use an address that's yours, since its mail can reset the password. If no admin can sign in, a new address adds another.
- SMTP is the mail relay's HOST:PORT, and SMTP_LOGIN is user:password@HOST if it needs a login. MAIL_FROM is the sender's address, and SITE_URL is where a mail's links lead.

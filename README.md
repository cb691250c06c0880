# The Twice Checked Directory

A directory of local shops and services, in which each phone number, address and detail changes separately, once two neighbors independently give the same correction.

- **Visitors** search it, and see each value with the date it was last backed up, and a mark: twice checked, checked once or in doubt.
- **Members** add places, report what they find, and get a list of details that need a second check. A correction is sealed until someone matches it, so the second neighbor can't just copy the first.
- **Keepers** strike mistaken reports, after seeing what that will change, and hide duplicates. They can invite members and disable them.
- **Admins** also make keepers, on the People screen, and can demote or disable each other.

NOTES.md has the rules, and what was decided where SPEC.md is silent.

## Starting it
It's written in Stet, and needs Node 22.15 or later to run this way. One test script needs Python 3.

    ADMIN_EMAIL=you@example.com ADMIN_PASSWORD=… stet run --watch   # http://127.0.0.1:8081
    stet prove --thorough
    stet test --thorough --scripts
    stet accept                                                     # after changing a saved type

It also starts with no settings, but then has no admin. Anyone can join, with a code that's mailed to them, and `stet run` prints the mail.

## What's proved
These hold for every input and every call that returns, taking the store and the Unicode library on trust.

- **The rule** (src/agreement.stet). Apart from the values that a place was added with, a value is accepted exactly when two different people have given it since the current one was accepted, each in her latest report so far, with neither struck. Nobody can get a value accepted alone.
- **The accepted value** (src/detail.stet) is that of an unstruck report, which either opened the place or matches another person's unstruck report.
- **No mutation** (src/state.stet) makes a report in someone else's name, misdates one, slips one in before others, rewrites or erases one, adds one to a hidden place, gives opening values to a place that was already there, or erases a place. None lets anyone but a keeper or an admin strike or restore a report, or hide or restore a place. These are also checked on every save.
- **A detail's history** (src/access.stet) opens someone else's report to a member only if its value matches one that has been accepted.

## What's only tested
- That matching ignores spacing and capitals and nothing else that shows, and how values are tidied.
- That each detail is worked out from its own reports, and that the queries send the value that was accepted last.
- The marks, the dates, the lists of checks, the preview of a strike and the daily limits.
- That no other route gives a member a sealed value or a hidden place, or tells a visitor who reported.
- Accounts, and everything on the page, including stale screens, lost replies, races and crashes.
- Its size. Values are worked out afresh on each read, and with 300 places and 10,000 reports the largest query took about 35 ms. A whole city's directory would need them cached.

## Reading the code
Start with src/agreement.stet, then src/detail.stet, src/state.stet and src/access.stet. The tables of places and reports are private to those last two. The screens are in site/src/, and share/ has what both sides use.

The page uses Stet's look, data table, dialogs, toasts, tabs, menus and tooltips. It leaves out the combobox, since the search filters the cards in place and no list of choices is longer than eight. It has no use for shortcuts, as most checks are made on a phone, or for diff_view, as a value is too short to need one. The directory is cards and not a table, because visitors look up one place at a time.

## Putting it online
Stet's pages are experimental, and `stet doc KNOWN.pages` lists their known bugs.

For a hosting service, run `stet release --verify --target x86_64-linux-gnu` and then `stet deploy docker`, which adds a Dockerfile and out/backup. Ship everything in out/, and give it these settings. `stet doc DEPLOY BACKUPS` has the rest.
- HOST=0.0.0.0 serves other machines, and PORT is 8080 by default. HOSTS lists the names that people call it by, separated by commas, such as notes.example.com or a router's nas.lan or nas.fritz.box. The server refuses any other, apart from an address or a local name such as localhost.
- STET_BEHIND_PROXY=https says that a proxy in front of it handles TLS. With no proxy, as on a local network, set it to `none`. Passwords and cookies then travel unencrypted.
- DATA is the folder that it saves in, which has to be on a disk that lasts. After the first start, set DATA_THERE=1, so that it won't start empty if that disk is missing. Back it up with `out/backup --from FOLDER --to NEW_FOLDER`, and never with cp.
- ADMIN_EMAIL and ADMIN_PASSWORD add an admin. Use an address that's yours, since its mail can reset the password. If no admin can sign in, a new address adds another.
- SMTP is the mail relay's HOST:PORT, and SMTP_LOGIN is user:password@HOST if it needs a login. MAIL_FROM is the sender's address, and SITE_URL is where a mail's links lead.

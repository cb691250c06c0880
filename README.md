# The Twice Checked Directory

A directory of local shops and services, in which each phone number, address and detail changes separately, once two neighbors independently give the same correction.

- **Visitors** search it, and see each value with the date it was last backed up, and a mark: twice checked, checked once or in doubt.
- **Members** add places, report what they find, and get a list of details that need a second check. A correction is sealed until someone matches it, so the second neighbor can't just copy the first. But if two are close, as 14 Mill Street and 14 Mill St are, each author is shown the other's wording, and can use it or say that it's not the same. If the place that a member is adding is already listed, she can add her form's details to it instead, each as an ordinary report.
- **Keepers** strike mistaken reports, after seeing what that will change, and hide duplicates. They can pair two corrections that aren't close, so that their authors are asked too. They also invite members and disable them.
- **Admins** also make keepers, on the People screen, and can demote or disable each other.

NOTES.md has the rules, and what was decided where SPEC.md is silent.

## Starting it
It's written in Stet, and needs Node 22.15 or later to run this way. The test scripts need Python 3, and some tests need Chromium.

    ADMIN_EMAIL=you@example.com ADMIN_PASSWORD=… stet run --watch   # http://127.0.0.1:8081
    stet prove --thorough
    stet test --thorough --scripts
    stet accept                                                     # after changing a saved type

It also starts with no settings, but then has no admin. Anyone can join, with a code that's mailed to them, and `stet run` prints the mail.

## Limits to know if you run it
- **Someone with two mailboxes can pass for two people,** and so change any value alone. An alias is enough, if it differs by more than capitals, a + tag, gmail.com's dots or googlemail.com for gmail.com. To go to invitations only, set `anyone_may_join` to false in share/joining.stet, and build and deploy again. Keepers then invite each neighbor on the People screen.
- **Joining and inviting give a mailbox one account,** so ann+1@ is refused once ann@ has joined. But accounts and invitations that already share a mailbox still work, so look for those on the People screen. ADMIN_EMAIL can also add an admin at a mailbox that's taken.
- **A new address has to be all ASCII.** Joining and inviting refuse josé@example.com, and ann@bücher.example has to be given as ann@xn--bcher-kva.example.
- **Accounts and invitations that already have an address outside ASCII still work, and may share a mailbox** with another, even one that joins later. Look for those on the People screen too. ADMIN_EMAIL can still add one.
- **Only these differences leave two corrections close,** besides those that matching ignores. Anything else, such as a typo, Place for Pl, or different hours, waits for a keeper to pair the two. So do two that are both this near the listed value.
  - In a name or an address: accents, punctuation, and & for "and". Symbols such as + count, and so do the vowel marks of scripts such as Hindi and Thai.
  - In an address: the whole words Street and St, Road and Rd, Avenue and Ave, Lane and Ln, or Drive and Dr.
  - In a website: a leading http:// and www.
  - In a phone number of seven digits or more: all but the last seven.
- **A guess only has to be close.** A member who gets a number's last seven digits right is shown the rest, and can use it unchecked. The history says that she took it up.
- **Hours that start on different days aren't joined.** 09:00–12:00 with 12:00–17:00 is saved as 09:00–17:00. But Fri 18:00–00:00 with Sat 00:00–02:00 stays as two spans, and doesn't match Fri 18:00–02:00.
- **Hours that are already saved stay as they are.** If they touch, no newly entered hours match them. So entering the same ones puts an accepted value in doubt until a second neighbor does so too, though "Still right" backs it. The author of one that's waiting has to send it again.
- **A new place shows at once, on one member's word.** She can list "Rye Bakery." beside "Rye Bakery" with her own number, until a keeper hides it.
- **Keepers are trusted.** One can read a sealed correction and second it, show it to another neighbor by pairing it with his, or hide a place and add her own.
- **A sealed report's author can sometimes be guessed.** A member's history only counts other people's sealed reports. But an open report that's marked Superseded, with no later one by its author, shows that he has a sealed one. She can also watch marks, counts and questions come and go, and the server's reply with a question says how many reports came before that wording.
- **A sealed status, entrance or kind can be guessed,** by trying each of its few choices.
- **A mistake of spacing or capitals alone can't be corrected.** Two reports of "12 3rd Street" mark "1 23rd Street" as twice checked.
- **Names can repeat, even "Admin".** A name can also spell out someone's address. Go by the address in the box with an envelope, which keepers see on People and with each report.
- **A disabled member's reports count until they're struck,** one at a time.
- **Junk is never erased,** and slows the directory until its places are hidden.
- **Going back to a build from before questions were added takes a backup,** since that build refuses this one's data.

## What's proved
These hold for every input, and every call that returns. They take on trust the store, the Unicode library, and the server's word for who is calling. A "person" is an account.

Three things that they rest on are only tested:
- **The comparisons:** which values are the same (`match_key`), which are near enough to be close (`Wording`), and how a typed value is tidied.
- **The page.** The proofs are about what the server is sent and what it answers. So "what she was shown" means what her page says that it showed.
- **That a valid change is taken.** The proofs say what a change does if it succeeds.

**Of one detail's reports** (src/agreement.stet, src/detail.stet and src/detail_promises.stet):
- **The rule.** A value is accepted exactly when two different people have given it since the current one was accepted. Each report has to be its author's latest so far, and not struck or withdrawn. So nobody can get a value accepted alone, apart from those that she adds a place with.
- **A correction is withdrawn** if its author reports again while it's sealed. It then never gets a value accepted, and is never opened to other members, whatever is struck or restored.
- **The value** is the last that the rule accepts, going by what's struck now, as its first reporter wrote it. It's blank only if there's none. A new report changes it exactly when it matches another person's waiting correction.
- **The mark, the date and who is asked for a second check** are just as NOTES.md defines them. A report that's struck, or that isn't its author's latest, backs nothing and casts no doubt. The date is always an open report's.
- **The wording of a struck or withdrawn report, or of a correction that no other report matches,** makes no difference to the value, the mark, the date, any report's label, or who is asked for a second check. A waiting correction's wording does affect who gets a question about it.

**Of what people are sent,** going by all of a detail's saved reports and no others:
- **The directory** (src/places.stet) has every listed place and no hidden one, each detail with that value, mark and date. A place's details and histories are refused exactly if it doesn't exist, or is hidden and the caller isn't a keeper. Like any call, they can also fail if the server is too busy.
- **A history** (src/history.stet) lists every saved report for a keeper. A member's lists her own, and another person's exactly if it isn't struck or withdrawn, and either got a value accepted or backed the one that stood when it was made. It counts the rest, and doesn't give their wording, time, standing or order, or the reason for a strike. Each report that's listed has its own wording, time and standing, and says whether it was taken up from another's wording. Keepers and admins also get its author's email address, and nobody else does.
- **To check** (src/checks.stet) has no hidden place, and calls an item a second check exactly if she should be asked for one. Apart from her questions, it shows no correction but her own, and nor does a place's page (src/reports.stet). That the list leaves nothing out is only tested.
- **Her questions** (src/questions.stet and src/checks.stet) show her another person's correction exactly if it and her own are both waiting at a listed place, the two are close or paired, and she hasn't said "Not the same" to it. They come oldest first, and a visitor has none. A question has only each report's wording and its number among the detail's reports.

**Of changes:**
- **A report or "Still right"** (src/reports.stet) saves just one report, with the tidied value or the one that she was shown.
- **"Add my details to it"** (src/places.stet) saves one ordinary report in her name for each detail that she filled in, or else saves nothing. It leaves her empty details and the status alone, lists no place, and touches no other place's reports. It succeeds only if the place that she was shown is the one listed place with the form's name and address. That each input on the form is read, and as the right detail, is only tested.
- **"Use this wording"** (src/questions.stet) succeeds only if she's being asked that very question. It then saves one report, marked as taken up, and the value becomes the wording that she was shown. Otherwise it saves nothing.
- **"Not the same", pairing and unpairing** change no report or place, and so no value, mark or date. "Not the same" is only taken for a question that she's being asked, and doesn't answer for the other author. Pairing leaves the two paired, and unpairing leaves them not.
- **A strike or a restore** (src/keeping.stet) leaves the value that its preview gave. That it strikes or restores the chosen report is only tested.
- **A report, "Still right", "Use this wording", a strike or a restore** touches no other detail's reports, and so leaves every other value, mark and date as it was.

**Of every change, even by a route that's added later** (src/state.stet):
- A new report is in its author's name, is dated now, and goes after its detail's others. No report is ever rewritten or erased.
- A new report withdraws its author's last on that detail exactly if that one is sealed.
- Only a new place gets values on one person's word. A hidden place takes no reports, and no place is ever erased.
- Only a keeper or an admin can strike or restore a report, hide or restore a place, pair or unpair two reports, or set another person's name. A strike is in her own name, and she can't pair or unpair a report of her own.
- Only a report's author can say "Not the same" for it, and that's never taken back.

**Of joining** (src/account.stet): it never asks for a code to be mailed, or an account to be made, for an address outside ASCII. That inviting refuses one is only tested.

**Of hours** (share/hours.stet): joining those that touch never changes when in the week a place is open.

## What's checked as it runs
- Each detail's reports are numbered from 0 with no gaps. That's checked on every save, and at a start on rows that another build may have saved. The proofs about queries, previews, withdrawing, answers and other details rest on it.
- The rules under "Of every change" are checked on every save too.
- A new account or invitation has a mailbox to itself, unless ADMIN_EMAIL added it. That's checked in the change that gives it a name, whichever route makes that.

## What's only tested
- That matching ignores spacing and capitals and nothing else that shows, apart from the dot on an i and the kind of apostrophe. It's tried on every assigned character, on look-alikes and on generated text.
- Which values are near. Addresses are compared with a slow model, and punctuation is tried on every assigned character.
- That tidying keeps two matching reports matching, keeps a number's digits, and saves a value that can be reported again.
- That hours which touch do get joined, that they're refused just if that makes over 24 hours, and that reading and writing them changes nothing.
- That a valid report, form of details, answer, pairing or strike is taken, that only two waiting corrections can be paired, that a new place and a strike's reason are saved as they were given, and what a reporter is told. That a member's list, its count and her waiting corrections leave nothing out. The server is compared with a plain model for these.
- That after any order of reports, strikes and restores, a value that's new to everyone is in two people's latest reports.
- Values that are getting old, places that have closed, refusing a duplicate and offering its match, the keeper's desk and its groups, the order of To check and how much of it is shown, the names in a history, and the daily limits.
- That no other route, and no refusal, gives a member or a visitor a sealed value, the reason for a strike, a hidden place or another person's email address, or tells a visitor who reported. Nor does any tell a member when another's sealed report was made or what became of it, who wrote a wording that she's asked about, even on a form, or that its author has said no. `reports/add` and `places/add_details` are only tried with wrong guesses, since a right or a close one is meant to tell.
- Which addresses are one mailbox. Joining and inviting are compared with a plain model, and raced against each other.
- The search, including that one for step-free finds just the places whose accepted entrance is Step-free.
- That no name changes how the words beside it read. Names are drawn from each of Unicode's bidirectional classes, and Chromium is asked where it puts every letter (test/reading_order.py).
- Accounts, that only keepers can call their queries, and everything on the page, including stale screens, lost replies, races and crashes.
- Its size. Values are worked out afresh on each read, and with 300 places and 10,000 reports the largest query took under 35 ms. A whole city's directory would need them cached, and so would one that several accounts fill with junk (NOTES.md). The desk compares every two corrections that are waiting on a detail, which took 0.7 seconds for 500 long addresses that were all close.

## How long To check takes
These are for a newcomer in Chromium, with 300 places whose eight details are all checked once. Each is the middle of three runs of slow/time_to_check.py, in seconds from the press until the screen is painted.

| | Before, drawing every place | Now, drawing 20 |
|-|-:|-:|
| Opening it | 2.5 | 0.3 |
| "Still right" | 0.3 | 0.1 |
| "Correct it" | 1.0 | 0.1 |
| Opening it, with the processor slowed four times | 15.4 | 1.8 |
| "Still right", slowed | 1.8 | 0.5 |
| "Correct it", slowed | 5.8 | 0.6 |

The server still sends her whole list, and the page sorts and counts it.

## Known gap
A reload can lose a form that hasn't been sent. The page may quote its text, but not its phone number, its days or its choices.

## Reading the code
Start with src/agreement.stet, then src/detail.stet, src/state.stet and src/access.stet. The tables of places, reports, pairings and answers are private to those last two. src/closeness.stet says which corrections are close. src/detail_spec.stet and src/state_spec.stet define the words that the claims use. The screens are in site/src/, and share/ has what both sides use.

The page uses Stet's look, data table, dialogs, toasts, tabs, menus and tooltips. It leaves out the combobox, since the search filters the cards in place and no list of choices is longer than eight. It has no use for shortcuts, as most checks are made on a phone, or for diff_view, as a value is too short to need one. The directory is cards and not a table, because visitors look up one place at a time. So are the desk's groups of waiting corrections, which use the data table's pagination: each has its own ticks and buttons, and is sorted in just one way.

## Putting it online
Stet's pages are experimental, and `stet doc KNOWN.pages` lists their known bugs.

For a hosting service, run `stet release --verify --target x86_64-linux-gnu` and then `stet deploy docker`, which adds a Dockerfile and out/backup. Ship everything in out/, and give it these settings. `stet doc DEPLOY BACKUPS` has the rest.
- HOST=0.0.0.0 serves other machines, and PORT is 8080 by default. HOSTS lists the names that people call it by, separated by commas, such as notes.example.com or a router's nas.lan or nas.fritz.box. The server refuses any other, apart from an address or a local name such as localhost.
- STET_BEHIND_PROXY=https says that a proxy in front of it handles TLS. With no proxy, as on a local network, set it to `none`. Passwords and cookies then travel unencrypted.
- DATA is the folder that it saves in, which has to be on a disk that lasts. After the first start, set DATA_THERE=1, so that it won't start empty if that disk is missing. Back it up with `out/backup --from FOLDER --to NEW_FOLDER`, and never with cp.
- ADMIN_EMAIL and ADMIN_PASSWORD add an admin. Use an address that's yours, since its mail can reset the password. If no admin can sign in, a new address adds another.
- SMTP is the mail relay's HOST:PORT, and SMTP_LOGIN is user:password@HOST if it needs a login. MAIL_FROM is the sender's address, and SITE_URL is where a mail's links lead.

# Reviews

## 2027-01-08, at fb818a0
One bug, which gives away who wrote a sealed correction. I found no wrong value, lost report or panic.

### The bug
**Any member can tell who wrote a sealed correction that was sent with "Add my details to it".**

- **Input.** Ann adds Rye Bakery, 1 Elm St, with rye.com. Bo sends Add a place with that name and address and the website www.ryebread.com, and adds his details. Cy reports ryebread.com, and so is asked about Bo's wording. She opens the histories of the website and of the name.
- **Right answer.** She can't tell that the wording is Bo's. Rule 8 says that she isn't told, and the offer promises Bo that she's "shown your wording without your name". NOTES.md allows just one way to work out an author, from an earlier report that it superseded, and Bo had none.
- **What it did.** The website's history has "A neighbor's report, which is sealed", at 1:27 PM, and the name's has "Bo backed up", at 1:27 PM. In the replies of `history/list`, both are at 13:27:18.780, and Cy's question gives that sealed report's position. A form that's added always backs the name, so this works for every correction sent that way. Di, who had reported nothing, was sent the same two times. So she knows who doubts the website, though not what he said.

### For the owner to decide
I saw each of these. All but the last are named, at least in part, in README.md or NOTES.md. The worst are first.

1. **One mailbox can pass for two people, with no alias set up.** ann@bücher.example and ann@xn--bcher-kva.example both joined, and the server mailed both codes to the very same address. That's against the words of rule 11, though not against NOTES.md's definition of a mailbox. With a relay that offers SMTPUTF8, ann@example.com and ann@ｅxample.com (a full-width e) both joined too, and changed a phone number between them. Whether the second reaches Ann depends on the relay, and mine was a stand-in.
2. **One member can list a double with her own number.** Besides "Rye Bakery.", it took a name with a Cyrillic е, and one that ends in the blank U+2800. Those two look just like the real one.
3. **The form takes back her own correction of the address.** Di reported 14 Mill St, and later used the form to add an entrance, which she can only do with the old address. Her doubt went, and 1 Elm St became twice checked on her word. The receipt has only that she backed it. The offer does say that the form replaces her earlier reports.
4. **Two people who disagree can make a value twice checked.** "1 23rd Street" with "12 3rd Street" did so, as did the links bit.ly/AbC and bit.ly/abc. Neither can then be corrected to the other.
5. **A sealed correction can be seconded without being checked.** A status took two guesses. Reporting 555 0777 got a question that showed 718 555 0777. A keeper copied a number from its history, and it changed.
6. **A blank address decides what's a duplicate.** A second Starbucks with no address and another phone number is refused as already listed, and gets the offer. But if the listed place has no address and her form has one, a second place is added, as it is for "No storefront" against a blank.
7. **Add a place is lost by more than a reload.** With hours picked, going to the Directory and pressing Back left it blank, and only quoted the text. Without hours it came back. A reload lost the phone number altogether.
8. **A disabled member's waiting number was seconded,** and accepted. A member who joined as "Admin" is shown to other members by just that name.
9. **Hours that mean the same can fail to match.** Fri 18:00–02:00 doesn't match the same hours split at midnight, and neither author is asked. Hours that an old build saved unjoined went into doubt when the same ones were entered again.
10. **On a 360 × 640 screen, a toast covers "Send report" and "Cancel"** for about four seconds, if she starts a correction straight after answering a question.

### What I tried
- **The built server against my own model of NOTES.md:** 3,750 random steps of reports, forms, answers, pairings, strikes and restores. Values, marks, outcomes, previews, questions and who may read each report all agreed.
- **Callers:** visitors and members on keepers' routes, a keeper on an admin's account, eight members adding one place at once and then its details, 20 repeats at once against the limit of 10, the limit of 500, and a kill and restart.
- **Text:** about 50 odd pairs of addresses, numbers, websites and hours, about 30 email addresses, 25 searches, and a name of 400,000 characters.
- **The page,** in scenes and in Chromium at three sizes: Back, Forward, a reload and an outage at the offer, a place hidden under an open dialog, and limits on every kind of input. Double taps and a held Enter saved nothing extra.
- **Junk and upgrades:** 1,000 junk reports took a member's list from 12 ms to 78, as NOTES.md says. An older build's data opened in this one. That build then refused data with a "Not the same" or a taken-up wording in it, and nothing was lost.

## 2027-01-08, at 340ee96
A second look at the same code, mostly at accounts, mail, the keepers' screens and the search. Two bugs, both on the page. I found no wrong value, lost report or panic. The bug above hasn't been mended.

### The bugs
**1. A stranger can have keepers and admins shown another member's email address as her own.**

- **Input.** Ed Jones joins as ed.jones@gmail.com. A stranger joins by the form as moc.liamg@senoj.de, which is his address backward, with the name "Ed Jones", a space and the invisible U+202E. The admin opens People. The stranger needs a mailbox at the backward address, so this doesn't work against everyone.
- **Right answer.** Her row shows moc.liamg@senoj.de. Names can repeat, so README.md tells keepers to go by the email address, and People is where they give out roles and disable members.
- **What it did.** In Chromium, two rows read "Ed Jones (ed.jones@gmail.com)", and looked just alike. One press of "Make admin" on hers made her an admin, and she then disabled the first one.
- **On other screens.** With the name "Ed Jones", U+2069, a space and U+202E, her report has Ed's address in a history and under Waiting together too, against NOTES.md's "a keeper sees each author's email address". There a word beside it is backward, as in "Ed Jones detroper (ed.jones@gmail.com)".

**2. At a tablet's width, the account menu covers "Keeper's desk".**

- **Input.** A keeper named Katherine Johnson opens the directory in a window that's 820 pixels wide, and presses the middle of "Keeper's desk".
- **Right answer.** The link can be read, and opens the desk. No other link leads there.
- **What it did.** Her initials and name are drawn over its words, and the press opened the menu with "Sign out". Only the fifth of the link that has its icon still took a press. It was the same at 810 and 834, partly so at 900, and fine at 768 and 1024.

### For the owner to decide
I saw each of these. The worst are first.

1. **A search for "step-free" finds places that have steps only,** if "free" is in the name or the address. It gave Gluten-Free Deli and a shop on Freeman Street beside one that's really step-free, and a card doesn't show the entrance. Likewise "store" finds "No storefront", and "phone" finds "No phone".
2. **A sealed wording's author is given away by her next report.** Cy was asked about Bo's 14 Mill Street, and Bo then backed the listed address. Cy's history had "Bo backed up" and the sealed report as Superseded, and nobody else could have superseded it. NOTES.md names only the opposite case, where the sealed report is the later one.
3. **To check is slow for a newcomer to a large directory,** since it draws every detail that's checked once. With 300 such places it took 3.4 seconds to open, and 1.3 for "Correct it". With the processor slowed four times, as for a phone, that was 17 and 5 seconds, and with 1,000 places it was 52 and 24. README.md's 35 ms is only the server's part.
4. **A second correction of the hours drops her first.** Bo corrected the weekdays, and then opened the dialog again to correct Saturday. It started from the listed hours, so his report put the weekdays back, and nothing said so.
5. **An open dialog goes on quoting a value that has been replaced,** under "The directory says". Bo sent the hours just as it showed them, which put the new ones in doubt. "Still right" is refused in that case.
6. **The search misses ordinary ways to type what's listed.** It found nothing for "mcdonalds" (McDonald's), "A&B" (A & B Keys), "1 Elm Street" (1 Elm St), "www.rye.com" (rye.com) or "+1 212 555 0100" (212 555 0100). On the desk, "212-555-0199" doesn't find the report of that number.
7. **Two screens say something that isn't so.** A place whose kind is struck is shown as "Other services", though the keeper was told that it would be blank. And Yours says "You have no corrections waiting" while one is, at a place that has closed for good.

### What I tried
- **Accounts:** inviting again, withdrawing, disabling and promoting an invitation, a keeper on an admin's invitation, old reset links, two admins removing each other at once, and ADMIN_EMAIL set to a member's, an invited or a bad address.
- **Mail,** through a stand-in relay: refused, deferred and stalled mails held up no others, and those queued in an outage went out after a kill and restart.
- **Saved data:** a log that was cut short, emptied or changed by a byte, and a second server on the same folder. Each was refused at the start, with a reason.
- **The page, in Chromium:** joining across a reload, choosing a password, Back after signing out, a session that ends under a dialog, a demotion with the desk open, a strike that's overtaken, the desk's search, sorting, filter and pages, four time zones, bad addresses, and names with markup or control characters.
- **About 2,400 random presses** by five people at once, with Back and reloads, raised no error on the page or the server.

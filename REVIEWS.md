# Reviews

## 2027-01-08, at fb818a0
One bug, which gives away who wrote a sealed correction. I found no wrong value, lost report or panic.

### The bug
**Any member can tell who wrote a sealed correction that was sent with "Add my details to it".**

- **Input.** Ann adds Rye Bakery, 1 Elm St, with rye.com. Bo sends Add a place with that name and address and the website www.ryebread.com, and adds his details. Cy reports ryebread.com, and so is asked about Bo's wording. She opens the histories of the website and of the name.
- **Right answer.** She can't tell that the wording is Bo's. Rule 8 says that she isn't told, and the offer promises Bo that she's "shown your wording without your name". NOTES.md allows just one way to work out an author, from an earlier report that it superseded, and Bo had none.
- **What it did.** The website's history has "A neighbor's report, which is sealed", at 1:27 PM, and the name's has "Bo backed up", at 1:27 PM. In the replies of `history/list`, both are at 13:27:18.780, and Cy's question gives that sealed report's position. A form that's added always backs the name, so this works for every correction sent that way. Di, who had reported nothing, was sent the same two times. So she knows who doubts the website, though not what he said.

### For the owner to decide
I saw each of these. All but the last are named, at least in part, in README.md or NOTES.md. The worst are first.

1. **One mailbox can pass for two people, with no alias set up.** ann@bücher.example and ann@xn--bcher-kva.example both joined, and the server mailed both codes to the very same address. That's against the words of rule 11, though not against NOTES.md's definition of a mailbox. With a relay that offers SMTPUTF8, ann@example.com and ann@ｅxample.com (a full-width e) both joined too, and changed a phone number between them. Whether the second reaches Ann depends on the relay, and mine was a stand-in.
2. **One member can list a double with her own number.** Besides "Rye Bakery.", it took a name with a Cyrillic е, and one that ends in the blank U+2800. Those two look just like the real one.
3. **The form takes back her own correction of the address.** Di reported 14 Mill St, and later used the form to add an entrance, which she can only do with the old address. Her doubt went, and 1 Elm St became twice checked on her word. The receipt has only that she backed it. The offer does say that the form replaces her earlier reports.
4. **Two people who disagree can make a value twice checked.** "1 23rd Street" with "12 3rd Street" did so, as did the links bit.ly/AbC and bit.ly/abc. Neither can then be corrected to the other.
5. **A sealed correction can be seconded without being checked.** A status took two guesses. Reporting 555 0777 got a question that showed 718 555 0777. A keeper copied a number from its history, and it changed.
6. **A blank address decides what's a duplicate.** A second Starbucks with no address and another phone number is refused as already listed, and gets the offer. But if the listed place has no address and her form has one, a second place is added, as it is for "No storefront" against a blank.
7. **Add a place is lost by more than a reload.** With hours picked, going to the Directory and pressing Back left it blank, and only quoted the text. Without hours it came back. A reload lost the phone number altogether.
8. **A disabled member's waiting number was seconded,** and accepted. A member who joined as "Admin" is shown to other members by just that name.
9. **Hours that mean the same can fail to match.** Fri 18:00–02:00 doesn't match the same hours split at midnight, and neither author is asked. Hours that an old build saved unjoined went into doubt when the same ones were entered again.
10. **On a 360 × 640 screen, a toast covers "Send report" and "Cancel"** for about four seconds, if she starts a correction straight after answering a question.

### What I tried
- **The built server against my own model of NOTES.md:** 3,750 random steps of reports, forms, answers, pairings, strikes and restores. Values, marks, outcomes, previews, questions and who may read each report all agreed.
- **Callers:** visitors and members on keepers' routes, a keeper on an admin's account, eight members adding one place at once and then its details, 20 repeats at once against the limit of 10, the limit of 500, and a kill and restart.
- **Text:** about 50 odd pairs of addresses, numbers, websites and hours, about 30 email addresses, 25 searches, and a name of 400,000 characters.
- **The page,** in scenes and in Chromium at three sizes: Back, Forward, a reload and an outage at the offer, a place hidden under an open dialog, and limits on every kind of input. Double taps and a held Enter saved nothing extra.
- **Junk and upgrades:** 1,000 junk reports took a member's list from 12 ms to 78, as NOTES.md says. An older build's data opened in this one. That build then refused data with a "Not the same" or a taken-up wording in it, and nothing was lost.

# Notes

## Open questions about the spec
Each has the answer that the app gives today.

- **May a question carry the other report's number among its detail's reports?** Yes, since questions were to stay as they are. The page doesn't show it. A member who reads the reply can tell which open reports came before that one, but not its time.
- **Can an invitation that already has an address outside ASCII be sent again?** Yes, to just that spelling, since it's to go on working and may have expired. Once it's withdrawn, the address is refused.
- **Is "doorstep freezers" or "step freeman" a search for step-free?** No. It takes the whole words "step" and "free", with only spacing or punctuation between them.

## Questions that the owner has decided
- **Where does a first value come from?** Whoever adds a place gives its opening values, which show at once, marked as checked once. A detail that she leaves blank takes two neighbors to fill in, like any other change.
- **What does "independently" ask for?** That the second neighbor can't copy the first. So a correction is sealed until it's accepted, except from a neighbor whose own is close to it or paired with it. Keepers have to read reports to strike them, and are trusted not to copy one. Nothing stops two people from talking. A status, an entrance or a kind has so few choices that a member can second one by trying each in turn.
- **Can one person get round the rule by adding a place?** Yes. A member can list "Rye Bakery." beside "Rye Bakery", with her own number, until a keeper hides it. A keeper can hide the real one and add her own, and listing the first again leaves both.
- **What if the mistake is only in spacing or capitals?** It can't be corrected, since SPEC.md ignores those. Two reports of "12 3rd Street" mark "1 23rd Street" as twice checked, and a link's path has the same trouble with capitals.
- **Does disabling a member cancel her reports?** No. They count until they're struck, one at a time, so one of hers can still be seconded.
- **Can junk be erased?** No, and each report on a listed place is read for each list. Two accounts that second each other's long names all day add about 20 ms to the directory and 70 ms to a member's list, until those places are hidden.
- **Does a strike undo a change?** Yes. The detail is worked out again with that report counting for nothing, so its value may go back, go blank, or go to one that's in two other people's latest reports. It can also stay because someone else had backed it, even one who has since changed her mind. The keeper is shown which before she strikes.
- **If someone's latest report is struck, does her earlier one count again?** No. She had taken it back, so nothing of hers counts until she reports again.
- **Are 555-0142 and 555 0142 the same?** Yes. A phone number's dashes, dots and brackets are saved as spaces, and a website is saved without `https://` or a final slash. In a name or an address, punctuation and accents count, though not which apostrophe is used. The dot on an i doesn't, since I is the capital of both i and the Turkish ı.
- **Is googlemail.com the same as gmail.com?** Yes. Accounts that already share a mailbox that way stay.
- **Can neighbors outvote a doubt?** No. It stays until the value changes, its author reports again, or a keeper strikes it.
- **Is a question about a place that has closed for good put on To check?** Yes, and it's counted, since the place is still listed and she needn't go there to answer.
- **Does "Not the same" count if she's no longer being asked when it arrives?** No. It's refused with a reason, as "Use this wording" is, so she's asked again if a restore or a new pairing brings that question back.
- **Is a keeper told that someone said no to her own correction?** Yes, on the desk, which shows every keeper every answer. She can't pair her own correction, or undo another keeper's pairing of it.
- **Does "Add my details to it" show a detail that the place lacks at once?** No. It's saved in her name and waits for a second neighbor, as rule 5 requires, and she's told so.
- **Does it take back a correction of hers that's waiting?** Yes, on each detail that she filled in, since only her latest report counts. That includes the name and the address, which she has to give as they're listed. The offer says so.
- **Is it offered for a place that has closed for good?** Yes, since that's still listed. The offer shows that it has closed, and her details don't reopen it.

## Rules that must always hold
Who may see and do what:

| | Sees | Does |
|-|-|-|
| A visitor | Each accepted value, the date it was last backed up, and a mark if it's in doubt | Joins |
| A member | Also the details that need a second check, her own reports, the wordings that she's asked about, who gave or backed each accepted value, and how many other reports are sealed | Adds a place, or her details to one that's already listed, reports what she found for one detail, and answers her questions |
| A keeper | Also every report, pairing and answer, the hidden places, and members' email addresses | Strikes and restores reports, pairs and unpairs corrections, hides and restores places, and invites and disables members |
| An admin | What a keeper sees | Also gives out roles |

1. A value is replaced only when two different people report the same new value after the current one was accepted. When they do, it's replaced at once.
2. Spacing and capitals make no difference to whether two reports are the same.
3. Only my latest report on a detail counts. Changing my mind doesn't undo a change that has already been made. But a correction that I take back while it's sealed is gone for good, whatever is struck or restored later. Both hold whichever route saves my report.
4. A report on one detail never changes another.
5. No one account can put a value of its own in a place that's already listed, not even a keeper's or an admin's.
6. Nobody else can report from my account, backdate a report, or rewrite or erase one.
7. Only a keeper can strike or restore a report, and a strike is in her own name. A struck report backs nothing and casts no doubt.
8. Only I and the keepers can read a correction of mine that hasn't been accepted, with one exception. While it's waiting at a listed place, a neighbor whose own waiting correction is close to it or paired with it is shown its wording, and isn't told that it's mine.
9. A visitor never learns who reported anything.
10. Only a keeper can hide a place or bring it back, and a place is never erased.
11. Joining and inviting never give one mailbox a second account, even when two requests come at once. The one exception is a mailbox whose first account or invitation already has an address outside ASCII.
12. Only keepers and admins ever see another person's email address.
13. Joining hours never changes the minutes of the week in which a place is open.
14. "Use this wording" either changes the value to the wording that she was shown, or saves nothing.
15. Closeness, pairing and "Not the same" never change a value, a mark or a date. Only two people's matching reports get a correction accepted.
16. Only a keeper can pair two corrections or undo that, and only if neither is her own.
17. Only I can say "Not the same" for my correction. I'm then never asked about those two reports again, and no other member is told.
18. "Add my details to it" saves every detail that she filled in, or none.
19. "Add my details to it" never lists a new place, and touches no place but the one that she was shown.
20. The address that a keeper reads beside a name is that account's own, whatever the name. No name changes how the words beside it read.
21. Only keepers and admins are sent the author, time or standing of another person's sealed report, though a question implies that it's waiting.
22. A search for step-free never finds a place whose entrance is anything else, or isn't known.

## Other rules
- Two addresses are one mailbox if they're equal apart from capitals, and everything from the first + up to the @. googlemail.com counts as gmail.com, where dots before the @ are ignored too. An address is saved, mailed and signed in with in full.
- Joining and inviting refuse an address that has any character outside ASCII, say why, and send no mail. Spaces around an address are dropped. An account or an invitation that already has such an address still works.
- A mailbox is taken by an account, even a disabled one, and by an invitation until that's withdrawn, even an expired one. An invitation can be sent again, to the same address. Joining tells nobody that a mailbox is taken until she has entered the code that was mailed to it.
- A place's name, kind and whether it's still in business are details too, and change by the same rule.
- An accepted value is shown as the first of its two reporters wrote it. A report that differs only in spacing, capitals or its kind of apostrophe backs it, and doesn't respell it.
- The marks ' ‘ ’ and ʼ count as one in matching, in a search, and in refusing a duplicate place. That goes for every report, whenever it was saved, apart from one that was taken back while it was sealed (rule 3).
- Hours are picked and not typed, so the same days and times match in whatever order they're entered. A closing time that isn't after the opening time is on the next day, and only midnight to midnight is shown as "24 hours". Hours that overlap are refused only if they start on the same day.
- Hours that start on the same day and touch are saved as one span, or refused if that would be over 24 hours. "Still right" backs the hours as they're shown, even ones that were saved unjoined.
- A phone number can't have an extension, and a website's host can't have an accent or a port.
- A value is saved without the invisible marks that reorder text, and "(0)" is dropped from a number that starts with +.
- "No phone", "No website", "No storefront" and "No set hours" are values like any other, but the directory's search doesn't look in them.
- A search with "step-free" or "step free" in it, in any capitals, finds only places whose accepted entrance is Step-free, even one that's in doubt. Its other words narrow that.
- A value is in doubt while a report that counts, made since it was accepted, says something else.
- A value is twice checked while two or more people's reports back it and it isn't in doubt. With fewer, it's checked once.
- "Last backed up" is the date of the newest report that backs the value and still counts. If there's none, it's the date that the value was accepted.
- A member is asked to check a detail that's in doubt, a blank that someone has offered a value for, and a value with fewer than two backers. She isn't asked while a correction of her own is waiting, or if she backs the value and no doubt is newer than her report.
- A value that nobody has backed up for 180 days is listed as getting old.
- Of a place that has closed for good, only the status and her questions are put on anyone's list.
- Two people's waiting corrections to one detail are close if they're equal apart from what matching ignores, and what README.md lists under its limits. They aren't if both are also that near the listed value.
- The author of each close or paired correction is asked about the other's wording: on sending her report, on the place's page and on To check. Several questions come oldest first.
- "Use this wording" is a new report of hers, under the usual limits, with the wording just as it was saved. Whoever can read it in the history sees that she took it up. "Not the same" isn't a report, and uses up no limit.
- Either answer is refused if she's no longer being asked about those two reports, as when she or the other has reported again.
- A pairing or an answer belongs to its two reports. It outlasts a strike and a restore, and doesn't pass to a later report, even one with the same wording.
- Any keeper can undo a pairing. Two that are close are still asked about after that.
- On To check, places with a question come first, and then those with a doubt, and so do the details in each card. A detail with questions counts once, and is under both Second checks and Yours.
- Each tab of To check shows its first 20 places, says how many more there are, and brings in 20 more at a time. Its count covers them all. Choosing another tab starts at 20 again, and Back or a reload keeps the number.
- Once she presses anything on a card, it keeps its spot in that order and stays shown while it has anything to check, until she leaves the tab. A dialog stays open whatever happens to its card.
- "Still right" is refused if the value has changed since it was shown, and a strike is refused if its effect has.
- A place can't be added if a listed one has the same name and address, or the same name where neither has an address. If just one does, she's shown it and offered "Add my details to it". Nothing is saved until she chooses that, and she can go back to her form.
- "Add my details to it" makes one ordinary report for each detail that she filled in, under the usual limits. It leaves the rest alone, and the status. She lands on the place's page, which says which details she backed, which have changed and which are waiting.
- It's refused if the place that she was shown is no longer the one listed match, or if a value is bad or over a limit, and she keeps her form. Each detail that's over a limit is named. For the limit of 500, those are the last on the form.
- In any 24 hours, a member can make 10 reports on one detail, and 500 in all, counting opening values.
- A hidden place takes no reports, and only keepers can see it.
- A report is open to every member if it got a value accepted, or backed the one that stood when it was made. Any other is sealed, and so is a struck one.
- Only an unstruck report can be struck, and only a struck one restored. A restore doesn't redo a change if either reporter has taken her correction back since the strike.
- A member's history lists the open reports and her own. It says how many others are sealed, including struck ones, and not where they come among the rest.
- Two members can have one name, even "Admin". In a history and on the desk, a keeper sees each author's email address with the name, and the desk's search finds it.
- A member's name is shown without line breaks or the invisible marks that reorder text, whenever it was saved. It reads in the direction of its first letter. Her address is in a box of its own, with an envelope.
- Her own name at the top of the page is cut short to fit beside the links. At a tablet's width it's left out, and so are the links' icons.
- The keeper's desk has the newest 1,000 reports on listed places, and any older one that's waiting. A detail's history has them all.
- The desk also groups the waiting corrections of each detail that has two or more, on listed places, in order of each detail's oldest, five details to a page.
- The reason for a strike is shown only to the report's author and the keepers.

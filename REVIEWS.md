# Reviews

## 2027-01-09, at 6c2153a
I found two small bugs, both on the lead's screens. I found no wrong verdict, missing flag or lost answer, and no leak beyond the limits that README.md gives.

### Bugs
1. **"Invite again" says that it invited someone, and sends nothing.**
   - Input: an admin invites Sam as a researcher, and Sam doesn't choose a password. Rae, another researcher, puts Sam on her panel, where he's listed as "Hasn't signed up". She presses his "Invite again".
   - Right answer: Sam is mailed a new link, or else Rae is told that only an admin can send one. A link lasts a week, and the screen for a forgotten password says to "ask to be invited again", so she relies on this button to get him in.
   - What it did: it said "Sam has been invited again.", and mailed nobody. The same button did mail a new link to an ordinary invitee.
2. **Settings can show the wrong threshold as the fixed one, and then won't save a title.**
   - Input: in a draft with a threshold of 75, type 80 in Settings and don't save. Open round 1 from elsewhere. Back in Settings, change the title and press Save.
   - Right answer: the threshold reads 75, or the 80 is marked as unsaved and can be discarded, as an unsaved briefing or group can. The title saves, since NOTES.md says that it can change at any time.
   - What it did: the field was locked at 80, above "Both numbers are fixed once the first round opens", while the study was judged at 75. Save was refused with "The threshold and the fewest ratings were fixed when round 1 opened." A reload clears it.

### For the owner to decide
README.md or NOTES.md allows each of these. I tried them, and each could hurt someone. The threshold is 75%, and the fewest ratings is 3.

1. **Dissenters who abstain settle a statement for good, with no flag.** Round 1 is 8, 8, 8, 1, 1. In round 2 the two dissenters abstain and then leave the panel. It's accepted with "2 abstained", and the report has nobody dropping out. NOTES.md's open question says that their 1s are restored if they later give no answer. Here that can't happen, since unflagged agreement can't be asked again.
2. **A near copy sheds its dissenters, and the report can say that it had no dropouts.** "Walk." gets 8, 8, 8, 1, 1, and the lead adds "Walk". In round 2 the dissenters skip both, but answer something else. "Walk." is flagged. "Walk" is accepted with no flag, and with "Dropouts in that round: 0". The table of rounds has 0 dropped out beside 1 "Flagged: dropouts", since it only counts people who answered nothing at all.
3. **The lead can read one person's answers.** She closes a round when the panel list shows that just one person has answered. The results have that person's ratings, reasons and abstentions, though there are too few ratings to settle anything. Should such a result keep them back, as a small group's does?
4. **Abstentions can be read off by group.** Four clinicians and four patients all answer. A result with 4 clinicians' ratings, 3 patients' and "1 abstained" shows that a patient abstained. One with 4 ratings, "Too few ratings from Patients" and "4 abstained" shows that at least two did. The ticket asks for these figures, but also says "never by group".
5. **A later flag tells what a small group's result hid.** In round 1 just two clinicians answer, with 1 and 1, so no group's figures are shown. In round 2 they drop out, and everyone else rates 8. The flag names Clinicians, so the panel learns which group dissented, and the lead may learn who.
6. **A researcher can tell who has an account.** Inviting an address to her own study lists it as "On the panel" or "Hasn't signed up". If she sits on the only other panel, that all but tells her who else does.
7. **A disabled account can hold a study up.** A disabled lead's round goes on taking answers, and no admin can close it. A disabled panelist counts toward the three that a round needs, so one opens that can settle nothing.

### What I tried
All of it was on the built server, with the screens in Chromium.
- 300 random studies of up to five rounds, against a model of my own, comparing both spreadsheets and the attendance. They had groups, abstentions, changed answers, leaving and returning, going back to a wording, asking again, and 20 kills of the server.
- A stranger, a removed panelist, a repeated save, and 40 races of eight answers with a Close.
- 100 panelists and 200 statements for ten rounds, with six groups and with none, and for five rounds with the longest statements and reasons. Closing a round always took under a second.
- Data from the first release (bd3a466), upgraded in the middle of a round.
- Two tabs on one answer, Back, a reload, a slow or offline save across a rewording, and a second person on the same browser. I also looked at the phone and print layouts.
- Odd titles, reasons, dates and invitation lines, and a mail relay that refused or put off some addresses among good ones.

## 2027-01-09, a second review, at 30ff48f
I looked where the review above didn't, and found two small bugs, both on the rating screen. I found no wrong verdict, missing flag or lost answer. The code hasn't changed since that review, so its two bugs are still open.

### Bugs
1. **In a high-contrast theme, a panelist can't see which rating they've chosen.**
   - Input: turn on forced colors, as a Windows contrast theme does. I used Chromium's emulation, both light and dark. On the rating screen click 2, and then type a reason.
   - Right answer: 2 is marked as chosen. People with poor sight use these themes, and have to be able to check a rating before they save it.
   - What it did: 2 was selected, but all nine boxes looked alike. The screen looked the same with 8 selected. The spread's bars were invisible too, though their counts showed.
2. **Someone who missed a round isn't offered "Use my last answer", or shown that answer while they rate.**
   - Input: the threshold is 75%. "Walk." gets 8, 8, 8, 1, 1 in round 1. In round 2 the dissenters skip it, so it's accepted and flagged. The lead asks it again, and a dissenter opens it in round 3.
   - Right answer: the button is there, and repeats their 1 and its reason. NOTES.md says that it repeats an answer "if the wording is the same", and SPEC.md that panelists see the spread "beside their own answer". These are the people whom "Ask again" is for, and the flag on that screen counts their last ratings.
   - What it did: there was no button and no answer of theirs, just round 2's three reasons for agreeing. Someone who had answered in round 2 got both. The dissenter's answer was still in the statement's history, under Results.

### For the owner to decide
None of these breaks a rule in NOTES.md. I tried each, and each could hurt someone.

1. **What the lead types beside an address isn't private, and she can't take it back.** She pastes a spreadsheet's row with four cells: Ann Lee, ann@x.org, stroke survivor, likely to object. Ann's new account is named "Ann Lee stroke survivor likely to object", which Ann sees at the top of her screens, and admins see under People. The Panel screen asks for just a name and an address, but also says "Only you can see this list". Inviting her again as "Ann Lee" corrects that list, so it looks mended, but Ann and the admins still see the old name.
2. **"Use my last answer" links a person's answers across rounds.** It copies the reason word for word, and doesn't warn of that. Five people rate in round 1. In round 2 four press it, and one of them then changes the rating. Everyone can see that whoever wrote "Unclear" moved from 5 to 3. The lead sees who didn't answer, and that just the 1 with "Costly" has gone, so she learns that person's rating and reason even though nothing is flagged. README.md warns that a reason can give its writer away, but not that this button does it.
3. **Pasting the list again puts back someone who chose to leave.** A panelist leaves. To add one expert, the lead pastes her whole list with a new line. The leaver is back "On the panel" and is mailed a new invitation, and she isn't asked or told. It also undoes leaving for someone who has withdrawn their consent.
4. **A round's mail sends people to a link that has expired.** The lead invites Zed, and opens round 1 eight days later, before he has chosen a password. That mail and her reminder both say "First choose a password, with the link in our other email". The link is refused, and "Get a new link" mails nothing, though its screen does say to ask for another invitation. Her list just says "Hasn't signed up", so nothing tells her that he can't get in until she presses "Invite again".

### What I tried
It was on the built server and in Chromium, apart from the passing of days, which was in a scene.
- Printing a report of 200 statements and six groups, and printing in dark mode. Long results and panel tables, other time zones, and tablet widths, where the tables are cramped and scroll sideways.
- Rows that move while a dialog or an editor is open, reordering by keyboard, odd thresholds, a half-typed date, and a refused reason followed by an abstention.
- A session that ends under a typed answer, followed by the same person or another. Being removed and put back while rating, and going Back to typing for a wording that has since changed.
- A very slow first load. A click on a rating is ignored until the page's script comes, though a reason can be typed by then.
- Markup and control characters in statements and reasons, formulas in both spreadsheets, and small rewordings, such as 0.5 to 5, in the diff.
- 99 panelists saving at once in a study of 200 statements, while 100 clients polled for changes. No save failed, and the slowest took under 0.1 s.
- Inviting someone who was already invited in another role, ADMIN_EMAIL set to an existing account, and SITE_URL with a path or a trailing slash.
- A data file cut short, which the server refuses to start on, and a mail relay that's down for four days, after which the mail that waited had been given up.
- I couldn't try `stet deploy docker` or out/backup, since this toolchain lacks the tool that makes them.

# Reviews

## 2027-01-09, at 6c2153a
I found two small bugs, both on the lead's screens. I found no wrong verdict, missing flag or lost answer, and no leak beyond the limits that README.md gives.

### Bugs
1. **"Invite again" says that it invited someone, and sends nothing.**
   - Input: an admin invites Sam as a researcher, and Sam doesn't choose a password. Rae, another researcher, puts Sam on her panel, where he's listed as "Hasn't signed up". She presses his "Invite again".
   - Right answer: Sam is mailed a new link, or else Rae is told that only an admin can send one. A link lasts a week, and the screen for a forgotten password says to "ask to be invited again", so she relies on this button to get him in.
   - What it did: it said "Sam has been invited again.", and mailed nobody. The same button did mail a new link to an ordinary invitee.
2. **Settings can show the wrong threshold as the fixed one, and then won't save a title.**
   - Input: in a draft with a threshold of 75, type 80 in Settings and don't save. Open round 1 from elsewhere. Back in Settings, change the title and press Save.
   - Right answer: the threshold reads 75, or the 80 is marked as unsaved and can be discarded, as an unsaved briefing or group can. The title saves, since NOTES.md says that it can change at any time.
   - What it did: the field was locked at 80, above "Both numbers are fixed once the first round opens", while the study was judged at 75. Save was refused with "The threshold and the fewest ratings were fixed when round 1 opened." A reload clears it.

### For the owner to decide
README.md or NOTES.md allows each of these. I tried them, and each could hurt someone. The threshold is 75%, and the fewest ratings is 3.

1. **Dissenters who abstain settle a statement for good, with no flag.** Round 1 is 8, 8, 8, 1, 1. In round 2 the two dissenters abstain and then leave the panel. It's accepted with "2 abstained", and the report has nobody dropping out. NOTES.md's open question says that their 1s are restored if they later give no answer. Here that can't happen, since unflagged agreement can't be asked again.
2. **A near copy sheds its dissenters, and the report can say that it had no dropouts.** "Walk." gets 8, 8, 8, 1, 1, and the lead adds "Walk". In round 2 the dissenters skip both, but answer something else. "Walk." is flagged. "Walk" is accepted with no flag, and with "Dropouts in that round: 0". The table of rounds has 0 dropped out beside 1 "Flagged: dropouts", since it only counts people who answered nothing at all.
3. **The lead can read one person's answers.** She closes a round when the panel list shows that just one person has answered. The results have that person's ratings, reasons and abstentions, though there are too few ratings to settle anything. Should such a result keep them back, as a small group's does?
4. **Abstentions can be read off by group.** Four clinicians and four patients all answer. A result with 4 clinicians' ratings, 3 patients' and "1 abstained" shows that a patient abstained. One with 4 ratings, "Too few ratings from Patients" and "4 abstained" shows that at least two did. The ticket asks for these figures, but also says "never by group".
5. **A later flag tells what a small group's result hid.** In round 1 just two clinicians answer, with 1 and 1, so no group's figures are shown. In round 2 they drop out, and everyone else rates 8. The flag names Clinicians, so the panel learns which group dissented, and the lead may learn who.
6. **A researcher can tell who has an account.** Inviting an address to her own study lists it as "On the panel" or "Hasn't signed up". If she sits on the only other panel, that all but tells her who else does.
7. **A disabled account can hold a study up.** A disabled lead's round goes on taking answers, and no admin can close it. A disabled panelist counts toward the three that a round needs, so one opens that can settle nothing.

### What I tried
All of it was on the built server, with the screens in Chromium.
- 300 random studies of up to five rounds, against a model of my own, comparing both spreadsheets and the attendance. They had groups, abstentions, changed answers, leaving and returning, going back to a wording, asking again, and 20 kills of the server.
- A stranger, a removed panelist, a repeated save, and 40 races of eight answers with a Close.
- 100 panelists and 200 statements for ten rounds, with six groups and with none, and for five rounds with the longest statements and reasons. Closing a round always took under a second.
- Data from the first release (bd3a466), upgraded in the middle of a round.
- Two tabs on one answer, Back, a reload, a slow or offline save across a rewording, and a second person on the same browser. I also looked at the phone and print layouts.
- Odd titles, reasons, dates and invitation lines, and a mail relay that refused or put off some addresses among good ones.

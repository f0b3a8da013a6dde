# Notes

## Who may see and do what
- An **admin** invites researchers, gives roles and disables accounts. That opens nobody's study to them. They may lead a study, but not sit on a panel.
- A **researcher** or an admin can start a study, and is then its **lead**. She writes its statements, chooses its panel and any groups, and opens and closes its rounds. She sees who has answered, and each round's results once it has closed.
- A **panelist** rates the statements of the open round or abstains, and sees their own answers, their own group and the results of closed rounds. They don't see who else is on the panel, anyone else's group, or a wording that hasn't been put to it yet.
- **Anyone else,** including someone who has left the panel, can't tell that the study exists.

## Rules that always hold
1. A panelist never sees who gave a rating or a reason, and isn't told that two came from one person. Its limit is that a flag tells how its dropouts had rated. That names nobody, but a reader may then tell which unsigned reason was a dropout's, or guess that two flags are due to one person. README.md has the limits that groups add.
2. Nobody sees another person's answer until its round has closed, not even the lead.
3. Ratings of different wordings are never pooled. An answer from an old screen is refused.
4. Agreement is judged on exact counts, and never on a rounded percentage.
5. Agreement is always flagged if it would be undone by restoring the last ratings of all who gave no rating, whether they left, skipped or abstained.
6. The threshold, the fewest ratings and the groups can't change once the first round has opened.
7. Only a current panelist can answer, only for themselves, and only while the round is open. Each has one answer to a statement in a round.
8. No answer is ever deleted, and closing a round counts every answer that was given in it.
9. What a round asked, what it found and its figures never change, and a statement that has been asked is never removed or renumbered.
10. Only the lead changes a study, and she can't be on its panel.
11. Rounds go in order, and a finished study stays finished. Its statements don't change, and nobody joins its panel.
12. A settled statement isn't reworded, and is only asked again if its agreement is flagged. Every other statement is asked in the next round.
13. No change makes anyone both an admin and a current panelist.
14. Everyone in a round rates under the same briefing, and a finished study's briefing never changes.
15. In a study that has groups, no statement is accepted or rejected unless every group, counted by itself, reached that verdict.
16. When any group gave too few ratings, the result is the same whoever gave which rating.
17. Nobody's group changes once they've answered, even if they leave and come back.
18. An abstention is never counted as a rating.
19. Nobody is told who else abstained, not even the lead. README.md has what can be worked out from the counts.
20. What the lead types beside an address reaches nobody else.
21. A pasted list never puts back someone who has left.

## Other rules
- Ratings go from 1 to 9. 1 to 3 disagree, 4 to 6 are unsure, and 7 to 9 agree. Each needs a reason.
- A statement is accepted if at least the threshold's share of its ratings agree, and rejected if that share disagree. The threshold is from 51% to 100%.
- The lead also fixes the fewest ratings that can settle a statement, which is at least two.
- A statement's dropouts are those who rated it in an earlier round and gave it no rating in this one, whether they left, were removed, skipped it or abstained.
- The briefing can change in a draft and between rounds, and its old text isn't kept. At other times a save that changes it is refused whole. The title can change at any time.
- Dropouts whose last rating was of another wording are counted as people, never by their ratings. Agreement is also flagged if it would be lost had they rated against it.
- A flag reads "Flagged: dropouts" if restoring last ratings would undo the agreement, and otherwise "Flagged: reworded". The results' filter, the totals and the report's table of rounds keep the two apart.
- Flagged agreement of either kind settles a statement, and the lead may ask it again.
- A statement isn't flagged for people who never rated it, even if it's a near copy of one that they did. If it was first asked after round 1, the report says in which round, and gives that round's dropouts from its table of rounds.
- The lead isn't shown who gave a rating. But she sees who has answered, so she can sometimes work it out, as when one person drops out.
- The rating screen shows a panelist's latest answer to the statement from any closed round, and which round that was. "Use my last answer" repeats it if it was to the wording now asked. Otherwise the screen says that it wasn't, and has no button, even if an older answer of theirs was. It's only marked on its own round's spread.
- Statements are added and reworded between rounds, and never during one.
- A wording is its text, apart from spacing of any kind, invisible characters, and whether an accent is typed as one character or two. Case counts, and so do letters of other alphabets that look alike. Going back to an earlier text is going back to that wording, exactly as it was asked.
- Statements can't be reordered once round 1 has opened, and a new one goes last. Until it's asked it can be removed, and any newer ones then move up.
- No two statements in a study read the same, and a text that has been asked as one statement can't be given to another, since its dropouts wouldn't go with it. A clash that an earlier release saved stays until the lead rewords it.
- Percentages are shown rounded down.
- In forced colors, light or dark, the chosen rating or "Outside my expertise" stands out, every spread's bars show, and the current section's name can be read.
- A round's date is only a request. It can't be in the past, and the round stays open until the lead closes it.
- A round doesn't open unless it has something to ask, and the panel is large enough to settle it.
- The lead may invite people until the study finishes, including during a round. Someone who leaves or is removed loses access, and their answers still count, even in the open round.
- A finished study's panelists can leave or be removed, which changes no result or figure. Nobody can be added, put back or renamed.
- A researcher can tell whether an address has an account, by inviting it to a study of her own.
- An account that a panel invitation makes goes by its address, even one of over 100 characters, until its owner sets a name or an admin invites it by name under People. Neither changes the lead's list. Inviting an existing account to a panel doesn't rename it.
- An address is listed once on a panel and counted once, whatever its capitals, even if an earlier release gave it two seats. If a list has it twice, the last line gives its name.
- A closed account keeps its seat until the lead removes it, and counts toward the size that a round needs, its progress and the number reminded. If its invitation was withdrawn, inviting the address again replaces that seat.
- Once its invitation has been withdrawn, a closed seat's address may be invited as an admin. That makes a new account, which has no seat and can't get one. The panel lists the address as "Account closed" until the lead removes it.
- An invitation list that has the address of anyone shown as "Left" is refused whole, whatever its capitals, and even if the lead removed them. The message names the first such address as she typed it. Only "Invite again" on a row that reads "Left" puts them back.
- An invitation list that has an admin's address is refused whole, even if that admin is disabled or has no password yet. The message names the address.
- Nobody is made an admin while they're on a panel, even a finished study's. The message names no study.
- A panelist is mailed when they're seated, when a round opens and when the study finishes. The lead can remind those who haven't finished, once in 24 hours for each round.
- A demoted lead goes on leading her study, but can't invite anyone. Nobody takes over from a disabled lead, so her open round stays open. An admin can enable her again.
- Only a study that hasn't started can be deleted.
- A study has up to 200 statements, and 100 panelists at a time.

## Abstaining
- An answer is a rating with its reason, or an abstention, which the rating screen calls "Outside my expertise". An abstention has no reason. Either can replace the other until the round closes, and "Use my last answer" repeats either if the wording is the same.
- An abstention counts toward progress and toward who took part, and fixes its giver's group. Until the round closes, nobody else can tell it from a rating.
- It counts neither for nor against a statement, nor toward the fewest ratings, in the whole panel or in a group.
- Both flags are just what they'd be had those who abstained skipped the statement. So someone who only ever abstained on it has no rating to restore, and raises neither. The report's "Dropped out" only counts people who answered nothing in the round.
- The method and every flag's explanation say that dropouts include people who rated and then abstained, but never how many did, or whether any did.
- A panelist sees their own abstention wherever they'd see their own rating.
- Once the round closes, the statement's history, the rating screen and the report say "2 abstained", or nothing if nobody did. That's one number for the whole panel, even when a group gave too few ratings.
- The results spreadsheet has "abstained" straight after "rated 9". It's empty on a group's row, and 0 for a round that closed before anyone could abstain. The reasons spreadsheet has no row for an abstention.

## Groups
- A draft has two to six groups, or none, and they can be named as it's created. With groups, the fewest ratings is at least 3.
- A group's name has 1 to 40 characters. No two read the same, as wordings do, whatever their capitals.
- Renaming a group keeps its people. Removing it leaves them with none, even if a group of that name is added again.
- Each invitation list is for one of the study's groups, and moves anyone on it who was in another. If one of those has answered, the list is refused whole, and the message names the address. "Invite again" keeps a person's group.
- The lead can move someone until they first save an answer, even if they've left, but not once the study has finished.
- A group's size counts those who are on the panel now, including closed accounts.
- No round opens, whether it's the first or a later one, until every panelist has a group and each group has at least as many people as the fewest ratings. The message says what's missing. During a round, a group may fall below that.
- Each group is judged by itself, with the study's threshold and fewest ratings. A statement is accepted if every group accepts it, rejected if every group rejects it, and otherwise open.
- Dropouts are restored to their own group. Agreement is "Flagged: dropouts" if that would undo it in any group, and otherwise "Flagged: reworded" if any group's dropouts from another wording might. The flag names just the groups that raise its kind, and no counts of dropouts are shown or sent with it. An open statement has no flag, whatever its groups' verdicts are.
- A statement's history and the rating screen show each group's spread, median and verdict, in the order that the lead added them. Reasons stay in one list, with no group.
- If the groups' verdicts aren't all the same, the result has the badge "Groups differ". The results' filter offers that as "Still open, groups differ".
- If any group gave fewer than the fewest ratings, the statement is open, and that result has no figures or verdict for any group, for anyone. It reads "Too few ratings from" each such group, and has no "Groups differ" badge.
- The report names the groups and states the rule. It gives each group's counts under each statement, and how many of each group took part in each round and dropped out.
- With groups, the results spreadsheet has a last column, "group". That's empty on the whole panel's row, which has the statement's verdict and warning. A row follows for each group that's shown, with the warning only if the flag names it.

# Notes

README.md explains the words that are used here, and has the limits of these rules.

## Rules that always hold
1. A panelist never sees who gave a rating or a reason, and isn't told that two came from one person. Nobody is told who else abstained, not even the lead.
2. Nobody sees another person's answer until its round has closed, not even the lead. Until then, nobody else can tell an abstention from a rating.
3. A panelist doesn't see who else is on the panel, anyone else's group, or a wording that hasn't been put to the panel yet. What the lead types beside an address reaches nobody else.
4. Only its lead and its current panelists can tell that a study exists. Only the lead changes it, and she can't be on its panel.
5. No change makes anyone both an admin and a current panelist.
6. Only a current panelist can answer, only for themselves, and only while the round is open. Each has one answer to a statement in a round.
7. No answer is ever deleted, and closing a round counts every answer that was given in it, even by someone who has since left or been removed.
8. Ratings of different wordings are never pooled. An answer from an old screen is refused.
9. An abstention is never counted as a rating, whether for a statement, against it or toward the fewest ratings.
10. Agreement is judged on exact counts, and never on a rounded percentage.
11. Agreement is always flagged if it would be undone by restoring the last ratings of all who gave no rating, whether they left, skipped or abstained.
12. In a study that has groups, no statement is accepted or rejected unless every group, counted by itself, reached that verdict.
13. When any group gave too few ratings, the result is the same whoever gave which rating.
14. The threshold, the fewest ratings and the groups can't change once the first round has opened.
15. Nobody's group changes once they've answered, even if they only abstained, or leave and come back.
16. The briefing and the statements only change in a draft or between rounds, so everyone in a round rates the same texts under the same briefing. At other times, a save that changes the briefing is refused whole.
17. A settled statement isn't reworded, and is only asked again if its agreement is flagged. Every other statement is asked in the next round.
18. What a round asked, what it found and its figures never change, and a statement that has been asked is never removed or renumbered.
19. Rounds go in order, and a finished study stays finished. Its panelists can leave or be removed, but nobody is added, put back, renamed or moved to another group.
20. A pasted list never puts back someone who has left or been removed. Only "Invite again" on their row does.

## Other rules
### Studies and rounds
- The threshold is from 51% to 100%. The fewest ratings is at least 2, or at least 3 with groups.
- The title can change at any time. A briefing's old text isn't kept.
- Only a study that hasn't started can be deleted, and it can't finish before its first round.
- No round opens unless it has something to ask, and the panel has at least as many people as the fewest ratings. With groups, that goes for each group, and every panelist needs one. The message says what's missing. During a round, a group may fall below that.
- A round's date is only a request. It can't be in the past, and the round stays open until the lead closes it.
- A panelist is mailed when they're seated, when a round opens and when the study finishes. The lead can remind those who haven't finished, once in 24 hours for each round.
- A demoted lead goes on leading her study, but can't invite anyone or put them back. Nobody takes over from a disabled lead, so her open round stays open until an admin enables her again and she closes it.

### Statements
- A wording is its text, apart from spacing of any kind, invisible characters, and whether an accent is typed as one character or two. Case counts, and so do letters of other alphabets that look alike. Going back to an earlier text is going back to that wording, exactly as it was asked.
- No two statements in a study read the same, and a text that has been asked as one statement can't be given to another, since its dropouts wouldn't go with it. A clash that an earlier release saved stays until the lead rewords it.
- A statement that's added after round 1 has opened can be removed until it's asked, and any newer ones then move up.

### Answers
- An abstention has no reason. Until the round closes, a rating and an abstention can replace each other.
- A panelist sees their own abstention wherever they'd see their own rating.
- The rating screen shows a panelist's latest answer to the statement from any closed round, and which round that was. It's only marked on its own round's spread.
- "Use my last answer" repeats that rating or abstention if it was to the wording now asked. Otherwise the screen says that it wasn't, and has no button, even if an older answer of theirs was.
- In forced colors, light or dark, the chosen rating or "Outside my expertise" stands out, every spread's bars show, and the current section's name can be read.

### The panel
- The lead may invite people until the study finishes, including during a round.
- A list of invitees is refused whole if it has any of these addresses, whatever its capitals. The message names the first of that kind as she typed it.
  - One that the panel shows as "Left".
  - An admin's, even if they're disabled or have no password yet.
  - That of someone who has answered, if the list is for another group.
- An address is listed once on a panel and counted once, whatever its capitals, even if an earlier release gave it two seats. If a list has it twice, the last line gives its name.
- An account that a panel invitation makes goes by its address, even one of over 100 characters, until its owner sets a name or an admin invites it by name under People. Neither changes the lead's list.
- A closed account keeps its seat until the lead removes it. It counts toward the size of the panel and of its group, a round's progress and the number reminded.
- If a closed account's invitation was withdrawn, inviting its address to the panel again replaces that seat. The address may also be invited as an admin, which makes a new account that has no seat. The panel then lists it as "Account closed" until the lead removes it.
- The refusal to make a panelist an admin applies to a finished study's panel too, and names no study.

### Groups
- Groups can be named as a study is created, or while it's a draft. A name has 1 to 40 characters. No two read the same, as wordings do, whatever their capitals.
- Renaming a group keeps its people. Removing it leaves them with none, even if a group of that name is added again.
- Each list of invitees is for one of the study's groups, and moves anyone on it who was in another. "Invite again" keeps a person's group.
- The lead can move someone until they first save an answer, even if they've left. A group's size only counts those who are on the panel now.
- A statement's history and the rating screen show each group's spread, median and verdict, in the order that the lead added them. Reasons stay in one list, with no group.
- If the groups' verdicts aren't all the same, the result has the badge "Groups differ". The results' filter offers that as "Still open, groups differ".
- If any group gave too few ratings, the statement is open, and nobody is shown any group's figures or verdict for that round. The result reads "Too few ratings from" each such group, in place of "Groups differ".

### Results and the report
- Percentages are shown rounded down.
- The results' filter, the totals and the report's table of rounds keep the two flags apart.
- With groups, "Flagged: dropouts" in any group comes before "Flagged: reworded" in another, and the flag names just the groups that raise its kind. An open statement has no flag, whatever its groups' verdicts are.
- The method and every flag's explanation say that dropouts include people who rated and then abstained, but never how many did, or whether any did.
- A statement's history, the rating screen and the report say "2 abstained", or nothing if nobody did. That's one number for the whole panel, even when a group gave too few ratings.
- The report's "Dropped out" counts those who answered nothing in the round, but had answered in an earlier one. Someone who only abstained took part.
- With groups, the report names them and states the rule. It gives each group's counts under each statement, and how many of each group took part in each round and dropped out.
- The results spreadsheet has "abstained" straight after "rated 9". It's empty on a group's row, and 0 for a round that closed before anyone could abstain. The reasons spreadsheet has no row for an abstention.
- With groups, the results spreadsheet has a last column, "group". That's empty on the whole panel's row, which has the statement's verdict, and its flag under "warning". A row follows for each group that's shown, with the flag only if it names that group.

# Notes

## Open questions
- **Should a new statement be flagged for people who left before it was asked?** Here it isn't, since they never rated it. So a near copy of a stuck statement, added once its dissenters have gone, can be accepted with no flag, though the report counts the round's dropouts. The alternative is to warn whenever the study's dropouts could have undone an agreement, which would flag most late statements.
- **What happens to a dropout's rating when the statement is reworded?** The brief says to restore dropouts' last ratings, and also never to pool ratings of different wordings. Restoring only those of the same wording would let a small edit wash out the warning. So a rating of another wording is never counted, but its giver is: agreement also gets a warning if it would be lost had those people rated against it.
- **Does flagged agreement settle a statement?** Here it does, and the warning goes wherever the verdict goes. The lead may choose to ask it again.
- **May the lead know who gave a rating?** The brief only hides that from panelists. No screen or download tells the lead either. But she sees who has answered, so she can sometimes work it out, as when one person drops out.
- **May someone be removed from a finished study's panel?** Here the lead can still remove a panelist, and a panelist can still leave, since that's the only way to end their access. It changes no result or figure. Nobody can be added, put back or renamed.
- **How much may a flag say?** It tells the panel how many dropouts had disagreed, been unsure and agreed. That names nobody. But if a statement's only dissenter drops out, a reader can tell which unsigned reason was the dropout's, and may guess that two such flags are due to one person.
- **May a researcher learn who has an account?** By inviting an address to a study of her own, she sees whether it has signed up. If she's on a panel, that hints at who else is. Hiding it would also hide from every lead who still has to sign up.
- **What becomes of a study whose lead is demoted or disabled?** Here a demoted lead goes on leading it, but can't invite anyone. Nobody can take over from one who is disabled, so her open round stays open.

## Who may see and do what
- An **admin** invites researchers, gives roles and disables accounts. That opens nobody's study to them. They may lead a study, but not sit on a panel.
- A **researcher** or an admin can start a study, and is then its **lead**. She writes its statements, chooses its panel, and opens and closes its rounds. She sees who has answered, and each round's results once it has closed.
- A **panelist** rates the statements of the open round, and sees their own answers and the results of closed rounds. They don't see who else is on the panel, or a wording that hasn't been put to it yet.
- **Anyone else,** including someone who has left the panel, can't tell that the study exists.

## Rules that always hold
1. A panelist never sees who gave a rating or a reason, and isn't told that two came from one person.
2. Nobody sees another person's answer until its round has closed, not even the lead.
3. Ratings of different wordings are never pooled. An answer from an old screen is refused.
4. Agreement is judged on exact counts, and never on a rounded percentage.
5. Agreement is always flagged if restoring dropouts' last ratings would undo it.
6. The threshold can't change once the first round has opened.
7. Only a current panelist can answer, only for themselves, and only while the round is open. Each has one answer to a statement in a round.
8. No answer is ever deleted, and closing a round counts every answer that was given in it.
9. What a round asked, what it found and its figures never change, and a statement that has been asked is never removed or renumbered.
10. Only the lead changes a study, and she can't be on its panel.
11. Rounds go in order, and a finished study stays finished. Its statements don't change, and nobody joins its panel.
12. A settled statement isn't reworded, and is only asked again if its agreement is flagged. Every other statement is asked in the next round.
13. No change makes anyone both an admin and a current panelist.
14. Everyone in a round rates under the same briefing, and a finished study's briefing never changes.

## Other rules
- Ratings go from 1 to 9. 1 to 3 disagree, 4 to 6 are unsure, and 7 to 9 agree. Each needs a reason.
- A statement is accepted if at least the threshold's share of its ratings agree, and rejected if that share disagree. The threshold is from 51% to 100%.
- The lead also fixes the fewest ratings that can settle a statement, which is at least two.
- A statement's dropouts are those who rated it in an earlier round and not in this one, whether they left, were removed or just skipped it.
- The briefing can change in a draft and between rounds, and its old text isn't kept. At other times a save that changes it is refused whole. The title can change at any time.
- Statements are added and reworded between rounds, and never during one.
- A wording is its text, apart from spacing of any kind, invisible characters, and whether an accent is typed as one character or two. Case counts, and so do letters of other alphabets that look alike. Going back to an earlier text is going back to that wording, exactly as it was asked.
- Statements can't be reordered once round 1 has opened, and a new one goes last. Until it's asked it can be removed, and any newer ones then move up.
- No two statements in a study read the same, and a text that has been asked as one statement can't be given to another, since its dropouts wouldn't go with it. A clash that an earlier release saved stays until the lead rewords it.
- Percentages are shown rounded down.
- A round's date is only a request. It can't be in the past, and the round stays open until the lead closes it.
- A round doesn't open unless it has something to ask, and the panel is large enough to settle it.
- The lead may invite people until the study finishes, including during a round. Someone who leaves or is removed loses access, and their answers still count, even in the open round.
- An address is listed once on a panel and counted once, whatever its capitals, even if an earlier release gave it two seats. If a list has it twice, the last line gives its name.
- A closed account keeps its seat until the lead removes it, and counts toward the size that a round needs, its progress and the number reminded. If its invitation was withdrawn, inviting the address again replaces that seat.
- An invitation list that has an admin's address is refused whole, even if that admin is disabled or has no password yet. The message names the address.
- Nobody is made an admin while they're on a panel, even a finished study's. The message names no study.
- A panelist is mailed when they're seated, when a round opens and when the study finishes. The lead can remind those who haven't finished, once in 24 hours for each round.
- Only a study that hasn't started can be deleted.
- A study has up to 200 statements, and 100 panelists at a time.

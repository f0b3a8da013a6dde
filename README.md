# Consensus Rounds

A web app for Delphi studies. A researcher puts statements to a panel of experts, who privately rate each one and give a reason. When she closes a round, they see the spread and the unsigned reasons beside their own answer, and then rate the unsettled statements again. Each statement is accepted, rejected or still open, and agreement is flagged if it comes from dissenters dropping out. She can reword what's stuck, remind the panel by mail, and print or download a report.

    ADMIN_EMAIL=you@example.org ADMIN_PASSWORD=… stet run --watch    # http://127.0.0.1:8081

Sign in with those, set your name on the account screen, and start a study. Everyone else is invited, by a link in a mail, which `stet run` prints. Admins invite other researchers on the People screen, and can demote or disable each other. `stet test` runs the tests, and `stet prove` the proofs. The tests and `--watch` need Node 22.15 or later.

A flag reads "Flagged: dropouts" if restoring dropouts' last ratings would undo the agreement, and "Flagged: reworded" if those who last rated another wording only might.

A panel can have two to six groups, such as clinicians and patients. Each is then judged by itself, with its own dropouts, and a statement is only settled if they all reach the same verdict. Results show each group beside the whole panel, unless one of them gave too few ratings. Groups reveal more about who said what, so read their limits below.

A panelist who can't judge a statement can answer "Outside my expertise". That abstention counts as an answer, but never as a rating, and a result only says how many abstained. Someone who rated a statement and then abstains is one of its dropouts, so the flags are just what they'd be had they skipped it.

NOTES.md has the rules.

## What's proved
The proofs start from the saved answers. That an answer is saved as the panelist chose it, whether it's a rating or an abstention, is only tested. They also trust the store to keep what it's given, and don't cover what an earlier release saved.

- **Verdicts.** A statement is accepted or rejected exactly when enough people rated it and the threshold's share is on that side, with no rounding. With groups, that has to be so in every group.
- **Counting.**
  - Closing a round gives a result to every statement that it asked.
  - A result has just that round's ratings of that wording. Their order depends only on what they say.
  - The statement's dropouts are all who rated it earlier and gave it no rating in that round, whether they left, skipped or abstained. Each is counted once, by their last rating. If that was of another wording, they're counted as a person and not as a rating.
  - A result names just the groups that gave too few ratings. If there are any, it has no group's figures. Otherwise it has each group's own ratings and dropouts.
- **Abstaining.**
  - Each answer is counted once, as a rating or as an abstention.
  - The panel and each group have the same ratings and the same dropouts as if those who abstained had skipped the statement.
  - That an abstention counts toward progress and attendance is only tested.
- **Flags.** Agreement is "Flagged: dropouts" exactly when restoring dropouts' last ratings would undo it. Agreement with no flag would also stand if those who last rated another wording came back, however they rated. With groups, both hold for each group by itself.
- **What's sent to the results and rating screens.** Each verdict, each "Flagged: dropouts", and the numbers who agreed, disagreed, were unsure and abstained are those of one of the study's saved results. With groups, a flag comes with no counts of dropouts. These are only tested:
  - That it's the right statement's result, that the results table has the latest round's, and that none is missing.
  - With groups, that "Flagged: reworded" is sent when it should be, and which groups a flag names. Without groups, that flag is proved too.
  - The medians, the spread from 1 to 9 and the list of reasons.
  - The verdicts and figures in the lead's list of statements, her report and her downloads.
- **Anonymity.** This covers the replies that src/privacy.stet lists. It doesn't cover the lead's panel list, downloads, mail, or how long a reply takes. What the results themselves can give away is under "Limits".
  - Other people's answers only reach a panelist in a closed round's result. Nothing else that they're sent about their studies depends on those answers, even a refusal.
  - Until a round closes, the lead can see who has answered, but not what they said or whether they abstained.
  - A statement's results are the same if two people swap their answers to it in every round. With groups, the two have to be in the same one. So results alone don't show who gave a rating or who abstained, or that answers to two statements came from one person. That they don't link one person's answers across rounds is only tested.
  - If a group gave too few ratings, that round's result for the statement is the same whoever gave which answer, across groups too. That includes who abstained, so long as the same groups are short. A later round's flag can still tell more.
- **No change to the saved data can break these:**
  - Only a current panelist answers, for themselves, in the open round, and to the wording that it asked. No answer is deleted.
  - Once round 1 has opened, nobody's group changes if they've saved an answer.
  - The threshold, the fewest ratings and the groups are fixed once round 1 opens. Rounds go in order, and a finished study stays finished.
  - The briefing and the statements only change in a draft or between rounds, and never once the study has finished.
  - After round 1 opens, no statement moves, a new one goes last, and one that has been asked isn't removed.
  - What a round asked and found never changes, and a result only appears when its round closes. Nor do a closed round's dates, note or attendance figures change. Working out those figures is only tested.
  - A round asks the study's own statements as they're worded: all that are unsettled, and a settled one only if it's flagged. A settled statement isn't reworded. Reading "settled" and "flagged" from a statement's latest result is only tested.
  - Only the lead changes a study or its panel, though anyone may leave. She is never on the panel herself. After round 1 opens, the study keeps a record of everyone who has been on it, and once it has finished, nobody joins.
  - No admin is put on a panel. Telling who is an admin is only tested, and that a panelist isn't made one is checked on every change (below).
- **Leaving.** A pasted list never gives a seat to an address that the panel lists as "Left", whatever its capitals. Which rows the panel lists is only tested, and so is "Invite again".
- **Access.** The check for viewing a study lets in just its lead and its panelists, and the stricter checks let in just one or the other. That each route uses the right check is only tested.

The compiler also checks that what a saved answer says is only read to give a person their own, to close a round, or to check that round's count.

## What's checked on every change, but not proved
- A round's result has as many ratings and abstentions as there are answers saved for it, whatever their wording.
- A statement isn't given a text that reads the same as another in its study, or as a wording in which another has been asked. Nor is it given a lookalike of one of its own earlier wordings.
- In a study that has groups, only someone who is in one of them answers.
- Nobody is made an admin while they're on a panel.
- An address isn't given a place on a panel while it holds another there.
- Only a researcher or an admin sets someone else's name. Putting someone on a panel gives their account no name but its address.

## What's only tested
- **Anonymity on every route.** src/anonymity.tests swaps who gave which rating, and fails if any route then tells a panelist or the lead something different. It does the same for links between two statements, two rounds and two flags, and for open rounds, the panel's members, rewordings to come and what the lead typed beside an address. With groups, it swaps ratings within a group, and across groups when one gave too few, and changes someone else's group. It also swaps who abstained, and swaps an abstention for a rating in an open round.
- Which texts read the same (src/wordings.tests), and how a list of invitees is read (src/invitees.tests).
- That a panel lists and counts each address once (src/seating.tests).
- Which groups a draft may have, who is put in which, and that a round waits until each is large enough (src/groups.tests).
- That a valid request is accepted, and that each rule refuses a bad change (src/state.tests).
- Everything on the page, in the spreadsheets and in the mail. That includes which earlier answer the rating screen shows and repeats (src/last_answer.tests), and the rating and results screens in Chromium's forced colors (test/forced_colors.py).
- Old screens, races, lost replies and crashes (src/mishaps.tests), generated studies against a plain model (src/whole_study.tests), and the largest study on the built server, with its longest texts and its downloads, without groups and with six (test/largest_study.py and test/largest_grouped_study.py).

## Limits
### What can give an answer away
- Answers are saved with their giver's id, so whoever runs the server could read them.
- A reason can give its writer away by what it says.
- "Use my last answer" copies a reason word for word, which can link a person's answers across rounds.
- The lead isn't shown who gave a rating. But she sees who has answered, so she can sometimes work it out, as when one person drops out.
- A flag tells how its dropouts had rated. That names nobody, but someone who knows who dropped out may learn that person's answer. Any reader may then tell which unsigned reason was a dropout's, or guess that two flags are due to one person.

Groups add three limits, since the lead knows who is in each group, and panelists may guess.
- A group's spread may show which group wrote a reason, since each reason is shown with its rating.
- A unanimous group shows how its members rated.
- A flag tells that the named group's dropouts dissented, even if their last ratings were in a result that showed no group's figures. "Flagged: reworded" only tells that it had dropouts from another wording.

Nobody is told who abstained, but the counts can give it away, most of all to the lead.
- If everyone who answered a statement abstained, its result shows that.
- A group's number of ratings, or its having too few, can show that some of its members abstained.
- A flag only counts dropouts who had rated, so it can show that someone who left had abstained.
- A flag counts people who rated and then abstained. So someone who knows who answered may work out how many of those there were, how they had rated, and which group they're in.

### What a flag can miss
- A statement isn't flagged for people who never rated it, even if it's a near copy of one that they held up. So if it was first asked after round 1, the report gives that round, and how many people its table of rounds has as "Dropped out" then.
- A round that an earlier release closed keeps its flags, which may have left out people who rated and then abstained. The method and a flag's explanation say that abstainers are included, even for such a round.

### Accounts and mail
- An admin could make someone drop out by disabling them, so admins are kept off panels. But the app can't recognize an admin's second address, so only make admins of people whom the panels would trust. A seat that an earlier release gave to an admin stays until they leave or the lead removes them.
- A researcher can tell whether an address has an account, by inviting it to a study of her own.
- An account that an earlier release made may still be named with what the lead typed beside its address. Its owner and the admins see that name until the owner changes it on the account screen.
- "Invite again" mails nothing to a researcher who has no password yet, unless an admin presses it.
- A round's mail may point to a password link that has expired. "Invite again" sends a new one.

### Settings
- If round 1 opens while Settings has an unsaved threshold, the screen shows that threshold as fixed, and saves nothing until it's reloaded.

## The code
Start with share/consensus.stet, which judges agreement, and src/counting.stet. src/state.stet has the saved data, src/outcomes.stet how a result is taken from it, src/rules.stet what every change must keep true, and src/access.stet who may do what. Most other files in src/ export what the screens in site/src/ call.

The page uses Stet's data table, sortable list, diff view, dialogs, toasts and icons. It leaves out widgets/tabs, since a study's sections are screens with addresses of their own, and `MultiSelect`, since an invitee is a name and an address, which are often pasted with a comma between them. A group is picked from a plain select and not a combobox, since there are at most six. Groups aren't a sortable list, since they keep the order in which they were added.

## Putting it online
Stet's pages are experimental. After changing a saved type, run `stet accept`. Take a backup before you upgrade. This release reads earlier data, but an earlier release may not start on it afterward. A round that's open during an upgrade is judged by this release's rules. A screen that was open may have to be reloaded before it can save an answer, or put back someone who left.

For a hosting service, run `stet release --verify --target x86_64-linux-gnu` and then `stet deploy docker`, which adds a Dockerfile and out/backup. Ship everything in out/, and give it these settings. `stet doc DEPLOY BACKUPS` has the rest.
- HOST=0.0.0.0 serves other machines, and PORT is 8080 by default. HOSTS lists the names that people call it by, separated by commas, such as notes.example.com or a router's nas.lan or nas.fritz.box. The server refuses any other, apart from an address or a local name such as localhost.
- STET_BEHIND_PROXY=https says that a proxy in front of it handles TLS. With no proxy, as on a local network, set it to `none`. Passwords and cookies then travel unencrypted.
- DATA is the folder that it saves in, which has to be on a disk that lasts. After the first start, set DATA_THERE=1, so that it won't start empty if that disk is missing. Back it up with `out/backup --from FOLDER --to NEW_FOLDER`, and never with cp.
- ADMIN_EMAIL and ADMIN_PASSWORD add an admin. Use an address that's yours, since its mail can reset the password. If no admin can sign in, a new address adds another.
- SMTP is the mail relay's HOST:PORT, and SMTP_LOGIN is user:password@HOST if it needs a login. MAIL_FROM is the sender's address, and SITE_URL is where a mail's links lead.

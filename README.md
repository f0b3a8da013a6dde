# Consensus Rounds

This is a web app for Delphi studies, in which a panel of experts tries to agree on a list of statements. Each panelist privately rates each statement and gives a reason. When the round closes, they see how the whole panel rated it and why, with no names, and then rate the unsettled statements again.

A panel can seem to agree just because those who disagreed have stopped answering. The app flags any agreement that came about in that way.

## An example
This takes a study with three panelists to a flagged result. With Stet installed, start the server in this folder:

    ADMIN_EMAIL=lead@example.org ADMIN_PASSWORD=only-for-trying-it stet run

It saves in the folder data/. No mail is sent while you try it, and the terminal prints each one instead. You'll play four people, so press "Sign out" whenever you change from one to another.

1. Open http://127.0.0.1:8080, and sign in as `lead@example.org` with the password `only-for-trying-it`.
2. Press "New study". Enter the title `Falls`, change "Fewest ratings" to `2`, and press "Create study". The threshold stays at 75%.
3. Under "Statements", enter `Walk daily.` and press "Add statements".
4. Under "Panel", enter `ann@example.org`, `bo@example.org` and `cy@example.org`, each on its own line, and press "Invite".
5. Under "Overview", press "Open round 1" and then "Open it".
6. The terminal now has a link with `/reset#` in it for each panelist. Open each, enter the password `only-for-trying-it`, and press "Set password" and then "Sign in with it".
7. Sign in as each panelist, open "Falls" and press "Start rating". Ann and Bo choose 8, and Cy chooses 2. Each gives a reason, and presses "Save".
8. Sign in as the lead, open "Falls", and press "Close round 1" and then "Close it". Only two of three agreed, so the statement is still open. Press "Open round 2" and then "Open it".
9. Have Ann and Bo rate it 8 again. Cy doesn't answer.
10. As the lead, close round 2. Under "Results", the statement is "Accepted" and "Flagged: dropouts". Press it to read why: "With their last ratings, 2 of 3 (66.6%) would agree, which is under the 75% threshold."

## Running a study
Nobody can join without an invitation. The first admin comes from the server's settings. Admins invite researchers on the People screen, and can change or disable anyone else's account, but that opens nobody's study to them. A researcher or an admin who starts a study is its *lead*. Panels see her name, which she sets on the account screen.

1. **Plan it.** The lead writes a briefing for the panel. She chooses the *threshold*, which is the share of ratings that have to be on one side, and the fewest ratings that can settle a statement. Both are fixed once round 1 opens.
2. **Add the statements, and invite the panel** by pasting a list of each. Anyone who is new is mailed a link to choose a password.
3. **Open a round.** Panelists rate each statement from 1 to 9, and give a reason. Someone who can't judge one can *abstain* instead, by answering "Outside my expertise". The lead sees who has answered, and can remind the rest by mail.
4. **Close the round.** She and the panel then see each statement's verdict, its spread of ratings, the unsigned reasons and how many abstained. Each panelist also sees their own answer.
5. **Go on, or finish.** Between rounds she can reword the statements that are stuck, add new ones, or ask a flagged one again. Once a round has closed, she can print a report, and download the results and the reasons as spreadsheets.

### Verdicts and flags
Ratings of 1 to 3 disagree, 4 to 6 are unsure, and 7 to 9 agree. A statement that has enough ratings is *accepted* if at least the threshold's share of them agree, and *rejected* if that share disagree. Either verdict settles it. Otherwise it's still open, and the next round asks it again.

A statement's *dropouts* are the people who rated it in an earlier round and gave it no rating in this one, whether they left, were removed, skipped it or abstained. A settled statement can have one of two flags, and stays settled with either.
- It's "Flagged: dropouts" if restoring their last ratings of this wording would undo the verdict.
- A dropout whose last rating was of another wording has none to restore, since wordings are never pooled. It's "Flagged: reworded" if the verdict would only be undone by also counting all such people against it.

### Groups
A panel can have two to six groups, such as clinicians and patients. Each is then judged by itself, with the study's threshold and fewest ratings, and with its own dropouts. A statement is only settled if they all reach the same verdict. Results show each group beside the whole panel, unless one of them gave too few ratings. Groups reveal more about who said what, so read "Limits" before you use them.

NOTES.md has the rules that always hold, and the finer ones.

## Limits
### What can give an answer away
- Answers are saved with their giver's id, so whoever runs the server could read them.
- A reason can give its writer away by what it says.
- "Use my last answer" copies a reason word for word, which can link a person's answers across rounds.
- The lead isn't shown who gave a rating. But she sees who has answered, so she can sometimes work it out, as when one person drops out.
- A flag tells how its dropouts had rated. That names nobody, but someone who knows who dropped out may learn that person's answer. Any reader may then tell which unsigned reason was a dropout's, or guess that two flags are due to one person.

Groups add three limits, since the lead knows who is in each group, and panelists may guess.
- A group's spread may show which group wrote a reason, since each reason is shown with its rating.
- A unanimous group shows how its members rated.
- A flag tells that the named group's dropouts dissented, even if their last ratings were in a result that showed no group's figures. "Flagged: reworded" only tells that it had dropouts from another wording.

Nobody is told who abstained, but the counts can give it away, most of all to the lead.
- If everyone who answered a statement abstained, its result shows that.
- A group's number of ratings, or its having too few, can show that some of its members abstained.
- A flag only counts dropouts who had rated, so it can show that someone who left had abstained.
- A flag counts people who rated and then abstained. So someone who knows who answered may work out how many of those there were, how they had rated, and which group they're in.

### What a flag can miss
- A statement isn't flagged for people who never rated it, even if it's a near copy of one that they held up. So if it was first asked after round 1, the report gives that round, and how many people its table of rounds has as "Dropped out" then.
- A round that an earlier release closed keeps its flags, which may have left out people who rated and then abstained. The method and a flag's explanation say that abstainers are included, even for such a round.

### Accounts and mail
- An admin could make someone drop out by disabling them, so admins are kept off panels. But the app can't recognize an admin's second address, so only make admins of people whom the panels would trust. A seat that an earlier release gave to an admin stays until they leave or the lead removes them.
- A researcher can tell whether an address has an account, by inviting it to a study of her own.
- An account that an earlier release made may still be named with what the lead typed beside its address. Its owner and the admins see that name until the owner changes it on the account screen.
- "Invite again" mails nothing to a researcher who has no password yet, unless an admin presses it.
- A round's mail may point to a password link that has expired. "Invite again" sends a new one.

### Studies
- A study has up to 200 statements, and 100 panelists at a time.
- If round 1 opens while Settings has an unsaved threshold, the screen shows that threshold as fixed, and saves nothing until it's reloaded.

## What's proved
A rule that's proved holds for every input, and not just for those that a test tried. The proofs start from the saved answers. That an answer is saved as the panelist chose it, whether it's a rating or an abstention, is only tested. They also trust the store to keep what it's given, and don't cover what an earlier release saved.

- **Verdicts.** A statement is accepted or rejected exactly when enough people rated it and the threshold's share is on that side, with no rounding. With groups, that has to be so in every group.
- **Counting.**
  - Closing a round gives a result to every statement that it asked.
  - A result has just that round's ratings of that wording. Their order depends only on what they say.
  - The statement's dropouts are all who rated it earlier and gave it no rating in that round, whether they left, skipped or abstained. Each is counted once, by their last rating. If that was of another wording, they're counted as a person and not as a rating.
  - A result names just the groups that gave too few ratings. If there are any, it has no group's figures. Otherwise it has each group's own ratings and dropouts.
- **Abstaining.**
  - Each answer is counted once, as a rating or as an abstention.
  - The panel and each group have the same ratings and the same dropouts as if those who abstained had skipped the statement.
  - That an abstention counts toward progress and attendance is only tested.
- **Flags.** Agreement is "Flagged: dropouts" exactly when restoring dropouts' last ratings would undo it. Agreement with no flag would also stand if those who last rated another wording came back, however they rated. With groups, both hold for each group by itself.
- **Screens.** This covers what's sent to the results and rating screens. Each verdict, each "Flagged: dropouts", and the numbers who agreed, disagreed, were unsure and abstained are those of one of the study's saved results. With groups, a flag comes with no counts of dropouts. Without groups, "Flagged: reworded" is proved too.
- **Anonymity.** This covers the replies that src/privacy.stet lists. It doesn't cover the lead's panel list, downloads, mail, or how long a reply takes. What the results themselves can give away is under "Limits".
  - Other people's answers only reach a panelist in a closed round's result. Nothing else that they're sent about their studies depends on those answers, even a refusal.
  - Until a round closes, the lead can see who has answered, but not what they said or whether they abstained.
  - A statement's results are the same if two people swap their answers to it in every round. With groups, the two have to be in the same one. So results alone don't show who gave a rating or who abstained, or that answers to two statements came from one person. That they don't link one person's answers across rounds is only tested.
  - If a group gave too few ratings, that round's result for the statement is the same whoever gave which answer, across groups too. That includes who abstained, so long as the same groups are short. A later round's flag can still tell more.
- **Saved data.** No change to it can break any of these rules.
  - Only a current panelist answers, for themselves, in the open round, and to the wording that it asked. No answer is deleted.
  - Once round 1 has opened, nobody's group changes if they've saved an answer.
  - The threshold, the fewest ratings and the groups are fixed once round 1 opens. Rounds go in order, and a finished study stays finished.
  - The briefing and the statements only change in a draft or between rounds, and never once the study has finished.
  - After round 1 opens, no statement moves, a new one goes last, and one that has been asked isn't removed.
  - What a round asked and found never changes, and a result only appears when its round closes. Nor do a closed round's dates, note or attendance figures change. Working out those figures is only tested.
  - A round asks the study's own statements as they're worded: all that are unsettled, and a settled one only if it's flagged. A settled statement isn't reworded. Reading "settled" and "flagged" from a statement's latest result is only tested.
  - Only the lead changes a study or its panel, though anyone may leave. She is never on the panel herself. After round 1 opens, the study keeps a record of everyone who has been on it, and once it has finished, nobody joins.
  - No admin is put on a panel. Telling who is an admin is only tested, and that a panelist isn't made one is checked on every change (below).
- **Leaving.** A pasted list never gives a seat to an address that the panel lists as "Left", whatever its capitals. Which rows the panel lists is only tested, and so is "Invite again".
- **Access.** The check for viewing a study lets in just its lead and its panelists, and the stricter checks let in just one or the other. That each route uses the right check is only tested.

The compiler also checks that what a saved answer says is only read to give a person their own, to close a round, or to check that round's count.

## What's checked on every change, but not proved
The server refuses to save a change that would break one of these.
- A round's result has as many ratings and abstentions as there are answers saved for it, whatever their wording.
- A statement isn't given a text that reads the same as another in its study, or as a wording in which another has been asked. Nor is it given a lookalike of one of its own earlier wordings.
- In a study that has groups, only someone who is in one of them answers.
- Nobody is made an admin while they're on a panel.
- An address isn't given a place on a panel while it holds another there.
- Only a researcher or an admin sets someone else's name. Putting someone on a panel gives their account no name but its address.

## What's only tested
- **Anonymity on every route.** src/anonymity.tests swaps who gave which rating, and fails if any route then tells a panelist or the lead something different. It does the same for links between two statements, two rounds and two flags, and for open rounds, the panel's members, rewordings to come and what the lead typed beside an address. With groups, it swaps ratings within a group, and across groups when one gave too few, and changes someone else's group. It also swaps who abstained, and swaps an abstention for a rating in an open round.
- **The rest of a result.** Tests check that a screen gets the right statement's result, that the results table has the latest round's, and that none is missing. They check the medians, the spread from 1 to 9 and the list of reasons. With groups, they check that "Flagged: reworded" is sent when it should be, and which groups a flag names.
- **The lead's figures.** The verdicts and figures in her list of statements, her report and her downloads are only tested.
- **Screens and mail.** All that's drawn on the page or written in a mail is only tested. That includes which earlier answer the rating screen shows and repeats (src/last_answer.tests), and the rating and results screens in Chromium's forced colors (test/forced_colors.py). src/readme.tests follows the example above.
- **Texts.** Tests cover which texts read the same (src/wordings.tests), and how a list of invitees is read (src/invitees.tests).
- **Panels.** Tests check that a panel lists and counts each address once (src/seating.tests). They also check which groups a draft may have, who is put in which, and that a round waits until each is large enough (src/groups.tests).
- **Refusals.** Tests check that a valid request is accepted, and that each rule refuses a bad change (src/state.tests).
- **Mishaps.** src/mishaps.tests tries old screens, races, lost replies and crashes.
- **Whole studies.** src/whole_study.tests compares generated studies with a plain model. test/largest_study.py and test/largest_grouped_study.py play the largest study on the built server, with its longest texts and its downloads, without groups and with six.

## The code
`stet test` runs the tests, and `stet prove` runs the proofs. `stet run --watch` rebuilds the app as you edit it, and serves it on port 8081, so change the 8080 in a printed link to that. The tests and `--watch` need Node 22.15 or later.

Start with share/consensus.stet, which judges agreement, and src/counting.stet, which counts the answers. src/state.stet has the saved data. src/outcomes.stet takes a round's outcome from it, and src/judging.stet gives that its verdict and flag. src/rules.stet has what every change must keep true, and src/access.stet has who may do what. Most other files in src/ export what the screens in site/src/ call. src/privacy.stet, and the files whose names end in `_specs`, `_proofs` or `_lemmas`, are only for the prover.

The page uses Stet's data table, sortable list, diff view, dialogs, toasts and icons. It leaves out widgets/tabs, since a study's sections are screens with addresses of their own, and `MultiSelect`, since an invitee is a name and an address, which are often pasted with a comma between them. A group is picked from a plain select and not a combobox, since there are at most six. Groups aren't a sortable list, since they keep the order in which they were added.

## Putting it online
Stet's pages are experimental. After changing a saved type, run `stet accept`. Take a backup before you upgrade. This release reads earlier data, but an earlier release may not start on it afterward. A round that's open during an upgrade is judged by this release's rules. A screen that was open may have to be reloaded before it can save an answer, or put back someone who left.

For a hosting service, run `stet release --verify --target x86_64-linux-gnu` and then `stet deploy docker`, which adds a Dockerfile and out/backup. Ship everything in out/, and give it these settings. `stet doc DEPLOY BACKUPS` has the rest.
- HOST=0.0.0.0 serves other machines, and PORT is 8080 by default. HOSTS lists the names that people call it by, separated by commas, such as notes.example.com or a router's nas.lan or nas.fritz.box. The server refuses any other, apart from an address or a local name such as localhost.
- STET_BEHIND_PROXY=https says that a proxy in front of it handles TLS. With no proxy, as on a local network, set it to `none`. Passwords and cookies then travel unencrypted.
- DATA is the folder that it saves in, which has to be on a disk that lasts. After the first start, set DATA_THERE=1, so that it won't start empty if that disk is missing. Back it up with `out/backup --from FOLDER --to NEW_FOLDER`, and never with cp.
- ADMIN_EMAIL and ADMIN_PASSWORD add an admin. Use an address that's yours, since its mail can reset the password. If no admin can sign in, a new address adds another.
- SMTP is the mail relay's HOST:PORT, and SMTP_LOGIN is user:password@HOST if it needs a login. MAIL_FROM is the sender's address, and SITE_URL is where a mail's links lead.

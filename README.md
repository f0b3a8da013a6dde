# Consensus Rounds

A web app for Delphi studies. A researcher puts statements to a panel of experts, who privately rate each one and give a reason. When she closes a round, they see the spread and the unsigned reasons beside their own answer, and then rate the unsettled statements again. Each statement is accepted, rejected or still open, and agreement is flagged if it comes from dissenters dropping out. She can reword what's stuck, remind the panel by mail, and print or download a report.

    ADMIN_EMAIL=you@example.org ADMIN_PASSWORD=… stet run --watch    # http://127.0.0.1:8081

Sign in with those, set your name on the account screen, and start a study. Everyone else is invited, by a link in a mail, which `stet run` prints. Admins invite other researchers on the People screen, and can demote or disable each other. `stet test` runs the tests, and `stet prove` the proofs. The tests and `--watch` need Node 22.15 or later.

NOTES.md has the rules, and the questions that the brief left open.

## What's proved
- **Verdicts.** Given a round's counts, a statement is accepted or rejected exactly when enough people rated it and the threshold's share is on that side, with no rounding.
- **Warnings.** Given those and the dropouts' counts, agreement is flagged whenever restoring their last ratings would undo it. Agreement with no flag would also stand however those who last rated another wording had rated this one.
- **Counting.** Given a statement's answers, a round's result has just that round's answers to that wording, in an order that depends only on what they say. Each dropout is counted by their last rating, and never by a rating of another wording. Fetching the answers to count is only tested.
- **No change to the saved data can break these:**
  - Only a current panelist answers, for themselves, in the open round, and to the wording that it asked. No answer is deleted.
  - The threshold is fixed once round 1 opens. Rounds go in order, and a finished study stays finished.
  - What a round asked and found never changes, and a result only appears when its round closes.
  - Only the lead changes a study or its panel, though anyone may leave. She is never seated on it.
- **Access.** The check for viewing a study lets in just its lead and its panelists, and the stricter checks let in just one or the other. That each route uses the right check is only tested.

The compiler also checks that only two functions can read a saved answer: one that gives a person their own, and one that closes a round.

## What's checked on every change, but not proved
Closing a round counts every answer. A settled statement isn't reworded, and is only asked again if it's flagged. Only a researcher or an admin sets someone else's name.

## What's only tested
- **Anonymity.** src/anonymity.tests swaps who gave which rating, and fails if any route then tells a panelist or the lead something different. It does the same for open rounds, the panel's members and rewordings to come.
- Everything on the page, in the spreadsheets and in the mail.
- Old screens, races, lost replies and crashes (src/mishaps.tests), generated studies against a plain model (src/whole_study.tests), and the largest study on the built server (test/largest_study.py).

Answers are saved with their giver's id, so whoever runs the server could read them. A reason can also give its writer away by what it says.

## The code
Start with share/consensus.stet, which judges agreement, and src/counting.stet. src/state.stet has the saved data, src/rules.stet what every change must keep true, and src/access.stet who may do what. The other files in src/ export what the screens in site/src/ call.

The page uses Stet's data table, sortable list, diff view, dialogs, toasts and icons. It leaves out widgets/tabs, since a study's sections are screens with addresses of their own, and `MultiSelect`, since an invitee is a name and an address, which are often pasted with a comma between them.

## Putting it online
Stet's pages are experimental. After changing a saved type, run `stet accept`.

For a hosting service, run `stet release --verify --target x86_64-linux-gnu` and then `stet deploy docker`, which adds a Dockerfile and out/backup. Ship everything in out/, and give it these settings. `stet doc DEPLOY BACKUPS` has the rest.
- HOST=0.0.0.0 serves other machines, and PORT is 8080 by default. HOSTS lists the names that people call it by, separated by commas, such as notes.example.com or a router's nas.lan or nas.fritz.box. The server refuses any other, apart from an address or a local name such as localhost.
- STET_BEHIND_PROXY=https says that a proxy in front of it handles TLS. With no proxy, as on a local network, set it to `none`. Passwords and cookies then travel unencrypted.
- DATA is the folder that it saves in, which has to be on a disk that lasts. After the first start, set DATA_THERE=1, so that it won't start empty if that disk is missing. Back it up with `out/backup --from FOLDER --to NEW_FOLDER`, and never with cp.
- ADMIN_EMAIL and ADMIN_PASSWORD add an admin. Use an address that's yours, since its mail can reset the password. If no admin can sign in, a new address adds another.
- SMTP is the mail relay's HOST:PORT, and SMTP_LOGIN is user:password@HOST if it needs a login. MAIL_FROM is the sender's address, and SITE_URL is where a mail's links lead.

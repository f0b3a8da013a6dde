// What the lead needs to write a study up: each round's figures, and spreadsheets of the results.
import csv
import error
import server/backend { User }
import server/http { Request }
import server/sheets
import server/verbs { Verbs }
import ../share/consensus { FlagKind, Verdict, all_ratings }
import ./access
import ./results { Finding, Flag, GroupFinding }
import ./state { database, Closing, QuestionKey, State, Study }

// Those that are flagged are among the accepted and the rejected. `first_asked` has the numbers of
// the statements that no earlier round asked.
pub data RoundFigures {
  key round: Int,
  closing: Closing,
  asked: Int,
  accepted: Int,
  rejected: Int,
  flagged_for_dropouts: Int,
  flagged_after_rewording: Int,
  first_asked: List<Int>,
}

// A statement's findings, oldest first.
data History { number: Int, findings: List<Finding> }

export query rounds(user: User, db: State, id: Text) -> List<RoundFigures> {
  study = access.study_to_lead(db, user, id)
  histories = db.statements_of(id)
    .map(row => History { number: row.number, findings: results.findings(db, id, study, row.id) })
  db.rounds.all().under(id).to_list().filter_map(((key, round)) => {
    these = histories.filter_map(it => it.findings.first_where(finding => finding.round == key.1))
    some(RoundFigures {
      round: key.1,
      closing: try round.closing,
      asked: these.size,
      accepted: these.count(finding => finding.verdict is :accepted),
      rejected: these.count(finding => finding.verdict is :rejected),
      flagged_for_dropouts: these.count(finding => finding.flag?.warning == :dropouts),
      flagged_after_rewording: these.count(finding => finding.flag?.warning == :reworded),
      first_asked: first_asked_in(histories, key.1),
    })
  })
}

fn first_asked_in(histories: [History], round: Int) -> List<Int> {
  histories.filter_map(it => if it.findings.first()?.round == round { it.number } else { none })
}

pub fn add_downloads(edit router: backend.Router) {
  router.read("GET /downloads/:id/results.csv", (user: User, request: Request, id: Str) => {
    database.read(
      request,
      db => sheets.download("results.csv", results_sheet(db, id, study_to_download(db, user, id))),
    )
  })

  router.stream("GET /downloads/:id/reasons.csv", send_reasons)
}

fn study_to_download(db: State, user: User, id: Str) -> Study {
  access.study_to_lead(db, user, id) catch _ { fail error.not_found() }
}

// A row for each statement in each round that asked it, and then one for each group that's shown.
// The column "warning" has its flag.
fn results_sheet(db: State, id: Str, study: Study) -> csv.Writer {
  summary: List<Text> = ["statement", "round", "wording", "verdict", "warning", "ratings", "median"]
  var headings = summary + all_ratings.map(rating => "rated {rating}")
  headings.push("abstained")
  has_groups = not study.criteria.groups.is_empty()
  if has_groups { headings.push("group") }
  formats: List<csv.ColumnFormat> =
    headings.map(heading => if heading is "wording" | "group" { :words } else { :general })
  var sheet = csv.Writer.for_people(',', formats)
  sheet.write_row(headings)
  for statement in db.statements_of(id) {
    for finding in results.findings(db, id, study, statement.id) {
      question: List<Text> = ["{statement.number}", "{finding.round}", finding.wording]
      var row =
        question + cells(finding.verdict, finding.flag?.warning, finding.median, finding.spread)
      row.push("{finding.abstained}")
      if has_groups { row.push("") }
      sheet.write_row(row)
      for group in finding.groups {
        sheet.write_row((copy question) + group_cells(group, finding.flag))
      }
    }
  }

  sheet
}

// A group's abstentions aren't told.
fn group_cells(group: GroupFinding, flag: Flag?) -> List<Text> {
  kind = if flag?.groups.has(group.name) == true { flag?.warning } else { none }
  cells(group.verdict, kind, group.median, group.spread) + ["", group.name]
}

fn cells(verdict: Verdict, kind: FlagKind?, median: F64?, spread: [Int]) -> List<Text> {
  flag_text = match kind {
    some(:dropouts) => "lost if dropouts are restored"
    some(:reworded) => "may be lost if dropouts from another wording return"
    none => ""
  }

  summary: List<Text> = [
    verdict.name,
    flag_text,
    "{spread.sum()}",
    median.map(middle => middle.to_fixed(1)) else "",
  ]
  summary + spread.map(count => "{count}")
}

// A row for each unsigned rating. That can be hundreds of megabytes, so it's sent a question at a
// time. A closed round never changes, so the pieces all agree.
fn send_reasons(user: User, edit out: http.Stream, id: Str) {
  _ = study_to_download(database.state(), user, id)
  questions = judged_questions(database.state(), id)
  var sheet = csv.Writer.for_people(',', [:general, :general, :words, :general, :words])
  sheet.write_row(["statement", "round", "wording", "rating", "reason"])
  out.send_with(http.bytes(200, sheets.content_type, []).as_attachment("reasons.csv"), to => {
    to.add("\u{feff}{sheet.take_text()}")  // Excel needs that mark to read it as UTF-8.
    for (number, question) in questions {
      write_reasons(edit sheet, database.state(), number, question)
      to.add(sheet.take_text())
    }
  })
}

// What the closed rounds asked, each with its statement's number.
fn judged_questions(db: State, id: Str) -> List<(Int, QuestionKey)> {
  db.statements_of(id).flat_map(row => {
    db.outcomes.all().under((id, row.id)).keys().map(question => (row.number, question))
  })
}

fn write_reasons(edit sheet: csv.Writer, db: State, number: Int, question: QuestionKey) {
  wording = db.wording_asked(question)
  outcome = db.outcomes.get(question) else panic("an outcome is never removed")
  for opinion in outcome.opinions {
    sheet.write_row(["{number}", "{question.2}", wording, "{opinion.rating}", opinion.reason])
  }
}

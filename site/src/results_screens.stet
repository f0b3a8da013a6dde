// Where every statement stands, and one statement's history.
import fields
import extra/data_table
import ../../share/consensus { Criteria }
import ../../src/results { Feedback, Standing }
import ../../src/studies
import ./feedback { Reasons, RoundSummary, WordingChange }
import ./scale { Score }
import ./study_layout { StudyLayout }
import ./verdict { SplitBar, VerdictBadges, share }

view ResultsScreen(id: Text) at "/studies/{id}/results" in StudyLayout {
  live study = await Server.studies.overview(id)
  live standings = await Server.results.standings(id)

  if @standings.is_empty() {
    <p class="empty">"Results will appear here when the first round has closed."</p>
  } else {
    <ResultsTable id={id} standings={@standings} is_lead={@study.is_lead}/>
    <p class="legend">
      <span class="disagree">"Disagree (1–3)"</span>
      <span class="unsure">"Unsure (4–6)"</span>
      <span class="agree">"Agree (7–9)"</span>
    </p>
  }
}

// What the table sorts, searches and filters by.
data Row { number: Int, wording: Text, status: Text, agreeing: F64, round: Int, mine: Int? }

Row is fields.Fields

fn Row.of(standing: Standing) -> Row {
  finding = standing.finding
  status: Text = verdict.label(finding.verdict)
  Row {
    number: standing.number,
    wording: finding.wording,
    status: if finding.flag is some(flag) {
      "{status}, {verdict.flag_label(flag.warning).lower_ascii()}"
    } else if verdict.groups_differ(finding) {
      "{status}, groups differ"
    } else {
      status
    },
    agreeing: F64(finding.tally.agree) / F64(max(finding.tally.total(), 1)),
    round: finding.round,
    mine: if standing.my_choice is some(:rate(rating)) { Int(rating) } else { none },
  }
}

view ResultsTable(id: Text, standings: List<Standing>, is_lead: Bool) {
  live rows = standings.map(standing => Row.of(standing))
  live columns = [
    data_table.column("wording", "Statement", cell_class: "wrap"),
    data_table.column("status", "Verdict", filter: true, width: 260),
    data_table.column("spread", "Ratings", width: 190, has_data: false),
    data_table.column("agreeing", "Agreed", width: 150, searchable: false),
    data_table.column("round", "Round", width: 90, cell_class: "wide-only", searchable: false),
    data_table.column("mine", "You", width: 70, searchable: false),
  ].filter(column => not is_lead or column.field != "mine")
  live table = data_table.table(@rows, row => "{row.number}", @columns, is_paged: false)

  <div class="row">
    <data_table.Search table={@table}/>
    <data_table.Filter table={@table} field="status"/>
  </div>
  <data_table.Table table={@table} label="Results" class="results">
    view cell(row, field) {
      standing = standings.first_where(other => other.number == row.number) else return
      tally = standing.finding.tally
      match field {
        "wording" => <span class="numbered">
          <span class="ordinal">"{row.number}"</span>
          <a class="row-link" href="/studies/{id}/results/{row.number}">{row.wording}</a>
        </span>
        "status" => <VerdictBadges finding={standing.finding}/>
        "spread" => <SplitBar tally={tally}/>
        "agreeing" => <span class="share">{share(tally.agree, tally.total())}</span>
        "mine" => <Score choice={standing.my_choice}/>
        else => "{@table.cell_text(row, field)}"
      }
    }
  </data_table.Table>
}

view HistoryScreen(id: Text, number: Int) at "/studies/{id}/results/{number}" in StudyLayout {
  live study = await Server.studies.overview(id)
  live standings = await Server.results.standings(id)
  live history = await Server.results.history(id, number)

  if @history.first() is some(latest) {
    <article class="stack history">
      <Pager id={id} number={number} total={@standings.size}/>
      <h2 class="wording">{latest.finding.wording}</h2>
      <PastRounds history={@history} criteria={@study.plan.criteria}/>
    </article>
  } else {
    <p class="empty">"That statement has no results yet."</p>
  }
}

view Pager(id: Text, number: Int, total: Int) {
  <div class="row">
    <p class="eyebrow">"Statement {number} of {total}"</p>
    <div class="row end">
      if number > 1 {
        <a class="button small" href="/studies/{id}/results/{number - 1}">"Previous"</a>
      }
      if number < total {
        <a class="button small" href="/studies/{id}/results/{number + 1}">"Next"</a>
      }
    </div>
  </div>
}

view PastRounds(history: List<Feedback>, criteria: Criteria) {
  for i, feedback in history key feedback.finding.round {
    wording = feedback.finding.wording
    <div class="card stack">
      if wording != history[0].finding.wording {
        <p class="wording"><span class="muted">"Worded as: "</span>{wording}</p>
      }
      <RoundSummary feedback={feedback} criteria={criteria}/>
      <Reasons feedback={feedback}/>
    </div>
    if history.get(i + 1) is some(earlier) and earlier.finding.wording != wording {
      <div class="stack">
        <p class="eyebrow">"Reworded for round {feedback.finding.round}"</p>
        <WordingChange before={earlier.finding.wording} after={wording}/>
      </div>
    }
  }
}

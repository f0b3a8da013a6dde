// The lead's write-up of a study, to print or to copy from.
import browser
import fields
import icons { Icon }
import locale
import extra/data_table
import ../../share/consensus { Criteria, Verdict }
import ../../src/report { RoundFigures }
import ../../src/results { Standing }
import ../../src/studies
import ./overview_screen { Method }
import ./study_layout { StudyLayout }
import ./verdict { Abstentions, FlagExplanation, GroupsBadge, explain, flag_label, label, sides }

view ReportScreen(id: Text) at "/studies/{id}/report" in StudyLayout {
  live study = await Server.studies.overview(id)
  live rounds = await Server.report.rounds(id)
  live standings = await Server.results.standings(id)
  live criteria = @study.plan.criteria

  if @rounds.is_empty() {
    <p class="empty">"There will be a report when the first round has closed."</p>
  } else {
    <div class="row screen-only">
      <button on.click={browser.window.print()}><Icon name={icons.printer}/>"Print"</button>
      <a class="button" href="/downloads/{id}/results.csv" download="">
        <Icon name={icons.download}/>"Results (CSV)"
      </a>
      <a class="button" href="/downloads/{id}/reasons.csv" download="">
        <Icon name={icons.download}/>"Reasons (CSV)"
      </a>
    </div>
    <section><h2>"Method"</h2><Method criteria={@criteria}/></section>
    <section><h2>"Rounds"</h2><RoundsTable rounds={@rounds}/></section>
    if not @criteria.groups.is_empty() {
      <section><h2>"Groups in each round"</h2><AttendanceTable rounds={@rounds}/></section>
    }
    for verdict in Verdict.all key verdict {
      these = @standings.filter(standing => standing.finding.verdict == verdict)
      if these.is_empty() { continue }
      <section class="findings">
        <h2>"{label(verdict)} ({these.size})"</h2>
        <ul class="list">
          for standing in these {
            <FindingRow standing={standing} criteria={@criteria} rounds={@rounds}/>
          }
        </ul>
      </section>
    }
  }
}

data Row {
  round: Int,
  closed: Text,
  respondents: Int,
  absentees: Int,
  asked: Int,
  accepted: Int,
  rejected: Int,
  flagged_for_dropouts: Int,
  flagged_after_rewording: Int,
}

Row is fields.Fields

view RoundsTable(rounds: List<RoundFigures>) {
  live rows = rounds.map(figures => Row {
    round: figures.round,
    closed: locale.date_time(figures.closing.at),
    respondents: figures.closing.respondents,
    absentees: figures.closing.dropouts,
    asked: figures.asked,
    accepted: figures.accepted,
    rejected: figures.rejected,
    flagged_for_dropouts: figures.flagged_for_dropouts,
    flagged_after_rewording: figures.flagged_after_rewording,
  })

  live columns = [
    data_table.column("round", "Round", width: 90),
    data_table.column("closed", "Closed", sortable: false, width: 220),
    data_table.column("respondents", "Took part", width: 110),
    data_table.column("absentees", "Dropped out"),
    data_table.column("asked", "Statements"),
    data_table.column("accepted", "Accepted", width: 110),
    data_table.column("rejected", "Rejected", width: 110),
    data_table.column("flagged_for_dropouts", flag_label(:dropouts)),
    data_table.column("flagged_after_rewording", flag_label(:reworded)),
  ]
  live table = data_table.table(@rows, row => "{row.round}", @columns, is_paged: false)

  <data_table.Table table={@table} label="Rounds" class="rounds"/>
}

data AttendanceRow { round: Int, group: Text, respondents: Int, absentees: Int }

AttendanceRow is fields.Fields

view AttendanceTable(rounds: List<RoundFigures>) {
  live rows = rounds.flat_map(figures => figures.closing.groups.map(group => AttendanceRow {
    round: figures.round,
    group: group.name,
    respondents: group.respondents,
    absentees: group.dropouts,
  }))

  live columns = [
    data_table.column("round", "Round", width: 90),
    data_table.column("group", "Group", cell_class: "wrap"),
    data_table.column("respondents", "Took part", width: 130),
    data_table.column("absentees", "Dropped out", width: 150),
  ]
  live table = data_table.table(@rows, row => "{row.round} {row.group}", @columns, is_paged: false)

  <data_table.Table table={@table} label="Groups in each round" class="attendance"/>
}

view FindingRow(standing: Standing, criteria: Criteria, rounds: List<RoundFigures>) {
  live finding = standing.finding
  live first = rounds.first_where(figures => figures.first_asked.has(standing.number))

  <li>
    <div class="statement">
      <span class="ordinal">"{standing.number}"</span>
      <div class="stack">
        <p class="wording">{@finding.wording}</p>
        <p class="muted">
          "Round {@finding.round}: {explain(@finding, criteria)}"
          <GroupsBadge finding={@finding}/>
          <Abstentions finding={@finding}/>
        </p>
        for group in @finding.groups {
          <p class="group-counts"><strong>"{group.name}: "</strong>"{sides(group.tally)}."</p>
        }
        if @first is some(first) and first.round > 1 {
          <p class="late">
            "First asked in round {first.round}. Dropouts in that round: {first.closing.dropouts}."
          </p>
        }
        <FlagExplanation finding={@finding} criteria={criteria}/>
      </div>
    </div>
  </li>
}

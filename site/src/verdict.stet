// A statement's verdict, the counts behind it, and its flag.
import icons { Icon }
import locale
import ../../share/consensus { Criteria, Dropouts, FlagKind, Tally, Verdict, percent }
import ../../src/results { Finding, Standing }

pub table label(verdict: Verdict) -> Str {
  :accepted => "Accepted"
  :rejected => "Rejected"
  :open     => "Still open"
}

pub table flag_label(kind: FlagKind) -> Str {
  :dropouts => "Flagged: dropouts"
  :reworded => "Flagged: reworded"
}

table flag_cause(kind: FlagKind) -> Str {
  :dropouts => "for dropouts"
  :reworded => "after rewording"
}

pub view VerdictBadges(finding: Finding) {
  <span class="verdict">
    <VerdictBadge verdict={finding.verdict}/>
    <GroupsBadge finding={finding}/>
    if finding.flag is some(flag) {
      " "
      <span class="badge warning">
        <Icon name={icons.triangle_alert}/>{flag_label(flag.warning)}
      </span>
    }
  </span>
}

pub view VerdictBadge(verdict: Verdict) {
  <span class="badge" class.success={verdict is :accepted} class.danger={verdict is :rejected}>
    {label(verdict)}
  </span>
}

pub fn groups_differ(finding: Finding) -> Bool {
  finding.groups.any(group => group.verdict != finding.groups[0].verdict)
}

pub view GroupsBadge(finding: Finding) {
  if not finding.too_few.is_empty() {
    " "
    <span class="badge too-few">"Too few ratings from {locale.list(finding.too_few)}"</span>
  } else if groups_differ(finding) {
    " "
    <span class="badge primary">"Groups differ"</span>
  }
}

pub view Abstentions(finding: Finding) {
  if finding.abstained > 0 {
    " "
    <span class="badge abstentions">"{finding.abstained} abstained"</span>
  }
}

pub view Totals(standings: List<Standing>) {
  <dl class="stats">
    for verdict in Verdict.all key verdict {
      these = standings.filter(standing => standing.finding.verdict == verdict)
      <div>
        <dt>{label(verdict)}</dt>
        <dd>"{these.size}"</dd>
        for kind in FlagKind.all key kind {
          flagged = these.count(standing => standing.finding.flag?.warning == kind)
          if flagged > 0 {
            <dd class="warning">"{flagged} flagged {flag_cause(kind)}"</dd>
          }
        }
      </div>
    }
  </dl>
}

// The three sides' shares of the ratings, as one bar.
pub view SplitBar(tally: Tally) {
  <span
    class="split-bar"
    role="img"
    aria-label="{tally.disagree} disagree, {tally.unsure} unsure, {tally.agree} agree"
  >
    <Segment class="disagree" count={tally.disagree}/>
    <Segment class="unsure" count={tally.unsure}/>
    <Segment class="agree" count={tally.agree}/>
  </span>
}

view Segment(count: Int, ...span) {
  if count > 0 { <span style.flex-grow="{count}" ...>"{count}"</span> }
}

pub fn share(count: Int, total: Int) -> Text { "{count} of {total} ({percent(count, total)})" }

pub fn explain(finding: Finding, criteria: Criteria) -> Text {
  if not criteria.groups.is_empty() { return explain_by_groups(finding, criteria) }
  (tally, total) = (finding.tally, finding.tally.total())
  if total < criteria.quorum {
    return "It had {total.with_noun("rating", "ratings")}, and needs {criteria.quorum} to be settled."
  }

  needed = criteria.needed(total)
  match finding.verdict {
    :accepted => "{share(tally.agree, total)} agreed, and {needed} were needed."
    :rejected => "{share(tally.disagree, total)} disagreed, and {needed} were needed."
    :open => "{share(tally.agree, total)} agreed and {tally.disagree} disagreed. It takes {needed} on one side."
  }
}

fn explain_by_groups(finding: Finding, criteria: Criteria) -> Text {
  reason: Text = match finding.verdict {
    :accepted => "Every group accepted it."
    :rejected => "Every group rejected it."
    :open if finding.too_few.is_empty() =>
      "It's only settled if every group accepts it, or every group rejects it."
    :open => "No group's figures are shown unless each gives at least {criteria.quorum} ratings."
  }

  "In the whole panel, {sides(finding.tally)}. {reason}"
}

pub fn sides(tally: Tally) -> Text {
  "{share(tally.agree, tally.total())} agreed and {share(tally.disagree, tally.total())} disagreed"
}

// Its class "dropout-warning" is for a flag of either kind.
pub view FlagExplanation(finding: Finding, criteria: Criteria) {
  if finding.flag is some(flag) {
    <div class="alert warning dropout-warning">
      <p>
        <strong>
          match flag.warning {
            :dropouts => "This agreement comes from people dropping out. "
            :reworded => "This agreement may come from people dropping out. "
          }
        </strong>
        if flag.dropouts is some(dropouts) {
          "{explain_flag(finding, flag.warning, dropouts)}, which is under the {criteria.threshold}% threshold."
        } else {
          match flag.warning {
            :dropouts => "Restoring dropouts' last ratings would undo it in {locale.list(flag.groups)}."
            :reworded => "Dropouts who last rated another wording might undo it in {locale.list(flag.groups)}."
          }
        }
        " Dropouts include any who rated it and then abstained."
      </p>
    </div>
  }
}

fn explain_flag(finding: Finding, kind: FlagKind, dropouts: Dropouts) -> Text {
  (restored, unheard) = (dropouts.last_ratings, dropouts.of_other_wordings)
  total = finding.tally.total() + restored.total()
  (in_favor, verb) = if finding.verdict is :accepted {
    (finding.tally.agree + restored.agree, "agree")
  } else {
    (finding.tally.disagree + restored.disagree, "disagree")
  }

  match kind {
    :dropouts => "{panelists(restored.total())} rated this wording before, but not in round {finding.round}. With their last ratings, {share(in_favor, total)} would {verb}"
    :reworded => "{panelists(unheard)} last rated another wording, which can't be counted for this one. If every dropout came back, as few as {share(in_favor, total + unheard)} might {verb}"
  }
}

fn panelists(count: Int) -> Text { count.with_noun("panelist", "panelists") }

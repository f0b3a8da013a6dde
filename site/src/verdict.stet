// A statement's verdict, the counts behind it, and its warning.
import icons { Icon }
import ../../share/consensus { Criteria, percent }
import ../../src/results { Finding, Flag }

// A verdict is only ever drawn by this view, so it can't be shown without its flag.
pub view VerdictBadges(finding: Finding) {
  <span class="verdict">
    match finding.verdict {
      :accepted => <span class="badge success">"Accepted"</span>
      :rejected => <span class="badge danger">"Rejected"</span>
      :open => <span class="badge">"Open"</span>
    }
    if finding.flag is not none {
      " "
      <span class="badge warning"><Icon name={icons.triangle_alert}/>"Flagged"</span>
    }
  </span>
}

fn share(count: Int, total: Int) -> Text { "{count} of {total} ({percent(count, total)})" }

pub fn explain(finding: Finding, criteria: Criteria) -> Text {
  (tally, total) = (finding.tally, finding.tally.total())
  if total < criteria.quorum {
    return "It had {total.with_noun("rating", "ratings")}, and needs {criteria.quorum} to be settled."
  }

  needed = criteria.needed(total)
  match finding.verdict {
    :accepted => "{share(tally.agree, total)} agreed, and it took {needed}."
    :rejected => "{share(tally.disagree, total)} disagreed, and it took {needed}."
    :open => "{share(tally.agree, total)} agreed and {tally.disagree} disagreed. It takes {needed} on one side."
  }
}

pub view DropoutWarning(finding: Finding, criteria: Criteria) {
  if finding.flag is some(flag) {
    <div class="alert warning dropout-warning">
      <p>
        <strong>
          match flag.warning {
            :dropouts => "This agreement comes from people dropping out. "
            :reworded => "This agreement may come from people dropping out. "
          }
        </strong>
        "{explain_flag(finding, flag)}, which is under the {criteria.threshold}% threshold."
      </p>
    </div>
  }
}

fn explain_flag(finding: Finding, flag: Flag) -> Text {
  (restored, unheard) = (flag.dropouts.last_ratings, flag.dropouts.of_other_wordings)
  total = finding.tally.total() + restored.total()
  (in_favor, verb) = if finding.verdict is :accepted {
    (finding.tally.agree + restored.agree, "agree")
  } else {
    (finding.tally.disagree + restored.disagree, "disagree")
  }

  match flag.warning {
    :dropouts => "{panelists(restored.total())} rated this wording before, but not in round {finding.round}. With their last ratings, {share(in_favor, total)} would {verb}"
    :reworded => "{panelists(unheard)} last rated another wording, which can't be counted for this one. If every dropout came back, as few as {share(in_favor, total + unheard)} might {verb}"
  }
}

fn panelists(count: Int) -> Text { count.with_noun("panelist", "panelists") }

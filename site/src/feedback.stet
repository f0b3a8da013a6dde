// What one closed round said about one statement: its spread and reasons, beside the reader's own
// answer.
import extra/diff_view
import extra/prose_diff
import ../../share/consensus { Criteria, Rating, Side, Tally, all_ratings, side_of }
import ../../share/response { Response }
import ../../src/results { Feedback, GroupFinding }
import ./scale { Score, abstention_label }
import ./verdict { Abstentions, FlagExplanation, VerdictBadge, VerdictBadges, explain }

pub view RoundSummary(feedback: Feedback, criteria: Criteria) {
  live finding = feedback.finding

  <div class="row">
    <h3>"Round {@finding.round}"</h3>
    <VerdictBadges finding={@finding}/>
    <Abstentions finding={@finding}/>
    if @finding.median is some(median) {
      <span class="muted end">"Median {median_text(median)}"</span>
    }
  </div>
  <p class="explanation">{explain(@finding, criteria)}</p>
  <FlagExplanation finding={@finding} criteria={criteria}/>
  <Histogram spread={@finding.spread} tally={@finding.tally} mine={feedback.mine?.rating()}/>
  if not @finding.groups.is_empty() {
    <div class="group-results">
      for group in @finding.groups { <GroupSummary group={group}/> }
    </div>
  }
  if feedback.mine is some(mine) { <OwnAnswer mine={mine}/> }
}

// `round` is for an answer that isn't shown under its own round's heading.
pub view OwnAnswer(mine: Response, round: Int? = none) {
  live you = round.map(number => "In round {number}, you") else "You"

  <div class="reason own">
    <Score choice={mine.choice}/>
    if mine.choice is :abstain {
      <p><strong>"{@you} abstained: "</strong>{abstention_label}</p>
    } else {
      <p class="written"><strong>"{@you} said: "</strong>{mine.reason}</p>
    }
  </div>
}

view GroupSummary(group: GroupFinding) {
  <div class="group-result" role="group" aria-label={group.name}>
    <div class="row">
      <h4>{group.name}</h4>
      <VerdictBadge verdict={group.verdict}/>
      if group.median is some(median) {
        <span class="muted end">"Median {median_text(median)}"</span>
      }
    </div>
    <Histogram spread={group.spread} tally={group.tally} height={40}/>
  </div>
}

pub fn median_text(median: F64) -> Text {
  median.to_fixed(if median == median.floor() { 0 } else { 1 })
}

// `height` is that of the tallest bar, in pixels.
view Histogram(spread: List<Int>, tally: Tally, mine: Rating? = none, height: Int = 80) {
  live tallest = max(spread.max() else 0, 1)

  <div class="histogram">
    <ol class="nine" aria-label="How many gave each rating">
      for rating in all_ratings {
        count = spread[rating - 1]
        <li
          class="{side_of(rating).name}"
          class.mine={mine == rating}
          aria-label="{count} rated it {rating}"
        >
          <span class="count">
            if count > 0 { "{count}" }
          </span>
          <span class="bar" style.height="{count * height / @tallest}px"></span>
          <span class="tick">
            if mine == rating { "You" } else { "{rating}" }
          </span>
        </li>
      }
    </ol>
    <div class="thirds">
      <span>"{tally.disagree} disagree"</span>
      <span>"{tally.unsure} unsure"</span>
      <span>"{tally.agree} agree"</span>
    </div>
  </div>
}

pub view Reasons(feedback: Feedback) {
  <div class="reasons">
    for side in Side.all key side {
      reasons = feedback.reasons.filter(opinion => side_of(opinion.rating) == side)
      if reasons.is_empty() { continue }
      <div>
        <h4 class="eyebrow">{heading(side)}</h4>
        for i, opinion in reasons key i {
          <div class="reason">
            <Score choice={:rate(opinion.rating)}/><p class="written">{opinion.reason}</p>
          </div>
        }
      </div>
    }
  </div>
}

table heading(side: Side) -> Str {
  :disagree => "Why some disagreed"
  :unsure   => "Why some were unsure"
  :agree    => "Why some agreed"
}

pub view WordingChange(before: Str, after: Str) {
  <diff_view.Prose
    class="wording-change"
    before={prose_diff.from_text(before)}
    after={prose_diff.from_text(after)}
    whole_text={true}
  />
}

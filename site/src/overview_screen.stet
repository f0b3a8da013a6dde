// A study's first screen.
import locale
import router
import widgets/dialog
import ../../share/consensus { Criteria }
import ../../src/panel
import ../../src/results
import ../../src/studies
import ./next_round { NextRound }
import ./round_progress { RoundProgress }
import ./scale { abstention_label }
import ./study_layout { StudyLayout }
import ./verdict { Totals }
import ./your_turn { YourTurn }

view OverviewScreen(id: Text) at "/studies/{id}" in StudyLayout {
  live study = await Server.studies.overview(id)
  live standings = await Server.results.standings(id)

  if not @study.is_lead {
    <YourTurn study={@study}/>
  } else if @study.stage is :rating {
    <RoundProgress id={id}/>
  } else if @study.stage is not :finished {
    <NextRound id={id}/>
  }
  if not @standings.is_empty() {
    <section>
      <header>
        <h2>"Where the statements stand"</h2>
        <a class="button" href="/studies/{id}/results">"See the results"</a>
      </header>
      <Totals standings={@standings}/>
    </section>
  }
  <div class="columns">
    if not @study.plan.briefing.is_blank() {
      <section>
        <h2>"About this study"</h2>
        <p class="written">{@study.plan.briefing}</p>
      </section>
    }
    <section>
      <h2>"How agreement is judged"</h2>
      <Method criteria={@study.plan.criteria}/>
    </section>
  </div>
  if not @study.is_lead {
    <Privacy id={id} has_groups={not @study.plan.criteria.groups.is_empty()}/>
  }
}

view Privacy(id: Text, has_groups: Bool) {
  action leave() {
    skip if running

    detail = "The answers that you've given stay in the study. Only its lead can let you back in."
    if await dialog.confirm("Leave this panel?", detail, accept: "Leave", is_destructive: true) {
      await Server.panel.leave(id)
      router.push("/")
    }
  }

  <section>
    <h2>"Your privacy"</h2>
    <p class="muted">
      "Other panelists see your ratings and reasons unsigned, and aren't told that you're on the panel. The lead isn't shown who gave what either. But the lead does see who has answered, and so can sometimes work it out, as when one person drops out."
    </p>
    if has_groups {
      <p class="muted">
        "Each group's ratings are also shown by themselves. That may show which group wrote a reason or had an abstention, and if a group is unanimous, how its members rated."
      </p>
    }
    <p><button on.click={leave()}>"Leave this panel"</button></p>
  </section>
}

pub view Method(criteria: Criteria) {
  <ul class="method">
    <li>"Each panelist rates each statement from 1 (strongly disagree) to 9 (strongly agree)."</li>
    <li>
      "They can "
      <strong>"abstain"</strong>
      " instead, by answering “{abstention_label}”. Abstentions aren't counted as ratings, but do count as taking part."
    </li>
    <li>
      "A statement is "
      <strong>"accepted"</strong>
      " if at least {criteria.threshold}% of its ratings are 7 to 9, and "
      <strong>"rejected"</strong>
      " if at least {criteria.threshold}% are 1 to 3. Nothing is rounded up."
    </li>
    <li>
      "Otherwise, or with fewer than {criteria.quorum} ratings, it stays "
      <strong>"open"</strong>
      " for the next round. Ratings of different wordings are never pooled."
    </li>
    <li>
      "Agreement is "
      <strong>"flagged"</strong>
      " if restoring dropouts' last ratings would undo it, or if dropouts who last rated another wording could. A statement's dropouts are all who rated it earlier and gave it no rating in this round, including people who rated it and then abstained."
    </li>
    if not criteria.groups.is_empty() {
      <li>
        "The panel's "
        <strong>"groups"</strong>
        " are {locale.list(criteria.groups.map(group => group.name))}. Each is judged by itself in that way, with its own dropouts. A statement is only accepted if every group accepts it, and only rejected if every group rejects it. Otherwise it stays open."
      </li>
      <li>
        "If any group gives a statement fewer than {criteria.quorum} ratings, no group's figures are shown for it."
      </li>
    }
  </ul>
}

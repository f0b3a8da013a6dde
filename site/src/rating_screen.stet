// Where a panelist rates the open round's statements, one at a time.
import editing { Draft }
import router
import widgets/toasts
import ../../share/consensus { Criteria }
import ../../share/response { Response }
import ../../src/answers { Entry }
import ../../src/results { Feedback }
import ../../src/studies
import ./feedback { OwnAnswer, Reasons, RoundSummary, WordingChange }
import ./scale { Score, ScaleField }
import ./study_layout { StudyLayout }

view RatingScreen(id: Text, number: Int) at "/studies/{id}/rate/{number}" in StudyLayout {
  live sheet = await Server.answers.sheet(id)
  live study = await Server.studies.overview(id)
  live history = await Server.results.history(id, number)
  live entries = @sheet.entries
  live last = @history.first()
  live answered = @history.first_where(feedback => feedback.mine is not none)

  if @entries.first_where(entry => entry.number == number) is some(entry) {
    wording = entry.question.wording
    <div class="question">
      <p class="eyebrow">"Statement {number}"</p>
      <h2 class="wording">{wording}</h2>
    </div>
    <div class="rating-desk" class.has-feedback={@last is not none}>
      if @last is some(last) {
        <div class="stack">
          if last.mine is none and @answered is some(answered) {
            <OlderAnswer feedback={answered} wording={wording}/>
          }
          <LastRound feedback={last} wording={wording} criteria={@study.plan.criteria}/>
        </div>
      }
      <AnswerForm
        key={entry.question.round}
        id={id}
        entry={entry}
        next={next_unanswered(@entries, number)}
        earlier={if @answered?.finding.wording == wording { @answered?.mine } else { none }}
      />
    </div>
    <EntryList id={id} entries={@entries} current={number}/>
  } else {
    <div class="empty">
      if @entries.is_empty() {
        <p>"No round is open, so there's nothing to rate for now."</p>
      } else {
        <p>"That statement isn't part of this round."</p>
      }
      <a href="/studies/{id}">"Go to the overview"</a>
    </div>
  }
}

// Looks after `number` first, and then at any that were skipped.
fn next_unanswered(entries: [Entry], number: Int) -> Int? {
  waiting = entries.filter(entry => entry.mine is none and entry.number != number)
  later = waiting.first_where(entry => entry.number > number) else return waiting.first()?.number
  later.number
}

view EntryList(id: Text, entries: List<Entry>, current: Int) {
  live answered = entries.count(entry => entry.mine is not none)

  <section>
    <h2>"{@answered} of {entries.size} answered"</h2>
    <nav class="entries" aria-label="This round's statements">
      for entry in entries {
        <a
          href="/studies/{id}/rate/{entry.number}"
          title={entry.question.wording}
          aria-current={if entry.number == current { "page" }}
        >
          "{entry.number}"
          <Score choice={entry.mine?.choice}/>
        </a>
      }
    </nav>
  </section>
}

// For someone who missed the last round. It's kept apart, since it isn't in that round's spread.
view OlderAnswer(feedback: Feedback, wording: Str) {
  mine = feedback.mine else return

  <div class="card stack">
    <h3>"Your last answer"</h3>
    <OwnAnswer mine={mine} round={feedback.finding.round}/>
    if feedback.finding.wording != wording {
      <p class="written">
        <strong>"That answer was to another wording: "</strong>{feedback.finding.wording}
      </p>
    }
  </div>
}

view LastRound(feedback: Feedback, wording: Str, criteria: Criteria) {
  <div class="card stack">
    if feedback.finding.wording != wording {
      <p>
        <strong>"This has been reworded. "</strong>
        "The ratings below were of the old wording, and won't count toward the new one."
      </p>
      <WordingChange before={feedback.finding.wording} after={wording}/>
    }
    <RoundSummary feedback={feedback} criteria={criteria}/>
    <Reasons feedback={feedback}/>
  </div>
}

// `earlier` is their latest answer in any closed round, if that was to this same wording.
// The form starts over with each round, so that nothing typed for one wording is sent for another.
view AnswerForm(id: Text, entry: Entry, next: Int?, earlier: Response?) {
  var draft = Draft.of(entry.mine)
  live is_abstaining = @draft.choice.value() is some(:abstain)

  <form
    class="card"
    edits={edit @draft}
    key={entry.question.round}
    on.submit={
      await Server.answers.save(id, entry.question, form)
      if next is some(number) {
        router.push("/studies/{id}/rate/{number}")
      } else {
        toasts.show("Your answer has been saved.", kind: :success)
        router.push("/studies/{id}")
      }
    }
  >
    <ScaleField choice={edit @draft.choice}/>
    // It's only hidden, since the page forgets what was typed in a field that isn't drawn.
    <label hidden={@is_abstaining}>
      "Your reason"
      <textarea rows="3" value={edit @draft.reason} required={not @is_abstaining}></textarea>
    </label>
    <p class="muted">
      if @is_abstaining {
        "This needs no reason, and none is saved. When the round closes, the panel will see how many abstained, but not who."
      } else {
        "The panel will see this unsigned when the round closes, so leave out anything that says who you are."
      }
    </p>
    <div class="row actions">
      if earlier is some(last) {
        <button type="button" on.click={@draft.set(last)}>"Use my last answer"</button>
      }
      <button class="primary">
        if next is none { "Save" } else { "Save and continue" }
      </button>
    </div>
  </form>
}

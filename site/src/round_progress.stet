// The card on which the lead follows the open round, and closes it.
import locale
import widgets/dialog
import widgets/toasts
import ../../src/closing { Progress }

pub view RoundProgress(id: Text) {
  live progress = Server.closing.progress(id)

  if @progress is some(some(progress)) { <ProgressCard id={id} progress={progress}/> }
}

view ProgressCard(id: Text, progress: Progress) {
  live waiting = progress.started + progress.not_started
  live panel_size = progress.finished + @waiting

  action close(round: Int) {
    skip if running

    who: Text = if @waiting == 0 {
      "Everyone has finished."
    } else {
      "{@waiting.with_noun("panelist hasn't", "panelists haven't")} finished."
    }

    detail = "{who} The panel will see the results at once, and the round can't be reopened."
    if await dialog.confirm("Close round {round}?", detail, accept: "Close it") {
      await Server.closing.close(id, round)
    }
  }

  action remind() {
    skip if running

    count = await Server.closing.remind(id, progress.round)
    toasts.show(
      "A reminder is on its way to {count.with_noun("panelist", "panelists")}.",
      kind: :success,
    )
  }

  <div class="card stack next-step">
    <h2>"{progress.finished} of {@panel_size} have finished round {progress.round}"</h2>
    <progress
      aria-label="Panelists who have finished"
      max={@panel_size}
      value={progress.finished}
    ></progress>
    <p>
      "{progress.started} partway through, and {progress.not_started} yet to start. "
      if progress.due is some(day) { "You asked for answers by {locale.date(day, :long)}. " }
      <a href="/studies/{id}/panel">"See who"</a>
    </p>
    <p class="muted">"Ratings stay sealed until you close the round, even from you."</p>
    <div class="row">
      <button class="primary" on.click={close(progress.round)}>
        "Close round {progress.round}"
      </button>
      if @waiting > 0 { <button on.click={remind()}>"Send a reminder"</button> }
    </div>
  </div>
}

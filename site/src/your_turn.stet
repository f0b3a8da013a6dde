// The card that tells a panelist what's wanted of them now.
import locale
import ../../src/answers { Sheet }
import ../../src/studies { Overview }

pub view YourTurn(study: Overview) {
  live sheet = Server.answers.sheet(study.id)

  <div class="card stack next-step">
    match study.stage {
      :draft => {
        <h2>"The first round hasn't opened yet"</h2>
        <p>"You'll get an email when it does."</p>
      }
      :rating => if @sheet is some(sheet) { <OpenRound study={study} sheet={sheet}/> }
      :reviewing => {
        <h2>"Round {study.round} has closed"</h2>
        <p>"See how the panel rated each statement and why, beside your own answers."</p>
      }
      :finished => {
        <h2>"This study has finished"</h2>
        <p>"Thank you for taking part."</p>
      }
    }
  </div>
}

view OpenRound(study: Overview, sheet: Sheet) {
  live waiting = sheet.entries.filter(entry => entry.mine is none)
  live answered = sheet.entries.size - @waiting.size

  if @waiting.is_empty() {
    <h2>"You've finished round {study.round}"</h2>
    <p>"Thank you. You can change your answers until the round closes."</p>
  } else {
    <h2>"Round {study.round} is waiting for you"</h2>
    <p>
      "You've answered {@answered} of {sheet.entries.size.with_noun("statement", "statements")}."
      if sheet.due is some(day) { " Please finish by {locale.date(day, :long)}." }
    </p>
  }
  if not sheet.note.is_blank() { <blockquote class="written">{sheet.note}</blockquote> }
  <div>
    if @waiting.first() is some(entry) {
      <a class="button primary" href="/studies/{study.id}/rate/{entry.number}">
        if @answered == 0 { "Start rating" } else { "Continue rating" }
      </a>
    } else if sheet.entries.first() is some(entry) {
      <a class="button" href="/studies/{study.id}/rate/{entry.number}">"Review your answers"</a>
    }
  </div>
}

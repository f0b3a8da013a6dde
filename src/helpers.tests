// Sets up a study for a scene, and takes it through its rounds.
import calls { Edit, Seen }
import csv
import test_tabs { BrowserTab }
import server/scenarios { TestClient, anonymous, checkpoint }
import ../share/consensus { Criteria, Group, GroupName, Quorum, Rating }
import ../share/response { Response, abstention, rated }
import ./account_helpers { mailed_code, signed_in }
import ./answers
import ./closing
import ./panel
import ./reset
import ./results
import ./rounds
import ./state { Reason }
import ./statements
import ./studies { Plan }

// The admin leads it, with a threshold of 75%, and three ratings can settle a statement.
pub data Trial { id: Text, lead: TestClient, panel: List<TestClient> }

// ## Setting up

pub fn new_study(lead: TestClient) -> Text {
  lead.send(Server.studies.create(Plan { title: "Falls" }))
}

// Invites someone new to a panel, and has them choose a password.
pub fn seated(lead: TestClient, id: Str, name: Str, group: Int? = none) -> TestClient {
  since = checkpoint()
  lead.send(Server.panel.invite(id, "{name} <{name}@example.com>", group))
  anonymous().send(Server.reset.set_password(mailed_code(name, since), "a-password"))
  signed_in(name)
}

const panelist_names: List<Text> = ["bo", "cy", "di", "ed", "flo", "gus", "hal"]

// The panel is bo, cy, di and so on, and after hal come p7 and p8.
pub fn draft_trial(wordings: [Str], panel_size: Int = 3) -> Trial {
  lead = signed_in("admin")
  id = lead.send(Server.studies.create(Plan { title: "Falls" }))
  lead.send(Server.statements.add(id, wordings.join("\n")))
  panel = List.filled_by(panel_size, i => seated(lead, id, panelist_names.get(i) else "p{i}"))
  Trial { id, lead, panel }
}

pub fn open_trial(wordings: [Str], panel_size: Int = 3) -> Trial {
  trial = draft_trial(wordings, panel_size)
  trial.open_round()
  trial
}

// Each group's id is its place in the list, from 0.
pub fn named(names: [Str], quorum: Quorum = 3) -> Criteria {
  groups = List.filled_by(names.size, id => Group { id, name: GroupName(names[id]) })
  Criteria { quorum, groups }
}

// Each group has a name and a size. The panel is in their order, and is named p0, p1 and so on.
pub fn grouped_draft(wordings: [Str], groups: [(Str, Int)]) -> Trial {
  var trial = draft_trial(wordings, panel_size: 0)
  trial.set_criteria(named(groups.map(group => group.0)))
  for group, (_, size) in groups {
    for _ in 0..size {
      trial.panel.push(seated(trial.lead, trial.id, "p{trial.panel.size}", group: group))
    }
  }

  trial
}

pub const clinicians = 0
pub const patients = 1

// Round 1 is open, and the groups are Clinicians and Patients.
pub fn grouped_trial(wordings: [Str], clinician_count: Int, patient_count: Int) -> Trial {
  trial = grouped_draft(wordings, [("Clinicians", clinician_count), ("Patients", patient_count)])
  trial.open_round()
  trial
}

pub fn Trial.plan(self) -> Plan { @lead.send(Server.studies.plan(@id)) }

pub fn Trial.set_criteria(self, criteria: Criteria) {
  _ = @lead.send(Server.studies.revise(@id, Edit.of(@plan(), Plan { ..@plan(), criteria })))
}

// ## The panel

// This finds the row by the name's address, whatever its capitals.
pub fn Trial.seat_id(self, name: Str) -> Text {
  rows = @lead.send(Server.panel.list(@id))
  rows.first_where(row => row.email.lower_ascii() == "{name}@example.com")?.id
    else panic("not listed")
}

pub fn Trial.move(self, name: Str, group: Int) {
  @lead.send(Server.panel.move(@id, @seat_id(name), group))
}

pub fn Trial.leave(self, panelists: [Int]) {
  for panelist in panelists { @panel[panelist].send(Server.panel.leave(@id)) }
}

pub fn Trial.remove(self, name: Str) { @lead.send(Server.panel.remove(@id, @seat_id(name))) }
pub fn Trial.put_back(self, name: Str) { @lead.send(Server.panel.put_back(@id, @seat_id(name))) }

// The refusal of a list that has a leaver's address.
pub fn has_left(address: Str) -> Text {
  "{address} has left this panel. Take them off your list. To put them back, press “Invite again” on their row."
}

// ## Statements and rounds

// Statements are numbered from 1, as they are on the page.
pub fn Trial.statement(self, number: Int) -> statements.Item {
  copy @lead.send(Server.statements.list(@id))[number - 1].item
}

pub fn Trial.reword(self, number: Int, wording: statements.Wording) {
  item = @statement(number)
  _ = @lead.send(Server.statements.reword(@id, item.id, Edit.of(item.wording, wording)))
}

pub fn Trial.ask_again(self, number: Int) {
  @lead.send(Server.statements.ask_again(@id, @statement(number).id, true))
}

fn Trial.round(self) -> Int { @lead.send(Server.studies.overview(@id)).round }

pub fn Trial.open_round(self) {
  @lead.send(Server.rounds.open(@id, Seen.of(@lead.send(Server.rounds.next(@id)).agenda)))
}

pub fn Trial.close_round(self) { @lead.send(Server.closing.close(@id, @round())) }

pub fn Trial.next_round(self) {
  @close_round()
  @open_round()
}

pub fn Trial.finish(self) { @lead.send(Server.rounds.finish(@id, @round())) }

// ## Answers

// A statement as the open round shows it to a panelist.
pub fn Trial.entry(self, panelist: Int, number: Int) -> answers.Entry {
  sheet = @panel[panelist].send(Server.answers.sheet(@id))
  copy (sheet.entries.first_where(entry => entry.number == number) else panic("it isn't asked"))
}

pub fn Trial.respond(self, panelist: Int, number: Int, given: Response) {
  entry = @entry(panelist, number)
  change = Edit.of(entry.mine, some(given))
  _ = @panel[panelist].send(Server.answers.save(@id, entry.question, change))
}

pub fn Trial.answer(self, panelist: Int, number: Int, rating: Rating, reason: Reason = "Because.") {
  @respond(panelist, number, rated(rating, reason))
}

// What a panelist does about a statement in one round: a rating from 1 to 9, `skip` or `abstain`.
// It's a number so that a whole panel's can be written as [8, 8, skip, abstain].
pub type Turn = Int where -1 <= it <= 9

pub const skip: Turn = 0
pub const abstain: Turn = -1

// What's saved for a turn, which is nothing if it's skipped.
pub fn response_for(turn: Turn, reason: Str = "Because.") -> Response? {
  if turn == abstain { abstention } else { rated(try Rating.of(turn), reason) }
}

// Has the panelists take these turns, in the panel's order. Any who come after them skip it.
pub fn Trial.rate(self, number: Int, turns: [Turn]) {
  for panelist, turn in turns {
    if response_for(turn) is some(given) { @respond(panelist, number, given) }
  }
}

pub fn fill_in(tab: BrowserTab, rating: Int, reason: Str) {
  tab.click("Rate {rating}")
  tab.type("Your reason", reason)
}

// ## Screens and results

pub fn Trial.lead_tab(self, section: Str = "") -> BrowserTab {
  @lead.open_tab("/studies/{@id}{section}")
}

pub fn Trial.panelist_tab(self, panelist: Int, section: Str = "") -> BrowserTab {
  @panel[panelist].open_tab("/studies/{@id}{section}")
}

// What the last closed round found about a statement.
pub fn Trial.finding(self, number: Int) -> results.Finding {
  copy @lead.send(Server.results.history(@id, number))[0].finding
}

// A spreadsheet's rows, with a bar between their cells.
pub fn download(trial: Trial, name: Str) -> List<Text> {
  body = trial.lead.get("/downloads/{trial.id}/{name}.csv").body
  csv.rows(body, ',').map(row => row.join("|"))
}

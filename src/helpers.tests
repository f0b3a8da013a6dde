// Sets up a study for a scene, and takes it through its rounds.
import calls { Seen }
import test_tabs { BrowserTab }
import server/scenarios { TestClient }
import ./account { signed_in }
import ./panel { seated }
import ./rounds
import ./statements
import ./studies { Plan }

pub const panelist_names: List<Text> = ["bo", "cy", "di", "ed", "flo", "gus"]

// The admin leads it, with a threshold of 75%, and three ratings can settle a statement.
pub data Trial { id: Text, lead: TestClient, panel: List<TestClient> }

pub fn draft_trial(wordings: [Str], panel_size: Int = 3) -> Trial {
  lead = signed_in("admin")
  id = lead.send(Server.studies.create(Plan { title: "Falls" }))
  lead.send(Server.statements.add(id, wordings.join("\n")))
  Trial { id, lead, panel: panelist_names[..panel_size].map(name => seated(lead, id, name)) }
}

pub fn open_trial(wordings: [Str], panel_size: Int = 3) -> Trial {
  trial = draft_trial(wordings, panel_size)
  trial.open_round()
  trial
}

pub fn Trial.open_round(self) {
  @lead.send(Server.rounds.open(@id, Seen.of(@lead.send(Server.rounds.next(@id)).agenda)))
}

// Statements are numbered from 1, as they are on the page.
pub fn Trial.statement(self, number: Int) -> statements.Item {
  copy @lead.send(Server.statements.list(@id))[number - 1]
}

pub fn Trial.lead_tab(self, section: Str = "") -> BrowserTab {
  @lead.open_tab("/studies/{@id}{section}")
}

import test_tabs { css }
import server/scenarios { TestClient }
import ./account { signed_in }
import ./main { play }
import ./studies { Plan }

with scenarios

fn new_study(lead: TestClient) -> Text { lead.send(Server.studies.create(Plan { title: "Falls" })) }

fn wordings(lead: TestClient, id: Str) -> List<Text> {
  lead.send(Server.statements.list(id)).map(item => Text(item.wording))
}

test "the lead pastes statements, edits one and removes another" with test_tabs {
  play(() => {
    lead = signed_in("admin")
    tab = lead.open_tab("/studies/{new_study(lead)}/statements")
    tab.type("New statements", "Walk  daily. \n\nSwim weekly.\r\nSleep well.")
    tab.click("Add statements")
    expect tab.texts(css(".wording")) == ["Walk daily.", "Swim weekly.", "Sleep well."]

    tab.click("Edit statement 3")
    tab.type("Wording", "Sleep for eight hours.")
    tab.click("Save wording")
    tab.click("Remove statement 1")
    tab.click(css("dialog button", text: "Remove"))
    expect tab.texts(css(".wording")) == ["Swim weekly.", "Sleep for eight hours."]
    expect tab.texts(css(".ordinal")) == ["1", "2"]
  })
}

test "statements can be put in another order, and a new one goes last" {
  play(() => {
    lead = signed_in("admin")
    id = new_study(lead)
    lead.send(Server.statements.add(id, "A\nB\nC"))
    [a, b, c] = lead.send(Server.statements.list(id)) else panic("three were added")
    lead.send(Server.statements.move(id, c.id, a.id))
    expect wordings(lead, id) == ["C", "A", "B"]
    lead.send(Server.statements.move(id, a.id, none))
    lead.send(Server.statements.move(id, c.id, b.id))
    lead.send(Server.statements.add(id, "D"))
    expect wordings(lead, id) == ["C", "B", "A", "D"]
  })
}

test "a paste that has a mistake adds nothing" {
  play(() => {
    lead = signed_in("admin")
    id = new_study(lead)
    (lines, refusal) = each(
      (Text("A\nB\n A"), "“A” would be in the list twice."),
      ("A\n{"x".repeat(601)}", "Keep each statement to between 1 and 600 characters."),
      (Text(" \n"), "Enter at least one statement."),
      ("A\n".repeat(201), "A study can have up to 200 statements."),
    )

    expect lead.send(Server.statements.add(id, lines)) fails e and e.message == refusal
    expect wordings(lead, id).is_empty()
  })
}

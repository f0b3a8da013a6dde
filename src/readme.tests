// Follows the example in README.md, with the scenes' addresses and password. Change the two
// together.
import test_tabs { BrowserTab, css, open_tab }
import server/scenarios { checkpoint }
import ./account_helpers { mailed_code, sign_in_by_form }
import ./helpers { fill_in }
import ./main { play }

fn open_study_as(tab: BrowserTab, name: Str) {
  if tab.is_visible("Sign out") { tab.click("Sign out") }
  sign_in_by_form(tab, name, "a-password")
  tab.click(css(".study-card h2", text: "Falls"))
}

fn rate_as(tab: BrowserTab, name: Str, rating: Int) {
  open_study_as(tab, name)
  tab.click("Start rating")
  fill_in(tab, rating, "Because.")
  tab.click("Save")
}

test "the README's example ends in a flagged result" with scenarios, test_tabs {
  set_time_limit(3m)
  play(() => {
    (tab, since) = (open_tab("/"), checkpoint())
    sign_in_by_form(tab, "admin", "a-password")
    tab.click("New study")
    tab.type("Title", "Falls")
    tab.type("Fewest ratings", "2")
    tab.click("Create study")
    tab.click("Statements")
    tab.type("New statements", "Walk daily.")
    tab.click("Add statements")
    tab.click("Panel")
    tab.type("Experts to invite", "ann@example.com\nbo@example.com\ncy@example.com")
    for label in ["Invite", "Overview", "Open round 1", "Open it"] { tab.click(label) }

    for name in ["ann", "bo", "cy"] {
      tab.visit("/reset#{mailed_code(name, since)}")
      tab.type("Password", "a-password")
      for label in ["Set password", "Sign in with it"] { tab.click(label) }
    }

    for (name, rating) in [("ann", 8), ("bo", 8), ("cy", 2)] { rate_as(tab, name, rating) }
    open_study_as(tab, "admin")
    for label in ["Close round 1", "Close it", "Open round 2", "Open it"] { tab.click(label) }
    for name in ["ann", "bo"] { rate_as(tab, name, 8) }
    open_study_as(tab, "admin")
    for label in ["Close round 2", "Close it", "Results", "Walk daily."] { tab.click(label) }
    expect tab.texts(css(".verdict")) == ["Accepted Flagged: dropouts", "Still open"]
    expect tab.has_text(
      css(".dropout-warning"),
      "With their last ratings, 2 of 3 (66.6%) would agree, which is under the 75% threshold.",
    )
  })
}

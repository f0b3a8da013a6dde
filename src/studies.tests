import test_tabs { css }
import server/scenarios
import ./account { joined, signed_in }
import ./main { play }

with scenarios

test "a new study is listed for its lead, newest first, and for nobody else" with test_tabs {
  play(() => {
    tab = signed_in("admin").open_tab("/")
    for title in ["Falls", "Sleep"] {
      tab.click("New study")
      tab.type("Title", title)
      tab.click("Create study")
    }

    expect tab.texts(css(".study-card h3")) == ["Sleep", "Falls"]
    expect joined("bo").send(Server.studies.led()).is_empty()
  })
}

test "an ordinary member can't start a study" with test_tabs {
  play(() => {
    bo = joined("bo")
    expect not bo.open_tab("/").is_visible("New study")
    expect bo.send(Server.studies.create(Plan { title: "Falls" })) fails e and e.kind is :forbidden
  })
}

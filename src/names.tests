// What an account is called, and who sees what the lead typed beside its address.
import test_tabs { css, open_tab }
import server/scenarios { anonymous, checkpoint, last_as_reply, wait }
import ./account { UserName }
import ./account_helpers { invited, mailed_code, signed_in }
import ./helpers { new_study }
import ./main { play }
import ./panel
import ./people
import ./reset

with scenarios

expect UserName.of("ann@{"x.".repeat(124)}org") is none  // An address has up to 254 characters.

// The name that an admin sees for this address under People.
fn listed_name(address: Str) -> Text? {
  signed_in("admin").send(Server.people.list()).first_where(it => it.email == address)?.name
}

test "a row of notes stays on the lead's list, and its invitee goes by their address"
    with test_tabs {
  play(() => {
    (lead, _) = invited("rae", :researcher)
    (id, since) = (new_study(lead), checkpoint())
    row = "Ann Lee\tann@example.com\tstroke survivor\tlikely to object"
    lead.send(Server.panel.invite(id, row))
    anonymous().send(Server.reset.set_password(mailed_code("ann", since), "a-password"))

    office = signed_in("admin").open_tab("/people")
    expect office.has_text(css(".list"), "ann@example.com (ann@example.com)")
    expect listed_name("rae@example.com") == "rae"
    ann = signed_in("ann").open_tab("/studies/{id}")
    expect ann.texts(css("header .wide-only")) == ["ann@example.com"]
    ann.click("Your account")
    for tab in [office, ann] {
      // The page's own styles have the word "stroke".
      expect not tab.screen().contains("stroke") and not tab.received_text().contains("survivor")
    }

    wait(1m)
    mails = since.outgoing_calls("MAIL ann@example.com")
    expect mails.size == 2 and mails.all(mail => not last_as_reply([mail]).contains("stroke"))

    ann.type("Your name", "Dr Lee")
    ann.click("Save name")
    expect ann.texts(css("header .wide-only")) == ["Dr Lee"]
    expect listed_name("ann@example.com") == "Dr Lee"
    expect lead.send(Server.panel.list(id)).map(it => it.name)
      == ["Ann Lee stroke survivor likely to object"]
  })
}

test "an address that's longer than a name may be serves as one too" with test_tabs {
  play(() => {
    address = "{"a".repeat(64)}@{"b".repeat(60)}.{"c".repeat(60)}.{"d".repeat(60)}.org.uk"
    (lead, since) = (signed_in("admin"), checkpoint())
    lead.send(Server.panel.invite(new_study(lead), "Ann Lee <{address}>"))
    expect address.size == 254 and listed_name(address) == address

    wait(1m)
    link = since.outgoing_calls("MAIL {address}")
        .map(mail => Text(last_as_reply([mail]).body.lines()[0]))
        .first_where(line => line.has('#'))
      else panic("no link was mailed")
    anonymous().send(Server.reset.set_password(link.cut('#').1 else never, "a-password"))
    tab = open_tab("/account")
    tab.type("Email", address)
    tab.type("Password", "a-password")
    tab.click("Sign in")
    expect tab.value("Your name") == address
    tab.resize(each(1280, 780), 800)
    expect not tab.overflows_horizontally(css("html"))
    tab.type("Your name", "x".repeat(101))
    tab.click("Save name")
    expect tab.is_visible("Enter a name of up to 100 characters.")
    tab.type("Your name", "Dr Lee")
    tab.click("Save name")
    expect listed_name(address) == "Dr Lee"
  })
}

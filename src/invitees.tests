type Naming = unnamed | before | after | by_address

type Gap = space | no_break_space | tab | comma | semicolon

table spelling(gap: Gap) -> Str {
  :space          => " "
  :no_break_space => "\u{a0}"
  :tab            => "\t"
  :comma          => ", "
  :semicolon      => ";"
}

// Some mail programs give the address as the name of someone who has none.
fn pasted(naming: Naming, gap: Str, is_bracketed: Bool) -> Text {
  address = if is_bracketed { "<ann@x.org>" } else { "ann@x.org" }
  match naming {
    :unnamed => "{address}{gap}"
    :before => "\"Ann Lee\"{gap}{address}"
    :after => "{address}{gap}Ann Lee{gap}"
    :by_address => "ann@x.org{gap}{address}"
  }
}

test "a person is read from any usual line, and again from the line that the panel screen sends" (
  naming: Naming,
  gap: Gap,
  is_bracketed: Bool,
) {
  name: UserName = if naming is :before | :after { "Ann Lee" } else { "ann@x.org" }
  ann = Invitee { name, email: "ann@x.org" }
  expect parse(pasted(naming, spelling(gap), is_bracketed)) == [ann]
  expect parse("{ann.name} <{ann.email}>") == [ann]
}

test "a line with two people is refused" (naming: Naming, gap: Gap, is_bracketed: Bool) {
  expect parse("{pasted(naming, spelling(gap), is_bracketed)}{spelling(gap)}bo@x.org") fails _
}

test "an address that's given twice is read from its last line" {
  expect parse("ann@x.org\nbo@x.org\nAnn Lee <ANN@x.org>").map(it => (it.name, it.email))
    == [("Ann Lee", "ANN@x.org"), ("bo@x.org", "bo@x.org")]
}

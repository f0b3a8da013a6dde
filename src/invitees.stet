// Reads a list of people, as it's pasted from a mail or a spreadsheet.
import calls
import email { Email }
import unicode
import ./state { UserName }

pub data Invitee { name: UserName, email: Text }

// An address that's given twice, whatever its capitals, is read from its last line.
pub fn parse(lines: Str) -> List<Invitee> {
  typed = lines.lines().filter(line => not line.is_blank())
  if typed.is_empty() {
    fail calls.invalid("Enter at least one person.", field: "lines")
  }

  listed = typed.map(line => {
    parse_line(line) else fail calls.invalid(
      "“{line.trim().first_bytes(80)}” isn't a name and one email address.",
      field: "lines",
    )
  })

  Map.of(listed, invitee => (unicode.fold_simple(invitee.email), invitee)).values()
}

// The name is whatever isn't the address. Without one, the address serves as the name, so a line
// may have it twice.
fn parse_line(line: Str) -> Invitee? {
  var spaced = Text(line)
  for mark in ["<", ">", ",", ";", "\""] { spaced = spaced.replace(mark, " ") }
  words = unicode.words(spaced)
  address = try words.first_where(word => word.has('@'))
  if words.any(word => word.has('@') and word != address) { return none }
  _ = try Email.read(address)
  name = words.filter(word => word != address).join(" ")
  Invitee {
    name: try UserName.of(if name.is_empty() { Text(address) } else { name }),
    email: address,
  }
}

expect parse_line("Ann Lee <ann@x.org>") == Invitee { name: "Ann Lee", email: "ann@x.org" }
expect parse_line("ann@x.org\tAnn O'Lee,") == Invitee { name: "Ann O'Lee", email: "ann@x.org" }
expect parse_line("ann@x.org") == Invitee { name: "ann@x.org", email: "ann@x.org" }
expect parse_line(each("Ann Lee", "Ann ann@", "ann@x.org, bo@x.org")) is none

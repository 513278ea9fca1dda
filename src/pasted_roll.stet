// Reads a membership list that was pasted from a spreadsheet, or typed with commas.
import calls
import unicode
import server/account
import ../share/phone { Phone }
import ./state { Name }

pub data Newcomer { name: Name, phone: Phone, email: Text? }

// Each line has a name, a number and perhaps an email address. Fails at the first that doesn't.
pub fn parse(list: Str) -> List<Newcomer> {
  var newcomers = List<Newcomer>()
  for index, line in list.lines() {
    if line.is_blank() { continue }
    newcomers.push(
      parse_line(line) else fail calls.invalid(
        "Line {index + 1} needs a name and a phone number, and may end with an email address.",
        field: "list",
      )
    )
  }

  newcomers
}

// A spreadsheet puts tabs between its cells, and then a comma can be part of a name.
fn parse_line(line: Str) -> Newcomer? {
  parts = if line.has('\t') { line.split('\t').list() } else { line.split(',').list() }
  cells = parts.map(cell => Text(unicode.trim(cell))).filter(cell => not cell.is_empty())
  if cells.size > 3 { return none }
  [name, phone, ..] = cells else return none
  email = cells.get(2)
  if email is some(address) and not account.is_email(address) { return none }
  Newcomer { name: try Name.of(name), phone: try Phone.of(phone), email }
}

expect parse("\n Ann Lee , 021 555 0123\r\nWu, Bo\t03 555 0100\tbo@example.com\t\n") == [
  Newcomer { name: "Ann Lee", phone: "021 555 0123", email: none },
  Newcomer { name: "Wu, Bo", phone: "03 555 0100", email: "bo@example.com" },
]

expect parse_line(each("Ann", "Name, Phone", "Ann, 021 555 0123, Petone", ", 021 555 0123")) is none

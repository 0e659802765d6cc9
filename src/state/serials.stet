// What an ingot's serial may be, so that no crystal is entered twice. Older builds saved any text,
// so these judge only a new or changed serial, and none is a `where` on its type.
part of state

// Two serials clash if they have the same key.
fn serial_key(serial: Str) -> Text { unicode.trim(serial).lower_ascii() }

// Whether this serial clashes with that of an ingot other than `id`.
fn State.is_serial_taken(self, id: Str, serial: Str) -> Bool {
  claim result == any other: Text {
    other != id and @ingots.row(other) is some(row) and serial_key(row.serial) == serial_key(serial)
  }

  @ingots.all_with_key(it => it.serial, serial_key(serial)).keys().any(other => other != id)
}

pub fn State.check_serial_is_free(self, id: Str, serial: Str) {
  if @is_serial_taken(id, serial) {
    fail error.conflict("another ingot has that serial", code: "serial_taken")
  }
}

// A character that isn't printable ASCII may be invisible, or pass for one that is.
pub fn check_serial_characters(serial: Str) {
  claim succeeds == unicode.trim(serial).bytes.all(byte => ' ' <= byte <= '~')

  trimmed = unicode.trim(serial).bytes
  at = trimmed.find_where(byte => byte is not ' '..='~') else return
  (found, _) = trimmed.decode_char(at) else panic("a character starts after the ASCII ones")
  fail error.bad_request(
    "a serial may hold only printable ASCII, and this one has {code_point(found)}",
    code: "bad_serial",
  )
}

const hex_digits: List<Literal> = [
  "0", "1", "2", "3", "4", "5", "6", "7", "8", "9", "A", "B", "C", "D", "E", "F",
]

// As in U+200B. An error's message takes only the program's own words, so each digit is a Literal.
fn code_point(character: Char) -> error.Sentence {
  var name: error.Sentence = "U+"
  for digit in Int(character).hex(4).bytes {
    name = "{name}{hex_digits[digit.to_digit(16) else panic("it's a hex digit")]}"
  }

  name
}

// This and the next are rules of the store, so they catch a route that skips a check above. This
// tests the characters for itself, so that it also catches a mistake in `check_serial_characters`.
pub fn serials_stay_printable(before: State, after: State) -> Bool {
  after.ingots.all_changes(before.ingots, (_, was, now) => {
    serial = (now else return true).serial
    was?.serial == serial or unicode.trim(serial).bytes.all(byte => 0x20 <= byte <= 0x7e)
  })
}

pub fn serials_stay_apart(before: State, after: State) -> Bool {
  after.ingots.all_changes(before.ingots, (id, was, now) => {
    serial = (now else return true).serial
    was?.serial == serial or not after.is_serial_taken(id, serial)
  })
}

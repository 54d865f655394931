import ./fixtures { march }

const shoot = "shoot: 2027-03-01 to 2027-03-14\n"

fn scene_with(location: Str, cast: [Text]) -> Scene {
  Scene { index: 0, number: "1", heading: "", location, cast, lines: 1, eighths: 1 }
}

fn read(text: Str) -> Calendar {
  parse(text, [scene_with("PIER", ["MARA", "TOM"]), scene_with("TOM", [])])
}

// The days of March on which the calendar allows this actor or location.
fn allowed(calendar: Calendar, kind: Kind, name: Str) -> List<Int> {
  availability = calendar.availability.get(Need { kind, name }) else Availability {}
  calendar.shoot().filter(date => availability.allows(date)).map(date => Int(date.day))
}

test "lines come in any order and any case, among comments and blank lines" {
  text = "\u{feff}# Spring\r\n\r\nOFF: sat,SUN\r\n \t\r\n  # off: Mon\r\n"
    + "  Shoot :2027-03-01\u{a0} TO\t2027-03-14 \r\noff: 2020-01-01 to 2027-03-02 , 2027-03-10"

  calendar = read(text)
  expect (calendar.first, calendar.last) == (march(1), march(14))
  expect calendar.shoot().filter(date => calendar.is_off(date)).map(date => Int(date.day))
    == [1, 2, 6, 7, 10, 13, 14]
}

test "a lone CR doesn't end a line" { expect read("{shoot}# Days off\roff: Mon").off.is_empty() }

test "several lines for one name add up" {
  calendar = read(
    "{shoot}actor MARA: not 2027-03-08\nActor mara: ONLY Mon\nactor Mara: only 2027-03-03, Fri\n"
      + "actor MARA: NOT 2027-03-12 to 2027-04-30"
  )

  expect allowed(calendar, :actor, "MARA") == [1, 3, 5]
}

test "a range of weekdays includes both ends, and may run through the weekend" {
  (list, days): (Str, List<Int>) = each(
    ("Mon to Fri", [1, 2, 3, 4, 5, 8, 9, 10, 11, 12]),
    ("Fri to Mon", [1, 5, 6, 7, 8, 12, 13, 14]),
    ("Mon to Mon", [1, 8]),
    ("SUN  TO mon, 2027-03-10, Thu to Thu", [1, 4, 7, 8, 10, 11, 14]),
  )

  expect allowed(read("{shoot}actor MARA: only {list}"), :actor, "MARA") == days
}

test "an actor and a location may have the same name" {
  calendar = read("{shoot}actor TOM: only Mon\nlocation TOM: only Tue")
  expect allowed(calendar, :actor, "TOM") == [1, 8]
  expect allowed(calendar, :location, "TOM") == [2, 9]
}

test "a name is found whatever its case or apostrophe, and runs to the last colon" {
  (typed, on_board) = each(
    ("Studio: B", "STUDIO: B"),
    ("Studio:", "STUDIO:"),
    ("Tom,  Jr. ", "TOM, JR."),
    ("guard #2", "GUARD #2"),
    ("O’Neill‘s", "O'NEILL'S"),
    ("OʼNeill´s", "O'NEILL'S"),
    ("'Bama", "‘BAMA"),
    ("Zoe\u{308}", "ZOË"),
    ("Straße", "STRASSE"),
    ("Işık", "IŞIK"),
    ("\u{200f}דנה\u{200e}", "דנה"),
  )

  kind = each(Kind.all)
  text = "{shoot}{kind.name} {typed}: only Mon"
  expect allowed(parse(text, [scene_with(on_board, [on_board])]), kind, on_board) == [1, 8]
}

test "a line holds for each name that it matches" {
  scenes = [scene_with("BAR", ["O'NEILL", "O‘NEILL"])]
  calendar = parse("{shoot}actor O'Neill: only Mon", scenes)
  expect allowed(calendar, :actor, each("O'NEILL", "O‘NEILL")) == [1, 8]
}

test "a wrong line is refused by its number" {
  (line, mistake): (Str, Mistake) = each(
    ("off Sat", :malformed),
    (": Sat", :malformed),
    ("off days: Sat", :malformed),
    ("off: Sat: Sun", :malformed),
    ("crew MARA: not Sat", :malformed),
    ("actor: not Sat", :malformed),
    ("actor MARA: Sat", :malformed),
    ("actor MARA: notSat", :malformed),
    ("actor MARA: only", :not_an_item("")),
    ("off:", :not_an_item("")),
    ("off: Sat,", :not_an_item("")),
    ("off: Sat Sun", :not_an_item("Sat Sun")),
    ("off: Saturday", :not_an_item("Saturday")),
    ("off: Sat # Weekend", :not_an_item("Sat # Weekend")),
    ("off: 2027-3-1", :not_an_item("2027-3-1")),
    ("off: 2027-02-29", :not_an_item("2027-02-29")),
    ("off: Mon-Fri", :not_an_item("Mon-Fri")),
    ("off: Mon to Wed to Fri", :not_an_item("Mon to Wed to Fri")),
    ("off: Mon to Friday", :mixed_range("Mon to Friday")),
    ("off: Mon to 2027-03-05", :mixed_range("Mon to 2027-03-05")),
    ("off: 2027-03-01 to Fri", :mixed_range("2027-03-01 to Fri")),
    ("off: 2027-03-01 to 2027-04-31", :not_a_date("2027-04-31")),
    ("off: 2027-03-02 to 2027-03-01", :backward_range("2027-03-02 to 2027-03-01")),
    (shoot, :second_shoot),
    ("actor MARRA: not Sat", :unknown_name(:actor, "MARRA")),
    ("actor PIER: not Sat", :unknown_name(:actor, "PIER")),
    ("location MARA: not Sat", :unknown_name(:location, "MARA")),
  )

  expect read("{shoot}\n# Next\n{line}\nwrong too") fails BadCalendar.bad_line(4, mistake)
}

test "the shoot is one range, of 1 to 1,000 dates" {
  expect read("shoot: 2027-03-01 to 2027-03-01").shoot() == [march(1)]
  expect read("shoot: 2027-03-01 to 2029-11-24").shoot().size == 1000
  expect read("shoot: 2027-03-01 to 2029-11-25") fails BadCalendar.bad_line(1, :shoot_too_long)

  expect read("shoot: Mon to Fri") fails BadCalendar.bad_line(1, :not_a_date("Mon"))

  wrong = each("", "2027-03-01", "Mon", "2027-03-01 to 2027-03-02, 2027-03-09")
  expect read("shoot: {wrong}") fails BadCalendar.bad_line(1, :shoot_not_a_range)
  expect read(each("", "off: Sun\n# {shoot}")) fails BadCalendar.no_shoot
}

test "a damaged calendar is read or refused" (position: u16, new_byte: u8?) {
  var bytes = copy "{shoot}off: Sat, 0000-01-01 to 9999-12-31\nactor Tom: only 2027-03-09".bytes
  index = Int(position) % bytes.size
  if new_byte is some(byte) { bytes[index] = byte } else { bytes.truncate(index) }
  calendar = read(bytes.utf8_lossy()) catch _ { return }
  expect 1 <= calendar.shoot().size <= 1000
}

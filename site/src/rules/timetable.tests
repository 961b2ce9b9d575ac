import ./helpers { on, spell }

// 1 March 2027 is a Monday.
fn open_in_march(timetable: Timetable) -> List<Int> {
  on("2027-03-01")
    .through(on("2027-03-15"))
    .filter(it => timetable.is_open(it))
    .map(it => Int(it.day))
}

test "every day is open until the owner says otherwise" {
  expect Timetable {}.closed_days(on("2027-03-01"), 365).is_empty()
}

test "an open day is a ticked weekday in no spell, and a spell includes both its ends" {
  var timetable = Timetable { weekdays: Set.of([Weekday.monday, :thursday, :sunday]) }
  expect open_in_march(timetable) == [1, 4, 7, 8, 11, 14, 15]
  timetable.spells.add(spell("2027-03-04", "2027-03-08"))
  expect open_in_march(timetable) == [1, 11, 14, 15]
  timetable.spells.add(spell("2027-03-06", "2027-03-11"))
  timetable.spells.add(spell("2027-03-15", "2027-03-15"))
  expect open_in_march(timetable) == [1, 14]
}

test "closed days are counted from tomorrow" {
  timetable = Timetable { spells: Set.of([spell("2027-02-01", "2027-03-03")]) }
  expect timetable.closed_days(on("2027-03-01"), 365).keys() == [0, 1]
}

test "a timetable with no weekday, or a spell that runs backward, isn't read" {
  expect json.try_decode<Timetable>(`{"weekdays":["friday"]}`) is not none
  expect json.try_decode<Timetable>(`{"weekdays":[]}`) is none
  expect json.try_decode<Timetable>(`{"spells":[{"first":"2027-03-19","last":"2027-03-19"}]}`)
    is not none
  expect json.try_decode<Timetable>(`{"spells":[{"first":"2027-03-20","last":"2027-03-19"}]}`)
    is none
}

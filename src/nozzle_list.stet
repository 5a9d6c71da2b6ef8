// Nozzles as the command line names them, as in `3,17,40-45`. An empty list names none.
import ./head { Nozzle, NozzleSet }

pub type NozzleList { nozzles: NozzleSet }

pub NozzleList is Shown {
  fn text(self) -> Text { @nozzles.list().map(nozzle => "{nozzle}").join(",") }
}

pub NozzleList is FromText {
  misfit = "must list nozzles from 0 to 251, as in 3,17,40-45"

  fn read(text: Str) -> NozzleList? {
    if text.is_blank() { return NozzleList { nozzles: NozzleSet {} } }
    var is_listed = [false; head.nozzle_count]
    for item in text.split(',') {
      (start, end) = item.cut('-')
      first = try read_nozzle(start)
      last = try read_nozzle(end else start)
      if first > last { return none }
      is_listed[first..last + 1].fill(true)
    }

    NozzleList { nozzles: NozzleSet.where_true(nozzle => is_listed[nozzle]) }
  }
}

fn read_nozzle(text: Str) -> Nozzle? { Nozzle.of(try text.trim().parse_digits(10)) }

pub spec fn is_listed_in(lists: [NozzleList], nozzle: Nozzle) -> Bool {
  any list in lists { list.nozzles.has(nozzle) }
}

pub fn union(lists: [NozzleList]) -> NozzleSet {
  claim every nozzle: Nozzle { result.has(nozzle) == is_listed_in(lists, nozzle) }

  NozzleSet.where_true(nozzle => lists.any(list => list.nozzles.has(nozzle)))
}

test "a nozzle list has numbers and ranges, in any order" {
  expect NozzleList.read("251, 3,40-42,0,3,7-7")?.text() == "0,3,7,40,41,42,251"
  expect NozzleList.read("")?.text() == ""
}

test "a nozzle list that's malformed or out of range is refused" {
  bad = each("252", "-1", "1-252", "5-4", "1-", "1,,2", "1,", "1-2-3", "1 2", "x", "9".repeat(30))
  expect NozzleList.read(bad) is none
}

// A nozzle that was lost in reading would be fired, and no claim covers the reading.
test "any lists name just the nozzles in their ranges" (lists: List<List<(Nozzle, Nozzle)>>) {
  parsed = lists.map(ranges => {
    items = ranges.map(((a, b)) => if a == b { "{a}" } else { "{min(a, b)}-{max(a, b)}" })
    NozzleList.read(items.join(",")) else panic("a good list was refused")
  })

  named = union(parsed)
  for nozzle in 0..252 {
    expect named.has(nozzle)
      == lists.any(ranges => ranges.any(((a, b)) => min(a, b) <= nozzle <= max(a, b)))
  }
}

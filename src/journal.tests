import system { FakeDisk }
import ./samples { lomo }

with Fs, Disk, FileInfo, FileControl = FakeDisk.new()

const path: Path = "unsettled.json"

fn increase(butcher: Butcher, id: Str, cases: Cases) -> Amendment {
  Amendment { butcher, order: lomo(id, 2, 2, cases: 1), cases }
}

test "settling one amendment leaves the others for the next run" {
  amendments = [increase(:first, "a", 2), increase(:first, "b", 2), increase(:second, "a", 2)]
  var journal = Journal.open(path)
  for amendment in amendments { journal.record(amendment) }

  journal.settle(amendments[0])
  expect Journal.open(path).unsettled == [amendments[1], amendments[2]]
}

test "a doubt is about one version of one butcher's order" {
  var journal = Journal.open(path)
  journal.record(increase(:first, "a", 4))
  order = lomo("a", 2, 2, cases: 1)
  expect journal.unconfirmed_cases(:first, order) == 4
  expect journal.unconfirmed_cases(:first, lomo("a", 3, 4, cases: 1)) == 4
  expect journal.unconfirmed_cases(:second, order) is none
  expect journal.unconfirmed_cases(:first, Order { ..order, id: "b" }) is none
  expect journal.unconfirmed_cases(:first, Order { ..order, version: 2 }) is none
}

test "any amendments read back as they were recorded" (amendments: List<Amendment>) {
  var journal = Journal.open(path)
  for amendment in amendments { journal.record(amendment) }
  expect Journal.open(path).unsettled == amendments
}

test "an order with an odd cutoff reads back as it was recorded" {
  cutoff = each("9999-12-31T23:59:59-03:00", "2027-03-01T18:00:00.123456789-03:00")
  listed = json.encode(lomo("a", 2, 2, cases: 1)).replace("2027-03-01T21:00:00.000Z", cutoff)
  expect listed.contains(cutoff)
  amendment = Amendment { butcher: :first, order: json.decode<Order>(listed), cases: 2 }
  var journal = Journal.open(path)
  journal.record(amendment)
  expect Journal.open(path).unsettled == [amendment]
}

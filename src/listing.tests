import time { Date }
import ./labels { Origin }

test "lines are sorted by the bytes after the size" {
  day = Date { year: 2027, month: 1, day: 9 }
  offices = [("Émile", 2), ("elm", 3), ("Elm Street", 10), ("Oak", 1000), ("Elm", 9)]
  sizes = Map.of(offices, ((office, size)) => {
    (Origin { office, district: "North", language: "en", day }.labels(:office_year), size)
  })

  rest = "Language: (withheld)\tYear: 2027"
  expect Listing { sizes, folders: Map(), would_leave: 1024, would_wait: 1 }.lines() == [
    "9\tOffice: Elm\t{rest}",
    "10\tOffice: Elm Street\t{rest}",
    "1000\tOffice: Oak\t{rest}",
    "3\tOffice: elm\t{rest}",
    "2\tOffice: Émile\t{rest}",
    "1024 would leave, 1 would wait",
  ]
}

expect Listing.of(Plan { leaving: [], staying: [] }, Layout.flat()).lines()
  == ["0 would leave, 0 would wait"]

test "folders are sorted by the bytes of their names" {
  sizes: List<(Name, Int)> = [
    ("Île", 2),
    ("east", 3),
    ("East Bay", 10),
    ("West", 1000),
    ("East", 9),
  ]
  listing = Listing { sizes: Map(), folders: Map.of_pairs(sizes), would_leave: 1024, would_wait: 1 }
  expect listing.lines() == [
    "9\tFolder: East",
    "10\tFolder: East Bay",
    "1000\tFolder: West",
    "3\tFolder: east",
    "2\tFolder: Île",
    "1024 would leave, 1 would wait",
  ]
}

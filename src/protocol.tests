const noon = Moment.from_seconds(1_800_000_000)  // 2027-01-15T08:00:00Z

test "a sample's time may have any offset" {
  taken = each("2027-01-15T08:00:00Z", "2027-01-15T09:00:00.000+01:00")
  expect parse("SAMPLE pdu-1 {taken} 450", noon)
    == :command(:sample("pdu-1", Sample { taken: noon, watts: 450 }, noon))
}

test "a request with a wrong argument is told so" {
  line = each(
    "SAMPLE",
    "SAMPLE a 1800000000 450",
    "SAMPLE a 2027-01-15T08:00:00Z -1",
    "SAMPLE a 2027-01-15T08:00:00Z 4.5",
    "SAMPLE a 2027-01-15T08:00:00Z 10000001",
    "SAMPLE a 2027-01-15T08:00:00Z 99999999999999999999999",
    "SAMPLE a 2027-01-15T08:00:00Z 450 W",
    "RUNTIME -1",
    "RUNTIME 100000000001",
    "RUNTIME 1 2",
    "STATUS now",
    "COLLECTORS b",
    "HISTORY 2027-01-15T08:00:00Z",
    "HISTORY 2027-01-15 2027-01-16",
    "STAFF",
    "RETIRE",
    "RETIRE a/b",
    "TEST 0 60",
    "TEST 1000",
    "TEST 1000 10000001",
    "SAMPLE a=b 2027-01-15T08:00:00Z 450",
  )
  expect parse(line, noon) == :bad_argument
}

expect parse("", noon) == :unknown
expect parse("GET / HTTP/1.1", noon) == :unknown
expect parse([0xff], noon) == :unknown
expect format_history(Page { rows: [], next: noon }) == "OK rows=0 next=2027-01-15T08:00:00.000Z\n"

test "a collector's time has three decimals, as a time in the history does" {
  row = Row { name: "a", watts: 5, taken: noon + each(123_000us, 123_999us), is_silent: false }
  expect format_collectors([row])
    == "OK rows=1\na watts=5 taken=2027-01-15T08:00:00.123Z silent=0\n"
}

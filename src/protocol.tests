import ./fixtures { eight_am }

test "a sample's time may have any offset" {
  taken = each("2027-01-15T08:00:00Z", "2027-01-15T09:00:00.000+01:00")
  expect parse("SAMPLE pdu-1 {taken} 450", eight_am)
    == :command(:sample("pdu-1", Sample { taken: eight_am, watts: 450 }, eight_am))
}

test "a request with a wrong argument is told so" {
  line = each(
    "SAMPLE",
    "SAMPLE a 1800000000 450",
    "SAMPLE a 2027-01-15T08:00:00Z -1",
    "SAMPLE a 2027-01-15T08:00:00Z 4.5",
    "SAMPLE a 2027-01-15T08:00:00Z 10000001",
    "SAMPLE a 2027-01-15T08:00:00Z 99999999999999999999999",
    "SAMPLE a 2027-01-15T08:00:00Z 450 W",
    "RUNTIME -1",
    "RUNTIME 100000000001",
    "RUNTIME 1 2",
    "STATUS now",
    "COLLECTORS b",
    "HISTORY 2027-01-15T08:00:00Z",
    "HISTORY 2027-01-15 2027-01-16",
    "MAINS",
    "MAINS off",
    "MAINS lost -1",
    "MAINS lost 10000001",
    "MAINS lost 1 2",
    "MAINS back 5",
    "CHARGE",
    "CHARGE 101",
    "CHARGE -1",
    "CHARGE 60.5",
    "CHARGE 60%",
    "CHARGE 60 5",
    "CHARGE 99999999999999999999999",
    "OUTAGES 1",
    "STAFF",
    "RETIRE",
    "RETIRE a/b",
    "TEST 0 60",
    "TEST 1000",
    "TEST 1000 10000001",
    "SAMPLE a=b 2027-01-15T08:00:00Z 450",
  )
  expect parse(line, eight_am) == :bad_argument
}

expect parse("MAINS lost 10000000", eight_am) == :staff_command(:lose_mains(10_000_000))
expect parse("", eight_am) == :unknown
expect parse("GET / HTTP/1.1", eight_am) == :unknown
expect parse([0xff], eight_am) == :unknown

expect format_history(Page { rows: [], next: eight_am })
  == "OK rows=0 next=2027-01-15T08:00:00.000Z\n"

test "a collector's time has three decimals, as a time in the history does" {
  row = Row { name: "a", watts: 5, taken: eight_am + each(123_000us, 123_999us), is_silent: false }
  expect format_collectors([row])
    == "OK rows=1\na watts=5 taken=2027-01-15T08:00:00.123Z silent=0\n"
}

import ./meeting { Agenda, Booking, Details, Link }

fn file_for(details: Details) -> Text {
  date = time.date(Moment.epoch())
  booking = Booking { date, hour: 9, seats: [], suggested_hour: 9, suggested_highest: 0 }
  write([("id", Meeting { details, booking, booked_by: "ann" })], Moment.epoch())
}

// RFC 5545 allows no control character in a line but a tab.
fn is_valid_line(line: Str) -> Bool {
  line.size <= 75 and line.bytes.all(byte => byte == '\t' or (byte >= ' ' and byte != 127))
}

test "whatever a chair may enter makes valid lines, and adds none" (rest: Text) {
  odd = Char(u8(each(0..128)))
  agenda = Agenda.of("a{odd}{rest}") else return
  link = Link.of("https://a{odd}") else "https://a"
  file = file_for(Details { title: "Sync", link, agenda })
  expect file.split_text("\r\n").all(line => is_valid_line(line))

  names = file.replace("\r\n ", "").lines().map(line => Text(line.cut(':').0))
  expect names.join(" ")
    == "BEGIN VERSION PRODID BEGIN UID DTSTAMP DTSTART DURATION SEQUENCE STATUS SUMMARY LOCATION DESCRIPTION END END"
}

test "a table has its headings once, and aligns each column as its cells say" {
  var rows = Table()
  for (station, time) in [("weld", "6 s"), ("inspection", "100.5 s")] {
    rows.start_row()
    rows.left("Station", station)
    rows.right("Time", time)
  }

  expect rows.text() == """
    Station        Time
    weld            6 s
    inspection  100.5 s

    """
}

test "a table with no rows has no text" { expect Table().text() is none }

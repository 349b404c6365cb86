import ./samples { day }

fn after(edits: Str) -> List<Day> {
  steps = json.decode<List<Edit>>(edits)
  edited([day(1, 10), day(2, 20)], steps, List.filled_by(steps.size, at => DayId(7 + at)))
}

test "new days go before the day that they name, in order, or else at the end" {
  days = after("""
    [\{"type":"insert_day","title":"Beach","lodge_id":50},
     \{"type":"insert_day","before":2,"title":"Walk","lodge_id":30},
     \{"type":"insert_day","before":2,"title":"Rest","lodge_id":30}]
    """)

  expect days
    == [day(1, 10), day(8, 30, "Walk"), day(9, 30, "Rest"), day(2, 20), day(7, 50, "Beach")]
}

test "an edit changes only the day that it names" {
  expect after(`[{"type":"replace_lodge","day_id":2,"lodge_id":30}]`) == [day(1, 10), day(2, 30)]
  expect after(`[{"type":"retitle","day_id":1,"title":"Walk"}]`) == [day(1, 10, "Walk"), day(2, 20)]
  expect after(`[{"type":"remove_day","day_id":1}]`) == [day(2, 20)]
}

test "an edit can't name a day that isn't there" {
  missing = each(
    `{"type":"insert_day","before":1,"title":"Walk","lodge_id":30}`,
    `{"type":"replace_lodge","day_id":1,"lodge_id":30}`,
    `{"type":"retitle","day_id":1,"title":"Walk"}`,
    `{"type":"remove_day","day_id":1}`,
  )

  expect after(`[{"type":"remove_day","day_id":1},` + missing + "]") fails NoSuchDay {
    id: DayId(1),
  }
}

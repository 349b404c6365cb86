import ./samples { day, roads_among }

test "there's a transfer on each day that ends at another lodge" {
  (days, roads) = ([day(1, 10), day(2, 20), day(3, 20), day(4, 10)], roads_among([10, 20]))
  drive = Drive { km: 30, minutes: 90 }
  expect conflicts(days, roads).is_empty()
  expect transfer_on(days, 0, roads) is none and transfer_on(days, 2, roads) is none
  expect transfer_on(days, 1, roads) == Transfer { from: LodgeId(10), to: LodgeId(20), drive }
  expect transfer_on(days, 3, roads) == Transfer { from: LodgeId(20), to: LodgeId(10), drive }
}

test "each missing road is named" {
  expect conflicts([day(1, 10), day(2, 20), day(3, 30), day(4, 40)], roads_among([20, 30])) == [
    :no_road(Leg { from_lodge_id: LodgeId(10), to_lodge_id: LodgeId(20) }),
    :no_road(Leg { from_lodge_id: LodgeId(30), to_lodge_id: LodgeId(40) }),
  ]
}

test "a safari has 1 to 120 days" {
  expect conflicts([], Roads()) == [:no_days]
  expect conflicts(List.filled_by(each(1, 120), id => day(id, 10)), Roads()).is_empty()
  expect conflicts(List.filled_by(121, id => day(id, 10)), Roads()) == [:too_many_days]
}

// A party of a five-night master, at the points in its story where many scenes begin.
import ./reading { expect_applied, expect_held_by_day, nights }
import ./requests { PartyClient, change_master, days_at, insert_day, remove_day, restore }
import ./scene { add_account, add_party, arusha, crater, july, karatu, serengeti, tarangire }

// The master's days have the ids 1 to 5.
pub const first_nights: List<Int> = [arusha, tarangire, serengeti, serengeti, crater]

// `confirmed` has days of July, whose references are R1 to R5.
pub fn set_up(confirmed: [Int] = [1, 2, 3, 4, 5]) -> PartyClient {
  pat = scene.set_up_master(days_at(first_nights), last_lodge: crater)
  party = add_party(pat, add_account("ann", "agent"))
  for day in confirmed {
    expect party.confirm(july(day), first_nights[day - 1], "R{day}").status() == 200
  }

  party
}

// Version 2 adds day 6, at Karatu, before the first Serengeti day.
pub fn held_by_the_insert(confirmed: [Int] = [1, 2, 3, 4, 5]) -> PartyClient {
  party = set_up(confirmed)
  expect change_master(party.planner, [insert_day(3, karatu)]).int_at("departures.held.size") == 1
  party
}

// A fully confirmed party that's held by the insert, and has each spare that it needs.
pub fn ready_to_rebook() -> PartyClient {
  party = held_by_the_insert()
  expect party.put_spare(july(3), karatu, "K3").status() == 200
  expect party.put_spare(july(5), serengeti, "S5").status() == 200
  expect party.put_spare(july(6), crater, "C6").status() == 200
  party
}

// The party keeps its Tarangire day (2) by a decline, and day 1 is restored after it. Version 5
// then restores both, the other way round.
pub fn held_by_its_order() -> PartyClient {
  party = set_up([2])
  expect change_master(party.planner, [remove_day(2)]).status() == 201
  expect party.decline(2).status() == 200 and party.release(july(2), tarangire).status() == 200
  expect_applied(change_master(party.planner, [remove_day(1)]), party)
  expect_applied(restore(party.planner, 2), party)

  expect_held_by_day(restore(party.planner, 1), 2)
  expect nights(party.shown()) == [tarangire, arusha, serengeti, serengeti, crater]
  party
}

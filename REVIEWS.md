# Reviews

## 2027-01-07, at b8baa98

**No bug found.** I ran two copies of the built server on one database, and tried:
- 640 random histories (45,000 writes) of changes, restores, tailoring, declines, beds, rebookings and moves. None got a 500, lost a bed, reordered a trip or was taken in part.
- Odd text, dates, numbers and cursors, strangers and other agents, trips under way, and repeats with one idempotency key.
- Two restores racing a confirmation, 100 times. Writes and a token's replacement during a push. A copy killed partway through a restore, which left nothing behind, and whose retry made one version.
- 120 days with the longest titles: 1,000 fully confirmed departures, 500 edits at once, and a restore for 2,000 departures, which took 37 s.

### For the owner to decide

Each of these follows from the ticket, README.md or NOTES.md, but could hurt a party. I saw each one. The worst come first. The master is the ticket's: Arusha, Tarangire, Serengeti, Serengeti and Crater, from 1 July.

1. **A restored day comes back after a custom day that used to follow it.** Add a last day, "Fly home", for a party. Remove the master's Crater day, and restore version 1. The party is applied, with no conflict, and now has "Fly home" on 5 July and Crater on 6 July. That's where a new master day would go, as the ticket asks. Should it go back where it was, or hold the party?
2. **A restore gives back a day that the party had dropped.** Drop Tarangire for a party, remove it from the master, and restore version 1. The party has it again and ends a day later. The report says only that it's applied. You accepted this limit, but a planner can't tell which parties it has touched.
3. **Two restores undo a decline.** A party declines version 2, which removes Tarangire, and has no confirmed night afterwards. Restore version 1, and the day is no longer custom. Restore version 2, and the party loses it, with no conflict. A declined insert comes back in the same way. Should what a decline keeps count as chosen?
4. **A lodge that's picked while the master's latest version has it isn't a lasting choice.** A party is held from version 2, which among other things moves Tarangire to Manyara. Give its day Manyara by hand, and restore version 1. The day shows as custom. If the master later moves it to Manyara and then to Karatu, the party goes to Karatu, with no conflict.
5. **One kept day holds up a whole restore** (the open question in NOTES.md). A party retitles Tarangire "Birthday", declines its removal, and takes version 3, which moves Crater to Manyara. Restoring version 1 holds it by `custom_day`. If it declines, it keeps "Birthday", but stays at Manyara too.
6. **Some held parties can't be rebooked without first giving up a bed.** Choose Manyara for a party's Tarangire day, have the master match it, confirm that night, and restore version 1. `custom_day` prevents a plan, and the edit that would clear it is refused for `confirmed_night`. The planner has to decline, or release the bed before a new one can be recorded.
7. **An insert that's made by hand comes twice.** While a party is held from a new Karatu day, add a Karatu day for it. Once it catches up, it has two nights there.
8. **Postponing a trip on its first day lets in that day's changes.** Remove a master's day when a party starts today, and the party is left alone. Move its start to tomorrow, and it loses that day. That seems fair, but rule 6 doesn't give the exception.

Harmless: the reply to confirming a night lists that night's conflict after the other nights', where the next read has them in date order.

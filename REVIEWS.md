# Reviews

The owner has since decided cases 1 to 13. Cases 1, 3, 4, 9 and 10 are fixed, and README.md gives the rest as limits.

## 2027-01-07, at b8baa98

**No bug found.** I ran two copies of the built server on one database, and tried:
- 640 random histories (45,000 writes) of changes, restores, tailoring, declines, beds, rebookings and moves. None got a 500, lost a bed, reordered a trip or was taken in part.
- Odd text, dates, numbers and cursors, strangers and other agents, trips under way, and repeats with one idempotency key.
- Two restores racing a confirmation, 100 times. Writes and a token's replacement during a push. A copy killed partway through a restore, which left nothing behind, and whose retry made one version.
- 120 days with the longest titles: 1,000 fully confirmed departures, 500 edits at once, and a restore for 2,000 departures, which took 37 s.

### For the owner to decide

Each of these follows from the ticket, README.md or NOTES.md, but could hurt a party. I saw each one. The worst come first. The master is the ticket's: Arusha, Tarangire, Serengeti, Serengeti and Crater, from 1 July.

1. **A restored day comes back after a custom day that used to follow it.** Add a last day, "Fly home", for a party. Remove the master's Crater day, and restore version 1. The party is applied, with no conflict, and now has "Fly home" on 5 July and Crater on 6 July. That's where a new master day would go, as the ticket asks. Should it go back where it was, or hold the party?
2. **A restore gives back a day that the party had dropped.** Drop Tarangire for a party, remove it from the master, and restore version 1. The party has it again and ends a day later. The report says only that it's applied. You accepted this limit, but a planner can't tell which parties it has touched.
3. **Two restores undo a decline.** A party declines version 2, which removes Tarangire, and has no confirmed night afterwards. Restore version 1, and the day is no longer custom. Restore version 2, and the party loses it, with no conflict. A declined insert comes back in the same way. Should what a decline keeps count as chosen?
4. **A lodge that's picked while the master's latest version has it isn't a lasting choice.** A party is held from version 2, which among other things moves Tarangire to Manyara. Give its day Manyara by hand, and restore version 1. The day shows as custom. If the master later moves it to Manyara and then to Karatu, the party goes to Karatu, with no conflict.
5. **One kept day holds up a whole restore** (the open question in NOTES.md). A party retitles Tarangire "Birthday", declines its removal, and takes version 3, which moves Crater to Manyara. Restoring version 1 holds it by `custom_day`. If it declines, it keeps "Birthday", but stays at Manyara too.
6. **Some held parties can't be rebooked without first giving up a bed.** Choose Manyara for a party's Tarangire day, have the master match it, confirm that night, and restore version 1. `custom_day` prevents a plan, and the edit that would clear it is refused for `confirmed_night`. The planner has to decline, or release the bed before a new one can be recorded.
7. **An insert that's made by hand comes twice.** While a party is held from a new Karatu day, add a Karatu day for it. Once it catches up, it has two nights there.
8. **Postponing a trip on its first day lets in that day's changes.** Remove a master's day when a party starts today, and the party is left alone. Move its start to tomorrow, and it loses that day. That seems fair, but rule 6 doesn't give the exception.

Harmless: the reply to confirming a night lists that night's conflict after the other nights', where the next read has them in date order.

## 2027-01-07, at 5365792

**No bug found,** though case 9 comes close. The code is the same as at the last review, so I looked where that one didn't:
- **Exact answers.** I wrote a separate model from README.md and NOTES.md, and compared every itinerary, conflict, report, plan and spare with it through 169 random histories. They had missing roads, trips of 1 to 120 days, a new year and a leap day. All agreed.
- **Upgrades.** I filled a database with the first build (2c85cc4), and others with the last that couldn't restore (9768f3d), then upgraded and went on with the histories. No itinerary changed. I also restored a backup, and went on from that.
- **A failing database.** I cut its connections 3,000 times, and retried each request under its idempotency key. Each write was done once, including 12 whose outcome was unknown.
- **Reads during writes.** None of 120,000 reads of an itinerary, a plan or the spares showed part of a change, while one party was rebooked and restored 4,600 times.
- **Ten years of data.** With 50,000 past departures and 1,000 fully confirmed future ones, no push took a second. Paging through them, and through 13,000 spares, missed and repeated nothing.
- Misspelled fields, a key that's reused or whose departure was canceled, a party that's handed to another agent, and the hours when Tanzania's date is ahead of UTC's.

### For the owner to decide

The eight above still stand. I saw each of these too, and the worst come first. The master, the insert and the references are those of the ticket's cases.

9. **A release can erase a different bed from the one that the planner meant.** It names only a date, whose bed may just have changed. Take a party with R1 to R5 that's held by the insert, and has the spares K3, S5 and C6.
   - Release 3 July, and then 5 July. The party catches up, and S5 becomes that night's confirmation. Send the last request again, with no idempotency key. It gets 200, and S5 and its reference are gone, though Serengeti still holds the bed.
   - Or release 3 July, meaning R3, while someone else rebooks. In 35 of 50 races both got 200, K3 was gone, and R3 was still a spare. Keys don't help here, and a `lodge_id` that's sent with the release is ignored.

   README.md says that the route releases the night, so I haven't counted this as a bug. But rule 11 says "that very bed". Should a release name its lodge, as confirming does?
10. **A bed that the lodge has taken back can show as confirmed.** Remove the master's Crater day, and rebook a fully confirmed party, so that R5 is a spare. Suppose that the planner gives R5 back, and version 1 is restored before they remove the spare. The party is applied, with 5 July confirmed as R5, and removing the spare gets 404, as if it were already gone. Should that reply, or the report, say that it became a confirmation?
11. **A fully confirmed party can gain a night with no bed.** Add a last day at Karatu to the master. A party with R1 to R5 ends a day later, with 6 July unconfirmed, and the report says only that it's applied. Should it name the parties that now need a bed?
12. **Moving a master's day gives it back to a party that dropped it.** A move takes a removal and an insert, which makes a new day. Drop Tarangire for a party, and in one change move it to just before Crater. The party is at Tarangire on 4 July and ends a day later, with no conflict.
13. **A party can't choose the lodge that it already has.** If guests ask for Tarangire in particular, `replace_lodge` with that lodge gets 200, but records no choice. When the master moves the day to Manyara, so does the party, unless the night is confirmed or the day is retitled.

Case 1 doesn't need a restore. Any new last day in the master comes after a party's "Fly home".

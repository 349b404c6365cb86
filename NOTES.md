# Notes

## Open questions about the spec

- **What is a confirmed night?** We take it to be what the lodge has promised: a date at that lodge. So a change is safe if the party still sleeps there on that date, even if another of the trip's days now falls on it.
- **What if the master changes a day that a party has tailored?** We call it a conflict, even if one changed the title and the other the lodge, since a guest's own activity may not suit another lodge. A change to a day that the party has dropped is no conflict, and the day stays out.
- **Is a day still custom once the master has come to match it?** Yes, if a planner chose its title or its lodge for the party. So if the master adopts a party's lodge and later replaces it, that's a conflict. A choice ends when a planner changes that title or lodge to the master's, from the trip's version or the latest.
- **Where does a new master day go, if the party has custom days in the same gap?** After them, so that an extra night stays beside the day that it follows.
- **May a departure that's held up by one change take a later one?** Not by itself. It takes all that's pending at once, or nothing. A planner can decline the earlier change for that party, and the later one is then tried. It doesn't work the other way round: declining the later one passes over the earlier one too, even if that has become safe.
- **When does a departure stop being a future one?** At midnight in Tanzania (UTC+3), as its first day begins. A push goes by the date on which it began, so one that runs past midnight can still reach a trip that starts that day. The alternative is to refuse such a push, for the planner to send again.
- **May a night that's over be confirmed or released?** Yes, so that a planner can correct the record. Releasing it erases the lodge's reference. The alternative is to refuse both.
- **May agents change anything?** No. The spec only has them see.

## Rules that must always hold

1. Every night of my trip has exactly one lodging.
2. Each transfer takes me from last night's lodge to tonight's, by a known road, and there's one whenever the two differ.
3. A night that's confirmed keeps its date and its lodge until a planner releases it.
4. A change to the master never alters or removes my custom days, though their dates may shift.
5. My departure takes a master change completely, or stays as it was and says why.
6. A change that's made to the master once my trip has begun doesn't reach it.
7. An agent sees only their own parties, and changes nothing. Nothing that they're sent depends on another agent's parties.
8. No day of my trip comes twice, and a change to the master keeps my days in their order.
9. A day that's over keeps its date, its title and its lodge.

## Other rules

- A day is its activities and the night that follows. The party leaves on `ends_on`, the morning after its last night. There's no transfer to the first lodge or from the last.
- A transfer needs a road that joins its two lodges directly. A road is the same both ways, is at most 5,000 km and 24 hours, and can be corrected but not removed. A correction shows in every trip, even a past one.
- Lodges, masters and their versions are never deleted. No two lodges have exactly the same name.
- Edits that change nothing in a master are refused, and make no version.
- A planner's own edits can't move a confirmed night either, and a departure that has one can't be canceled.
- A departure can't start before today. Once it's under way, a planner may still tailor today and the days to come, but can't move or cancel it after its first day.
- Once a trip has begun, it has no pending changes, even if it was held.
- After a change is declined, it never comes back. The days that it would have altered or removed count as custom while they differ from the master's, and those that it would have added count as dropped.
- A departure's id, and that of a day which is added for one party, is a random number of 15 digits, so that an agent can't count other agents' parties or days from the gaps. Those that were made by an earlier build keep their small ids.
- Once the admin has replaced a planner's token, a write that was sent with it and is still waiting for its turn is refused. One that already has its turn, such as a push that's under way, runs to its end.
- Lists of departures and reports are in order of start, and then of id.
- A name or a reference has up to 200 characters, a title up to 500, a change up to 500 edits, and a request up to 1 MiB.

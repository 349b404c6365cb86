# Notes

## Open questions about the spec

None.

## Rules that must always hold

1. Every night of my trip has exactly one lodging.
2. Each transfer takes me from last night's lodge to tonight's, by a known road, and there's one whenever the two differ.
3. A night that's confirmed keeps its date and its lodge until a planner releases it or rebooks the party.
4. A change to the master never alters or removes my custom days, though their dates may shift. A day that's custom at the latest version stays custom through any run of changes and restores.
5. My departure takes a master change completely, or stays as it was and says why.
6. A change that's made to the master once my trip has begun doesn't reach it. But a trip that's postponed on its first day is a future one again.
7. An agent sees only their own parties, and changes nothing. Nothing that they're sent depends on another agent's parties.
8. No day of my trip comes twice, and a change to the master keeps my days in their order.
9. A day that's over keeps its date, its title and its lodge.
10. Only a planner rebooks my party, and it happens completely or not at all. Every date and every day that had a confirmed bed, and is still in the trip, has one afterwards.
11. No bed is forgotten or counted twice. Each stays exactly one confirmation or one spare, with its date, lodge and reference, until a planner releases, removes or corrects that very bed, however a request is repeated or whatever it races.
12. A restored master has exactly the named version's days, and every earlier version still reads as it did. If that's the version before a change, a future party with no tailoring and no beds has exactly the days, dates and transfers that it had before that change.

## Other rules

### Days and dates

- A day is its activities and the night that follows. The party leaves on `ends_on`, the morning after its last night. There's no transfer to the first lodge or from the last.
- A departure stops being a future one at midnight in Tanzania (UTC+3), as its first day begins. A push goes by the date on which it began, so one that runs past midnight can still reach a trip that starts that day.
- A departure can't start before today. Once it's under way, a planner may still tailor today and the days to come, but can't move or cancel it after its first day.
- Once a trip has begun, it has no pending changes, even if it was held.

### The master's changes

- Edits that change nothing in a master are refused, and make no version.
- A change keeps a confirmed night if the party still sleeps at that lodge on that date, even if another of the trip's days now falls on it.
- A master's change to a day that a party has tailored is a conflict, even if one changed the title and the other the lodge. A change to a day that the party has dropped is no conflict, and the day stays out.
- A party's way home goes by the days which the change leaves, so a removed day doesn't keep an extra night apart from the day before it.
- A departure whose version has exactly the latest version's days just takes the new number, and is reported as applied.
- Declining a change passes over the earlier ones too, even those that have become safe.
- The days that a declined change would have added count as dropped. They only come back if the master undoes that change and then makes it again, as two restores can.

### Choices

- A choice ends when a planner changes that title or lodge to the master's, from the trip's version or the latest.
- When a party declines or takes a version that lacks one of its days, both that day's title and its lodge count as chosen.
- A pending edit that's made by hand and then taken leaves an ordinary day, unless the party first declines or takes a version without that edit.

### Beds, lodges and roads

- A night that's over may be confirmed or released, so that a planner can correct the record. Releasing any night erases the lodge's reference, and leaves no spare.
- A spare only becomes a confirmation at the very end of a write, so it can't hold up that write's catching up.
- A transfer needs a road that joins its two lodges directly. A road is the same both ways, is at most 5,000 km and 24 hours, and can be corrected but not removed. A correction shows in every trip, even a past one.
- Lodges, masters and their versions are never deleted. No two lodges have exactly the same name.

### Requests and replies

- A new departure's id, and that of a day which is added for one party, is a random number of 15 digits, so that an agent can't count other agents' parties or days from the gaps.
- Once the admin has replaced a planner's token, a write that was sent with it and is still waiting for its turn is refused. One that already has its turn, such as a push that's under way, runs to its end.
- Lists of departures and reports are in order of start, and then of id.
- A name or a reference has up to 200 characters, a title up to 500, a change up to 500 edits, and a request up to 1 MiB.

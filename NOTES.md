# Notes

## Open questions
- **Should the previews warn of the mark, too?** Today the dialogs that weigh in, put back or cancel a load, and a pile's settings, speak only of the reading that counts accepted loads. So weighing in a pair's scraps says "North will be in balance", and North is then marked "Too wet on the ground".

## Rules that always hold
Who may see and do what:
- A visitor sees nothing but the sign-in form.
- Only an admin named at start-up gets a new account without an invitation. Any other attempt to join is refused, and nothing is mailed for it.
- A hauler sees the materials, the piles, what's wanted and their own loads. They never see who else has offered a load, for which day, with what note, or why it was declined, whatever becomes of it.
- A hauler offers loads only in their own name. Nobody else can cancel one, not even a manager.
- Only a manager lists materials, opens, changes and closes piles, and accepts, declines, puts back and weighs in loads. Managers see every load, and may offer loads too.
- An admin is a manager who also gives out roles.

The piles:
- A load or a pair is accepted only if, at that moment, the pile is open, has room for it, and ends up within the moisture range that it already had. Both ends of the range count as within it.
- Moisture is weighted by whole kilograms, and is never rounded before it's compared.
- A pair is accepted whole or not at all.
- A pile holds exactly the loads that are accepted for it or delivered to it, and each load counts once.
- A pile never holds more than its capacity.
- A pile is flagged exactly when it holds something and its moisture is out of range, whatever put it there.
- What's on the ground is exactly a pile's delivered loads, at their recorded figures. A pile whose heap is out of range is always marked or flagged.
- A load is delivered to the pile that it was accepted for. To send it to another, a manager puts it back and accepts it again.
- A pile can't be closed while a load is on its way to it, and what's on a closed pile doesn't change.

The book:
- A load is never erased, and what was offered is never rewritten.
- A canceled or declined load stays that way, and a delivered load stays delivered.
- Materials and piles are never removed.
- A pile's history is only ever added to. It gains a line, with the true figures, whenever the pile or a load on it changes.

## Other rules
- A pile's moisture, room, advice and flag count accepted loads as if they had come, and a pair may be for different days.
- While a load is on its way to a pile, the yard and the pile's page also show everyone its reading "On the ground", or "Nothing on the ground yet". With nothing on its way, there's one reading, and no mark.
- If that second reading is out of range, the pile is marked "Too wet on the ground" or "Too dry on the ground", in place of "In balance" or "Full" and beside any flag. The mark refuses nothing.
- The top of the yard warns of each marked pile. For managers only, the warning lists the loads on their way to it, soonest first.
- Moisture is shown to the nearest tenth, except that a reading that's out of range never shows a figure inside the range.
- A flagged pile refuses a load that helps, but not enough.
- The scale wins over the offer, even if that flags the pile, but a weight that the pile has no room for is refused.
- Water content and moisture ranges are whole percentages. A load weighs 1 to 100,000 kg, and a pile holds up to 10,000,000 kg.
- A material can be paused, which stops new offers of it, though waiting ones can still be accepted. A pile can be closed and reopened.
- A material's new water content doesn't reach accepted or delivered loads.
- A material's new name shows on past loads and in piles' histories. Canceled and declined loads show its present water content.
- No two materials share a name, and no two open piles do. Case and outer spaces don't count.
- A pile's capacity can't be lowered below what it holds. Its range can be changed freely, which may flag it.
- An offer names a day, up to a year ahead. A day counts as past once it's over in every time zone. A load whose day has passed is marked, and otherwise stays as it is.
- A hauler can't offer another load while 25 of theirs are waiting. To change an offer, they cancel it and offer again.
- A hauler may make 500 offers in any 24 hours, counting those that are refused. A restart clears the count, and managers have no such limit.
- A hauler may cancel until the load is delivered, even if that unbalances its pile. The other half of a pair stays accepted.
- The queue lists the load that has waited longest first.
- A declined load leaves My loads a week after its day, however late it was declined. Its hauler's book still has the reason.
- "Only together" is judged pile by pile: two loads are a pair for a pile that takes both and would take neither alone, even if another pile would.
- The queue suggests one partner for each load that has any: the one that has waited longest, preferring one that isn't in a pair already. A manager may accept any two loads that fit together.
- Haulers can learn the material and weight of other people's waiting loads, so that they can offer a partner. The yard asks for partners for the eight stuck loads that have waited longest, and names the three lightest materials for each.
- A manager can put an accepted load back in the queue, where it keeps its old place, and can correct a delivered load's figures while its pile is open. Either may flag the pile.
- A closed pile that's out of range keeps its flag, but gets no warning at the top of the yard.
- A decision on a load, or to close or reopen a pile, is refused if that has changed since it was shown, even if it has been changed back.
- A correction in the book stays open wherever its row goes. Another manager's change to that load is shown before it can be replaced, and if its pile has been closed, saving is refused.
- In "Try a mix", a change to either ticked load unticks both.
- A search of the book, with its filter and order, can be up to 500 characters.
- Nobody is mailed about a load. Open screens update by themselves.

# Notes

## Open questions
- Should a manager be able to give a pile a new name as they reopen it? Reopening judges its name, and a closed pile can't be changed. So a pile that an earlier release saved with a blank name, or one with a line break or tab, can't be reopened once it's closed, and its loads can't be corrected or put back. That's what the ticket on names asks, so it stands.

## Rules that always hold
Who may see and do what:
- A visitor sees nothing but the sign-in form.
- Only an admin named at start-up gets a new account without an invitation. Any other attempt to join is refused, and nothing is mailed for it.
- A hauler sees the materials, the piles, what's wanted and their own loads. They never see who else has offered a load, for which day, with what note, or why it was declined, whatever becomes of it.
- A hauler is never told a day that depends on someone else's load. So whether they're told when a pile should be back in range, and what they're told, never depends on that load's day.
- A hauler offers loads only in their own name. Nobody else can cancel one, not even a manager.
- Only a manager lists materials, opens, changes and closes piles, and accepts, declines, puts back and weighs in loads. Managers see every load, and may offer loads too.
- An admin is a manager who also gives out roles.
- An unaccepted invitation ends, as with Delete, once the last person to send it is disabled or demoted, and nothing revives it. Only those sent before senders were recorded are spared.

The piles:
- A load, a pair or a group is accepted only if, at that moment, the pile is open, has room for it, and ends up within the moisture range that it already had. Both ends of the range count as within it.
- Moisture is weighted by whole kilograms, and is never rounded before it's compared.
- A pair or a group is accepted whole or not at all, and only the mix with all of its loads in it is judged.
- Every suggested group is one that its pile would accept, with no load in it twice.
- A pile holds exactly the loads that are accepted for it or delivered to it, and each load counts once.
- A pile never holds more than its capacity.
- A pile is flagged exactly when it holds something and its moisture is out of range, whatever put it there.
- What's on the ground is exactly a pile's delivered loads, at their recorded figures. A pile whose heap is out of range is always marked or flagged.
- The day named for a marked pile is the earliest from which its heap ends every day in range, if each load comes on its day as it was accepted. Naming it changes nothing about which loads are accepted, or which piles are flagged or marked.
- A load is delivered to the pile that it was accepted for. To send it to another, a manager puts it back and accepts it again.
- A pile can't be closed while a load is on its way to it, and what's on a closed pile doesn't change.
- An open question or preview says what the change would do to the pile as it now stands. A change to the pile doesn't close it, and is no reason to refuse a cancel or a put back, even if it's a new name.

The book:
- A load is never erased, and what was offered is never rewritten.
- A canceled or declined load stays that way. A delivered load stays delivered unless a manager puts it back, while its pile is open.
- Materials and piles are never removed.
- A pile's history is only ever added to. It gains a line, with the true figures, whenever the pile or a load on it changes.

## Other rules
- Any step down is a demotion, so an admin who's made a manager loses their invitations to haulers too. Changing an invited person's role, or asking to reset their password, doesn't change who sent their invitation.
- A pile's moisture, room, advice and flag count accepted loads as if they had come, and the loads of a pair or a group may be for different days.
- While a load is on its way to a pile, the yard and the pile's page also show everyone its reading "On the ground", or "Nothing on the ground yet". With nothing on its way, there's one reading, and no mark.
- If that second reading is out of range, the pile is marked "Too wet on the ground" or "Too dry on the ground", in place of "In balance" or "Full" and beside any flag. The mark refuses nothing.
- The top of the yard warns of each marked pile. For managers only, the warning lists the loads on their way to it, soonest first.
- A marked pile gets one more sentence, after the first in its warning, and under "On the ground" on its page: "It should be back in range on Thu, Mar 4.", or "today", or "It should have been back in range on Thu, Mar 4." once that day has passed.
  - The loads on their way are added to the ground a whole day at a time, and an overdue one keeps its own day.
  - If they leave it out of range, everyone reads "The loads on their way won't bring it back in range."
  - A hauler is told the day only if it's that of a load of their own, and other people's loads can't move it. From that day on, the heap has to be in range whichever of those have come. The day before, it has to be too wet whichever have come, or too dry whichever have come. Otherwise the hauler gets no sentence.
- If weighing in, correcting, putting back, canceling or new settings would leave a pile marked, the preview says so, with the ground's moisture and beside any flag, and doesn't say "in balance".
- Moisture is shown to the nearest tenth, except that a reading that's out of range never shows a figure inside the range.
- A flagged pile refuses a load that helps, but not enough.
- The scale wins over the offer, even if that flags the pile, but a weight that the pile has no room for is refused.
- Water content and moisture ranges are whole percentages. A load weighs 1 to 100,000 kg, and a pile holds up to 10,000,000 kg.
- A material can be paused, which stops new offers of it, though waiting ones can still be accepted. A pile can be closed and reopened.
- A material's new water content doesn't reach accepted or delivered loads.
- A material's new name shows on past loads and in piles' histories. Canceled and declined loads show its present water content.
- A material's or pile's name has to show something, and can't have a line break or a tab inside it. One at either end counts as an outer space.
- No material can take another's name, and no open pile another's. Case, outer spaces and characters that take no room, such as a zero-width space or a soft hyphen, don't count. Any run of spaces, of any kind, counts as one. A name is saved as it was typed.
- A saved name is judged only when it's changed, or its pile is reopened.
- A pile's capacity can't be lowered below what it holds. Its range can be changed freely, which may flag it.
- An offer names a day, up to a year ahead. A day counts as past once it's over in every time zone. A load whose day has passed is marked, and otherwise stays as it is.
- A hauler can't offer another load while 25 of theirs are waiting. To change an offer, they cancel it and offer again.
- A hauler may make 500 offers in any 24 hours, counting those that are refused. A restart clears the count, and managers have no such limit.
- A hauler may cancel until the load is delivered, even if that unbalances its pile. The rest of its pair or group stays accepted.
- The queue lists the load that has waited longest first.
- A declined load leaves My loads a week after its day, however late it was declined. Its hauler's book still has the reason.
- "Only together" is judged pile by pile: two loads are a pair for a pile that takes both and would take neither alone, even if another pile would.
- The queue suggests one partner for each load that has any: the one that has waited longest, preferring one that isn't in a pair already. A manager may accept any two loads that fit together.
- A group is 3 to 30 different waiting loads, accepted together for one pile. Its history gains one line that names them all, and each load is then on its own.
- The queue suggests at most one group for each open pile, and a load may be in several suggestions. A manager may accept any group that fits.
  - Loads that are too heavy for the pile's room are left out. The rest are "wet" if their water content is above its range, and otherwise "dry".
  - A candidate is any choice, even none, of the eight dry loads that have waited longest, topped up with wet loads, longest waiting first, to 30 loads at most. A wet load is passed over if it would overfill the pile or leave it too wet.
  - The suggestion is the heaviest candidate of three or more loads that the pile would accept. In a tie, the one with the longest-waiting load that the other lacks wins.
- A suggestion shows its loads in queue order, their total weight, their first and last day, and the moisture that the pile would end at. "Adjust" opens "Try a mix" with its loads ticked.
- A load that fits neither alone nor with one partner, but is in a suggestion, is told of the oldest such pile and how many other loads it would go with, and isn't "Waiting for a partner". The offer form judges a typed load as the last in the queue.
- A suggestion can miss a group, so the yard says only "No partner or group has been found for these loads yet.", and such a load's advice begins "It would fit with a partner:".
- An empty, open pile shows "Wanted together": the unpaused materials that are wetter than its range, and those that are drier, if there are both.
- Haulers can learn the material and weight of other people's waiting loads, so that they can offer a partner. The yard asks for partners for the eight stuck loads that have waited longest, and names the three lightest materials for each.
- A manager can put an accepted load back in the queue from the gate. While its pile is open, they can put back a delivered one from the book, or correct its figures. Any of those may flag the pile.
- A load that's put back leaves its pile and the ground, and waits in its old place, at its offered weight and its material's present water content. Its hauler can then cancel it. The history's line has the figures that it left with.
- A closed pile that's out of range keeps its flag, but gets no warning at the top of the yard.
- A decision on a load, or to close or reopen a pile, is refused if that has changed since it was shown, even if it has been changed back. If one load of a pair or a group has changed, none is accepted.
- If a load changes under the question before Put back, that says so in place of its preview. The question before Cancel follows its load, stops the first press after a change, and goes with a notice if the load is weighed in.
- A correction in the book stays open wherever its row goes. Another manager's change to that load is shown before it can be replaced, and if it has been put back, a notice takes the form's place.
- If a pile is closed under a correction, or under the question before Put back, the preview says so, and going on is refused.
- In "Try a mix", a manager can tick up to 30 loads, and a change to any of them unticks them all.
- A search of the book, with its filter and order, can be up to 500 characters.
- With 1,000 loads waiting and 20 piles, each screen gets its answers within a second.
- Nobody is mailed about a load. Open screens update by themselves.

# Notes

## Open questions
There are none.

## Rules that always hold
The indented lines under a rule say how the program carries it out today.

Who may see and do what:
- A visitor sees nothing but the sign-in form.
- Only an admin named at start-up gets a new account without an invitation. A request to join is refused, and nothing is mailed for it.
- An unaccepted invitation ends, as with Delete, once the last person to send it is disabled or demoted, and nothing revives it. Only those sent before senders were recorded are spared.
  - Any step down is a demotion, so an admin who's made a manager loses their invitations to haulers too.
  - Changing an invited person's role, or asking to reset their password, doesn't count as sending it.
- A hauler sees the materials, the piles, what's wanted and their own loads. They never see who else has offered a load, for which day, with what note, or why it was declined, whatever becomes of it. Nor does anything that they're told depend on that load's day.
  - They can learn the material and weight of other people's waiting loads, so that they can offer a partner.
- A hauler offers loads only in their own name. Nobody else can cancel one, not even a manager.
- Only a manager lists materials, opens, changes and closes piles, and accepts, declines, puts back and weighs in loads. Managers see every load, and may offer loads too. An admin is a manager who also gives out roles.

The piles:
- A load, a pair or a group is accepted only if, at that moment, the pile is open, has room for it, and ends up within the moisture range that it already had. It's accepted whole or not at all, and only the mix with all of its loads in it is judged.
  - So a flagged pile refuses a load that helps, but not enough.
- Moisture is weighted by whole kilograms, and is never rounded before it's compared. Both ends of a range count as within it.
  - It's shown to the nearest tenth, except that a reading that's out of range never shows a figure inside the range.
- Every suggested group is one that its pile would accept, with no load in it twice.
- A pile holds exactly the loads that are accepted for it or delivered to it, and each load counts once.
- A pile never holds more than its capacity.
  - So its capacity can't be lowered below what it holds, and the gate refuses a weight that it has no room for.
- A pile is flagged exactly when it holds something and its moisture is out of range, whatever put it there.
  - Canceling, putting back, the scale's figures and a new range all go through, even if they flag it.
  - A closed pile keeps its flag, but gets no warning at the top of the yard.
- What's on the ground is exactly a pile's delivered loads, at their recorded figures. A pile whose heap is out of range is always marked or flagged.
  - While a load is on its way to a pile, the yard and the pile's page show everyone its reading "On the ground", or "Nothing on the ground yet". With nothing on its way, there's one reading, and no mark.
  - The mark is "Too wet on the ground" or "Too dry on the ground", in place of "In balance" or "Full" and beside any flag.
  - The top of the yard warns of each marked pile. For managers only, the warning lists the loads on their way to it, soonest first.
- The day named for a marked pile is the earliest from which its heap ends every day in range, if each load comes on its day as it was accepted. An overdue load keeps its own day.
  - It follows the first sentence of the warning, and "On the ground" on the pile's page: "It should be back in range on Thu, Mar 4.", or "today", or "It should have been back in range on Thu, Mar 4." once that day has passed.
  - If there's no such day, everyone reads "The loads on their way won't bring it back in range."
  - A manager is always told the day. A hauler is told only if it's that of a load of their own, and other people's loads can't move it: from that day on, the heap has to be in range whichever of those have come, and the day before, too wet whichever have come, or too dry whichever have come. Otherwise the hauler gets no sentence.
- A pile can't be closed while a load is on its way to it, and what's on a closed pile doesn't change.
- An open question or preview says what the change would do to the pile as it now stands. A change to the pile doesn't close it, and is no reason to refuse a cancel or a put back, even if it's a new name.
  - If weighing in, correcting, putting back, canceling or new settings would leave the pile marked, the preview says so, with the ground's moisture and beside any flag, and doesn't say "in balance".
  - If the pile is closed under a correction or the question before Put back, the preview says so, and going on is refused.

The book:
- A load is never erased, and what was offered is never rewritten. A canceled or declined load stays that way.
- A load is delivered to the pile that it was accepted for, and stays delivered unless a manager puts it back while that pile is open. To send a load to another pile, they put it back and accept it again.
  - An accepted load is put back from the gate, and a delivered one from the book, where its figures can be corrected too.
  - It leaves its pile and the ground, and waits in its old place, at its offered weight and its material's present water content. Its hauler can then cancel it. The history's line has the figures that it left with.
- Materials and piles are never removed.
- A pile's history is only ever added to. It gains a line, with the true figures, whenever the pile or a load on it changes.

## Other rules
Materials and piles:
- Water content and moisture ranges are whole percentages. A load weighs 1 to 100,000 kg, and a pile holds up to 10,000,000 kg.
- A material can be paused, which stops new offers of it, though waiting ones can still be accepted.
- A material's new name shows on past loads and in piles' histories. Its new water content shows on waiting, canceled and declined loads, and doesn't reach accepted or delivered ones.
- A material's or pile's name has to show something, and can't have a line break or a tab inside it. No material can take another's name, and no open pile another's.
  - Case, outer spaces and characters that take no room, such as a zero-width space or a soft hyphen, don't count. Any run of spaces, of any kind, counts as one, and a line break or tab at either end is an outer space.
  - A name is saved as it was typed, and is judged again only when it's changed, or its pile is reopened. A pile isn't renamed while it's closed, or as it's reopened.

Offers:
- An offer names a day, up to a year ahead. A day counts as past once it's over in every time zone. A load whose day has passed is marked, and can still be accepted or weighed in.
- A hauler can't offer another load while 25 of theirs are waiting. They may make 500 offers in any 24 hours, counting those that are refused. A restart clears that count, and managers have no such limit.
- A hauler may cancel until the load is delivered. The rest of its pair or group stays accepted. To change an offer, they cancel it and offer again.
- A declined load leaves My loads a week after its day, however late it was declined. Its hauler's book still has the reason.
- Nobody is mailed about a load. Open screens update by themselves.

The queue and its advice:
- The queue lists the load that has waited longest first.
- A manager may accept any two loads, or any group of 3 to 30, that fit together, even if they're for different days. The pile's history gains one line that names them all, and each load is then on its own.
- "Only together" is judged pile by pile: two loads are a pair for a pile that takes both and would take neither alone, even if another pile would.
- The queue suggests one partner for each load that has any: the one that has waited longest, preferring one that isn't in a pair already.
- The queue suggests at most one group for each open pile, and a load may be in several suggestions.
  - Loads that are too heavy for the pile's room are left out. The rest are "wet" if their water content is above its range, and otherwise "dry".
  - A candidate is any choice, even none, of the eight dry loads that have waited longest, topped up with wet loads, longest waiting first, to 30 loads at most. A wet load is passed over if it would overfill the pile or leave it too wet.
  - The suggestion is the heaviest candidate of three or more loads that the pile would accept. In a tie, the one with the longest-waiting load that the other lacks wins.
  - It shows its loads in queue order, their total weight, their first and last day, and the moisture that the pile would end at. "Adjust" opens "Try a mix" with its loads ticked.
- A load that fits neither alone nor with one partner, but is in a suggestion, is told of the oldest such pile and how many other loads it would go with, and isn't "Waiting for a partner". The offer form judges a typed load as the last in the queue.
- The yard asks for partners for the eight stuck loads that have waited longest, and names the three lightest materials for each. Since a group can be missed, it says only "No partner or group has been found for these loads yet.", and such a load's advice begins "It would fit with a partner:".
- An empty, open pile shows "Wanted together": the unpaused materials that are wetter than its range, and those that are drier, if there are both.

When something changes under a screen:
- A decision on a load, or to close or reopen a pile, is refused if that has changed since it was shown, even if it has been changed back. If one load of a pair or a group has changed, none is accepted.
- Weigh in closes if someone else weighs in, puts back or cancels its load, and stays closed if that's accepted again. A new name for the load's pile stops the first press.
- A correction in the book stays open wherever its row goes. Another manager's change to that load is shown before it can be replaced, and if it has been put back, a notice takes the form's place.
- If a load changes under the question before Put back, that says so in place of its preview.
- The question before Cancel follows its load, stops the first press after a change, and goes with a notice if the load is weighed in.
- In "Try a mix", a manager can tick up to 30 loads, and a change to any of them unticks them all.

Sizes:
- A search of the book, with its filter and order, can be up to 500 characters.
- With 1,000 loads waiting and 20 piles, each screen gets its answers within a second.

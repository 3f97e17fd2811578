# Reviews

## 2027-01-08, at 1e2cd1a
One small bug, in a preview. I found none in what's accepted, flagged or saved, in who may see what, or in the day that a pile is back in range.

The examples have scraps at 80% water, chips at 20% and grounds at 55%. North starts empty, holds 2,000 kg, and is kept at 50–60%.

### Bug: Cancel and Put back can promise "in balance" for a change that flags the pile
Input:
1. Ann's 400 kg of scraps, Ann's 200 kg of chips and Bo's 200 kg of chips are accepted as a group for North.
2. In My loads, Ann presses Cancel on her chips. She's asked "Cancel 200 kg Chips? North will be in balance, at 60.0%."
3. While that's open, Bo cancels his chips.
4. A minute later, Ann presses "Cancel the load".

Right answer: before her load is canceled, Ann reads "North will be flagged as too wet, at 80.0%." NOTES.md says that open screens update by themselves, and this sentence is her only warning about a step that can't be undone.

What it did: the question still read "North will be in balance, at 60.0%.", with her page online. The press went through with no warning, and North was flagged too wet, at 80.0%. I saw this in a scene, and in Chromium against the built server.

The gate's Put back does the same. Accept 400 kg of scraps, 300 kg of chips and 100 kg of grounds as a group, press Put back on the grounds, and weigh in the scraps from elsewhere. The question goes on reading "North will be in balance, at 54.3%.", and after "Put it back" North is too wet on the ground, at 80.0%. NOTES.md says that if putting back would leave a pile marked, the preview says so, and doesn't say "in balance".

### For the owner to decide
README.md or NOTES.md allows each of these, but it could hurt someone.
- **The yard can ask for loads that aren't needed.** Eight 10 kg loads of grounds wait, then four of 250 kg of scraps, then 900 kg of chips. The yard says of the last five, "No pile can take these loads until someone offers one to go with them." North takes those five together, at 51.6%. That the suggestion misses them is settled, but the sentence is false, and may send out a truck.
- **A hauler often isn't told that the heap is waiting for their load.** This is the open question in NOTES.md. In my random cases with six haulers, one who had a load on the day that a manager read was told it 89 times out of 308. It's sometimes held back when it gives nothing away. With North at 3,000 kg, 400 kg of scraps on the ground, Ann's 600 kg of chips due tomorrow and Bo's 1,600 kg of grounds in three days, the day is Bo's whenever Ann comes, and he gets no sentence.
- **A heap that's too wet on the ground still asks for more wet loads.** With 400 kg of scraps delivered and 300 kg of chips to come, North's card has "Too wet on the ground" above "Wanted now: Scraps, up to 200 kg".
- **The gate can refuse a true weight while the heap is half empty.** With two 1,000 kg loads of grounds accepted, one of them for four weeks later, the first is refused at 1,001 kg. The manager has to put the other back, raise the capacity or record a false weight.
- **A long queue is slow to draw.** With 1,000 loads waiting and 20 piles, its answers took 0.2 s, but Chromium took 9 s to show it, and 2 s after each Accept.

### What I tried
- **The built server:** a visitor and a hauler on managers' calls, canceling another's load, inviting taken and higher-ranked addresses, odd names, notes and days, the download, a repeated offer before and after a kill, 24 acceptances at once for room for three, and over 30,000 loads, with which the book, the gate and a pile's history each answered within 0.3 s.
- **The day back in range:** 999 marked heaps against my own model, each read by a manager and six haulers, and the sentence in the furthest time zones.
- **The page's proved arithmetic:** the flag, moisture and wanted weights of 150 random piles in Chromium, against my own model.
- **Scenes:** midnight with a question or a form open, oddly typed weights, a lost reply, a reload, ten minutes offline or with the server down, a manager demoted with screens open, a material paused during an offer, reopening a pile whose name is taken, and odd addresses and searches in the book.

Seen, and not counted: ticks in "Try a mix" come back by themselves if a material's water content is changed and changed back. "Wood chips" can be listed again with two spaces in it. Names of 40 letters with no space make the yard, the gate and a pile's page scroll sideways on a phone.

## 2027-01-08, a second look, at 1579ad9
No new bug. The code hasn't changed since the review above, so its bug is still open. I looked where it didn't: accounts and mail, damaged data, running on a local network, many screens at once, and the mouse, keyboard and Back button in a real browser. The examples use the same materials and North.

### For the owner to decide
Nothing rules these out, and NOTES.md names the second and third, but each could hurt someone.
- **A disabled hauler's loads are still suggested, with no sign that they've left.** Ann offers 400 kg of scraps, Bo offers 300 kg of chips, and Bo is disabled. The queue still suggests the pair. Once it's accepted and the scraps have come, North is at 80.0% on the ground, and the yard says that it should be back in range on Bo's day. Bo can't sign in to learn that his load was accepted, or to cancel it.
- **Weighing in the wrong load can't be undone.** With that pair accepted, record Bo's chips by mistake. They leave his My loads and can't be put back, and 0 kg is refused. If they never come, the best that a manager can do is a false delivery of 1 kg.
- **A load that's declined late vanishes with no word.** Ann's load for March 1 is still waiting on March 10, and is declined with a reason. Her open My loads goes straight to "You have no loads to bring." The reason is only in her book.
- **Disabling an admin leaves their invitations working.** Al invites a second address as an admin, and is then disabled. The link still works, and gives a working admin account. Whoever removes an admin has to look through People for those too.
- **Two haulers can have the same name, and nobody can be renamed once they've joined.** With two Anns, the gate and the download show identical rows for their loads, and inviting one again under another name is refused. Every admin who's added at start-up is called "Admin".
- **A manager isn't told that an invitation couldn't be sent.** When the relay refuses the address, People shows "invited" as usual. Only the server's log says so.

### What I tried
- **Accounts and mail, on the built server with a relay of my own:** two admins demoting each other at once 30 times, disabling someone who's invited, withdrawing an accepted invitation, odd addresses, refused and deferred mail among good mail and across a restart, and starting with ADMIN_EMAIL naming a disabled admin, a hauler or someone new.
- **Saved data:** a second server on the same folder, a link to it, and each journal file cut short, damaged or missing. The server refused to start, logged what it had dropped, or lost nothing. Eight callers also offered, accepted, weighed, put back and canceled about 1,700 loads through six kills. No confirmed offer was lost, and each pile agreed with the download and its history.
- **Many at once:** 40 haulers with My loads open in Chromium, 1,000 loads waiting and 20 piles. Each change reached every screen within half a second. The limit of 500 offers held exactly across eight connections.
- **Chromium:** double clicks on Accept, Offer, Close and the buttons in People, a held Enter, Back with a dialog open and after signing out, a second person signing in from another tab, and nine tabs over plain http. Also the book's sorting and search while loads arrive, repeated corrections, two managers' ranges that clash, a load changing under Cancel, Decline and Weigh in, notes with control characters or markup, weights typed in five locales, and widths from 360 to 1,280 pixels.
- **Scenes:** an invitation just before and after its week, a session that ends during a weigh-in, and the offer form left overnight.

Not tried: README.md's steps for Docker and backups, since this copy of Stet lacks the extra tools for them. `stet release` itself passed.

Seen, and not counted: over plain http, six windows that all count as focused use up the browser's connections, and saves hang. I had to force that, and ordinary tabs work. A pile's name can be just a zero-width space.

# Balanced Compost Deliveries

A delivery book for a composting site. Haulers offer loads by material and weight. The app shows which pile can take each one, finds pairs that work only together, suggests larger groups, and says what's still wanted. A manager accepts loads and weighs them in, and can put one back from the book if that was a mistake. Any pile that's thrown out of balance is flagged. A pile is also marked if what has been delivered so far is too wet or too dry, and the yard says when it should be back in range. NOTES.md has the rules and the open questions.

Managers always read that day. A hauler reads it only when it's the day of their own load and other people's loads can't move it, since it would otherwise give away someone else's day.

A group is 3 to 30 loads that are accepted together, such as several vans of scraps with a truck of chips. The queue suggests at most one for each open pile. It tries only the eight dry loads that have waited longest, and adds wet ones in the queue's order, so it can miss a group that would fit, and those loads may still be shown as waiting for a partner, with the words that none has been found yet. A manager can tick any group by hand, in "Try a mix" on the pile's page.

A material or a pile can't be given a name that shows nothing, or that differs from another's only in case, spacing or invisible characters. Letters that merely look alike, such as a Latin "o" and a Cyrillic "о", aren't caught. Names that were saved before this check keep working. Rename such a pile before you close it, since its name is judged when it's reopened. If its name is blank, click where that would be in the yard.

## Starting it

    ADMIN_EMAIL=you@example.com ADMIN_PASSWORD=… stet run --watch

That needs Node 22.15 or later. Sign in at http://127.0.0.1:8081, list your materials, and open a pile.

A hauler gets an account only by invitation. Any manager enters their name and email address under People, in the account menu. They're mailed a link, which `stet run` prints, and have a week to choose a password by it. If it expires, invite them again. Admins also make people managers there, and can demote or disable each other.

Disabling or demoting someone ends every unaccepted invitation that they were the last to send. **When you remove an admin, look through People too.** Accounts that were accepted stay, and so do the roles that they gave, and any invitation that was sent before this app recorded senders. Disable or delete those that you don't know.

To check it, run `stet prove --thorough`, and then `stet test --thorough --scripts`, which needs Chromium and Python 3.

## What's proved

Of every change to the saved data, whatever code makes it (src/state.stet):
- A load, a pair or a group is accepted only if its pile is open, has room and ends up in range, counting the offered weight and the material's listed water content. The same change can't move the pile's limits or that water content to suit.
- A load is delivered to the pile that it was accepted for, and stays there when it's corrected.
- A load counts as on the ground of the pile that it has been delivered to, and of no other. The weight and water that it adds there are only tested.
- A pile's weight and water are the sums of its accepted and delivered loads', and don't change while it's closed.
- No load is ever on its way to a closed pile.
- Haulers offer and cancel only their own loads. Only a manager makes any other change to a load, a material, a pile's settings or someone else's name.
- No material or pile is removed. No offer or line of history is erased or rewritten, and a canceled or declined load stays that way. A delivered load stays delivered, or is put back to wait.
- Each change to a pile, or to a load on it, adds a line to that pile's history. The line says what was done, by whom and when, names just the loads that moved, and has their true figures and the pile's. A pile's name or limits change only with a line that says so.

Of handling a load (src/loads.stet, src/decisions.stet and src/gate.stet):
- A decision is refused if one of its loads is no longer as the screen showed it. Canceling and putting back overlook a new name for its pile. What else counts as a change is only tested.
- Otherwise, a hauler can always cancel their own waiting or accepted load.
- A manager can likewise always accept a load, pair or group that fits, decline a waiting load, put back an accepted one, put back a delivered one just if its pile is open, and record a weight that its open pile has room for.
- A group is refused unless it has 3 to 30 different loads, all still waiting.
- Each step saves what was asked for: the offer, the chosen pile, both halves of a pair, every load of a group, the reason or the scale's figures. It leaves every other load alone.

Of flags and marks (share/):
- A pile is flagged exactly when it's out of range.
- A pile is marked too wet or too dry on the ground exactly when its delivered loads are so, and it holds more than those. A heap that's out of range always has a mark or a flag.
- The rounded moisture is within a tenth of a point, and is in range exactly when the true one is.

Of the advice (share/wanted.stet, src/pairing.stet, src/grouping.stet, src/queue.stet and src/outlook.stet):
- The weights that a pile is said to want of a material are exactly those that it could take as one load.
- For each suggested pair, some pile takes both loads and neither alone. Every load that has such a partner is in a pair. Which piles the pair's card names is only tested.
- A suggested group has 3 to 30 loads, none of them twice, and its pile has room for them and ends up in range. Which group is picked, and that one is found at all, is only tested.
- A load is said to fit exactly the piles that would take it. If none would, a waiting partner is named whenever there is one, along with a pile that takes both.
- A load that fits neither alone nor with a partner is told of the first suggested group that it's in, if any: the pile, and how many other loads it has.
- If a new partner is asked for, one pile would take the two at every weight that's named. Other weights may suit another pile. The load may not need a partner at all, since a group that fits can be missed.
- A hauler is told that no pile has room, or that no second load would help, only if that's so. Paused materials aren't counted as help.

Of when a heap should be back in range (src/recovery.stet):
- The day named is the earliest from which the heap ends every day in range, if each load comes on its day as it was accepted.
- A manager always gets an answer for a heap that's out of range.
- A hauler is only ever given the day of a load of their own, and it's right whichever days other people's loads are for. That they're given one at all is only tested.
- The loads on their way are said not to bring it back exactly when it's out of range with all of them in it.

Of accounts (src/main.stet and src/account.stet):
- A request to join is always refused.
- An account is made only by an invitation, or for the admin who's named at start-up. The compiler checks this against a list of the library's ways to make one. That only a manager can invite is only tested.
- Each invitation is recorded under the manager who sent it. That it ends when they're disabled or demoted is only tested, against a plain model.

Of privacy (src/access.stet, src/loads.stet and src/main.stet):
- An offer, with its day and note, is opened only for its hauler or a manager. The only exceptions are the code that checks changes, and the code that lists waiting loads without names. That those pass on no day or note is only tested, as is hiding who offered a load and why it was declined.
- A hauler who tries to cancel someone else's load gets the same refusal as if it didn't exist.

### Where the proofs stop
- Flags, marks, advice and the day back in range are proved as calculations. That they're given the right piles, loads, materials and suggestions is only tested. That includes listing each once and oldest first, leaving out closed piles and paused materials, and telling a hauler's own loads from other people's.
- That a screen shows those answers, words them rightly and keeps them up to date is only tested. So is every preview of what a change will do to a pile.
- The proofs don't cover a call that panics. They trust Stet's sign-in, and its store, which saves nothing of a refused call.
- They cover the changes that this release makes. Of data that an earlier one saved, it checks only the piles' sums, and that no load is on its way to a closed pile.

## What's checked on every call
- A pile stays within its capacity when it's edited or a load is weighed in.
- A name that's new or changed, or whose pile is reopened, shows something, has no line break or tab inside it, and isn't another material's or open pile's. What shows, and which names count as the same, is only tested, against a plain model.
- A recipe for filling a pile is workable.

## What's only tested
- That no other reply tells a hauler who else has offered a load, for which day, with what note, or why it was declined. src/access.tests compares two worlds at each stage of a load, on every route. A load's hauler and the reason for a decline are saved outside the private part, so no proof stops a new query from leaking them.
- That a valid offer, or a valid change to a material or a pile, goes through, and the limits on an offer's day, on how many may wait and on how many are made in a day.
- Which partner is named first, and which three materials and eight stuck loads are listed. The advice is compared with a plain model that tries every weight.
- That a suggestion is the heaviest candidate, how a tie is settled, and that a typed load counts as the last in the queue. These are compared with a plain model too.
- That each marked pile, and no other, gets its sentence, from its own loads at their accepted figures, and how that's worded. The day is compared with a plain model that goes through the calendar.
- That a hauler is told their own load's day when other loads can't move it. It's held back, though it needn't be, if those loads could leave the heap too wet or too dry the day before, but never in range.
- That a load that's put back waits in its old place, at its offered weight.
- That names and invitations that an earlier release saved keep working.
- The book, and how a pile's history is worded and ordered.
- The page, including that it shows each flag, mark and warning, whom a warning lists, what each preview says and that it follows the pile, "Wanted together", what "Try a mix" ticks and unticks, and that a form stays open as its list changes. Its tests read back figures that were worked out by hand.
- Accounts and roles, including that only a manager can invite.
- Starting on an older release's data, stale screens, late decisions, people acting at once, lost replies, crashes and restarts, random days against a plain model, a site with 3,000 loads, each screen's answers within a second while 1,000 wait for 20 piles or 1,960 are on their way to a marked one, and requests with huge texts.

## Reading it
Start with share/mix.stet for the arithmetic, src/state.stet for the data and its rules, and src/access.stet for who may see what. The other files in src/ export what the screens in site/src/ call.

The page uses Stet's look, data_table, dialog, menus, toasts, avatar and icons. Four parts that might fit were left out. A moisture range is two typed fields and not a range_slider, since it has to be exact. The material is a plain select and not a combobox, since a site has only a handful. "Try a mix" has checkboxes and not a MultiSelect, so that what each load would do stays in sight. The gate has sections and not tabs, so that an overdue load is never out of sight. The questions before Cancel and Put back are dialogs of their own and not `dialog.confirm`, whose words can't follow the pile.

## Putting it online
Stet's pages are experimental, and `stet doc KNOWN.pages` lists their known bugs.

For a hosting service, run `stet release --verify --target x86_64-linux-gnu` and then `stet deploy docker`, which adds a Dockerfile and out/backup. Ship everything in out/, and give it these settings. `stet doc DEPLOY BACKUPS` has the rest.
- HOST=0.0.0.0 serves other machines, and PORT is 8080 by default. HOSTS lists the names that people call it by, separated by commas, such as notes.example.com or a router's nas.lan or nas.fritz.box. The server refuses any other, apart from an address or a local name such as localhost.
- STET_BEHIND_PROXY=https says that a proxy in front of it handles TLS. With no proxy, as on a local network, set it to `none`. Passwords and cookies then travel unencrypted.
- DATA is the folder that it saves in, which has to be on a disk that lasts. After the first start, set DATA_THERE=1, so that it won't start empty if that disk is missing. Back it up with `out/backup --from FOLDER --to NEW_FOLDER`, and never with cp.
- ADMIN_EMAIL and ADMIN_PASSWORD add an admin. Use an address that's yours, since its mail can reset the password. If no admin can sign in, a new address adds another.
- SMTP is the mail relay's HOST:PORT, and SMTP_LOGIN is user:password@HOST if it needs a login. MAIL_FROM is the sender's address, and SITE_URL is where a mail's links lead. Without these, nobody can be invited.

# Balanced Compost Deliveries

This is a delivery book for a composting site. Food scraps compost well only with enough dry material, so the app lets a load onto a pile only if the pile has room and stays within its moisture range.

Haulers offer loads by material and weight. The app shows which pile can take each one, finds pairs and larger groups that work together, and says what's still wanted. A manager accepts the loads, and weighs them in when they come.

A pile's moisture, room and advice count its accepted loads as if they had come. If a cancellation or a surprise on the scale throws it out of range, it's *flagged*. If what has been delivered so far is out of range, it's *marked*, which warns people but refuses no load.

## Trying it
You need Stet, and Node 22.15 or later. Run this in the project's folder:

    ADMIN_EMAIL=you@example.com ADMIN_PASSWORD=turn-the-heap-weekly stet run

1. Open http://127.0.0.1:8080, and sign in with that address and password.
2. Under Materials, press "Start with common ones". That lists food scraps at 80% water and wood chips at 20%, among others.
3. Under Yard, press "Open a pile". Call it North, give it a capacity of 2000 kg, leave its range at 50–60%, and press "Open it".
4. Choose People from the account menu, and invite Ann, at ann@example.com, as a hauler. Her mail isn't sent, and `stet run` prints its link instead.
5. Open that link in a private window, choose a password, and sign in as Ann. Under My loads, offer 400 kg of food scraps, and then 300 kg of wood chips, both for today.
6. In your own window, go to Queue. The scraps alone would leave North "too wet, 80.0%", and the chips "too dry, 20.0%". Under "Pairs that work only together", press "Accept for North", which "ends at 54.3%".
7. Under Gate, press "Weigh in" on the scraps, change the weight to 410, and press "Record it". The yard now warns, "North is too wet on the ground, at 80.0%. It should be back in range today."
8. Weigh in the chips at 300 kg. The warning goes, and the yard shows North "In balance", at 54.6% moisture, with 710 of 2,000 kg.

Any manager can invite a hauler, who has a week to use the link. If it expires, invite them again. Admins also make people managers under People, and can demote or disable each other. NOTES.md has the rest of the rules.

## Limits
- The queue can miss a group that would fit, and then shows its loads as waiting for a partner. A manager can tick any group by hand, in "Try a mix" on the pile's page.
- A hauler often isn't told when a marked pile should be back in range, since that could give away someone else's day.
- A disabled hauler's loads are still suggested and counted on, until a manager puts them back or declines them.
- Two people can have the same name, and nobody can be renamed after accepting their invitation.
- An invitation that the mail relay refuses shows only in the log.
- Removing an admin leaves the accounts that were accepted, the roles that they gave, and any invitation from before this app recorded senders. **Look through People too,** and disable or delete those that you don't know.
- Materials and piles can have names that merely look alike, as with a Latin "o" and a Cyrillic "о".
- A pile whose name an earlier release saved may not reopen under it, if it's blank, has a line break or a tab, or reads like another's. Rename such a pile before you close it. If its name is blank, click where that would be in the yard.
- A long queue is slow to draw. With 20 piles, it took 1.5 seconds for 100 waiting loads, and 11 seconds for 1,000.
- Stet's pages are experimental, and `stet doc KNOWN.pages` lists their known bugs.

## What's proved and what's tested
To check it, run `stet prove --thorough`, and then `stet test --thorough --scripts`, which needs Chromium and Python 3.

These are the main things that are proved:
- A load, a pair or a group is accepted whole, and only if its pile is open, has room and ends up in range. A manager can always accept one that fits, if its loads are as their screen showed them.
- A pile's weight and water are the sums of its loads', and don't change while it's closed. Each change to a pile, or to a load on it, adds a true line to its history, and no offer or line is erased or rewritten.
- Haulers offer and cancel only their own loads, and can always cancel a waiting or accepted one that's as their screen showed it. Only a manager makes any other change to a load, a material or a pile's settings.
- A pile is flagged exactly when it's out of range, and a heap that's out of range always has a mark or a flag. The day named for a marked pile is the earliest from which it stays in range, if each load comes on its day as it was accepted.
- A suggested pair or group fits a pile, and no load that has a partner is left out of the pairs. The weights that a pile is said to want are exactly those that it could take as one load.
- Only an invitation or start-up makes an account, which the compiler checks against a list of the library's ways to make one. A request to join is always refused.
- An offer, with its day and note, is opened only for its hauler or a manager, apart from the code that checks changes and the code that lists waiting loads without names.

Flags, marks, days and advice are proved as calculations, and it's only tested that they're given the right piles and loads. The proofs trust Stet's sign-in and store. They don't cover a call that panics, or the changes that an earlier release made.

Three things are checked on every call instead. An edit or a weighing keeps a pile within its capacity, a new name is readable and isn't taken, and a recipe for filling a pile is workable.

These things are only tested:
- Each screen shows the right figures, warnings and previews, and keeps them up to date.
- No reply tells a hauler who else has offered a load, for which day, with what note, or why it was declined. No proof would stop a new query from leaking a hauler or a reason.
- Valid offers and edits go through, only a manager invites, and an invitation ends when its sender is disabled or demoted.
- The right partner and group are suggested, the figures on the ground are right, and the right names count as the same.
- The app survives older data, stale screens, people acting at once, lost replies and crashes, and answers quickly with 3,000 loads.

## Reading it
Start with share/mix.stet for the arithmetic, src/state.stet for the data and the list of its rules, and src/access.stet for who may see what. The other files in src/ export what the screens in site/src/ call.

The page uses Stet's look, data_table, dialog, menus, toasts, avatar and icons. Five parts that might fit were left out. A moisture range is two typed fields and not a range_slider, since it has to be exact. The material is a plain select and not a combobox, since a site has only a handful. "Try a mix" has checkboxes and not a MultiSelect, so that what each load would do stays in sight. The gate has sections and not tabs, so that an overdue load is never out of sight. The questions before Cancel and Put back are dialogs of their own and not `dialog.confirm`, whose words can't follow the pile.

## Putting it online
For a hosting service, run `stet release --verify --target x86_64-linux-gnu` and then `stet deploy docker`, which adds a Dockerfile and out/backup. Ship everything in out/, and give it these settings. `stet doc DEPLOY BACKUPS` has the rest.
- HOST=0.0.0.0 serves other machines, and PORT is 8080 by default. HOSTS lists the names that people call it by, separated by commas, such as notes.example.com or a router's nas.lan or nas.fritz.box. The server refuses any other, apart from an address or a local name such as localhost.
- STET_BEHIND_PROXY=https says that a proxy in front of it handles TLS. With no proxy, as on a local network, set it to `none`. Passwords and cookies then travel unencrypted.
- DATA is the folder that it saves in, which has to be on a disk that lasts. After the first start, set DATA_THERE=1, so that it won't start empty if that disk is missing. Back it up with `out/backup --from FOLDER --to NEW_FOLDER`, and never with cp.
- ADMIN_EMAIL and ADMIN_PASSWORD add an admin. Use an address that's yours, since its mail can reset the password. If no admin can sign in, a new address adds another.
- SMTP is the mail relay's HOST:PORT, and SMTP_LOGIN is user:password@HOST if it needs a login. MAIL_FROM is the sender's address, and SITE_URL is where a mail's links lead. Without these, nobody can be invited.

**Back up before you deploy a new release.** An earlier release may refuse data that a newer one has saved, so going back may need that backup.

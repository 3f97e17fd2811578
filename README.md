# Balanced Compost Deliveries

A delivery book for a composting site. Haulers offer loads by material and weight. The app shows which pile can take each one, finds pairs that work only together, and says what's still wanted. A manager accepts loads and weighs them in, and any pile that's thrown out of balance is flagged. NOTES.md has the rules and the open questions.

## Starting it

    ADMIN_EMAIL=you@example.com ADMIN_PASSWORD=… stet run --watch

That needs Node 22.15 or later. Sign in at http://127.0.0.1:8081, list your materials, and open a pile. Haulers join by themselves, with a mailed code, which `stet run` prints. Admins make people managers under People, in the account menu, and can demote or disable each other.

To check it, run `stet prove --thorough`, and then `stet test --thorough --scripts`, which needs Chromium and Python 3.

## What's proved

For every mutation (src/state.stet):
- A load or a pair is accepted only if its pile is open, has room and ends up in range, counting the offered weight and the material's listed water content.
- A pile's weight and water are the sums of its loads', and don't change while it's closed.
- Haulers offer and cancel only their own loads. Only a manager makes any other change to a load, to a material, or to a pile's settings.
- No offer or line of history is erased or rewritten, and a canceled, declined or delivered load stays that way.

For the functions that do the arithmetic (share/ and src/pairing.stet):
- The check for an acceptance passes every workable mix, and a mix is flagged exactly when it's out of range.
- The rounded moisture is within a tenth of a point, and is in range exactly when the true one is.
- The weights that a pile is said to want of a material are exactly those that it could take as one load.
- Each suggested pair works only together, on some pile, and every load that has such a partner is in a pair.

Of privacy, it's proved that the function which opens a whole offer does so only for its hauler or a manager. The compiler checks that the only other ways in are the rules and the anonymous list of waiting loads.

Two things are checked on every call instead: that a pile stays within its capacity when it's edited or a load is weighed in, and that a recipe for filling one is workable.

## What's only tested
- That those functions are given the right piles and loads, that a workable load is then saved, and that a pair is saved whole.
- That a hauler can't learn who else has offered a load, for which day or with what note.
- The advice on a load's chances and partners, the book, and what a pile's history says.
- The page, where tests read back figures that were worked out by hand.
- Stale screens, people acting at once, lost replies, crashes and restarts, random days against a plain model, and a site with 3,000 loads.

## Reading it
Start with share/mix.stet for the arithmetic, src/state.stet for the data and its rules, and src/access.stet for who may see what. The other files in src/ export what the screens in site/src/ call.

The page uses Stet's look, data_table, dialog, menus, toasts, avatar and icons. Three parts that might fit were left out. A moisture range is two typed fields and not a range_slider, since it has to be exact. The material is a plain select and not a combobox, since a site has only a handful. The gate has sections and not tabs, so that an overdue load is never out of sight.

## Putting it online
Stet's pages are experimental, and `stet doc KNOWN.pages` lists their known bugs.

For a hosting service, run `stet release --verify --target x86_64-linux-gnu` and then `stet deploy docker`, which adds a Dockerfile and out/backup. Ship everything in out/, and give it these settings. `stet doc DEPLOY BACKUPS` has the rest.
- HOST=0.0.0.0 serves other machines, and PORT is 8080 by default. HOSTS lists the names that people call it by, separated by commas, such as notes.example.com or a router's nas.lan or nas.fritz.box. The server refuses any other, apart from an address or a local name such as localhost.
- STET_BEHIND_PROXY=https says that a proxy in front of it handles TLS. With no proxy, as on a local network, set it to `none`. Passwords and cookies then travel unencrypted.
- DATA is the folder that it saves in, which has to be on a disk that lasts. After the first start, set DATA_THERE=1, so that it won't start empty if that disk is missing. Back it up with `out/backup --from FOLDER --to NEW_FOLDER`, and never with cp.
- ADMIN_EMAIL and ADMIN_PASSWORD add an admin. Use an address that's yours, since its mail can reset the password. If no admin can sign in, a new address adds another.
- SMTP is the mail relay's HOST:PORT, and SMTP_LOGIN is user:password@HOST if it needs a login. MAIL_FROM is the sender's address, and SITE_URL is where a mail's links lead.

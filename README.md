# Yarn Color Approval

A color approval book for sweaters. It checks that the dyed parts match the buyer's standard, and each other, under daylight, shop light and home light.

- **A buyer** enters a style's target and tolerance, and approves or declines its sets. An approved set prints as a record.
- **A dye house** types or pastes its lots' readings, and sees at once how far off each is, and which way.
- **A colorist** picks a lot for each part on the bench, which shows every distance, draws the sweater under each light, and can find the closest set.
- **An admin** adds the dye houses and gives out the roles.

NOTES.md has the rules, and the open questions about SPEC.md.

## Starting it

It's written in Stet. Its tests and `stet run --watch` need Node 22.15 or later, and some tests need Chromium or Python 3.

    ADMIN_EMAIL=you@example.com ADMIN_PASSWORD=a-long-password stet run --watch

Open http://127.0.0.1:8081 and sign in. Under People, add a dye house, and invite a buyer, a colorist and a dyer. `stet run` prints the links that it would mail them. People can also join by themselves, and see nothing until they're given a role.

    stet prove              # proves the claims
    stet test --scripts     # runs the tests, and then the built server
    stet accept             # records the stored types, after they change

## What's proved

- A set passes exactly when it has one lot for each part, and each is within tolerance of the target and of every other under all three lights. That a saved set passes is also checked whenever one is built.
- Rounding a distance to hundredths never carries it across the tolerance.
- No call can change a lot that's in an approved set, or the standard that it was approved against. So an approved set always still passes on the book's own readings.
- Only a lot's dye house can change it. Only a colorist can send a set, and only with the book's current numbers. Only the style's buyer can approve or decline it, and a decision is final.
- Only its buyer can change a style, though an admin can hand it over. Only an admin can say who works for which dye house.
- The one function that opens a saved lot for a user gives it just to colorists, buyers, admins and that house's dyers. The one that opens a set refuses every dyer.

These take the word of Stet's store and sign-in for what's saved and who is calling.

## What's only tested

- That a proper request is accepted, and saves what was typed.
- That a dye house learns nothing of another's lots from a count, an id or a refusal. How long a reply takes isn't tested.
- Everything on the page, including which distances are listed, the drawings and pasting.
- That the bench's search finds the closest set. It's compared with trying every set, and that its answer passes is checked on every call.
- Accounts, races between people, lost replies and restarts. test/season.py also runs 8,400 lots through the built server, and compares its verdicts with its own.

A screen can't show a dyed color exactly, so judge by the numbers and not by the swatches.

## The code

- share/ has the color arithmetic, which both sides use. Start at matching.stet.
- src/ is the server. state.stet and rules.stet have the data and its rules, and access.stet says who may see and do what.
- site/ is the page, which starts in site/src/app.stet.

The page uses Stet's look, data tables, dialogs, menus, toasts and icons. It leaves out three parts that might have fitted. The combobox would hide the lots that a colorist needs to compare side by side, and the lists of parts, houses and buyers are short. The data table's grid edits saved rows, while the nine readings are one form. The plots scale themselves to fit, so they aren't zoomable.

## Putting it online
Stet's pages are experimental.

For a hosting service, run `stet release --verify --target x86_64-linux-gnu` and then `stet deploy docker`, which adds a Dockerfile and out/backup. Ship everything in out/, and give it these settings. `stet doc DEPLOY BACKUPS` has the rest.
- HOST=0.0.0.0 serves other machines, and PORT is 8080 by default. HOSTS lists the names that people call it by, separated by commas, such as notes.example.com or a router's nas.lan or nas.fritz.box. The server refuses any other, apart from an address or a local name such as localhost.
- STET_BEHIND_PROXY=https says that a proxy in front of it handles TLS. With no proxy, as on a local network, set it to `none`. Passwords and cookies then travel unencrypted.
- DATA is the folder that it saves in, which has to be on a disk that lasts. After the first start, set DATA_THERE=1, so that it won't start empty if that disk is missing. Back it up with `out/backup --from FOLDER --to NEW_FOLDER`, and never with cp.
- ADMIN_EMAIL and ADMIN_PASSWORD add an admin. Use an address that's yours, since its mail can reset the password. If no admin can sign in, a new address adds another. Any admin can demote or disable the others.
- SMTP is the mail relay's HOST:PORT, and SMTP_LOGIN is user:password@HOST if it needs a login. MAIL_FROM is the sender's address, and SITE_URL is where a mail's links lead.

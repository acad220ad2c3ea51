# Yarn Color Approval

A color approval book for sweaters. It checks that the dyed parts match the buyer's standard, and each other, under daylight, shop light and home light.

- **A buyer** enters a style's target and tolerance, and approves or declines its sets. An approved set prints as a record.
- **A dye house** types or pastes its lots' readings, and sees at once how far off each is, and which way. When it's asked for a re-dye, it's told where to aim.
- **A colorist** picks a lot for each part on the bench, which shows every distance, draws the sweater under each light, and can find the closest set. If lots clash, they ask a dye house for a re-dye. Once an approved set has filled a request, it's folded away on the first screen, where they can close it.
- **An admin** adds the dye houses, gives out the roles, and hands over a style whose buyer has left.

A request for a re-dye gives a dye house an aim and a leeway, and not the lots that the colorist is keeping. **The aim and leeway still tell it roughly where the kept lots lie,** which may be a rival's: which way from the target, and about how far. Each further request can narrow that down. The colorist's note is passed on as it's typed.

A dye house only sees that a request is filled if one of its own answers was approved. **Otherwise the request stays in its list until a colorist closes it,** since it may learn nothing about sets.

A decided set keeps the names of its style, color and dye houses. One that was decided before the book began to keep them has none, and goes on showing today's names.

Whoever sent a set can't approve it. This goes by the account, so one person with two accounts isn't caught. An approval of one's own set from before this rule still stands.

Lot numbers and dye houses' names are compared without regard to case, spacing, invisible characters or the kind of a dash. **Other look-alikes still count as different,** such as a Cyrillic "а" and a Latin "a", or O and 0. A book keeps the names that it already has, even two that would now count as the same.

A link to the bench names each lot's part, so a lot that's corrected to another part isn't picked. A link from an earlier release has no parts, and takes its lots for the parts that they have when it's opened.

NOTES.md has the rules, and the open questions about SPEC.md.

## Starting it

It's written in Stet. Its tests and `stet run --watch` need Node 22.15 or later, and some tests need Chromium or Python 3.

    ADMIN_EMAIL=you@example.com ADMIN_PASSWORD=a-long-password stet run --watch

Open http://127.0.0.1:8081 and sign in. Under People, add a dye house, and invite a buyer, a colorist and a dyer. `stet run` prints the links that it would mail them. People can also join by themselves, and see nothing until they're given a role.

    stet prove              # proves the claims
    stet test --scripts     # runs the tests, and then the built server
    stet accept             # records the stored types, after they change

## What's proved

The proofs cover the color arithmetic and the server. What the page passes to them, and how it shows their answers, is only tested. They leave out a call that panics, and they trust Stet's store and sign-in for what's saved, who is calling, and that person's role.

Below, a set or a request is *current* if its standard and lots are still as the book has them, and none of those lots is withdrawn.

**Matching** (share/)

- A set passes exactly when it has one lot for each part, and each is within tolerance of the target and of every other under all three lights.
- The list of distances compares each lot with the target, and each pair once, and has nothing else. A set with all its parts passes exactly when every listed distance is within tolerance, and exactly when the widest is. Rounding to hundredths never carries a distance across the tolerance.
- For any number of parts, a set that the search finds is made of the lots that it was given, and passes. Unless it says that it was cut short, no set of those lots is closer, and if it finds none then none passes.
- A re-dye is refused for a clash exactly when the kept lots don't all match the target and each other.
- A lot that's within the leeway of an aim is within tolerance of the target, of every kept lot, and of any other such lot.
- Whatever the kept lots are, a standard has at most 27 aims and five leeways. That the best aim and the widest leeway are chosen, by the steps in NOTES.md, is only tested. So is the refusal when there's no room.

**What no call can do** (src/state.stet), including any that's added later

- Change a lot that's in an approved set, or the standard that it was approved against. So an approved set always still passes on the book's own readings.
- Lock a lot or a standard, other than by an approved set that has it.
- Enter or change a lot, except for a dyer of its house, or move it to another style.
- Send a set, except for a colorist and with the book's current numbers. Approve or decline it, except for the style's buyer. Approve it from the account that sent it. Change a decision.
- Decide a set without keeping that moment's names of its style, color and dye houses, or change those names afterwards.
- Ask for a re-dye, except for a colorist and with the book's current numbers. Change a request, except for a colorist who closes it, once. Remove one.
- Change a style, except for its buyer, though an admin can hand it over. Say who works for which dye house, or set someone else's name, except for an admin.

**What's accepted** (the claims on each mutation)

- A colorist can send any current, passing set that isn't already waiting or approved. The style's buyer can approve any waiting set that's still current and that they didn't send, and decline any waiting set with a reason. A colorist can take any waiting set back. What's saved is the set or the decision that was asked for.
- A dyer can enter a lot for any part that a style needs, unless its number is blank, has a hidden character or is one that the house already has for that part. It's saved to the house that the call names, and only if they still work for it. That the form names the house that it opened with is only tested. They can correct an unlocked lot on the same terms, though a number isn't checked again if it and the part stay the same. They can withdraw or restore one. A buyer can add a style and change their own, apart from a locked standard. Each is saved as it was typed, and no other lot or style is overwritten.
- A colorist can ask any dye house for a re-dye of one of a style's parts, with current kept lots that have an aim, unless that house has a request for the part that isn't closed. They can close any that isn't. What's saved is what was asked for, and nothing else in the book changes, so a request locks nothing. Which refusal comes first, and that the kept lots are for different, other parts, are only tested.
- An admin can hand a style to any buyer who isn't disabled, and to nobody else.
- An invitation never sets the role or dye house of someone who already has a name in the book. That every account has one, and when an invitation is refused or mailed, are only tested.

An edit is still refused if someone else changed the same thing first. Whether two spellings are the same name, and which are blank or have a hidden character, is only tested.

**What's sent to the page** (the claims on the queries)

- Someone with no role is refused the styles and their lots. Anyone else who asks for a style gets its saved standard.
- A set's own screen is sent its saved readings, standard and outcome, and a warning just when it's waiting and out of date. It's also sent the style's, color's and dye houses' names, both as kept and as they are today. Who sent and decided it, when, and with what note, are proved to be saved, but **that the record shows them is only tested.** So are the lists of sets on a style's screen and the first screen.
- A style's list of requests has each one that the user may see and no others, newest first. A dyer's or colorist's first screen is sent just those that aren't closed.
- Each request has its saved aim and leeway, the status that NOTES.md gives, and all of its answers and no others. Each answer is rightly marked as meeting or missing the aim, but the distance beside it is only tested.
- An answer has to have been entered after its request, which goes by a count of the house's lots. Each new lot is proved to get the next count. That the saved lots are counted in order is only tested.
- If an answer meets a current request, it's within today's tolerance of today's target and kept lots. It's also within tolerance of any answer that meets another current request of that style with the same kept lots. A dyer's "Met" promises less, since they aren't told when a kept lot changes.
- A request is only marked as filled if an approved set has filled it. A colorist, buyer or admin is always told, and is given the lowest such set. A dyer is told just when one of its answers is approved and it isn't closed. "Approved later" goes by the server's clock, so setting that back can fill a new request.
- Being filled never closes a request, and changes neither its status nor its answers.
- For colorists, buyers and admins, a style has no buyer just when that account is disabled, has another role or has been removed. A dyer is never told so. That this goes by today's accounts is only tested.

**What a dyer can learn** (src/privacy.stet)

- A dyer is meant to learn that a lot of their own has been approved, and their own requests' aims and leeways. Beyond that, no reply or refusal depends on another house's lots or requests, on a request's kept lots, on any set, or on whether a standard is locked. So no count, id, order or message gives those away, over any series of calls.
- A saved lot can only be opened by colorists, buyers, admins and that house's dyers. No dyer can open a set. A dyer can open only their own house's requests, and gets no kept lots.

The first covers the calls that privacy.stet lists, which today are all but those for admins and for signing in. It doesn't cover one that's added later, or how long a reply takes.

## What's checked as it runs

- A set is tested against its standard whenever one is built, and so is the search's answer.
- A request's aim and leeway are worked out again from its kept lots whenever one is built or loaded.
- Rows that another release or a backup saved are tested when the server starts, and it won't start if an approval is no longer true or something is locked without one. The proofs about locks rely on that test. Who saved those rows isn't checked.

## What's only tested

- Everything on the page, including the tables, the drawings, pasting, printing, the first screen's order of requests and which it folds away, that no label in a plot hides another, which lots stay picked on the bench after a correction, and which it gives the search or keeps for a re-dye.
- That the first screen's count of approved sets is right, and that it lists every waiting set and no others.
- That the search finishes in time, on seven parts with forty lots each.
- That an admin's proper requests are accepted, and that no request panics. The random search for a panic doesn't get every route to save a change, and `stet test` lists those that it misses. src/model.tests covers withdrawing a lot, renaming a house or a style, moving a dyer and changing roles, against a plain model. share/aiming.tests and src/redye_model.tests compare aims, answers, statuses and filling sets with models of their own, as src/invitations.tests, src/picks.tests and src/moving.tests do for invitations, picks and a dyer's open form.
- That the running server tells a dyer nothing more, on any route, when another house enters, corrects or withdraws a lot, or a set is sent, approved, declined or taken back, or its buyer is disabled or given another role, or a rival's request is made or closed, or a set without its answers fills its own request.
- That a dyer's lists are found without passing over other houses' rows, so that their calls don't slow down beside a rival's 4,000 lots and their sets and requests (test/timing.py). That only finds a call that takes twice as long. Finer timing isn't ruled out, as when a guess at a rival's lot id takes under a microsecond longer if it's right, or a save waits behind a rival's.
- That a book from before decisions kept names still starts, keeps an approval by a set's own sender, and takes a request (test/earlier_book.py). That one with names that would now be refused starts too, and its lots can be corrected (test/earlier_names.py).
- Accounts, races between people, lost replies and restarts. test/season.py also runs 8,400 lots and 300 requests through the built server, and compares its verdicts with its own.

A screen can't show a dyed color exactly, so judge by the numbers and not by the swatches.

## The code

- share/ has the color arithmetic, which both sides use. Start at matching.stet, and for re-dyes at aiming.stet.
- src/ is the server. state.stet and rules.stet have the data and its rules, and access.stet says who may see and do what. meaning.stet, privacy.stet and redyes_proof.stet are only for proofs.
- site/ is the page, which starts in site/src/app.stet.

The page uses Stet's look, data tables, dialogs, menus, toasts and icons. It leaves out three parts that might have fitted. The combobox would hide the lots that a colorist needs to compare side by side, and the lists of parts, houses and buyers are short. The data table's grid edits saved rows, while the nine readings are one form. The plots scale themselves to fit, so they aren't zoomable. Requests are cards and not rows of a data table, since each has its own readings and list of answers.

## Putting it online
Stet's pages are experimental.

For a hosting service, run `stet release --verify --target x86_64-linux-gnu` and then `stet deploy docker`, which adds a Dockerfile and out/backup. Ship everything in out/, and give it these settings. `stet doc DEPLOY BACKUPS` has the rest.
- HOST=0.0.0.0 serves other machines, and PORT is 8080 by default. HOSTS lists the names that people call it by, separated by commas, such as notes.example.com or a router's nas.lan or nas.fritz.box. The server refuses any other, apart from an address or a local name such as localhost.
- STET_BEHIND_PROXY=https says that a proxy in front of it handles TLS. With no proxy, as on a local network, set it to `none`. Passwords and cookies then travel unencrypted.
- DATA is the folder that it saves in, which has to be on a disk that lasts. After the first start, set DATA_THERE=1, so that it won't start empty if that disk is missing. Back it up with `out/backup --from FOLDER --to NEW_FOLDER`, and never with cp.
- ADMIN_EMAIL and ADMIN_PASSWORD add an admin. Use an address that's yours, since its mail can reset the password. If no admin can sign in, a new address adds another. Any admin can demote or disable the others.
- SMTP is the mail relay's HOST:PORT, and SMTP_LOGIN is user:password@HOST if it needs a login. MAIL_FROM is the sender's address, and SITE_URL is where a mail's links lead.

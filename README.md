# Yarn Color Approval

This is a color approval book for sweaters. A sweater's body, cuffs and zipper tape can each be close to the right color, and still look wrong together. So the book checks that the dyed parts match the buyer's standard, and each other, under daylight, shop light and home light.

It's a web app that four kinds of people sign in to:

- **A buyer** enters a style's target color and tolerance, and approves or declines its sets. An approved set prints as a record.
- **A dyer** enters the readings of each lot that their dye house has dyed, and sees at once how far off it is. They never see another house's lots.
- **A colorist** picks one lot for each part on the *bench*, which shows every distance and can find the closest set. They send a set that passes to the buyer. If the lots clash, they keep some and ask a dye house to re-dye another part, and the book tells that house where to aim.
- **An admin** adds the dye houses, gives out the roles, and hands over a style whose buyer has left.

NOTES.md has the rules in full.

## From an empty book to an approved set

The book is written in Stet. Start it from this folder:

    ADMIN_EMAIL=you@example.com ADMIN_PASSWORD=a-long-password stet run

A color is three numbers, L\*, a\* and b\*, and ΔE is the straight-line distance between two colors. You'll play four people, so sign out between the steps.

1. Open http://127.0.0.1:8080, and sign in with that address and password. Under People, add the dye house Indigo Works. Use "Invite someone" to invite bea@example.com as a buyer, cole@example.com as a colorist, and ines@example.com as a dyer at Indigo Works. The terminal prints the link that it would mail to each. Open each link and choose a password.
2. As Bea, press "New style", and call it Harbor cardigan in the color Teal. Type 45, -25 and -10 for daylight, and press "Use daylight for all three". Leave the tolerance at 1.00, untick Zipper tape so that just Body and Cuffs are ticked, and press "Add style".
3. As Ines, open the style, and use "Enter a lot" for each of these. You can paste a lot's nine readings into any of the nine boxes. All three lots are "On target".

   | Lot number | Part | Readings in daylight, shop light and home light |
   |-|-|-|
   | A-1 | Body | `45.8 -25 -10 45.8 -25 -10 45.8 -25 -10` |
   | C-1 | Cuffs | `45.2 -25 -10 45.2 -25 -10 44.4 -25 -10` |
   | C-2 | Cuffs | `45.3 -25 -10 45.3 -25 -10 45.3 -25 -10` |

4. As Cole, open the style, press "Match lots", and pick A-1 and C-1. They can't be sent, and the bench says "The widest gap is cuffs to body, at ΔE 1.40: darker in home light." Pick C-2 instead. It now says "This set passes" and "The widest gap is body to target, at ΔE 0.80." Press "Send to buyer".
5. As Bea, open "Harbor cardigan, Teal: set 1" from the first screen. Press "Approve…" and then "Approve and lock". Set 1 is now approved, and nobody can change A-1, C-2 or the style's standard.

People can also join by themselves, and see nothing until an admin gives them a role.

## Limits

**Colors and lots**

- A screen can't show a dyed color exactly, so judge by the numbers and not by the swatches.
- A paste's rows aren't checked. Any nine numbers are taken in order, even from rows of three, two and four.
- Two people's corrections of one lot are merged, after a warning. The result can be readings that nobody measured.
- Lot numbers and dye houses' names that only look alike can still count as different, such as a Cyrillic "а" and a Latin "a", or O and 0. A book also keeps the names that it already has, even two that would now count as the same.
- Two styles can share a name and color. A search for "Harbor cardigan, Teal" finds nothing, so leave out the comma.

**The bench and the record**

- The bench follows a picked lot's corrected readings and number without asking, so look at them again before you send a set.
- A link to the bench from an earlier release doesn't name its lots' parts. Each lot is taken for the part that it has when the link is opened, and if two are for one part, neither is picked.
- A record's times have no time zone. Each reader sees them in their own.
- A set that was decided before the book began to keep names goes on showing today's.
- One person with two accounts can send a set from one and approve it from the other. An approval of one's own set from before that was refused still stands.

**Re-dyes**

- A request doesn't show a dye house the lots that the colorist is keeping, but **its aim and leeway tell it roughly where they lie,** and they may be a rival's. Each further request can narrow that down. The colorist's note is passed on as it's typed.
- A dye house isn't told that a kept lot has changed, or that a set without its lots has filled its request. **The request stays in its list until a colorist closes it.**
- The lot's form marks a missed aim in red, though the lot may still match.
- Setting the server's clock back can make a new request look filled by an earlier set.

**Accounts**

- An invitation whose mail is refused looks sent. Only the server's log says that it wasn't.

## What's proved, and what's only tested

    stet prove              # proves the claims
    stet test --scripts     # runs the tests, which need Node 22.15 or later, Chromium and Python 3

The proofs cover the color arithmetic and the server, for every input. They leave out a call that panics, and they trust Stet's store and sign-in for what's saved, who is calling, and that person's role.

### Proved

- **Matching.** A set passes exactly when it has one lot for each part, and each is within tolerance of the target and of every other under all three lights. The list of distances agrees with that verdict, even after rounding. A set that the search finds passes. Unless the search says that it was cut short, no set is closer, and it only finds none if none passes.
- **Approvals stay true.** No call, including any that's added later, can change an approved set's lots or standard, lock anything else, or change a decision or the names that it kept. Only a colorist can send a set, with the book's current numbers. Only the style's buyer can approve it, and never from the account that sent it.
- **People change only what's theirs.** Only its dye house can change a lot. Only its buyer can change a style, though an admin can hand it over. Only a colorist can make or close a request, and only an admin can say who works for which house. An invitation never changes the role or house of someone who has a name in the book.
- **Proper work is accepted.** A call that enters or changes a style or a lot, sends or decides a set, or makes or closes a request succeeds when the rules allow it, and saves what was asked for. An edit is still refused if someone else changed the same thing first.
- **Screens are sent the truth.** A style's screen gets its saved standard and lots. A set's screen gets its saved readings, outcome and names, and a warning just when it's waiting and out of date. A request has its saved aim and the right status and answers, and is only marked as filled if an approved set has filled it.
- **A re-dye that meets its aim will match.** It's within tolerance of the target, of the kept lots, and of any other such re-dye with the same kept lots, for as long as the standard and those lots don't change.
- **A dyer learns nothing of rivals.** They're told that a lot of their own is approved, and their own requests' aims and leeways. Beyond that, no reply depends on another house's lots or requests, on kept lots, on any set, or on whether a standard is locked. This covers the calls that src/privacy.stet lists, which today are all but those for admins and for signing in, and not one that's added later.

### Checked as it runs

- A set is tested against its standard whenever one is built, and so is the search's answer. A request's aim and leeway are worked out again whenever one is built or loaded.
- The server won't start on saved rows in which an approval is no longer true, or something is locked without one. The proofs about locks rely on that test. Who saved those rows isn't checked.

### Only tested

- Everything on the page is only tested, including what it passes to the proved code and how it shows the answers. That takes in pasting, printing, which lots stay picked, and that a lot's form names the house that it opened with.
- So are the record's signatures, which say who sent and decided a set, when, and with what note. So are the order of a style's sets, and the first screen's list of waiting sets and count of approved ones.
- For re-dyes, the tests cover that the best aim and the widest leeway are chosen, the refusal when there's no room, and which refusal comes first. They also cover that the kept lots are for other parts, the distance beside an answer, and that lots are counted in the order that they were saved.
- Whether two spellings are the same name, and which are blank or have a hidden character, is only tested.
- So are accounts and invitations: that each account has a name, when an invitation is refused or mailed, that an admin's proper calls about people and dye houses are accepted, and that a missing buyer is judged by today's accounts.
- Races, lost replies, restarts and books that earlier releases saved are tested. So is size, with 8,400 lots in the built server, and with a search of seven parts that have forty lots each.
- A search by random requests looks for panics. It doesn't get every route to save a change, and `stet test` lists those that it misses.
- How long a reply takes isn't proved to hide anything. test/timing.py only finds a dyer's call that takes twice as long beside a rival's 4,000 lots, so finer timing isn't ruled out.

## The code

- share/ has the color arithmetic, which both sides use. Start at matching.stet, and for re-dyes at aiming.stet.
- src/ is the server. state.stet and rules.stet have the data and its rules, and access.stet says who may see and do what. meaning.stet, privacy.stet and the files that end in _proof are only for proofs. Run `stet accept` after you change a stored type.
- site/ is the page, which starts in site/src/app.stet. `stet run --watch` follows your edits at http://127.0.0.1:8081, and a link that it prints only opens once you've changed its port to that.
- AGENTS.md says how to work on it, and where each rule's tests are.

The page uses Stet's look, data tables, dialogs, menus, toasts and icons. It leaves out three parts that might have fitted. The combobox would hide the lots that a colorist needs to compare side by side, and the lists of parts, houses and buyers are short. The data table's grid edits saved rows, while the nine readings are one form. The plots scale themselves to fit, so they aren't zoomable. Requests are cards and not rows of a data table, since each has its own readings and list of answers.

## Putting it online
Stet's pages are experimental.

For a hosting service, run `stet release --verify --target x86_64-linux-gnu` and then `stet deploy docker`, which adds a Dockerfile and out/backup. Ship everything in out/, and give it these settings. `stet doc DEPLOY BACKUPS` has the rest.
- HOST=0.0.0.0 serves other machines, and PORT is 8080 by default. HOSTS lists the names that people call it by, separated by commas, such as notes.example.com or a router's nas.lan or nas.fritz.box. The server refuses any other, apart from an address or a local name such as localhost.
- STET_BEHIND_PROXY=https says that a proxy in front of it handles TLS. With no proxy, as on a local network, set it to `none`. Passwords and cookies then travel unencrypted.
- DATA is the folder that it saves in, which has to be on a disk that lasts. After the first start, set DATA_THERE=1, so that it won't start empty if that disk is missing. Back it up with `out/backup --from FOLDER --to NEW_FOLDER`, and never with cp.
- ADMIN_EMAIL and ADMIN_PASSWORD add an admin. Use an address that's yours, since its mail can reset the password. If no admin can sign in, a new address adds another. Any admin can demote or disable the others.
- SMTP is the mail relay's HOST:PORT, and SMTP_LOGIN is user:password@HOST if it needs a login. MAIL_FROM is the sender's address, and SITE_URL is where a mail's links lead.

# Reviews

## 2027-01-09, at b65f70a

Two small bugs, both in how names are compared. I found no wrong verdict, leak between dye houses, lost data or panic.

### Bugs

**1. A Turkish name or lot number can be entered twice, by changing its case.**

- Input: an admin adds the dye house "Yıldız Boya", and then "YILDIZ BOYA". Or "Bursa İplik", and then "BURSA İPLİK". Or a dyer whose body lot "Kırmızı-1" is approved at L\* 45 enters the body lot "KIRMIZI-1" for that style, at L\* 47.
- Right answer: the second is refused, as "COLOR WORKS" is after "Color Works". NOTES.md says that case makes no difference, and these are the ordinary capitals of those words.
- What happened: each was accepted. The book then had one mill as two houses, and a locked lot's number with a second set of readings.

**2. Some invisible characters and dashes let a locked lot's number be entered again.**

- Input: Indigo's body lot "A-1" is approved at L\* 45.80. Its dyer enters more body lots for that style at L\* 44.60, numbered "A-1" followed by U+2800 (a blank braille cell), "A-1" followed by U+FFF9 (an invisible format character), "A˗1" with U+02D7 (a minus sign), and "A⁃1" with U+2043 (a hyphen bullet). An admin adds "Indigo Works", and then the same followed by U+2800.
- Right answer: each is refused. NOTES.md says that invisible characters and the kind of a dash make no difference.
- What happened: all were accepted. In Chromium, the buyer's table of lots showed each as "A-1, Body, Indigo", beside the approved one and with other distances. So did U+202E (a right-to-left override) followed by "1-A". A number that's only U+2800 was accepted too, and shows as nothing. These are unlikely to be typed by accident.

### For the owner to decide

I saw each of these. The first five are as NOTES.md or README.md says, but could hurt a user.

- **A dye house isn't told that its work is no longer wanted.** In the ticket's case 1, Indigo Works still has an Open request, which the colorist's screen has folded away. This is NOTES.md's open question.
- **Nor is it told that its aim is out of date because of a kept lot.** With A-1 withdrawn, the colorist sees Out of date, while Madder Mill dyes to the old aim and sees Met.
- **A clock that's set back can fold away a new request.** Approve A-1, K-1 and M-2 as set 1. A minute later, set the server's clock back five minutes, and ask for the cuffs, keeping A-1 and K-1. The request goes straight into "Filled (1)", as filled by set 1, with no answers. The ticket's case 4 wants it in the list.
- **A locked lot's number can be used again with other readings,** for another part, or for the same part with a Cyrillic "а" for a Latin "a". The same gap would remain once bug 2 is fixed.
- **One person with two accounts can send a set and approve it,** once an admin hands their second account the style.
- **The bench sends a lot that was corrected after it was picked, without asking.** A colorist picked M-2 at 45.25 and typed a note. The dyer changed it to M-77 at 44.85, and the open bench followed. "Send to buyer" then sent M-77 with that note. The set still has to pass. The dialog for a re-dye refuses such a change.

### What I tried

- **The built server against my own model:** 120 styles with 90 random steps each, at tolerances from 0.01 to 20 and targets at the ends of the ranges. Refusals, locks, aims, leeways, answers, statuses and filling sets all agreed.
- **The page's proved rules, in Chromium:** 24 searches against trying every set, 23 aims against the model, and the largest possible distance. All agreed.
- **Strangers and accounts:** queries when signed out or as a dyer, extreme ids and numbers, inviting an existing member, joining at an invited or disabled address, and a role change under an open bench. A dyer's open screen was sent nothing when a rival entered lots or a set was approved.
- **Repeats and races:** double clicks, lost replies, and 200 races between an approval, a correction, a take-back and two identical requests. Each had one consistent outcome.
- **Restarts:** a kill under an open form, a log that was cut short or missing, two servers on one folder, and a folder reached by a link. Nothing was lost, and damage stopped the start with a clear message.
- **Forms:** odd pastes, commas in a German browser, Back with a dialog open, and a colleague's or buyer's change during an edit. I also looked at a phone's screen and a seven-part record laid out for print.
- **Size:** with 4,200 lots in a style, the bench loaded and searched in under a second each. The first screen with 2,000 styles and requests was as usable.
- **What the claims permit:** in a scratch copy, `stet prove` passed with five mistakes planted together. They named the sender as the approver, dropped the outcomes from a style's list of sets, dropped a waiting set and the warnings from the first screen, measured an answer from the target, and walked rivals' requests to list a dyer's. The program has none of them, and README.md now says where those proofs stop.

I didn't try fine timing, tampered rows, a real mail relay, or any browser but Chromium.

## 2027-01-09, a second review, at f6ca7ea

This one looked where the first didn't. I found one small bug, on the bench, and no wrong verdict, lost data or panic. The program hasn't changed since the first review, so its two bugs still stand.

### Bug

**1. The bench swaps a lot that the colorist picked for one that they didn't pick for that part.**

- Input: in the ticket's book, Madder Mill enters cuffs M-2 at 45.25 and M-3 at 45.20, and then Indigo Works enters body A-2 at 45.10. The colorist picks A-2, K-1 and M-2. Madder Mill corrects M-2's part to Body. The bench says "Still to pick: cuffs", so the colorist picks M-3 and presses "Send to buyer".
- Right answer: the set is A-2, K-1 and M-3. The colorist picked A-2 for the body, and nothing about A-2 changed.
- What happened: set 1 was sent as body M-2, collar K-1 and cuffs M-3, so its body was another dye house's. The body's radio button had moved to M-2, with no message. The set did pass. Unlike the first review's point about the bench, the pick that's lost here is of a lot that nobody touched.

### For the owner to decide

I saw each of these, and the first matters most.

- **Inviting a dyer again can make them a colorist, who sees every house's lots.** The only way to resend an invitation is "Invite someone", whose role starts as Colorist. I invited Pia as Indigo Works' dyer, and then gave that form just her name and address. She became a colorist, and the admin wasn't told that a role had been replaced. A dyer who was invited again in that way accepted, and could list Madder Mill's lots.
- **The lot's dialog still marks a missed aim with red crosses.** Entering or correcting the ticket's case 5 lot, M-2 at 44.70, shows three, beside "The re-dye request allows ΔE 0.40 from its aim." It doesn't say "may still match". The ticket took the red off the style's screen because it read as a rejection, and here it comes before the dyer has saved the lot.
- **Any search hides the first screen's requests,** even those of the style that it finds. Rule 19 says that none leaves the list unless it's closed or filled. Also, searching for "Harbor, Teal", as the links name it, says "No style matches that."
- **An invitation that can't be delivered looks sent.** A relay refused one address, and couldn't take "şule@example.com". Both invitations were accepted, and stayed in the list as invited. Only the server's log said that their mail had been given up.
- **A dyer who is moved while entering a lot saves it to their new house.** A lot and note that were typed at Indigo Works went into Madder Mill's list, with no question asked.
- **Two styles can have the same name and color.** A second "Harbor, Teal" was accepted with a target of L\* 47 in place of 45. A dyer's two cards then have the same name, tolerance and buyer.
- **A record's times have no time zone.** One approval read 4:17 PM in Dhaka and 2:17 AM in Los Angeles.
- **Two corrections can merge into readings that nobody measured.** For M-1, one dyer pasted 44.40, -25.90, -10 while a colleague saved 45, -25, -10. The first was stopped once and shown the change. Pressing Save again stored 45, -25.90, -10.
- **A paste's rows aren't checked.** Rows of three, two and four numbers were taken as nine readings, so the home light's L\* became the shop light's b\*.

One more input for the first review's bug 2: "Ｃー１", with the long vowel mark that a Japanese keyboard gives for a dash, was accepted beside "C-1".

### What I tried

- **Mail, through a stand-in relay:** refused, deferred and hanging addresses among good ones, odd addresses, and a kill while the relay was down. None held up another, and all that could be delivered arrived after a restart.
- **Storage:** a changed byte in the saved rows stopped the start. Writes that hit a limit on the file's size, or followed the folder being moved, were refused. All 625 lots that were saved before that limit outlasted a kill.
- **Admins:** 60 races of two admins demoting each other always left one. ADMIN_EMAIL didn't promote a dyer's, an invited or a disabled address. A withdrawn buyer's style didn't pass to a new account at that address.
- **Leaks:** a dyer's headers and live updates showed no count of others' changes. Over 12,000 calls, a right guess at a rival's lot id took about 0.2 µs longer than a wrong one, in a call of 41 µs. Nothing showed after signing out and going Back, or after a colorist became a dyer.
- **Forms, in Chromium:** 20 ways to type a number in each of six locales, none misread. A session that ended under a dialog, a second account in another tab, and an approval pressed while offline for a few seconds and for over a minute.
- **Tables and paper:** paging, sorting and searching with 60 sets and 65 lots, and a seven-part record printed to an A4 PDF in dark mode.
- **Size:** a style with 140 requests and 1,400 answers opened in under two seconds.

I didn't try a backup and restore, since this toolchain lacks what `stet deploy docker` needs to write out/backup. Nor did I try the table's filters, a relay with TLS or a login, or any browser but Chromium.

# Reviews

## 2027-01-09, at b65f70a

Two small bugs, both in how names are compared. I found no wrong verdict, leak between dye houses, lost data or panic.

### Bugs

**1. A Turkish name or lot number can be entered twice, by changing its case.**

- Input: an admin adds the dye house "Yıldız Boya", and then "YILDIZ BOYA". Or "Bursa İplik", and then "BURSA İPLİK". Or a dyer whose body lot "Kırmızı-1" is approved at L\* 45 enters the body lot "KIRMIZI-1" for that style, at L\* 47.
- Right answer: the second is refused, as "COLOR WORKS" is after "Color Works". NOTES.md says that case makes no difference, and these are the ordinary capitals of those words.
- What happened: each was accepted. The book then had one mill as two houses, and a locked lot's number with a second set of readings.

**2. Some invisible characters and dashes let a locked lot's number be entered again.**

- Input: Indigo's body lot "A-1" is approved at L\* 45.80. Its dyer enters more body lots for that style at L\* 44.60, numbered "A-1" followed by U+2800 (a blank braille cell), "A-1" followed by U+FFF9 (an invisible format character), "A˗1" with U+02D7 (a minus sign), and "A⁃1" with U+2043 (a hyphen bullet). An admin adds "Indigo Works", and then the same followed by U+2800.
- Right answer: each is refused. NOTES.md says that invisible characters and the kind of a dash make no difference.
- What happened: all were accepted. In Chromium, the buyer's table of lots showed each as "A-1, Body, Indigo", beside the approved one and with other distances. So did U+202E (a right-to-left override) followed by "1-A". A number that's only U+2800 was accepted too, and shows as nothing. These are unlikely to be typed by accident.

### For the owner to decide

I saw each of these. The first five are as NOTES.md or README.md says, but could hurt a user.

- **A dye house isn't told that its work is no longer wanted.** In the ticket's case 1, Indigo Works still has an Open request, which the colorist's screen has folded away. This is NOTES.md's open question.
- **Nor is it told that its aim is out of date because of a kept lot.** With A-1 withdrawn, the colorist sees Out of date, while Madder Mill dyes to the old aim and sees Met.
- **A clock that's set back can fold away a new request.** Approve A-1, K-1 and M-2 as set 1. A minute later, set the server's clock back five minutes, and ask for the cuffs, keeping A-1 and K-1. The request goes straight into "Filled (1)", as filled by set 1, with no answers. The ticket's case 4 wants it in the list.
- **A locked lot's number can be used again with other readings,** for another part, or for the same part with a Cyrillic "а" for a Latin "a". The same gap would remain once bug 2 is fixed.
- **One person with two accounts can send a set and approve it,** once an admin hands their second account the style.
- **The bench sends a lot that was corrected after it was picked, without asking.** A colorist picked M-2 at 45.25 and typed a note. The dyer changed it to M-77 at 44.85, and the open bench followed. "Send to buyer" then sent M-77 with that note. The set still has to pass. The dialog for a re-dye refuses such a change.

### What I tried

- **The built server against my own model:** 120 styles with 90 random steps each, at tolerances from 0.01 to 20 and targets at the ends of the ranges. Refusals, locks, aims, leeways, answers, statuses and filling sets all agreed.
- **The page's proved rules, in Chromium:** 24 searches against trying every set, 23 aims against the model, and the largest possible distance. All agreed.
- **Strangers and accounts:** queries when signed out or as a dyer, extreme ids and numbers, inviting an existing member, joining at an invited or disabled address, and a role change under an open bench. A dyer's open screen was sent nothing when a rival entered lots or a set was approved.
- **Repeats and races:** double clicks, lost replies, and 200 races between an approval, a correction, a take-back and two identical requests. Each had one consistent outcome.
- **Restarts:** a kill under an open form, a log that was cut short or missing, two servers on one folder, and a folder reached by a link. Nothing was lost, and damage stopped the start with a clear message.
- **Forms:** odd pastes, commas in a German browser, Back with a dialog open, and a colleague's or buyer's change during an edit. I also looked at a phone's screen and a seven-part record laid out for print.
- **Size:** with 4,200 lots in a style, the bench loaded and searched in under a second each. The first screen with 2,000 styles and requests was as usable.
- **What the claims permit:** in a scratch copy, `stet prove` passed with five mistakes planted together. They named the sender as the approver, dropped the outcomes from a style's list of sets, dropped a waiting set and the warnings from the first screen, measured an answer from the target, and walked rivals' requests to list a dyer's. The program has none of them, and README.md now says where those proofs stop.

I didn't try fine timing, tampered rows, a real mail relay, or any browser but Chromium.

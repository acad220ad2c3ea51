# Notes

## Open questions about the spec

- **What should an earlier link to the bench pick, if one of its lots was corrected to another part before it's opened?** Such a link doesn't name its lots' parts, so rule 22 only holds from when it opens. Each lot is taken for the part that it has then, and if two are for one part, neither is picked.

## Rules that always hold

### Who may see and do what

| Person | Sees | Does |
|-|-|-|
| Someone who has just joined | Only their own account | Waits for an admin to give them a role |
| A dyer, who works for one dye house | Every style's standard, and their own house's lots and re-dye requests | Enters, corrects and withdraws their own house's lots |
| A colorist | Every style, lot, set and request | Picks a lot for each part, sends the set to the buyer, and can take it back until it's decided. Asks for re-dyes, and closes requests |
| A buyer | Every style, lot, set and request, including other buyers' | Adds styles. Changes their own styles, and approves or declines those styles' sets |
| An admin | Every style, lot, set and request, and everyone's account | Adds dye houses, gives out roles, and hands a style to another buyer |

### Matching

1. A set has exactly one lot for each part of its style.
2. A set passes only when every lot is within tolerance of the target and of every other lot, under all three lights. A distance that equals the tolerance is within it.
3. Only a set that passes can be sent or approved.
4. A distance on the screen never looks within tolerance when it isn't, or outside when it's within.

### Approving

5. Only a colorist sends a set, and only the style's own buyer approves or declines it.
6. The buyer approves just what the colorist sent. While a lot or the standard differs from that, the set can't be approved.
7. A decision is final, even an approval, and no set is ever removed.
8. Once a lot is in an approved set, nobody can change or withdraw it. Nothing else locks a lot.
9. Once a style has an approved set, nobody can change its target, tolerance or parts. Nothing else locks them.
10. When a set is approved, declined or taken back, it keeps the style's name, the color's name and each lot's dye house's name as they are at that moment. Those never change.
11. Nobody can approve a set that they sent, whatever their role is now. This goes by the account.

### Dye houses

12. A dye house sees only its own lots. It learns nothing about sets, since those hold other houses' readings, not even that one has no buyer.
13. Only a dye house can enter or change its lots.
14. A lot is entered for a style that exists, and stays with that style.

### Re-dyes

15. A lot that meets a request is within tolerance of the target, of every kept lot, and of any lot that meets another request with the same kept lots. That holds for as long as the standard and the kept lots are as they were when each was made.
16. A dye house sees only its own requests. Beyond their aim and leeway as made, it learns nothing about kept lots, sets, or other houses' lots and requests.
17. Only a colorist makes a request, with the book's current standard and lots, or closes one. Closing is final, and nothing else closes a request.
18. A request is never edited or removed, and locks nothing.
19. No request leaves the first screen's list unless it's closed or filled. The first screen hides its lists while a search is typed.
20. Being filled never closes a request, and changes neither its status nor its answers.

### Invitations, picks and saving

21. Inviting someone again never changes their role or dye house.
22. No correction of a lot picks it on the bench, or unpicks another.
23. A lot is saved only to the dye house for which it was typed.

## Other rules that a user would notice

- A style has a target for each light, and a lot is compared with the one for the same light. A buyer who has only one color can copy it to all three.
- A reading is CIELAB's L\*, a\* and b\*, so the straight-line distance is ΔE\*ab (CIE 1976).
- L\* runs from 0 to 100, a\* and b\* from -128 to 127, and a tolerance from 0.01 to 20. Each has up to two decimal places.
- Distances are compared exactly, and shown rounded up to the next hundredth.
- A style has at least two parts, out of body, sleeves, collar, cuffs, hem, pockets and zipper tape.
- A style can have several approved sets, as for several production runs, and they can share lots.
- A lot is one part's readings for one style, since yarn reads differently when it's knitted differently. Its number may be used for another part or style, even once it's locked.
- There's no limit on lots.
- A dye house can't enter the same lot number twice for one part of a style, and two dye houses can't have the same name. Case, full-width letters, the kind of a dash, the kind or length of a space, and invisible characters make no difference. I, i, İ and ı are one letter. Other accents do make a difference, and so do letters of different alphabets, even if they look alike.
- In those numbers and names, U+2800 and all format characters count as invisible, and U+02D7, U+2043 and U+30FC as dashes. One that's all invisible is refused as blank. Any other with a character that sets the direction of writing (U+202A to U+202E, or U+2066 to U+2069) is refused with "This has a hidden character. Please type it again."
- A book keeps any names that it had before they'd have been refused. A lot's number is only checked again when it or the lot's part changes, and a dye house's name when it changes.
- A lot is never deleted. Its dye house can withdraw it, so that it can't be picked, and restore it.
- The same lots can't be sent again while their set is waiting or approved, but can be once it's declined or taken back.
- A buyer who declines a set has to say why. Any colorist can take back a set that's waiting.
- Nine readings can be pasted at once, with decimal points or decimal commas. Any extra decimal places are then rounded off, and a table with headings is refused.
- A waiting set is out of date once the standard changes, or one of its lots is withdrawn or has its readings, part or number corrected. A change that's been undone doesn't stop an approval. A set doesn't show a lot's note, so a change to that doesn't count.
- A decided set's screen and print show the names that it kept. Where today's name differs at all, even in case or spacing, they add it in smaller type, as "now Moor, Rust".
- A waiting set shows today's names. Renaming a style or a dye house is always allowed, and doesn't put a set out of date.
- Someone who tries to approve a waiting set that they sent is told "You sent this set, so someone else has to approve it." If they're now a dyer or have no role, they get that role's usual refusal, which says nothing about sets.
- If a set's sender is now the style's buyer, their screen has those words in place of the Approve button, and they can still decline it. No admin is prompted, since the style has a buyer.
- A style has no buyer while its buyer is disabled or has another role, or once their invitation has been withdrawn. Someone who is invited as a buyer and hasn't yet accepted counts as a buyer.
- Each waiting set of a style with no buyer says "No buyer can decide this set. An admin has to hand the style over." It says so on its own screen, which then names no buyer, and in the first screen's list. A colorist can still send and take back its sets. After someone else's change, the notice can take 2 seconds to come or go on an open screen.
- The first screen lists the set that has waited longest first. In an admin's list those with no buyer come before the rest, and each has "Change buyer…".
- A style itself goes on naming a buyer who has left, or nobody if their invitation was withdrawn, until it's handed over.
- If the buyer drops a part from a style, its lots stay in the book but can't be picked.
- Lots belong to the dye house and not to the dyer, so colleagues share them, and a dyer who moves leaves them behind. A dyer is told when one of their lots is approved, and nothing else about any set.
- If a dyer's house isn't the one that they had when they opened "Enter a lot", Save is refused however often it's pressed: "You've been moved to another dye house since you opened this form. Nothing was saved." Renaming their house isn't a move.
- An admin can't enter lots, send sets or approve them, and can't change their own role.
- "Invite someone" starts with no role chosen, and needs one. Inviting an invited address again, in capitals or not, sends a new link if the role and dye house are the ones that they have now. Otherwise nothing is changed or mailed: "That address is already invited with another role or dye house. Use Change role first."
- A click outside a form's dialog doesn't close it. Cancel and Escape do, and discard what was typed.
- Where lots' markers in a plot would overlap, each lot is a dot, with a line to its label nearby.
- A picked lot that's corrected to another part stops being picked, and every other part stays as it was. That also goes for a reload, and for links that open a set or an answer on the bench. Once the bench has shown that, correcting it back doesn't pick it again.
- The closest set is the one whose widest gap is smallest. If there are too many sets to try, the bench says so.

### Asking for a re-dye

- The lots that are picked on the bench for the other parts, if any, are the *kept lots*. The colorist chooses any dye house, and may add a note.
- The dialog keeps the standard and the lots that it opened with. If one has changed since, the request is refused, as a set would be.
- The *aim* is the target, moved by one step up, one down or none on each of L\*, a\* and b\*, alike under all three lights. A step is a quarter of the tolerance, rounded down to a hundredth.
- Of those 27, any beyond a reading's range are left out. The aim is the one whose widest shown distance to the target or a kept lot, under any light, is smallest. Ties go to the fewest steps, and then the lowest L\*, a\* and b\*, in that order.
- The *leeway* is the tolerance less that distance, rounded down to whole tenths of the tolerance, five at most, and then down to a hundredth.
- A request is refused with the first of these that applies: "The kept lots have to match the target and each other.", "These lots leave no room for a re-dye." if the leeway is zero, and "This dye house already has a request for that part." if it has one for this style that isn't closed.

### Answering a request

- The house's dyers see its style, part, aim, direction, leeway, note, who asked when, and its answers. The direction is from the target as it was then.
- While they enter a lot for the part of a request that isn't closed, or correct one of its answers, they also see the distances from its aim.
- An *answer* is a lot of that house, style and part that was entered after the request, before any closing, and isn't withdrawn. That goes by the order in which they were saved, whatever the clock said, and by the lot's part and readings today. A lot that was entered before a request never becomes an answer by being corrected.
- An answer *meets* the request if it's within the leeway of the aim under all three lights, equal included. One that misses can still be picked and sent, and says "Misses the aim, but may still match", with no red and no cross.
- A request's status is the first of these that applies: **Closed**, **Out of date** while the standard or a kept lot differs as for a waiting set, **Met** while an answer meets it, and **Open**. For a dyer, only the standard puts it out of date.
- A closed request still says what has changed since it was made, so that nobody relies on an answer that met it.
- Colorists, buyers and admins also see a request's house and kept lots. Each answer opens on the bench with the kept lots.
- A style's screen lists its requests, newest first. A dyer's or colorist's first screen lists those that aren't closed or filled, oldest first.

### Filling a request

- A request that isn't closed is *filled* by an approved set of its style that has one of its answers, even one that missed the aim.
- A request with kept lots is also filled by a set that has them all, even if they've been corrected since, and that was approved at a later time than the request was made. That goes by the clock, so an equal time doesn't count, and it doesn't matter when the set was sent.
- On the first screen, filled requests are in a group beneath the list, oldest first. It starts folded, is headed with its count, as "Filled (2)", and isn't there when it's empty. A colorist can close a request from it, with the usual confirmation.
- In the group and on the style's screen, a filled request says "Filled by set 3", with a link to that set. If several fill it, that's the lowest number, whichever was approved first.
- For a dyer, a request is only filled once one of its answers is approved, which they're told anyway. It then says "Filled by an approved lot of yours", with no number or link.
- A dye house isn't told that a set without its answers has filled its request. A colorist tells it by closing the request.

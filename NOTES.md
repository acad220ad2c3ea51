# Notes

There are no open questions about the spec.

## Rules that always hold

### Who may see and do what

| Person | Sees | Does |
|-|-|-|
| Someone who has just joined | Only their own account | Waits for an admin to give them a role |
| A dyer, who works for one dye house | Every style's standard, and their own house's lots and re-dye requests | Enters, corrects, withdraws and restores their own house's lots |
| A colorist | Every style, lot, set and request | Sends sets to the buyer, and takes back any that's waiting. Asks for re-dyes, and closes any request |
| A buyer | Every style, lot, set and request, including other buyers' | Adds styles. Changes their own styles, and approves or declines those styles' sets |
| An admin | Every style, lot, set and request, and everyone's account | Adds dye houses, sets anyone's role but their own, and hands a style to another buyer |

1. Nobody sees or does more than this table gives them.
2. A dye house is told when one of its lots is approved, and its own requests' aims and leeways as they were made. Beyond that, it learns nothing about sets (not even that one has no buyer), kept lots, or other houses' lots and requests.
3. Inviting someone again never changes their role or dye house. If those are the ones that they have now, it sends a new link, whether the address is in capitals or not. Otherwise nothing is changed or mailed: "That address is already invited with another role or dye house. Use Change role first."

### Lots and matching

4. A lot is entered for a style that exists, stays with that style, and is never deleted.
5. A lot is saved only to the dye house for which it was typed. If a dyer's house isn't the one that they had when they opened "Enter a lot", Save is refused however often it's pressed: "You've been moved to another dye house since you opened this form. Nothing was saved." Renaming their house isn't a move.
6. Only a set that passes can be sent or approved. It has exactly one lot for each part of its style, and each is within tolerance of the target and of every other, under all three lights. A distance that equals the tolerance is within it.
7. Distances are compared exactly, and shown rounded up to the next hundredth. So one never looks within tolerance when it isn't, or outside when it's within.
8. No correction of a lot picks it on the bench, or unpicks another. A picked lot that's corrected to another part stops being picked, and once the bench has shown that, correcting it back doesn't pick it again. This also goes for a reload and for links to the bench, though for the earlier links in README.md only from when they're opened.

### Approving

9. The buyer approves just what the colorist sent, so a set can't be approved while it's *out of date*. That's while the standard differs from what was sent, or one of its lots is withdrawn or has other readings, another part or another number. A change that's been undone doesn't count, and nor does a lot's note, or renaming a style or a dye house.
10. No account can approve a set that it sent, whatever its role is now. It's told "You sent this set, so someone else has to approve it." If it's now the style's buyer, its screen has those words in place of the Approve button, and it can still decline. A dyer or someone with no role gets that role's usual refusal, which says nothing about sets.
11. A decision is final, even an approval, and no set is ever removed.
12. Once a set is approved, nobody can change or withdraw its lots, or change its style's target, tolerance or parts. Nothing else locks any of those.
13. When a set is approved, declined or taken back, it keeps that moment's names of the style, the color and each lot's dye house, and those never change. Its screen and print show them. Where today's name differs at all, even in case or spacing, they add it in smaller type, as "now Moor, Rust". A waiting set shows today's names.

### Re-dyes

14. A request is made with the book's current standard and lots. Its dialog keeps those that it opened with, and is refused if one has changed since.
15. A lot that meets a request is within tolerance of the target, of every kept lot, and of any lot that meets another request with the same kept lots. That holds for as long as the standard and the kept lots are as they were when each was made.
16. A request is never edited or removed, and locks nothing. Only a colorist's closing closes it, and that's final. Being filled changes neither its status nor its answers.
17. A dyer's or colorist's first screen lists each request that they may see, oldest first, until it's closed or filled. That screen hides its lists while a search is typed.

## Other rules that a user would notice

### Styles

- A reading is CIELAB's L\*, a\* and b\*, so the straight-line distance is ΔE\*ab (CIE 1976). L\* runs from 0 to 100, a\* and b\* from -128 to 127, and a tolerance from 0.01 to 20. Each has up to two decimal places.
- A style has a target for each light, and a lot is compared with the one for the same light.
- A style has at least two parts, out of body, sleeves, collar, cuffs, hem, pockets and zipper tape.
- A style has no buyer while its buyer is disabled or has another role, or once their invitation has been withdrawn. Someone who is invited as a buyer and hasn't yet accepted counts as a buyer. Until it's handed over, the style names the buyer who left, or nobody if their invitation was withdrawn.

### Lots and names

- A lot is one part's readings for one style, since yarn reads differently when it's knitted differently.
- Lots belong to the dye house and not to the dyer, so colleagues share them, and a dyer who moves leaves them behind.
- Nine readings can be pasted at once, with decimal points or decimal commas. Any extra decimal places are then rounded off, and a table with headings is refused.
- A dye house can't enter the same lot number twice for one part of a style, though it may for another part or style, even once the lot is locked. Two dye houses can't have the same name.
- In those numbers and names, case, full-width letters, the kind of a dash, the kind or length of a space, and invisible characters make no difference, but accents do. I, i, İ and ı are one letter. U+2800 and all format characters count as invisible, and U+02D7, U+2043 and U+30FC as dashes.
- One that's all invisible is refused as blank. Any other with a character that sets the direction of writing (U+202A to U+202E, or U+2066 to U+2069) is refused with "This has a hidden character. Please type it again."
- A saved lot's number is only checked again when it or the lot's part changes, and a dye house's name when it changes.

### The bench and sets

- A lot can't be picked while it's withdrawn, or while the buyer has dropped its part. One that was picked is picked again when it's restored or its part is added back, unless the picks were changed in between.
- The closest set is the one whose widest gap is smallest. If there are too many sets to try, the bench says so.
- Where lots' markers in a plot would overlap, each lot is a dot, with a line to its label nearby.
- A style can have several approved sets, as for several production runs, and they can share lots. The same lots can't be sent again while their set is waiting or approved, but can be once it's declined or taken back.
- A buyer who declines a set has to say why.
- Each waiting set of a style with no buyer says "No buyer can decide this set. An admin has to hand the style over." It says so on its own screen, which then names no buyer, and in the first screen's list. After someone else's change, the notice can take 2 seconds to come or go on an open screen.
- The first screen lists the set that has waited longest first. In an admin's list those with no buyer come before the rest, and each has "Change buyer…".

### Forms

- A click outside a form's dialog doesn't close it. Cancel and Escape do, and discard what was typed.
- "Invite someone" starts with no role chosen, and needs one.

### Asking for a re-dye

- The lots that are picked on the bench for the other parts, if any, are the *kept lots*. The colorist chooses any dye house, and may add a note.
- The *aim* is the target, moved by one step up, one down or none on each of L\*, a\* and b\*, alike under all three lights. A step is a quarter of the tolerance, rounded down to a hundredth.
- Of those 27, any beyond a reading's range are left out. The aim is the one whose widest shown distance to the target or a kept lot, under any light, is smallest. Ties go to the fewest steps, and then the lowest L\*, a\* and b\*, in that order.
- The *leeway* is the tolerance less that distance, rounded down to whole tenths of the tolerance, five at most, and then down to a hundredth.
- A request is refused with the first of these that applies: "The kept lots have to match the target and each other.", "These lots leave no room for a re-dye." if the leeway is zero, and "This dye house already has a request for that part." if it has one for this style that isn't closed.

### Answering a request

- A style's screen lists its requests, newest first. The house's dyers see each one's style, part, aim, direction, leeway, note, who asked when, and its answers. The direction is from the target as it was then.
- Colorists, buyers and admins also see its house and kept lots, and can open each answer on the bench with those.
- While a dyer enters a lot for the part of a request that isn't closed, or corrects one of its answers, they also see the distances from its aim.
- An *answer* is a lot of that house, style and part that was entered after the request, before any closing, and isn't withdrawn. That goes by the order in which they were saved, whatever the clock said, and by the lot's part and readings today. A lot that was entered before a request never becomes an answer by being corrected.
- An answer *meets* the request if it's within the leeway of the aim under all three lights, equal included. One that misses can still be picked and sent, and the request says "Misses the aim, but may still match", with no red and no cross.
- A request's status is the first of these that applies: **Closed**, **Out of date** while the standard or a kept lot differs as in rule 9, **Met** while an answer meets it, and **Open**. For a dyer, only the standard puts it out of date.
- A closed request still says what has changed since it was made, so that nobody relies on an answer that met it.

### Filling a request

- A request that isn't closed is *filled* by an approved set of its style that has one of its answers, even one that missed the aim.
- A request with kept lots is also filled by a set that has them all, even if they've been corrected since, and that was approved at a later time than the request was made. That goes by the clock, so an equal time doesn't count, and it doesn't matter when the set was sent.
- On the first screen, filled requests are in a group beneath the list, oldest first. It starts folded, is headed with its count, as "Filled (2)", and isn't there when it's empty. A colorist can close a request from it.
- In the group and on the style's screen, a filled request says "Filled by set 3", with a link to that set. If several fill it, that's the lowest number, whichever was approved first.
- For a dyer, a request is only filled once one of its answers is approved. It then says "Filled by an approved lot of yours", with no number or link.

# Notes

## Rules that must always hold
1. My photo or my words are cleared only if I, and everyone else in them, agreed to every intended use, through the publication's end date.
2. While I'm a child, only my recorded guardian can consent for me.
3. Nothing that I or my guardian signed before I withdrew counts for the withdrawn uses, wherever I live.
4. My withdrawal lists every placement that it affects, exactly once, and no other, whichever version recorded it. That includes a web page that still shows me past its end date. I can read the list, however many of the project's other photos aren't cleared.
5. Nothing is put on a page, proposed as a replacement, or kept there by a renewal, unless it's cleared for that page's uses and end date.
6. Editors aren't given my name unless I agreed to its use, and can't record consent for me.
7. A search for a use that I've withdrawn, and haven't agreed to again, never gives out the title or content of an item that I'm in. That includes any piece of them, and whether a word is in them.
8. Nobody is told to ask me for a use that I've withdrawn and haven't agreed to again.
9. Typing a word only narrows my search. It never brings in an item that the same search wouldn't give without it, or moves one to the other list.
10. An excerpt is a piece of that item's own text, unaltered, with my word in it.
11. Whether a word or a name is found never depends on how its accents are stored.
12. Nothing that I put in a request's query is silently ignored.

## Other rules
These are the ones that README.md and its page of routes, docs/ROUTES.md, don't give.

### Forms and guardians
- Days are UTC's. No date may be before 1900.
- A child is anyone under 18 on the day of signing. Someone born on 29 February comes of age on 1 March.
- A guardian has to be 18 or over when they're recorded and when they sign. Removing a guardian ends the consents that they gave, and recording them again revives those.
- A guardian's consent runs to its own last day, unless it's withdrawn. From 18, only the person can give a new one.
- A person's forms add up, but one form has to cover a use through the end date. Every form has a last day, so open-ended consent is written as 9999-12-31.
- Only a withdrawal cancels a form, even one that was entered by mistake. A newer, narrower form doesn't.
- A form can't be dated in the future or before the person's birth. If a corrected date of birth puts it there, it stops counting, as if it had the wrong giver.

### Items and placements
- A photo of nobody is cleared for everything. A quotation needs at least one person.
- Wherever editors are shown an item's title and content, those are as they were entered, so field workers have to keep names out of them.
- The same item on two pages is two placements. It can't be on one page twice.
- A placement is up until it's taken down, and current through its end date. Its uses include its page's extra ones, so `web` as an extra use makes it overdue too.
- A publication's uses and end date change only by a renewal.

### Withdrawals
- A withdrawal takes effect when it's recorded, and can't be backdated or deleted. It's about one person, so a guardian's own withdrawal doesn't cover their child.
- After a withdrawal, any recorded guardian may sign again for a child. A later form that doesn't count leaves the reason as `withdrawn`.
- A withdrawal affects current placements, even those that are already flagged, and overdue ones for any use but print. It doesn't affect one that has ended.
- A withdrawal's list judges an overdue placement through its end date, and its `lacks` are judged through today. So if someone agreed again through the end date, and that form has since run out, the page is in the flags and doesn't join their earlier withdrawal's list.
- A placement joins an earlier withdrawal's list if a correction shows that it's affected. That happens when the person is added to its item, or when their later consent turns out not to count, as after a corrected date of birth or a removed guardian.
- A placement stays on a withdrawal's list once it's there, whatever happens later, and its status says how it stands.

### Searching
- "One consent" is one use from one person. An item that lacks both print and web from the same person lacks two.
- A search's `q` and a person's `name` are compared a letter at a time, by Unicode's case folding and no one language's. So `Σ`, `σ` and `ς` are the same, but `ß` isn't `ss`, and Turkish `İ` and `ı` aren't `i`.
- A match never takes part of a letter. So it can't leave out an accent that follows it, or be a piece of what Unicode can store as one character, such as a Korean syllable.
- The accents are Unicode's combining diacritical marks (Greek's iota subscript is one), Hebrew's dagesh, rafe, and shin and sin dots, Arabic's madda and hamza, India's nuktas, and Japanese voicing marks. Any other mark, such as a vowel sign, a virama or a Thai tone mark, may follow a match, so "ไม" finds "ไม่".
- Any white space at the ends of `q` or `name` is dropped, such as a tab or a no-break space. Inside it, white space has to match exactly.
- An empty `after`, `kind`, `name` or `person_id` in a query means the same as none.

### Sizes
- Names, titles, pages and evidence have up to 200 characters, an item's content up to 10,000, and an item up to 1,000 people. The spaces at the ends of `name` count toward its 200, unlike those of `q`.
- A character is a Unicode code point, in limits and in excerpts. So an accent that's typed as a separate mark counts as one more.

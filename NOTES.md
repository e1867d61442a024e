# Notes

## Open questions
SPEC.md is silent on these. Each says what the program does until the owner decides otherwise.

- **Who is a child?** Anyone under 18 on the day that the consent is given. Someone born on 29 February comes of age on 1 March.
- **Does a guardian's consent end when the child turns 18?** No. It runs to its own last day, unless it's withdrawn. From 18, only the person can give a new one.
- **What is "one consent" that an item lacks?** One use from one person. An item that lacks both print and web from the same person lacks two.
- **Does a withdrawal affect a publication that has ended?** No. It affects those whose end date is today or later.
- **Can someone consent again after withdrawing?** Yes, on a later day. A form that's dated on or before the day of the withdrawal doesn't count, even if it's entered afterward.
- **Whose day is "today"?** UTC's, everywhere.

## Rules that must always hold
1. My photo or my words are cleared only if I, and everyone else in them, agreed to every intended use, through the publication's end date.
2. While I'm a child, only my recorded guardian can consent for me.
3. Once I withdraw, nothing that was agreed before counts for those uses.
4. My withdrawal lists every placement that it affects, exactly once, and no other.
5. Nothing is put on a page, or proposed as a replacement, unless it's cleared for that page.
6. Editors aren't given my name unless I agreed to its use, and can't record consent for me.

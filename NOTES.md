# Notes

## Open questions
- **When does text settle?** SPEC.md doesn't say. Here, words settle once a newer piece starts after them, or a gap follows them.
- **What if the latest piece is fed again, and is shorter than the minimum overlap?** Two rules disagree. Here, it adds nothing.

## Rules that must always hold
1. Text that has settled never changes, and nor does a gap marker.
2. Feeding the latest piece again adds nothing.
3. Pieces are only joined where they overlap by the minimum length and agreement.
4. If such an overlap exists, the best one is used, so its words aren't repeated.
5. Otherwise the whole piece follows a gap marker, and no word is lost from it or from the text before it.
6. Where the text is still open, the newer wording wins.
7. Case and punctuation don't affect whether two words agree.

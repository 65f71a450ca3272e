# Notes

## Open questions
SPEC.md is a short brief, so these were decided without its owner.
- **Is "The" listed if "the" is?** Read strictly it isn't, but then every sentence would begin with an underline. So a word may also be capitalized, or written in capitals. It never works the other way: "Paris" doesn't allow "paris".
- **Who owns a personal word, and for how long?** The brief has no accounts and no storage. So a dictionary and personal words belong to one connection, and end with it. The editor keeps the writer's words, and adds them again when it reconnects.
- **What happens when the writer types?** The brief has no edits. The editor opens another checking call for the text that changed.

## Rules that must always hold
1. A word is accepted only if it's listed, or can be built by rules that its stem allows. Every other word is underlined.
2. Scrolling changes the order of my findings, and never the final set.
3. What's on my screen is checked before anything that isn't, however many documents I have open.
4. Every finding gives the exact position of its word.
5. Adding a personal word withdraws the underlines that it had caused, in all my open documents, and no others.
6. Corrections are computed only when I ask, and taking one never leaves an underline.
7. Another editor's dictionary, words and mistakes never change my findings.

# Notes

## Rules that must always hold
1. A word is accepted only if it's listed, in the dictionary or by me, or can be built by rules that its own stem allows and whose conditions it really meets, apart from capitals that I added. Every other word is underlined.
2. Scrolling changes the order of my findings, and never the final set.
3. What's on my screen is checked before anything that isn't, however many documents I have open, and after an edit or during a removal too.
4. Every finding gives the exact position of its word.
5. Adding a personal word withdraws the underlines that it had caused, in capitals too, in all my open documents, and no others.
6. Corrections are computed only when I ask, and taking one never leaves an underline. Asking never costs me an open document.
7. Another editor's dictionary, words and mistakes never change my findings.
8. A refused request changes nothing, not even a version, a screen or the credit. Even if it's refused for want of memory, it costs me none of my open documents.
9. After any edits, scrolls and personal words, `checked` means that my underlines are exactly those that a fresh check of the same text would give, at the same positions.
10. Removing a word takes out that personal word alone. My other personal words and the dictionary stay as they were.

## Other rules
These are the ones that neither SPEC.md nor README.md gives.

### Words
- A word is a run of letters, accents and digits with at least one letter. So "2027" is skipped, but "he11o" and "3rd" are checked. An apostrophe (’ or ') or a zero-width joiner or non-joiner is part of a word only between two of its characters.
- Soft hyphens change neither which words a text has nor whether they're accepted. Those inside a word count in its position and its text, and those at either end stay outside it. So a request's `word` can't begin or end with one.
- A word gains capitals by Unicode's ordinary mapping, in which ß becomes SS and ı becomes I, and never loses them. So "McDonald" allows "MCDONALD", but not "Mcdonald" or "McDONALD". A first capital is Unicode's title case, so "ﬁne" allows "Fine" and not "FIne", and a word that begins with a digit can't gain one. A word in capitals is also looked up capitalized and in lower case, a letter at a time, so "için" allows "İÇİN".

### Dictionaries
- A rule's `strip` and `condition` see the stem as it's listed, whatever capitals the writer adds, and with its accents composed. So stripping U+0301 doesn't apply to "café", and a rule has to strip "é" and add "e".
- Only a condition sees ज़, য় or a mark such as U+0344 as one character. To `strip`, and in counting a correction's edits, ज़ is a letter and a nukta, as in NFC.
- A prefix's condition sees a letter that the suffix has completed, as when it adds an accent.
- A stem that's listed twice is two stems, and so are two that look alike in capitals. A word can't take its prefix from one and its suffix from the other.
- A flag that no rule has does nothing.

### Checks and edits
- Of paragraphs that are equally far from their screens, the lower call number goes first, and then the one below the screen.
- A screen that an edit has cut short stays that short when the document grows again.
- An edit is refused for the first of these that applies: `no_such_call`, `wrong_version`, `bad_request` for its range or its screen, `over_quota` and `busy`. But a malformed message is `bad_request` whatever its call and version, as when a paragraph is too long, `start` or `end` is negative, or the screen ends before it starts.

### Personal words
- A personal word has to be one word. It takes no affixes, and it outlasts a change of dictionary.
- Withdrawals need no credit, and come in the order of their calls and then their paragraphs.
- `remove_word` finds a word however its accents, apostrophes and soft hyphens are written. A word that was added twice takes one removal. It then no longer counts toward the quota, and may be added again.
- A removal is refused for the first of these that applies: `call_in_use`, `no_dictionary`, `bad_request`, `no_such_word` (even if the dictionary has the word) and `busy`.
- During a removal, a screen's unreported paragraphs go first, and then its underlines that come back. Off screen, the removal goes ahead of unreported paragraphs until an edit is made, and behind them from then on.
- An `edit`, `scroll` or `more` waits for `removed` if its call isn't open. So does an edit with new paragraphs if there may not be memory for both.

### Corrections
- A correction is within two edits, ignoring case, where an edit inserts, deletes or replaces a character or swaps two neighbors. The best has the fewest edits, then the fewest letters that only one of the two words has, then the longest start in common. Ties go in the order of their characters' codes, with case folded.
- A correction takes the writer's capitals if it's accepted that way, and there ß is written SS. It's compared with the writer's word both as it's spelled and in those capitals, and whichever ranks better counts, for the two edits too. So "STRASSEE" and "STRAẞEE" are each one edit from "straße".
- A `suggest` is also `busy` if its search runs out of memory. Its ten seconds are by the clock, from when its turn comes, so they include any wait for a core.

### Memory
- A document needs room for an underline on every word, so a correctly spelled one can be `busy` though its text would fit.
- An edit needs that room for the paragraphs that it leaves unchecked. Replaced text gives its memory back only once the edit is made, so one that shortens a paragraph can be `busy`.
- A removal needs that room for the reported paragraphs that have its word. If there isn't room for every reported paragraph, it reads them all first to decide, and the screens wait for that.

### Connections
- A request with an unknown field is refused, and so is a screen that goes past the end of its document.
- An editor may be silent for as long as it likes between requests. If it closes only its sending side, it still gets the findings that it has credit for, but a last line with no newline is ignored.
- A connection is dropped if it stalls for a minute in the middle of a line, or reads nothing for a minute while replies wait.
- For the limit on computing, checking pauses when there's nothing left that has credit, and each removal is timed by itself. It's timed by the clock, apart from waits for the editor to read.

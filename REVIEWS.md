# Reviews

## 2027-01-07, at b781d46
Two bugs, both seen on the built server.

### Bug 1. Some letters in a condition's brackets accept wrong words, and underline right ones
README.md says that `[abc]` is one of those characters and `[^abc]` is any other. Rule 1 in NOTES.md says that a word is accepted only if its stem's rules build it. In each case below, the dictionary is `loaded` with no error.

The stems are "কার্য", which ends in য (U+09AF), and "উপায়", which ends in the letter য় (U+09DF):

```json
{"type":"dictionary","call":0,"stems":[{"word":"কার্য","flags":"A"},{"word":"উপা\u09df","flags":"A"}],"suffixes":[{"flag":"A","add":"ে","condition":"[\u09df]"}]}
{"type":"check","call":1,"paragraphs":["কার্যে উপা\u09dfে"]}
```

| Condition | Right findings | Why | The server's findings |
|-|-|-|-|
| `[\u09df]` | 0 to 6 | The first stem doesn't end in that letter | None |
| `[^\u09df]` | 7 to 12 | Only the second stem ends in it | 0 to 6, and 7 to 12 |
| `\u09be[\u09df]` | 0 to 6 | It means `\u09be\u09df`, for which the server gives just that | 0 to 6, and 7 to 12 |

Hindi's ड़ and ढ़ do the same: `[\u095c\u095d]` lets a suffix onto "रोड", which ends in plain ड.

The order inside the brackets can matter too. Take the stems "মা" and "ছেলে", a suffix that adds "কে", and the paragraph "মাকে ছেলেকে". With `[\u09be\u09c7]` it has no findings, which is right. With the same two vowel signs the other way round, `[\u09c7\u09be]`, both words are underlined. Likewise `[aeiou\u0301]` doesn't match a stem that ends in "u", though `[\u0301aeiou]` does. A fix has to decide about these, since `[e\u0301]` may also be meant as "é".

### Bug 2. With many endings for each stem, one `suggest` takes minutes, and can cost the editor its documents
The dictionary is made up, in the shape of a Korean one: short stems that share many endings. It's well within the limits, and no two rules add the same text. In Python:

```python
s = lambda i, n: "".join(chr(0xAC00 + 28 * (i // 399**k % 399)) for k in range(n))
stems = [{"word": s(i, 2 + i % 2), "flags": "N"} for i in range(100_000)]
suffixes = [{"flag": "N", "add": "이" + s(i, 2)} for i in range(10_000)]
suffixes.append({"flag": "V", "add": "\u11ab다"})
```

Upload it, check "가가이가가 가가이가감" on call 1, and send `{"type":"suggest","call":2,"word":"가가이가감"}`.

- **Right:** `corrections` that begin with "가가이가가", in seconds at most, since a writer is waiting on a menu. This dictionary loads in 0.7 s, and the check takes 10 ms. README.md gives 50 ms to 0.3 s for corrections with more stems than this.
- **The server** sent nothing for 120 s, and then reset the connection, with its open document and no error. Without the last rule, which no stem allows, it answered after 108 s. With that rule and only 2,000 endings, it took 52 s.

It isn't only Hangul. With 90,000 Latin stems that each allow 1,200 suffixes and 20 prefixes, "teh" took 14 s and "intreesting" 26 s, while three other editors were asking too.

### For the owner to decide
Each of these follows from what README.md or NOTES.md says, or from a limit that looks deliberate, but could hurt a user.

1. **Other editors can cost me my connection when memory is short.** At 256M, one editor added 256-byte words until it got `busy`. Five more then did the same in turn, one request at a time, and each was reset after about 21,000 words. And when four editors each opened 12 MB of misspellings with a credit of 1, and then gave more in turn, the fourth was reset.
2. **At 256M the server takes only four editors.** The fifth gets `busy`, "the server is full", though the others hold nothing. README.md's limits don't give this one.
3. **A run of personal words is slow while a book is open.** With 10 MB open, 1,000 removals of words that weren't in it took 101 s, and 5,000 additions took 51 s. The connection's later requests wait for that. NOTES.md advises adding words before opening documents, but nothing says so for removals.
4. **A removal ignores credit.** An editor with none left was sent 30,000 `findings` at once. This is the open question in NOTES.md.
5. **One slip in a heading can leave no corrections.** With "straße" listed, "STRASSEE" and "SRASSE" get none, though each is one edit from "STRASSE", which is accepted.
6. **Correct Greek, Turkish and Dutch capitals are underlined.** With "καλημέρα", "kitabı" and "ijs" listed, "ΚΑΛΗΜΕΡΑ", "KİTABI" and "IJs" are findings. The first two are offered "ΚΑΛΗΜΈΡΑ" and "KITABI", which those languages don't write. You've settled that a dictionary names no language, but README.md mentions only the Turkish correction.
7. **A listed word with a hyphen or a middle dot is still underlined,** in pieces, as "Wi-Fi" and "col·lecció" are. `add_word` refuses "Wi-Fi". Web addresses are underlined in pieces too.
8. **Half an emoji refuses a whole document.** A `check` or `edit` with a lone `\ud83d` in one paragraph is `bad_request`. An editor that counts in `utf16` can hold such text.

### What was tried, and held
- 6,000 random sessions against a separate model, with requests sent ahead of their replies: checks, edits, scrolls, credit, additions, removals and corrections, in all three units, ending with a half-closed connection. They had Latin, Greek, Hangul, Bengali and Deseret letters, and only ASCII in conditions. No final underline or list of corrections differed.
- Malformed lines, odd numbers, deep nesting, a byte-order mark, CRLF, a 1 MiB word and a word with 400,000 accents.
- A million stems uploaded five times, then 60 MiB of misspellings with 100,000 of the longest personal words, and a removal and an addition that changed every underline.
- 24 random runs of large checks, edits, additions and removals at 256M and 400M, one request at a time, and 15 MB lines that were escaped or malformed. Each was carried out or refused with its call number.
- A 10 MB book beside 16 editors that kept asking for corrections (1.3 s), and beside 16 with very slow rules (2.7 s). Also a slow reader, two minutes of silence, a stall inside a line, and a shutdown while busy.

## 2027-01-07, a second review, at 156622d
The code is as it was in the review above, so its bugs and gaps are still open, and the numbers here go on from those. Two more bugs, both seen on the built server, and both smaller.

### Bug 3. A capital I counts as a typo for ı, so Turkish words in capitals get no correction, or the wrong one
NOTES.md says that ı becomes I, and that a correction is within two edits, "ignoring case". So putting a typo into capitals shouldn't add to its edits. Unlike ß in gap 5, ı and I are one character each, and NOTES.md makes no exception for them.

```json
{"type":"dictionary","call":0,"stems":[{"word":"kırmızı"},{"word":"sınıf"},{"word":"sinir"},{"word":"ışık"},{"word":"ilik"}]}
{"type":"suggest","call":1,"word":"KIRMZI"}
```

| Word | Right first correction | Why | The server's corrections |
|-|-|-|-|
| KIRMZI | KIRMIZI | It's one edit away, and "kırmzı" gets "kırmızı" | None |
| SINIFF | SINIF | It's one edit away, and "sınıff" gets "sınıf" | Only SINIR, another word, which is two away |
| Işkk | Işık | It's one edit away, and "ışkk" gets "ışık" | Ilik, which is two away, and then Işık |

The server accepts "KIRMIZI", "SINIF" and "Işık" in a `check`. Personal words do the same: with "Yıldırım" added, "YILDIRIM" is accepted, and "YILDIRM" gets no corrections.

### Bug 4. A soft hyphen beside an apostrophe or another soft hyphen splits its word
NOTES.md says that it doesn't matter whether a word has soft hyphens, and README.md that a word is accepted however they're written. The writer can't see them, and may get two together by typing one where there's one already. The stems are "hyphenation", "dell'acqua", "the" and "cat".

| Paragraph | Right findings | The server's findings |
|-|-|-|
| `hyphen\u00ad\u00adation` | None, as with one soft hyphen | "hyphen" at 0 to 6, and "ation" at 8 to 13 |
| `dell’\u00adacqua` | None, as without it | "dell" at 0 to 4, and "acqua" at 6 to 11 |
| `the\u00ad\u00adcat` | 0 to 8, since it reads "thecat", which is underlined with one soft hyphen | None |

Also, after adding "O'Brien", removing `O'\u00adBrien` is `bad_request`, though the ticket says that soft hyphens don't matter there. Removing `O'Bri\u00aden` works. A soft hyphen beside a zero-width non-joiner splits a Persian word in the same way.

NOTES.md does say that these characters are part of a word "only between two of its characters". If that's meant to rule these out, the other sentences promise too much.

### More on bug 1: it doesn't need brackets
- A suffix that adds "ी" with the condition `\u093e.` should fit the stem `पहा\u095c`, whose last letter is one character as it's sent. But `पहा\u095cी` is underlined.
- A prefix that adds "बे" with the condition `\u091c` shouldn't fit the stem `\u095bोर`, which begins with another letter. But `बे\u095bोर` is accepted.

### For the owner to decide
9. **Editors that connect together are reset, where one at a time they'd get `busy`.** That's what follows a restart. At 1G, with one editor already working, 12 each sent one dictionary of 140,000 stems at once. In each of ten runs, one to four were reset with no error. In three of the eight runs where the first editor was typing, some of its one-letter edits were `busy`, though it kept its connection. README.md names "many requests in flight at once".
10. **At 256M, an ordinary dictionary is always `busy`.** An empty server loaded 100,000 stems of 4 to 12 letters, and refused 120,000. README.md recommends at least 256M, and gives its timings for 140,000. The error doesn't tell an editor that trying again can't help.
11. **"Iphone" is corrected only to "IPhone",** with "iPhone" listed, and "Ebay" only to "EBay". The listed spelling isn't offered, because a correction takes the writer's capitals.
12. **A correction straightens the writer's apostrophe.** "dosen’t" gets "doesn't", so taking it mixes the two kinds in a document.
13. **More listed words that are always underlined,** as in gap 7: "usw.", Italian "po'", and Hebrew "ג׳ירפה", whose geresh ends a word. So is Armenian "ինչո՞ւ", with "ինչու" listed, since a question mark goes inside its word. So are "1990s" and the emoji ℹ️.

### What was tried, and held
- 12,000 random dictionaries, and 420,000 words, against a separate model. Their prefixes and suffixes strip, compose and reorder marks, in Vietnamese, polytonic Greek, Hangul, Bengali, Tamil, Sinhala, Tibetan, Arabic, Hebrew, kana and Cyrillic. They had no conditions. No underline differed, nor any list of corrections, which were compared in the scripts without capitals.
- Every letter of Unicode 14 that has a case, or a decomposition outside Hangul, at each end of a listed word, capitalized and in capitals. Each was accepted. Also 1 MB words of accents that need reordering, each in under a second.
- 1,000 documents with 900,000 paragraphs in all (7 s, and 6 s for a removal). A 10 MB document opened while four others were being checked got its screen in 0.1 s.
- 150 editors in turn at 400M, which left in the middle of a line, during a check or after it. Then 300 books and 60 dictionaries on one connection. None was refused, and the server ended at about 125 MB. Also 100,000 rules with the longest conditions and 580,000 stems, three times over, and ever more long rules at 256M.
- A line of exactly 16 MiB and one byte more, a line sent at a byte a second for 96 s, and half a line waiting during a check. Also 55 MB of findings left unread for 12 s on a half-closed connection, and 4,000 documents checked back to back for 200 s.
- Unknown fields at each level, repeated fields, nulls, invalid UTF-8, and the largest ranges and screens.

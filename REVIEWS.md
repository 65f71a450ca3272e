# Reviews

## 2027-01-07, at b781d46
Two bugs, both seen on the built server.

### Bug 1. Some letters in a condition's brackets accept wrong words, and underline right ones
README.md says that `[abc]` is one of those characters and `[^abc]` is any other. Rule 1 in NOTES.md says that a word is accepted only if its stem's rules build it. In each case below, the dictionary is `loaded` with no error.

The stems are "কার্য", which ends in য (U+09AF), and "উপায়", which ends in the letter য় (U+09DF):

```json
{"type":"dictionary","call":0,"stems":[{"word":"কার্য","flags":"A"},{"word":"উপা\u09df","flags":"A"}],"suffixes":[{"flag":"A","add":"ে","condition":"[\u09df]"}]}
{"type":"check","call":1,"paragraphs":["কার্যে উপা\u09dfে"]}
```

| Condition | Right findings | Why | The server's findings |
|-|-|-|-|
| `[\u09df]` | 0 to 6 | The first stem doesn't end in that letter | None |
| `[^\u09df]` | 7 to 12 | Only the second stem ends in it | 0 to 6, and 7 to 12 |
| `\u09be[\u09df]` | 0 to 6 | It means `\u09be\u09df`, for which the server gives just that | 0 to 6, and 7 to 12 |

Hindi's ड़ and ढ़ do the same: `[\u095c\u095d]` lets a suffix onto "रोड", which ends in plain ड.

The order inside the brackets can matter too. Take the stems "মা" and "ছেলে", a suffix that adds "কে", and the paragraph "মাকে ছেলেকে". With `[\u09be\u09c7]` it has no findings, which is right. With the same two vowel signs the other way round, `[\u09c7\u09be]`, both words are underlined. Likewise `[aeiou\u0301]` doesn't match a stem that ends in "u", though `[\u0301aeiou]` does. A fix has to decide about these, since `[e\u0301]` may also be meant as "é".

### Bug 2. With many endings for each stem, one `suggest` takes minutes, and can cost the editor its documents
The dictionary is made up, in the shape of a Korean one: short stems that share many endings. It's well within the limits, and no two rules add the same text. In Python:

```python
s = lambda i, n: "".join(chr(0xAC00 + 28 * (i // 399**k % 399)) for k in range(n))
stems = [{"word": s(i, 2 + i % 2), "flags": "N"} for i in range(100_000)]
suffixes = [{"flag": "N", "add": "이" + s(i, 2)} for i in range(10_000)]
suffixes.append({"flag": "V", "add": "\u11ab다"})
```

Upload it, check "가가이가가 가가이가감" on call 1, and send `{"type":"suggest","call":2,"word":"가가이가감"}`.

- **Right:** `corrections` that begin with "가가이가가", in seconds at most, since a writer is waiting on a menu. This dictionary loads in 0.7 s, and the check takes 10 ms. README.md gives 50 ms to 0.3 s for corrections with more stems than this.
- **The server** sent nothing for 120 s, and then reset the connection, with its open document and no error. Without the last rule, which no stem allows, it answered after 108 s. With that rule and only 2,000 endings, it took 52 s.

It isn't only Hangul. With 90,000 Latin stems that each allow 1,200 suffixes and 20 prefixes, "teh" took 14 s and "intreesting" 26 s, while three other editors were asking too.

### For the owner to decide
Each of these follows from what README.md or NOTES.md says, or from a limit that looks deliberate, but could hurt a user.

1. **Other editors can cost me my connection when memory is short.** At 256M, one editor added 256-byte words until it got `busy`. Five more then did the same in turn, one request at a time, and each was reset after about 21,000 words. And when four editors each opened 12 MB of misspellings with a credit of 1, and then gave more in turn, the fourth was reset.
2. **At 256M the server takes only four editors.** The fifth gets `busy`, "the server is full", though the others hold nothing. README.md's limits don't give this one.
3. **A run of personal words is slow while a book is open.** With 10 MB open, 1,000 removals of words that weren't in it took 101 s, and 5,000 additions took 51 s. The connection's later requests wait for that. NOTES.md advises adding words before opening documents, but nothing says so for removals.
4. **A removal ignores credit.** An editor with none left was sent 30,000 `findings` at once. This is the open question in NOTES.md.
5. **One slip in a heading can leave no corrections.** With "straße" listed, "STRASSEE" and "SRASSE" get none, though each is one edit from "STRASSE", which is accepted.
6. **Correct Greek, Turkish and Dutch capitals are underlined.** With "καλημέρα", "kitabı" and "ijs" listed, "ΚΑΛΗΜΕΡΑ", "KİTABI" and "IJs" are findings. The first two are offered "ΚΑΛΗΜΈΡΑ" and "KITABI", which those languages don't write. You've settled that a dictionary names no language, but README.md mentions only the Turkish correction.
7. **A listed word with a hyphen or a middle dot is still underlined,** in pieces, as "Wi-Fi" and "col·lecció" are. `add_word` refuses "Wi-Fi". Web addresses are underlined in pieces too.
8. **Half an emoji refuses a whole document.** A `check` or `edit` with a lone `\ud83d` in one paragraph is `bad_request`. An editor that counts in `utf16` can hold such text.

### What was tried, and held
- 6,000 random sessions against a separate model, with requests sent ahead of their replies: checks, edits, scrolls, credit, additions, removals and corrections, in all three units, ending with a half-closed connection. They had Latin, Greek, Hangul, Bengali and Deseret letters, and only ASCII in conditions. No final underline or list of corrections differed.
- Malformed lines, odd numbers, deep nesting, a byte-order mark, CRLF, a 1 MiB word and a word with 400,000 accents.
- A million stems uploaded five times, then 60 MiB of misspellings with 100,000 of the longest personal words, and a removal and an addition that changed every underline.
- 24 random runs of large checks, edits, additions and removals at 256M and 400M, one request at a time, and 15 MB lines that were escaped or malformed. Each was carried out or refused with its call number.
- A 10 MB book beside 16 editors that kept asking for corrections (1.3 s), and beside 16 with very slow rules (2.7 s). Also a slow reader, two minutes of silence, a stall inside a line, and a shutdown while busy.

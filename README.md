# Visible Words First

This is a spelling server for text editors. A writer who opens a long document expects its misspellings to be underlined right away, so the server checks the paragraphs on screen first, and follows the writer's scrolling. It keeps the underlines right as the writer types, suggests corrections when it's asked, and lets the writer add personal words or take them back.

An editor talks to it over one TCP connection, in lines of JSON. The server has no words of its own, so the editor uploads a dictionary of stems, with rules for their prefixes and suffixes.

## Try it
Build the server and start it:

```sh
stet build
tmp/main --listen 127.0.0.1:7070
```

Then run these lines in bash, in a second terminal. They upload a tiny dictionary, check two paragraphs with the second on screen, and ask for corrections. Then they add a personal word, edit the text and take the word back. `ask` sends a request, and prints that many replies.

```bash
exec 3<>/dev/tcp/127.0.0.1/7070
ask() { echo "$2" >&3; head -n "$1" <&3; }
ask 1 '{"type":"dictionary","call":1,"stems":[{"word":"the"},{"word":"fly","flags":"S"}],"suffixes":[{"flag":"S","strip":"y","add":"ies","condition":"[^aeiou]y"}]}'
ask 3 '{"type":"check","call":2,"paragraphs":["The flys","Zork flies"],"screen":{"start":1,"end":2}}'
ask 1 '{"type":"suggest","call":3,"word":"flys"}'
ask 2 '{"type":"add_word","call":4,"word":"Zork"}'
ask 4 '{"type":"edit","call":2,"version":0,"start":0,"end":1,"paragraphs":["The flies","Teh fly"]}'
ask 2 '{"type":"remove_word","call":5,"word":"Zork"}'
```

They print this:

```json
{"type":"loaded","call":1,"stems":2}
{"type":"findings","call":2,"paragraph":1,"findings":[{"start":0,"end":4,"word":"Zork"}]}
{"type":"findings","call":2,"paragraph":0,"findings":[{"start":4,"end":8,"word":"flys"}]}
{"type":"checked","call":2}
{"type":"corrections","call":3,"words":["fly","flies"]}
{"type":"withdrawn","call":2,"paragraph":1,"findings":[{"start":0,"end":4,"word":"Zork"}]}
{"type":"added","call":4}
{"type":"edited","call":2,"version":1}
{"type":"findings","call":2,"paragraph":1,"findings":[{"start":0,"end":3,"word":"Teh"}]}
{"type":"findings","call":2,"paragraph":0,"findings":[]}
{"type":"checked","call":2}
{"type":"findings","call":2,"paragraph":2,"findings":[{"start":0,"end":4,"word":"Zork"}]}
{"type":"removed","call":5}
```

The server has no sign-in or encryption, so keep it on an address that only trusted editors reach. Rules can be written so that a lookup is very slow, and one editor's slow rules can hold up the others. A connection is dropped if it computes for two minutes without a pause, and an option such as `--compute-limit 30s` changes that time.

## Writing an editor
1. Connect, and send a `dictionary`. The server saves nothing. A dictionary and personal words belong to one connection, so send them again whenever you reconnect.
2. Send an `add_word` for each of the writer's saved words. Do that before you open documents, since it's slower and less safe afterward (see [Limits](#limits)).
3. Open each document with a `check`, and say which paragraphs are on screen. Underline each paragraph's `findings` as they arrive, and take away those that are `withdrawn`.
4. Send a `scroll` when the screen moves, an `edit` with just the paragraphs that changed, and a `close` when the document is closed.
5. Send a `suggest` when the writer asks for corrections.

### Messages
Each message is one line of JSON, with a `type` and a `call`. A call is a request and its replies, and an open document keeps the call of its `check`. The editor numbers its calls, from 0 to 2^32 - 1, and may use a number again once its call has ended. It needn't wait for a reply before it sends more. Paragraphs and positions count from 0, and a range doesn't include its `end`.

| Request | Fields (`?` is optional) | Replies |
|-|-|-|
| `dictionary` | `stems`, `prefixes?`, `suffixes?` | `loaded`. It replaces the last one, and no document may be open |
| `check` | `paragraphs`, `screen?`, `unit?`, `credit?` | `findings` once for each paragraph, even a clean one, and then `checked`. The call stays open for edits, and for changes to the personal words |
| `edit` | `version`, `start`, `end`, `paragraphs`, `screen?`, on a checking call | `edited` with the next `version`, then `findings` once for each new paragraph, and `checked` again |
| `scroll` | `screen`, on a checking call | None |
| `more` | `credit`, on a checking call | None, but it allows that many more paragraphs |
| `close` | None, on a checking call | `closed`, which ends the call |
| `suggest` | `word`, `limit?` (1 to 100, and 5 if it's left out) | `corrections`, best first |
| `add_word` | `word` | `withdrawn` on the checking calls, for each paragraph that loses underlines, and then `added` |
| `remove_word` | `word` | `findings` again on the checking calls, for each reported paragraph that gains underlines, and then `removed` |

- **A finding** has a misspelled `word`, and its `start` and `end` within the paragraph as it was sent. Those count in the document's `unit`, which is `chars` (code points, the default), `utf8` or `utf16`.
- **A screen** has the `start` and `end` of the paragraphs that the writer can see. Those come first, in all open documents, and then the others by their distance from their screen. A document without a `screen` is checked from the top.
- **Credit** is how many paragraphs the server may report before it waits for `more`. Without it there's no limit, and what's already in the network's buffers arrives ahead of a new screen's findings. About a screenful keeps scrolling prompt. What's left over is kept for edits.
- **An `error`** has a `code` and a `message`. The request has changed nothing, and a checking call that was open stays open. The codes are `bad_request`, `no_dictionary`, `documents_open`, `call_in_use`, `no_such_call`, `no_such_word`, `wrong_version`, `over_quota`, `too_long` and `busy`. An error without a `call` ends the connection.

### Dictionaries
- **A stem** has a `word` and `flags?`. Each character of `flags` allows the rules that have it as their `flag`.
- **A rule** has a `flag`, `strip?`, `add`, `condition?` and `combines?`. If its end of a word meets the condition, it replaces `strip` with `add` there. In a condition, `.` is any character, `[abc]` is one of those, and `[^abc]` is any other. A word takes at most one suffix and then one prefix, and not both if either has `"combines":false`.
- **A listed, built or personal word** may be put wholly into capitals, or gain a first one, so "O'Brien" allows "O'BRIEN" and "straße" allows "STRASSE". It doesn't matter whether its accents are composed, or whether an apostrophe is ’ or '.

### Edits and removals
- **An edit** replaces the paragraphs from `start` up to `end`, during a check or after it. Either side may be empty. It names the version that it changes, and a document opens at 0. Replies before `edited` are about the old text and its numbers, and those after it are about the new. Replaced paragraphs lose their underlines with no `withdrawn`, and the others keep theirs.
- **A removal** names a personal word with the capitals that it was added with, or else it's `no_such_word`. A paragraph's second `findings` has all its findings, both those that the editor has and the new ones. They come in the usual order, from the screen outward, and need no credit, so a long document's may come all at once. A `checked` that came earlier isn't sent again, and holds once `removed` has come.

### Fine points
- **An edit's replies.** `edited` needs no credit, but each new paragraph spends one. `checked` comes once every paragraph has been reported, at once if none is waiting and no removal holds it up, and edits that come before then share it.
- **An edit's `screen`** is in the new numbers. Without one, a top that's after `start`, and at or after `end`, moves with its paragraph. Any other top keeps its number, but goes no later than `start` plus the count of new paragraphs. The screen keeps its length, cut short at the document's end.
- **During a removal,** an `edit`, `scroll` or `more` is served as promptly as ever. After an `edited`, the second `findings` use the new numbers. A `checked` that falls due waits until its document has all its underlines back. Any other request waits for `removed`, and so does whatever follows it.
- **A condition's characters.** A letter that Unicode has as one code point, such as é or য়, is one character, however the stem is written, and however the condition is written outside brackets. Inside brackets each code point stands alone, so write such a letter as one there. Two neighbors in brackets that would make one character, such as "e" and U+0301, get the dictionary refused as `bad_request`. To list both, swap them or put another between them.

## Limits
| What | At most |
|-|-|
| A line, and a paragraph | 16 MiB, and 1 MiB |
| A connection's open documents | 1,000, and 64 MiB in all, counting 64 more bytes for each paragraph |
| Rules | 50,000 prefixes and 50,000 suffixes, whose conditions test up to 32 characters |
| Personal words | 100,000 |
| The search for a `suggest` | 10 s, or half of `--compute-limit` if that's less. Then it's refused as `busy`, with no partial list, and the connection goes on |
| A `word`, `flags`, `strip`, `add` or `condition` | 256 bytes |

The limits apply to a document as an edit would leave it.

### Memory
The server may use all of the machine's memory, or what `STET_MEMORY` says, which should be at least `256M`. That much is only enough for four editors, so a fifth is told `busy` and disconnected. It also holds only about 100,000 stems. A larger dictionary is `busy` every time, and the error doesn't say that trying again can't help.

When memory is short, a `dictionary`, a `check`, an `add_word`, an `edit` with new paragraphs or a `remove_word` whose word is in a reported paragraph is refused as `busy`. So is a long line that there isn't room to decode. The editor keeps its connection and its open documents.

The memory can still fill up in these ways, and then a connection is dropped with no error:

- **Words are added while documents wait to be checked.** An `add_word` isn't refused for the underlines that are still to come, so it can take their room. At `256M`, a lone editor that opened documents with a credit of 1 until `busy`, and then added long words until `busy`, was dropped when it gave the credit. So add saved words before you open documents.
- **Other editors take the room.** Their personal words and unchecked paragraphs don't count toward your `busy`.
- **Many requests are in flight at once,** as when editors reconnect after a restart. At `1G`, when 12 editors each sent 140,000 stems together, one to four of them were dropped. Another editor's edits may be `busy` meanwhile.

### Speed
With 140,000 stems, a 3 MB document's first findings took about 30 ms, the rest 0.4 s, and a word's corrections 50 ms, or 0.3 s in Devanagari. With 100,000 short Hangul stems that share 10,000 endings, corrections took up to 0.2 s. In a checked book of 30,000 paragraphs and 10 MB, changing or splitting one brought its findings in about 2 ms, and with a million paragraphs in about 30 ms. With 20 documents of 1 MB open, a removed word's underlines were back on screen in under 10 ms, and an edit meanwhile took 2 ms. The whole removal took 0.6 s, or 1.4 s if every paragraph had the word.

Each `add_word` looks at every underline, and each `remove_word` reads every reported paragraph. So a run of either is slow while a book is open, and the connection's later requests wait for it. With 10 MB open, 5,000 additions took 51 s, and 1,000 removals took 101 s. Make such changes before you open documents.

### Spelling
- A dictionary names no language, so some correct capitals are underlined, such as Greek "ΚΑΛΗΜΕΡΑ", Turkish "KİTABI" and Dutch "IJs". The first two are offered "ΚΑΛΗΜΈΡΑ" and "KITABI", which those languages don't write. In the same way, "THİS" passes for "this".
- A hyphen, a period and most other punctuation end a word. So "Wi-Fi", "col·lecció", "etc.", Italian "po'" and Hebrew "ג׳ירפה" are looked up in pieces, as web addresses are. Listing them doesn't help, they're never offered as corrections, and `add_word` refuses them. An Armenian question mark splits its word too, and "1990s" and the emoji ℹ️ count as words.
- A correction takes the writer's capitals, so "Iphone" gets "IPhone" and not the listed "iPhone". It also straightens the writer's apostrophe, so "dosen’t" gets "doesn't".
- Half an emoji, such as a lone `\ud83d`, gets its whole `check` or `edit` refused as `bad_request`. An editor that counts in `utf16` can hold such text.

## What's proved
`stet prove` proves these rules. They hold after any requests, in any order, for as long as the connection lasts.

- **What the writer sees.** Once a paragraph has been reported, its underlines are exactly its words that aren't accepted, under today's personal words. So scrolling can't change them, and an edited document has those that a fresh check would give. Adding a word withdraws its own underlines and no others, and removing it brings back just those that nothing else allows. While a removal is under way, a paragraph that has the word may still lack underlines, but not once `removed` is sent, or a `checked` for its document.
- **Reports.** No paragraph is reported twice unless an edit replaces it or a word is removed, and a removal's report repeats the underlines that were there. Only what's underlined is withdrawn, and `checked` comes once every paragraph has been reported, and no removal has any left to look at in that document.
- **Positions.** A finding has its word's text, and its start and end add up the widths of all the characters before them.
- **Order.** Of the paragraphs that are waiting for their first report, in all the documents with credit, the next to get it is one that's nearest to its screen. So those on screen come first, and they go ahead of a removal's work too. Each spends one credit, and `more` adds all its credit, up to 2^56 in all.
- **Edits.** An edit puts its paragraphs in place of its range, adds one to the version, and keeps the credit and the unit. The new paragraphs wait to be checked. The others keep their underlines, or go on waiting, under their new numbers. The screen is the edit's own, or else moves as described above.
- **The dictionary** has a word exactly when that's listed, or rules that one stem allows build it. Its stems and affixes are those that were uploaded, put into plain form: Unicode's NFC, with straight apostrophes and no soft hyphens. How a condition and a stem are divided into characters is only tested, on every character that has parts, and so is which neighbors in brackets are refused.
- **Accepted words.** A word of the dictionary, or a personal word, is accepted however its accents, apostrophes and soft hyphens are written, once it's been found in the text. It's also accepted with a first capital or wholly in capitals, and those may be any capitals whose lower case is its letters, as in "STRAẞE". Nothing else is accepted. In ASCII, adding or lowering capitals changes only the case of letters. Two parts of this are weaker:
  - Every word of the dictionary is found in capitals so long as adding them changes only its letters' case and accents. That's tested on Unicode's tables.
  - Where an affix composes with its stem, as "cafe" and an accent make "café", finding the word is only tested. What's found is checked to be the same word, on every call.
- **Requests.** Each one either does what it asks to the dictionary, the personal words and the documents, and gets its reply, or is refused. A refused one changes nothing, and is sent only its error. One that breaks a rule of the protocol or a quota is always refused. Any other is refused only if the server judges that memory is short, or gives up a search for corrections, and those judgments are only tested. A removal's reply is sent by the step that ends it.
- **Removals.** A removal takes out that personal word alone, and leaves the dictionary, and each document's text, screen and credit, as they were.
- **Corrections** are computed only for `suggest`. Each is checked, on every call, to be one accepted word and not the writer's own. Put in place of the misspelling, it doesn't run into its neighbors.

The compiler also checks that a connection's code uses only the network, tasks, the clock and the log, so no editor's words can reach another's connection. Editors do share the server's memory and cores.

The proofs start at a decoded request, and stop where a reply is handed over to be sent. They don't say that a request ends, or how soon, so a panic, full memory or the limit on computing can still end a connection. A panic ends only its own. Which characters are letters, and their cases and compositions, come from the tables of the `unicode` library.

## What's only tested
Tests cover the following, but no proof does.

- The JSON and its size limits, and that each reply is written to the socket, in order. Also that the server keeps checking between requests, lets a screen go ahead of them, and notices a request after a slow paragraph.
- Which characters make up a word, that soft hyphens never change that, how wide each is in each unit, and that findings go from left to right.
- Which capitals a letter outside ASCII gains.
- How far a paragraph that's off screen is from its screen, and the order of those that are equally far.
- That the corrections are just the near words, their ranking and their capitals. Also that they come in time, or are refused with the connection kept.
- Which error code a refusal has, the sizes of the quotas, and that a server that's full or short of memory says `busy` and keeps its connections, apart from the cases under [Memory](#memory).
- That an edit is quick, that replaced text gives its memory back, and that an edit which doesn't enlarge a document is never `over_quota`.
- That a removal reports only the paragraphs that gain underlines, in order and after any screens that were waiting, and is `busy` only if a reported paragraph has its word. Also which requests it lets through, and that they're served promptly.
- That an editor is sent the same bytes whatever other editors do.
- Shutdown, and dropping a connection that stalls, doesn't read or computes for too long. The last is tried with a limit of one second.

Generated sessions are compared with a plain model, reply for reply, both directly and over a simulated network with several editors at once. They have edits, removals, edits and scrolls during removals, refused requests, capitals, apostrophes and uncomposed accents. `stet test --scripts` runs those, and the scripts that try the built server. test/run.stet tries the largest messages and 50 editors, test/edits.stet types into a book, test/removals.stet takes words back, test/corrections.stet tries rules that build billions of words, and test/grow_until_busy.stet and test/costly_requests_when_full.stet fill its memory.

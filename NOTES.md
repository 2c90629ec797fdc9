# Notes

## Open questions
- **Should a pause also count if the slip came before it?** Say the typist types `promisedx`, pauses,
  erases the `x`, and types ` Go` and Enter. Here it doesn't, since the word before the pause has changed,
  and a typist who stops to look at a slip hasn't ended a phrase. So `Go` can still be taken for the
  start of the line's `good`. Rule 16 could be read the other way.
- **Should a server with under 80 MB refuse every START?** Here it does, below about 78 MB, since it has
  no room for the largest service beside a full set of homes, and so couldn't keep rule 18.

## Rules that must always hold
1. A caption that I've been shown never changes.
2. No caption is wider than the width we agreed.
3. I'm shown a prepared line only when the typing matches the start of that line and of no other.
4. No word that the typist left standing is dropped, however far behind the captions are.
5. When the captions fall behind, I'm told by how much.
6. I get time to read each caption before the next one comes.
7. However my service ends, while I'm still reading, I get every word that the typist left standing.
   The owner accepts two limits at a shutdown. About 3 s without progress means that I've stopped
   reading, so a slow reader with thousands of captions waiting may be dropped. And the tail of a huge
   recording may not be taken.
8. Where my clock starts makes no difference: moving every stamp by the same amount moves the
   captions' times by that amount, and changes nothing else.
9. A word that the typist begins after a pause, and leaves standing, is always shown, either as typed
   or as that same whole word of a prepared line.
10. When I'm ready to read, a tie between lines never keeps a settled word from me for more than 8
    seconds.
11. At home I get every word from where I joined, once and in order, however slowly I read. That's
    still so if I come back, at the same width, after the last number that I got. The owner accepts
    three limits. Nobody can come back to an ended service. `after=N` counts the captions of whichever
    service has the name now. And beyond the size in rule 18, if memory is short, I get just the
    captions that were kept, and `ERR cut-off`.
12. Nothing that a home does, even not reading, changes or holds up the captions of the typist or of
    another home.
13. Rules 2, 5, 6 and 8 hold for me at home, on my own terms.
14. Nobody can replace my service without its pin, and the server never sends a pin to anyone.
15. A name belongs to one service at a time. Nothing that a replaced connection does afterward reaches
    the new service, or frees its name.
16. My pause still counts if I erase a slip, or add a stop, before my next word.
17. No other service's book makes mine show a slip that I corrected in time.
18. Once I have READY, nothing that another service keeps in memory costs me a word, or costs my homes
    one within my first 5,000 captions or 200,000 bytes of their text, whichever comes first.

## Other rules
- Captions go back on the connection that typed them, and to each home that's watching its service.
- A word settles once it's been left alone for the agreed wait. It gets up to 2 s more if nothing
  follows it yet, or while the typist is backspacing. If a prepared line may still come of it, it
  waits until the typing settles that, or stops for 2 s more than the wait.
- Waiting words are looked at every 100 ms, so each limit on a wait takes effect at the next look.
- A word can be corrected until it's captioned, even in a backlog. After that, the corrected word is
  captioned anew, whole, unless only a `. , ; : ! ?` at its end has changed.
- A phrase ends at Enter, at the end of a sentence (but not at one of README.md's abbreviations), or at
  1.5 s without a key. Typed text always breaks there. Settled words wait at most 6 s for their row to
  fill.
- A phrase that's too wide breaks after a clause if it can (again not at an abbreviation), and avoids
  leaving under a third of a row. A word is only split if it's wider than a row, or longer than 200
  bytes.
- A prepared line is only looked for at the start of a phrase, or straight after another one.
- A match is clear at four whole words. Straight after a prepared line, three do for the same piece and
  two for its next line. A shorter line needs all its words, and the phrase has to end there.
- One or two dashes or quotation marks may stand alone before a line's typing, whether or not the line
  has them, and don't count toward being clear. Two that are joined, as in `--`, count as one. If a
  pause or Enter follows them, they're shown as typed, but the line still comes as it would without
  them. Any other mark, or a third, is typed text.
- Matching ignores capitals and punctuation, but not accents or spelling. The last word may be cut
  short by Enter or a long silence, and then doesn't count toward being clear. If a space or a stop
  comes straight after it in the end, it's captioned anew.
- A word is never taken to be cut short if it's the first, or if a pause (1.5 s or more without a key)
  parts it from the word before. That's so even if a stop, a dash or a quotation mark stands alone
  between them.
- A pause stands whenever the word before it ends up as it was, give or take `. , ; : ! ?` at its end,
  even if it was erased and typed again in the same place. Otherwise the pause was within that word.
- Lines that differ only in capitals or punctuation are one line, even "we'll" and "well".
- A tie is given up once the reader is ready and its first word has been left alone for 8 s more than
  the wait. That's so even if the latest word is a slip, which a correction might have made break the
  tie. But a word that's still being typed, and starts just one of the lines, has broken it.
- Typing that matches just one line, and isn't yet clear, has no such limit.
- The place in a hymn never settles a tie between distinct lines.
- If the typing has already turned away from a line in mid-phrase, the line isn't substituted.
- Typing the rest of a substituted line shows nothing more. From a word that differs, the typing is
  shown as it stands, even if that repeats some of the line. So it is from a word with a long silence
  on both sides, which may begin something new.
- After a pause, words that finish a substituted line and run straight on into a clear match show
  nothing more, and that line comes as it does straight after any line. If they run on into anything
  else, they're shown, unless there are four or more. A tie after them is timed from the first of them.
  If they also begin a line themselves, it comes only if it's clear before the other is.
- A caption's delay runs from the first key of its earliest word, or of the next waiting word if that's
  longer. A word that's captioned anew counts from the key that changed it.
- A prepared line's row goes by the typed words that the line has yet to show. If there are none, it's
  as late as the row before it was.
- A repeated line is reported at its next place in the same piece, if it has one.
- Lines may be added during the service. A blank one takes a number, and never matches. The line after
  it isn't "next", so it needs three words.
- Only spaces part words, so text without them, such as Japanese, waits for Enter, a silence or 200
  bytes. For matching too, each 200 bytes of it is a word.
- Tabs and control characters act as spaces, and bytes that aren't UTF-8 show as U+FFFD.
- A key stamped earlier than the last is still taken, in the order it arrived. One stamped ahead moves
  the service's clock forward for good.
- Keys that arrive while the server is held up are taken before it next looks at the waiting words. The
  service's clock then goes on from their stamps, so it lags by that much until a key arrives promptly.
- END doesn't shorten the wait for corrections. The prepared text's and the keystrokes' quotas refuse
  the whole line that would pass them.
- When the server is full, a connection that hasn't sent START may lose its place to a newcomer. A
  service that's only silent keeps its place.
- There's room for one service for each 80 MB of the server's memory, and the next START gets
  `ERR busy`. Homes don't count toward that, but captions that are kept for them may take up a
  service's room.
- Beyond the size in rule 18, memory is short once all kept captions take about an eighth of it, or
  if the rest is set aside for services. Then a service's homes are cut off for good.

## Other rules for homes
- A name that no service could have, as in `WATCH a_b`, is a bad setting.
- A service with 100 homes answers `ERR busy` before it looks at whether `after` is too far.
- A home that comes back starts afresh: it has no caption still to read, and hasn't been told BEHIND.
- A home's further line is a bad line even if it's empty, too long or cut off by a close.
- A home that has closed its connection looks like one that has only closed its sending side. So it
  keeps its place until a caption has been sent to it.
- The service's clock stands still while its typist holds the server up by not reading, so the homes
  wait too. That stops once the server has seen the typist's close, or a reason for an ERR, such as
  being replaced.
- A home gets DONE if the server took the typist's END, even if the typist then got an ERR, unless that
  was `ERR replaced`. At a shutdown it gets `ERR shutting-down`, even if the service had ended.

## Other rules for getting a name back
- A START is refused for a bad setting first, then for a name that's taken, and then for lack of room.
- A pin lasts only as long as its service has the name. A START for a free name replaces nothing, so
  homes that are still reading an ended service read on.
- The old typist's whole lines that had reached the server are still taken, up to any that's refused.
  Later ones are ignored.
- The old typist gets `ERR replaced` in place of DONE or another ERR, even if it had already been cut
  short and was still being sent its last captions. A home gets it in place of DONE or `ERR cut-off`.
- An old typist who isn't reading holds up neither the new typist nor the old homes. It keeps its place
  for a service until its last captions have been sent, or it's dropped.

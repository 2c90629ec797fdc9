# Notes

## Rules that must always hold
1. A caption that I've been shown never changes.
2. No caption is wider than the width we agreed.
3. I'm shown a prepared line only when the typing matches the start of that line and of no other.
4. For as long as I keep reading, I get every word that the typist left standing, however far behind
   the captions are and however my service ends. The owner accepts README.md's two limits on a shutdown.
5. When the captions fall behind, I'm told by how much.
6. I get time to read each caption before the next one comes.
7. Where my clock starts makes no difference: moving every stamp by the same amount moves the
   captions' times by that amount, and changes nothing else.
8. A word that the typist begins after a pause, and leaves standing, is always shown, either as typed
   or as that same whole word of a prepared line. The pause still counts if, before that word, the
   typist adds a stop, or makes a slip and erases it.
9. When I'm ready to read, a tie between lines never keeps a settled word from me for more than 8
   seconds.
10. At home, rules 2, 5, 6 and 7 hold on my own terms, and I get every word from where I joined, once
    and in order, however slowly I read. That's still so if I come back, at the same width, after the
    last number that I got. The owner accepts three limits, which README.md gives: nobody can come
    back to an ended service, `after=N` goes by the name alone, and a huge service's homes may be cut
    off.
11. Others can't spoil my captions. Nothing that a home does, even not reading, changes or holds up
    those of the typist or of another home. No other service's book makes mine show a slip that I
    corrected in time. And once I have READY, nothing that another service keeps in memory costs me a
    word, or costs my homes one within my first 5,000 captions or 200,000 bytes of their text,
    whichever comes first.
12. A name belongs to one service at a time, and nobody can replace my service without its pin, which
    the server never sends to anyone. Nothing that a replaced connection does afterward reaches the
    new service, or frees its name.

## Other rules

### Typed text
- A word settles once it's been left alone for the agreed wait, which END doesn't shorten. It gets up to
  2 s more if nothing follows it yet, or while the typist is backspacing. If a prepared line may still
  come of it, it waits until the typing settles that, or stops for 2 s more than the wait.
- A word can be corrected until it's captioned, even in a backlog. After that, the corrected word is
  captioned anew, whole, unless only a stop at its end has changed. A stop is one of `. , ; : ! ?`.
- A pause is 1.5 s or more without a key. It stands whenever the word before it ends up as it was, give
  or take its stops, even if it was erased and typed again in the same place. Otherwise the pause was
  within that word, as it is when a slip from before the pause is corrected after it. A stop, a dash or
  a quotation mark that stands alone after a pause doesn't use it up.
- A phrase ends at Enter, at the end of a sentence or at a pause, and typed text always breaks there.
  Settled words wait at most 6 s for their row to fill.
- A phrase that's too wide breaks after a clause if it can, and avoids leaving under a third of a row.
  A word is only split if it's wider than a row, or longer than 200 bytes. For matching too, each 200
  bytes of it is a word.
- Tabs and control characters act as spaces, and bytes that aren't UTF-8 show as U+FFFD.

### Bringing a prepared line
- A line is only looked for at the start of a phrase, or straight after another one.
- Matching ignores capitals and punctuation, but not accents or spelling. Lines that differ only in
  what's ignored are one line, even "we'll" and "well". A repeated line is reported at its next place in
  the same piece, if it has one.
- A match is clear at four whole words. Straight after a prepared line, three do for the same piece and
  two for its next line. A shorter line needs all its words, and the phrase has to end there.
- Lines may be added during the service. A blank one takes a number, and never matches. The line after
  it isn't "next", so it needs three words.
- The last word may be cut short by Enter or a long silence, unless it's the service's first or follows
  a pause. It then doesn't count toward being clear. If a space or a stop comes straight after it in the
  end, it's captioned anew.
- One or two dashes or quotation marks may stand alone before a line's typing, whether or not the line
  has them, and don't count toward being clear. Two that are joined, as in `--`, count as one. If a
  pause or Enter follows them, they're shown as typed, but the line still comes as it would without
  them. Any other mark, or a third, is typed text.
- If the typing has already turned away from a line in mid-phrase, the line isn't substituted.
- The place in a hymn never settles a tie between distinct lines. A tie is given up on time even if the
  latest word is a slip, which a correction might have made break it. But a word that's still being
  typed, and starts just one of the lines, has broken it. Typing that matches just one line, and isn't
  yet clear, has no such time limit.

### The rest of a prepared line
- Typing the rest of a substituted line shows nothing more. From a word that differs, the typing is
  shown as it stands, even if that repeats some of the line. So it is from a word with a long silence
  on both sides, which may begin something new.
- After a pause, words that finish a substituted line and run straight on into a clear match show
  nothing more, and that line comes as it does straight after any line. If they run on into anything
  else, they're shown, unless there are four or more. A tie after them is timed from the first of them.
  If they also begin a line themselves, it comes only if it's clear before the other is.

### Clocks and delays
- A key stamped earlier than the last is still taken, in the order it arrived.
- Keys that arrive while the server is held up are taken before it next looks at the waiting words. The
  service's clock then goes on from their stamps, so it lags by that much until a key arrives promptly.
- The service's clock stands still while its typist holds the server up by not reading, so the homes
  wait too. That stops once the server has seen the typist's close, or a reason for an ERR, such as
  being replaced.
- The delay of a word that's captioned anew counts from the key that changed it.
- The delay of a prepared line's row goes by the typed words that the line has yet to show. If there are
  none, it's as late as the row before it was.

### Refusals
- A START is refused for a bad setting first, then for a name that's taken, and then for lack of room.
- A name that no service could have, as in `WATCH a_b`, is a bad setting. A service with 100 homes
  answers `ERR busy` before it looks at whether `after` is too far.
- The prepared text's and the keystrokes' quotas refuse the whole line that would pass them.
- When the server is full, a connection that hasn't sent START may lose its place to a newcomer. A
  service that's only silent keeps its place.
- A home's further line is a bad line even if it's empty, too long or cut off by a close.

### Endings, and coming back
- A home that comes back starts afresh: it has no caption still to read, and hasn't been told BEHIND.
- A home gets DONE if the server took the typist's END, even if the typist then got an ERR. At a
  shutdown it gets `ERR shutting-down`, even if the service had ended.
- `ERR replaced` takes the place of a home's DONE or `ERR cut-off`. It takes the place of the old
  typist's DONE or other ERR too, even if it had already been cut short and was still being sent its
  last captions. But a START for a free name replaces nothing, so an ended service's homes read on.
- A replaced typist's whole lines that had reached the server are still taken, up to any that's refused.
  Later ones are ignored.
- A replaced typist who isn't reading holds up neither the new typist nor the old homes. It keeps its
  place for a service until its last captions have been sent, or it's dropped.

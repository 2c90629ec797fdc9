# Reviews
Bugs 1 to 5 are fixed. The owner settled question 8 by rule 18 in NOTES.md, and the others as built.

## 2027-01-08, of b1254b5
All of this was tried on the built server:
- 6,000 drawn services with slips, pauses, ties and two homes each, checked for lost words, width,
  pace, numbering and a moved clock. None failed.
- The edges of settings, stamps and line lengths, and French, Hindi, Thai, Persian and Japanese text.
- Wrong pins, 30 typists giving the right pin at once, a typist whose connection is reset, a home that
  keeps coming back, homes that flood the server, and a shutdown with stalled readers.
- 5,000 prepared lines and 499,000 keys: 9 s alone, and 10 s with 100 homes, for the same captions.

It found two bugs, and neither loses a word.

### Bug 1: a stranger's book holds up other services, and makes them show corrected slips
**Input.** A stranger sends this, which is within the quotas, and stays connected:

```python
line = " ".join(["\U0001d160" * 49] * 20)
text = ("START wait=10000\nHYMN\n" + f"LINE {line} z\n" * 122 + f"TYPE 0 {line} \n"
        + ("TYPE 0 " + "- " * 1950 + "\n") * 6 + "END\n")
```

Five typists have already sent `START`. From a second later, 0.7 s apart, each sends
`TYPE 0 Please satnd.`, and one second after that `BACK 1000 5`, `TYPE 1000 tand.` and `END`.

**Right answer.** Each gets just `CAPTION 1 2500 typed Please stand.` and `DONE`, after 2.5 s, as they
do without the stranger. The correction arrives inside the wait, and README.md says that "a book which
is slow to match holds up no other service".

**What it did.** Other services were held up for about 1.8 s at a time. Three of the five typists got
`CAPTION 1 1500 typed Please satnd.`, and then a second caption, `stand.` With eight such connections,
the first captions came after 13 to 16 s, with no BEHIND before them, and two showed the slip. It takes
a crafted book: with `"a" * 199` for each word and 3,980 dashes, the hold-up was about 0.3 s.

### Bug 2: typing that opens with a dash or a spaced quotation mark never brings its line
**Input.**

```text
START
READING
LINE — And also with you, now and for ever.
TYPE 0 — And also with you
ENTER 0
END
```

**Right answer.** `CAPTION 1 1500 1.1 — And also with you,` and `CAPTION 2 3167 1.1 now and for ever.`
The typing is the exact start of the only line, with four whole words, and NOTES.md says that matching
ignores punctuation. The line does come if the dash is left out, or typed after the first word.

**What it did.** It sent only `CAPTION 1 1500 typed — And also with you`, so the rest of the response
is never shown. It's the same with `-`, straight after the line before, and with `« Je suis le chemin`
for `« Je suis le chemin, la vérité et la vie. »`.

### For the owner to decide
These follow README.md or NOTES.md, but could hurt a user. Each was seen.
1. **Can a slow home come back for the end of a service?** A home at `speed=1` had one of three
   captions when the typist got DONE. `WATCH … after=1` then got `ERR no-service`. You asked that
   nobody can join an ended service, but rule 11 promises every word to a home that comes back, and
   doesn't list this limit.
2. **Should homes that have left keep their places?** After 100 connections each sent WATCH and closed
   during a silence, a real home got `ERR busy`, with nobody watching. That lasts until the next
   caption. A home that keeps retrying before the service begins could do it by accident.
3. **Should wrong pins be slowed down?** Counting up from 0000 found the pin 7319 and replaced its
   service in 0.7 s, on loopback. The typist has no sign of the tries.
4. **Should a pin hold a name for a while after its typist has gone?** After a typist's connection was
   reset, a stranger took the name, and the typist's START with the right pin got `ERR name-taken`.
5. **Should text without spaces be supported?** Japanese sentences typed 5 s apart, without Enter, are
   shown again from the start each time: `主の祈りを。`, then `主の祈りを。天にまします。`, and so on.
   A space is also put in after 200 bytes, even inside a Thai syllable.
6. **Should a substituted line stop hiding its words after a long silence?** With
   `Thanks be to God. Amen.` brought by its first four words, an `Amen.` typed ten minutes later showed
   nothing. Also, `The Lord is my shepherd. I shall now read from John.` gave the psalm's whole line,
   and then `shall now read from John.`, without its `I`.
7. **Should one wrong stamp spoil the rest of a service?** After one key stamped in Unix time, among
   stamps that count from 0, every caption came with a BEHIND of about 57 years.

## 2027-01-08, a second review, of fbd90e0
The code hasn't changed since the first review, so this one looked elsewhere, on the built server:
- 20,000 drawn services with prepared lines, each with and without one slip that's erased at once.
- A verse typed without a slip, 3,600 times, at drawn speeds, with and without Enter or a pause.
- A server whose memory is full, and one whose connections are.
- Every code point as a key, CRLF, floods of lines that no quota counts, and a shutdown and restart
  while a typist is partway through reading 120,000 captions. These showed no fault, and nor did the
  full connections.

It found three more bugs, and two of them lose words.

### Bug 3: an erased slip after a pause loses the next word
**Input.** The typist comes back after 20 s, forgets the space, and corrects that.

```text
START
HYMN
LINE The Lord has promised good to me
TYPE 0 the lord has promised
TYPE 20000 G
BACK 20200
TYPE 20400  Go
ENTER 20600
END
```

**Right answer.** The line, and then `CAPTION 2 21900 typed Go`. That's what comes without the slip, or
if the slip follows the space. Rule 9 promises a word that's begun after a pause, and the owner settled
that "a space or an erased slip after a pause doesn't undo the pause".

**What it did.** It sent `CAPTION 1 3500 1.1 The Lord has promised good to me` and `DONE`. `Go` is never
shown. With `Amazing grace, how sweet the sound` prepared, the same kind of slip does more harm:
- Between `amazing grace how sweet` and `The sound is off.`, it leaves the line and just `is off.`
- Between `Let us sing` and `amazing grace how sweet`, it keeps the line from coming.

A late full stop loses the same words with no slip at all, as in `TYPE 20000 . Go` and Enter, or
`TYPE 20000 . The sound is off.` NOTES.md doesn't say whether a late stop undoes a pause.

### Bug 4: a stranger's ended services fill the memory, and another typist loses every waiting word
**Input.** Run the server with `STET_MEMORY=256M`. A stranger does this for each `i` from 0 to 24, which
takes two minutes and under 1 MB:
1. Send `START name=x width=200`.
2. On a second connection, send `WATCH x speed=1`, and leave that open.
3. On the first, send the text below, close the sending side, and read to DONE.

```python
"HYMN\nLINE a " + "-" * 4000 + "\n" + "TYPE 0 a\nENTER 0\n" * int(12000 * 0.75 ** i)
```

Then a typist sends `START`, reads READY, sends `("TYPE 0 " + "word " * 200 + "\n") * 499`, which is
within the quota, and closes its sending side.

**Right answer.** All 99,800 words and `DONE`, as without the stranger, or else `ERR busy` in place of
READY. Rule 7 promises every word however a service ends. The limit that the owner accepted for memory
is only that homes get `ERR cut-off`, and README.md says that "a service too large for memory harms no
other".

**What it did.** After READY, the typist's connection was reset, with no caption and no ERR. The server
logged `task stopped: Memory` for a task of 12 MB. It takes a very large service: one of 400,000 keys
got all its words.

### Bug 5: a pause near the end of a line repeats its last words, and loses the hymn
**Input.**

```text
START width=40
HYMN
LINE Amazing grace, how sweet the sound
LINE That saved a wretch like me!
LINE I once was lost, but now am found,
TYPE 0 amazing grace how sweet
TYPE 4000  the sound that saved
ENTER 4200
TYPE 8000 i once
ENTER 8200
END
```

**Right answer.** Lines 1.1, 1.2 and 1.3, as with 1000 and 1200 in place of 4000 and 4200, or with Enter
after `the sound`. NOTES.md says that "typing the rest of a substituted line shows nothing more", and
that two words bring the next line straight after it. Neither of its exceptions fits, since no word
differs from the line's, and none has a silence on both sides.

**What it did.** After line 1.1 came `CAPTION 2 6334 typed the sound that saved` and
`CAPTION 3 9500 typed i once`, so most of two lines is never shown. When six lines were typed in full,
with no Enter or punctuation, one pause of about 2 s before a drawn word of a line spoiled the verse
in 93 of 200 tries.

### More for the owner to decide
Each was seen.

8. **Should a stranger be able to cut off a small service's homes for good?** A service that typed a
   sentence after each round of bug 4 had about 20 captions when its home got `ERR cut-off`. The stranger
   then left, and the server was down to 4 MB, but a home that came back still got READY and
   `ERR cut-off`. The typist's captions went on, with no sign that nobody could see them.
9. **Is a mark such as `[...]` or `???` a word?** A typist might use one for something unheard. Typed a
   minute after a whole prepared line that had no Enter, it showed nothing. After typed text it's shown.
10. **Should two words still bring a hymn's next line after a long silence?** Ten minutes after
    `That saved a wretch like me!`, a speaker's `I once`, 2 s and `went to Paris.` gave
    `I once was lost, but now am found,` and `went to Paris.`
11. **Should a late correction bring the right line?** `praise him all creatures` brought its line. The
    typist erased two words and typed `above ye` and Enter. That showed just `above ye`, and never
    `Praise him above, ye heavenly host;`.
12. **Should a hyphen within a word be ignored?** `jesus christ is risen today` doesn't bring
    `Jesus Christ is risen to-day, Alleluia!`, as older hymnals print it.

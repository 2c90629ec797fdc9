# Reviews

## 2027-01-08, of b1254b5
All of this was tried on the built server:
- 6,000 drawn services with slips, pauses, ties and two homes each, checked for lost words, width,
  pace, numbering and a moved clock. None failed.
- The edges of settings, stamps and line lengths, and French, Hindi, Thai, Persian and Japanese text.
- Wrong pins, 30 typists giving the right pin at once, a typist whose connection is reset, a home that
  keeps coming back, homes that flood the server, and a shutdown with stalled readers.
- 5,000 prepared lines and 499,000 keys: 9 s alone, and 10 s with 100 homes, for the same captions.

It found two bugs, and neither loses a word.

### Bug 1: a stranger's book holds up other services, and makes them show corrected slips
**Input.** A stranger sends this, which is within the quotas, and stays connected:

```python
line = " ".join(["\U0001d160" * 49] * 20)
text = ("START wait=10000\nHYMN\n" + f"LINE {line} z\n" * 122 + f"TYPE 0 {line} \n"
        + ("TYPE 0 " + "- " * 1950 + "\n") * 6 + "END\n")
```

Five typists have already sent `START`. From a second later, 0.7 s apart, each sends
`TYPE 0 Please satnd.`, and one second after that `BACK 1000 5`, `TYPE 1000 tand.` and `END`.

**Right answer.** Each gets just `CAPTION 1 2500 typed Please stand.` and `DONE`, after 2.5 s, as they
do without the stranger. The correction arrives inside the wait, and README.md says that "a book which
is slow to match holds up no other service".

**What it did.** Other services were held up for about 1.8 s at a time. Three of the five typists got
`CAPTION 1 1500 typed Please satnd.`, and then a second caption, `stand.` With eight such connections,
the first captions came after 13 to 16 s, with no BEHIND before them, and two showed the slip. It takes
a crafted book: with `"a" * 199` for each word and 3,980 dashes, the hold-up was about 0.3 s.

### Bug 2: typing that opens with a dash or a spaced quotation mark never brings its line
**Input.**

```text
START
READING
LINE — And also with you, now and for ever.
TYPE 0 — And also with you
ENTER 0
END
```

**Right answer.** `CAPTION 1 1500 1.1 — And also with you,` and `CAPTION 2 3167 1.1 now and for ever.`
The typing is the exact start of the only line, with four whole words, and NOTES.md says that matching
ignores punctuation. The line does come if the dash is left out, or typed after the first word.

**What it did.** It sent only `CAPTION 1 1500 typed — And also with you`, so the rest of the response
is never shown. It's the same with `-`, straight after the line before, and with `« Je suis le chemin`
for `« Je suis le chemin, la vérité et la vie. »`.

### For the owner to decide
These follow README.md or NOTES.md, but could hurt a user. Each was seen.
1. **Can a slow home come back for the end of a service?** A home at `speed=1` had one of three
   captions when the typist got DONE. `WATCH … after=1` then got `ERR no-service`. You asked that
   nobody can join an ended service, but rule 11 promises every word to a home that comes back, and
   doesn't list this limit.
2. **Should homes that have left keep their places?** After 100 connections each sent WATCH and closed
   during a silence, a real home got `ERR busy`, with nobody watching. That lasts until the next
   caption. A home that keeps retrying before the service begins could do it by accident.
3. **Should wrong pins be slowed down?** Counting up from 0000 found the pin 7319 and replaced its
   service in 0.7 s, on loopback. The typist has no sign of the tries.
4. **Should a pin hold a name for a while after its typist has gone?** After a typist's connection was
   reset, a stranger took the name, and the typist's START with the right pin got `ERR name-taken`.
5. **Should text without spaces be supported?** Japanese sentences typed 5 s apart, without Enter, are
   shown again from the start each time: `主の祈りを。`, then `主の祈りを。天にまします。`, and so on.
   A space is also put in after 200 bytes, even inside a Thai syllable.
6. **Should a substituted line stop hiding its words after a long silence?** With
   `Thanks be to God. Amen.` brought by its first four words, an `Amen.` typed ten minutes later showed
   nothing. Also, `The Lord is my shepherd. I shall now read from John.` gave the psalm's whole line,
   and then `shall now read from John.`, without its `I`.
7. **Should one wrong stamp spoil the rest of a service?** After one key stamped in Unix time, among
   stamps that count from 0, every caption came with a BEHIND of about 57 years.

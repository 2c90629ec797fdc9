# Notes

## Open questions
- **Are two lines with the same words distinct?** Here they aren't, even if their capitals or
  punctuation differ, since a refrain is often printed both ways and a typist leaves those out.
- **May the place in a hymn settle a tie between two lines?** Here it never does, because the spec
  asks for exactly one match. The place only lowers how many words make a match clear.
- **Who sends the captions to the homes?** Here the captioning program does. The server returns them
  on the connection that typed them, and has no viewers or sign-in of its own.

## Rules that must always hold
1. A caption that I've been shown never changes.
2. No caption is wider than the width we agreed.
3. I'm shown a prepared line only when the typing matches the start of that line and of no other.
4. No word that the typist left standing is dropped, however far behind the captions are.
5. When the captions fall behind, I'm told by how much.
6. I get time to read each caption before the next one comes.

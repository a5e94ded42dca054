# Notes

## Open questions about the spec
- **What is "the reference wording"?** It could be the text that holds the references, or the words
  that references are made of. The command takes both: a rulebook, and an optional file of words
  that adds to the usual French ones.
- **Which articles exist?** A range can't be resolved without knowing, so they're read from the
  rulebook's own headings. A text with no headings is refused.
- **Does "the revised text" have its articles rearranged too?** Here it does, so that it can be the
  input of the next revision.
- **Does a range promise an order, as with "respectivement"?** Here it names a set. If two articles
  inside it trade places, it stays a range.

## Rules that must always hold
1. A rewritten reference names exactly the articles that it named before: none is lost, and none
   slips in.
2. A reference to a removed article is flagged, and never comes to name another article, in this
   revision or a later one.
3. A reference to another document is never changed. One that's in doubt is flagged, not guessed at.
4. The fast scan finds the same references as a plain one.
5. The rest of my wording is kept byte for byte, and my input files are never overwritten.
6. No two articles end up with the same number.

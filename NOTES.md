# Notes

## Open questions
- **Has a reply that was in flight seen a write or not?** SPEC.md gives no versions, so the package
  can't tell, and only keeps an answer that's right either way.
- **Is a field that a write doesn't mention unchanged, or unknown?** It's unknown, which is the
  safe reading, unless the write says that the rest is unchanged.
- **How does the server compare values?** SPEC.md doesn't say, so the package fixes one order, and
  the server has to use the same.

## Rules that must always hold
1. A fresh result is what my query would return after all the writes that I've reported.
2. A write that's known to be outside my query, both before and after, never costs me a refetch.
3. A value that I didn't give is never guessed: it might match, and it might have changed.
4. A slow reply never brings back old data, and no write is counted twice.
5. I'm told of every remembered result that a write patched or discarded.

# Notes

## Rules that must always hold
1. No published link leads to a page or a section that is hidden from that reader.
2. A published snippet never includes itself, directly or indirectly.
3. The preview lists exactly the pages whose expanded text differs, and for each, exactly the
   audiences who would see it differ.
4. What I previewed is what goes live, all of it together or none of it, even across a crash.
5. Nobody else sees my release until I commit it, or ever sees its ticks, not even through a stamp
   or a refusal. The exceptions are how long a reply takes, and the store running out of room.
6. My commit never silently undoes what another writer published meanwhile, either by overwriting it
   or by renaming the page that it translates.
7. A translation is marked stale exactly when its source wording, with the snippets that it writes
   out, isn't what was translated.
8. No translation loses its stale mark unless the preview said so, whether it stays live under its
   own name or a rename carries it to a new one.
9. With no ticks, the digest gives every line that changes, with exactly the pages and audiences for
   which it does.
10. A tick never hides a line, a page or an audience that wasn't in the passage when I ticked it.
11. A published move leads to an article that exists and hasn't moved itself, and a reader who asks
    for the old name gets exactly what they'd get under the new one.
12. The text that a preview compares and checks is, byte for byte, what READ gives.

## Other rules that a user would notice
- A hidden page gets the same reply as one that doesn't exist. A page that expands to nothing is
  still visible. A page that its source hides is hidden in every language.
- An included snippet loses its last line break. An `if`, `else` or `end` that is alone on its line
  leaves no blank line. Spaces and tabs may come before it, and any of Unicode's spaces after it,
  but a byte order mark isn't one.
- `{{` always begins a tag and `[[` a link, even in a code sample. There's no escape for either.
- Links and sections are found after expansion, so snippets and conditions may supply parts of them.
- A cycle or a missing item counts in any branch and any language, even if no audience would reach
  it.
- Ifs nest 16 deep, a named condition can't name another, and a translation can't have an `only`
  line.
- A text is UTF-8 with no control characters but tabs. A line that is over its limit (1 KiB for a
  command, 64 KiB in a text) closes the connection, as does being idle for ten minutes.
- Byte order marks that are dropped from a text still count toward its 64 KiB.
- Declaring or removing an audience counts as adding or removing every page that it sees.
- A preview lists up to 100 problems. It lists no pages while there's a cycle, a missing item, a
  page that has moved twice or too many audiences, and checks links only once every page can be
  expanded.
- A `moved` line, like an `only` line, may have spaces and tabs around it, after `moved ` and before
  `}}`, but not after `{{`. Even a blank line beside it is `bad`.
- A broken or bad link on a page is reported under each of its names. `too-large` and `too-deep`
  name only the new one, and the `moved` line doesn't count toward the size.
- The links in a moved article's translations are only checked once they would be shown again. A
  translation that was drafted before a rename and is committed after it meets no conflict, and is
  shown to nobody.
- Editing an item again without a VERSION keeps the one that the edit had. GET of an item that the
  release edits gives that edit's VERSION, and not the latest.
- PUT of a translation is refused as outdated if the source or a snippet that it writes out is newer
  than the edit's VERSION, unless the release edits that one. One VERSION speaks for them all, so
  the refusal names each, and the translation too if it's newer.
- Amending again, with no PUT, copies the source wording afresh, from the translation that is live
  then or else from the old name's. It keeps the one that it had if there's neither, or if that was
  carried over in place of a live translation which the release had removed.
- An item's wording is all of its own text, tags included, but for its `only` line.
- A translation takes up its source wording's size in a release, as well as its own. Each snippet
  that it writes out counts by its name and its text.
- Removing an article or a snippet removes its translations, which then conflicts with older edits
  of those. Removing an item that only the release has takes that edit back.
- A digest's cursor goes on after the last passage that was given, so it also gives any later ones
  that have been unticked since. CHANGES and DIGEST refuse each other's later cursors as `bad`.
- A reply to DIGEST never splits a passage, so its last one may take it well past 1 MiB.
- Each TICK saves all of its release's ticks again, and other writes wait while it does.
- TICK is refused for the first of these that applies: `missing`, `outdated`, `blocked`, `bad` for a
  number that the digest doesn't have, and `full`.
- A preview, a digest, a tick or a commit that needs over 4 GiB of memory ends its connection, and
  changes nothing.
- A COMMIT whose connection is lost may still go live a moment later. Sending it again is safe.
- A commit may save as much as the store has room for, and other writes wait while it does.

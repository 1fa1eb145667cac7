# Reviews

## 2027-01-08, of 3872043
Two bugs, one of speed and one minor. Neither loses data or gives a reader a wrong page.

Tried on the built program:
- About 45,000 random previews and 18,000 commits against a separate model, with moves, translations,
  links, digests and ticks, and a kill and restart between some. No reply differed.
- Odd tags, conditions, links, Unicode and cursors, the longest names and texts, the deepest nesting,
  and requests cut short.
- A stranger, another writer's release, and four connections racing to change the same pages.
- A full store, store files cut short or missing, a linked data folder, and two servers on one folder.
- 5,000 articles with 1,000 audiences, 45,000 translations, 144,000 ticks, and ticks at their limit.

Not tried: data from earlier builds, and the scripts in slow/.

### Bugs
**1. The digest of a reordered list takes minutes.** Publish these, where ` / ` separates lines:

    audience/dD.free.rR.en   for D in 0 to 4 and R in 0 to 199
    snippet/head             {{if region=rR}}Call R.{{end}} for each R, all on one line
    snippet/list             - Country 0 / - Country 1 / … / - Country 239
    article/aN               # Page N / {{> head}} / {{> list}}, for N in 0 to 4999

Then put snippet/list in a release with its lines in reverse order, and send PREVIEW and DIGEST.

- Right: README.md says that each DIGEST or TICK "takes about as long as its preview", and gives
  this size of site as its example.
- Seen: PREVIEW took 30 s, and DIGEST 188 s, for a reply of two passages. With 500 articles, PREVIEW
  took 3 s, DIGEST 22 s and TICK 25 s. With 5,000 articles of just 10 texts each, they took 1.4 s,
  13 s and 12 s. On that last site, rewriting 240 lines in place gave a DIGEST in 1.6 s.

**2. A small page with no snippets is refused as `too-large` (minor).** Publish an audience,
`region=us` as condition/served, and 420 lines of `{{if served}}Yes{{else}}No{{end}}` as
article/matrix. Then put condition/served in a release, with 200 more two-letter regions.

- Right: no problem. README.md says that `too-large` means "with its snippets written out it's over
  256 KiB". This page has 14 KB, and its readers get under 2 KB.
- Seen: `problem too-large matrix`, which blocks the commit. A test in src/review.tests expects this
  of a far longer condition, so it may be README.md that should change. Neither it nor NOTES.md says
  that conditions count.

### For the owner to decide
Each of these was seen. They follow the rules as written, but could hurt someone.

1. **Renaming a page drops its stale marks, and the preview doesn't say so.** article/cancel says
   `30 days`, and its German `14 Tage` is marked. I rename the page, copy both texts and remove the
   old translation. The copy takes a PUT, since AMEND of the new name is `missing`. The preview has
   no `stale` or `cleared` line, STALE is then empty, and Germans still read `14 Tage` under both
   names. Should a mark be able to follow a rename?
2. **A rename can undo a colleague's translation with no conflict.** Ann copies a page and its German
   to a new name, and leaves the old German in place. Bo publishes a correction to the old German.
   Ann's commit is accepted, and readers get the uncorrected text again. Her preview lists the old
   name as changed, but has no problem. Likewise, a French translation that Bo had drafted for the
   old name can still be committed, and is shown to nobody. Should these conflict?
3. **A text fetched before OPEN can overwrite newer work.** Ann GETs a page, Bo publishes a change to
   it, and Ann then OPENs a release and PUTs her edit with no VERSION. Her commit is accepted, and
   Bo's change is gone. Should replacing a live item need a VERSION?
4. **A tick hides a line that has since moved to another section.** I tick `+Refunds are free.` under
   `# Gold`, and then move that line under `# Free`. DIGEST gives just `OK end`. README.md warns of it.
5. **A comment in a code sample counts as a section.** If a page's only `{#refunds}` is in
   `# step {#refunds}` inside a code fence, a link to that section is published. A Markdown site
   would draw no such heading.
6. **A snippet that is included in one branch and spelled out in another isn't watched.** With
   `{{if plan=gold}}{{> days}}{{else}}14{{end}}` as the German, changing the snippet to `30` marks
   nothing, and free readers still get `14`. The owner has accepted this before.

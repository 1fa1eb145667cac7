# Reviews

## 2027-01-08, of 3872043
Two bugs, one of speed and one minor. Neither loses data or gives a reader a wrong page.

Tried on the built program:
- About 45,000 random previews and 18,000 commits against a separate model, with moves, translations,
  links, digests and ticks, and a kill and restart between some. No reply differed.
- Odd tags, conditions, links, Unicode and cursors, the longest names and texts, the deepest nesting,
  and requests cut short.
- A stranger, another writer's release, and four connections racing to change the same pages.
- A full store, store files cut short or missing, a linked data folder, and two servers on one folder.
- 5,000 articles with 1,000 audiences, 45,000 translations, 144,000 ticks, and ticks at their limit.

Not tried: data from earlier builds, and the scripts in slow/.

### Bugs
**1. The digest of a reordered list takes minutes.** Publish these, where ` / ` separates lines:

    audience/dD.free.rR.en   for D in 0 to 4 and R in 0 to 199
    snippet/head             {{if region=rR}}Call R.{{end}} for each R, all on one line
    snippet/list             - Country 0 / - Country 1 / … / - Country 239
    article/aN               # Page N / {{> head}} / {{> list}}, for N in 0 to 4999

Then put snippet/list in a release with its lines in reverse order, and send PREVIEW and DIGEST.

- Right: README.md says that each DIGEST or TICK "takes about as long as its preview", and gives
  this size of site as its example.
- Seen: PREVIEW took 30 s, and DIGEST 188 s, for a reply of two passages. With 500 articles, PREVIEW
  took 3 s, DIGEST 22 s and TICK 25 s. With 5,000 articles of just 10 texts each, they took 1.4 s,
  13 s and 12 s. On that last site, rewriting 240 lines in place gave a DIGEST in 1.6 s.

**2. A small page with no snippets is refused as `too-large` (minor).** Publish an audience,
`region=us` as condition/served, and 420 lines of `{{if served}}Yes{{else}}No{{end}}` as
article/matrix. Then put condition/served in a release, with 200 more two-letter regions.

- Right: no problem. README.md says that `too-large` means "with its snippets written out it's over
  256 KiB". This page has 14 KB, and its readers get under 2 KB.
- Seen: `problem too-large matrix`, which blocks the commit. A test in src/review.tests expects this
  of a far longer condition, so it may be README.md that should change. Neither it nor NOTES.md says
  that conditions count.

### For the owner to decide
Each of these was seen. They follow the rules as written, but could hurt someone.

1. **Renaming a page drops its stale marks, and the preview doesn't say so.** article/cancel says
   `30 days`, and its German `14 Tage` is marked. I rename the page, copy both texts and remove the
   old translation. The copy takes a PUT, since AMEND of the new name is `missing`. The preview has
   no `stale` or `cleared` line, STALE is then empty, and Germans still read `14 Tage` under both
   names. Should a mark be able to follow a rename?
2. **A rename can undo a colleague's translation with no conflict.** Ann copies a page and its German
   to a new name, and leaves the old German in place. Bo publishes a correction to the old German.
   Ann's commit is accepted, and readers get the uncorrected text again. Her preview lists the old
   name as changed, but has no problem. Likewise, a French translation that Bo had drafted for the
   old name can still be committed, and is shown to nobody. Should these conflict?
3. **A text fetched before OPEN can overwrite newer work.** Ann GETs a page, Bo publishes a change to
   it, and Ann then OPENs a release and PUTs her edit with no VERSION. Her commit is accepted, and
   Bo's change is gone. Should replacing a live item need a VERSION?
4. **A tick hides a line that has since moved to another section.** I tick `+Refunds are free.` under
   `# Gold`, and then move that line under `# Free`. DIGEST gives just `OK end`. README.md warns of it.
5. **A comment in a code sample counts as a section.** If a page's only `{#refunds}` is in
   `# step {#refunds}` inside a code fence, a link to that section is published. A Markdown site
   would draw no such heading.
6. **A snippet that is included in one branch and spelled out in another isn't watched.** With
   `{{if plan=gold}}{{> days}}{{else}}14{{end}}` as the German, changing the snippet to `30` marks
   nothing, and free readers still get `14`. The owner has accepted this before.

## 2027-01-08, of 302cacc
The code is the same as above, so that review's bugs and questions stand. This one looked elsewhere,
and found two more bugs. Neither loses published wording or lets a broken link through.

Tried on the built program:
- 400 random stores with open releases, made by four earlier builds (32211ea, 798a21e, f8fea25 and
  b0f2309), and some passed through a build in between. Texts, pages, drafts, diffs and marks came
  through the upgrade, and the marks followed about 2,400 later commits.
- An upgrade of 50,000 translations, with a kill at ten different times, and going back to three of
  those builds. Nothing was lost.
- Both scripts in slow/, which pass, in about 2 and 5 minutes.
- A data folder that is removed, moved or overwritten while in use, writes that the disk refuses, and
  odd values of WRITERS.
- Whole walks of CHANGES and DIGEST, a site in ten languages, irregular audiences, six previews at
  once, empty conditions, Unicode's line separators and byte order marks.

### Bugs
**1. A text with a byte order mark is previewed as one thing and read as another.** Some Windows
editors start every UTF-8 file with that mark, the bytes EF BB BF, which is `<BOM>` here. Publish
these, where ` / ` separates lines:

    audience/tv.free.us.en
    article/cancel      <BOM># Cancel {#top} / Tap Stop.
    article/cancel@de   Ende

PUT accepts it, and READ, VIEW and GET all give `# Cancel {#top} / Tap Stop.`, with no mark.

- Put `See [[cancel#top]].` as article/faq in a release.
  - Right: no problem, since that reader gets the heading.
  - Seen: `problem broken-link faq cancel#top tv.free.us.en`, and COMMIT is `blocked`. Nothing in GET
    or VIEW shows the writer why.
- Instead, GET article/cancel and PUT back the very bytes that it gave.
  - Right: an empty preview. SPEC.md says that it "lists exactly the pages whose expanded text
    differs", and READ gives the same text before and after the commit.
  - Seen: `page cancel 1` and `stale article/cancel@de`, which STALE then lists. DIGEST gives
    `-# Cancel {#top}` and `+# Cancel {#top}`, the same byte for byte. Only CHANGES has the mark.
- Publish `<BOM>## Refunds {#refunds}` as snippet/s, and `Top / {{> s}}` as article/p.
  - Right: GET of the snippet and READ of the page agree on that line.
  - Seen: GET has no mark, but readers get one before the `##`.

Refusing the mark, dropping it or keeping it would each be right, if every command did the same.

**2. Fetching a large release's texts takes minutes (minor).** In one release, put article/aN for N
in 0 to 4999. Each is `# Page N`, and then 20 lines of `{{if device=tv}}Press{{else}}Tap{{end}} Stop.`
Then send `GET article/aN r` for each, as a tool would to hand the drafts to translators.

- Right: seconds. PREVIEW of the whole release takes 0.15 s, and once it's committed the same 5,000
  texts are fetched in 0.7 s.
- Seen: 213 s. With 40 lines of plain prose and one include in each, it took 88 s.

### For the owner to decide
Each of these was seen. Markdown's links, trusted readers and the shared store aren't listed, since
the owner has settled those.

1. **Small commits can keep a large release out for good.** With 1,000 audiences, I change a footer
   that 5,000 articles use to one that reads 200 ways. PREVIEW takes 15 s, and COMMIT has to do that
   work again. Bo publishes an unrelated page every 20 s, and all four of my tries were `outdated`.
   Should a commit that touches none of my pages outdate my stamp?
2. **A misspelled value in a condition can show a page to those it's meant to be hidden from.**
   `{{only plan!=fre}}` is published with no problem, and free readers get the page. CHANGES and
   DIGEST do show its audiences. Should a preview point out a value that no declared audience has?
3. **A text that takes over two minutes to send is dropped without a word.** README.md has me type
   into `nc`. I sent PUT and then a line every 10 s. At 120 s the connection closed with no reply,
   and the release had no edit. NOTES.md only gives the limit of ten idle minutes.
4. **Nobody can list or discard the drafts of a writer who has left WRITERS.** They stay in the
   store that all share, and whoever is next given that name gets them.
5. **A stamp from before the upgrade can commit a mark that its preview didn't list.** On 798a21e, a
   release changes a snippet that a translation writes out, and its preview has no `stale` line. This
   build accepts that stamp, and marks the translation. The mark is right, and COMMIT's reply has it.
6. **README.md's times are for plain pages.** It gives "about a second" for a snippet that 5,000
   articles use, with 1,000 audiences. With ten languages, and ten uses in each article of a
   condition that names 27 regions, PREVIEW took 9 s. Where each article had an `only` line with its
   own regions and languages, PREVIEW took 2.5 s and DIGEST 15 s. That digest's one passage was 19 MB,
   and TICK refused it as `full`.

# Help article release previews

This is a content server for a help site. One sentence about canceling a subscription may appear in
forty articles, with different wording on televisions and phones. The server keeps that sentence in
a shared *snippet*, and expands each article for each *audience*, which is a device, a plan, a
region and a language.

Writers make their edits in a private *release*. The server shows them every change that a reader
would see, and then publishes all of it at once. It refuses a release that would break a link, and
marks the translations whose source has changed.

## Running it
Build the server in this folder. Then start it in an empty one, where it will make a folder called
`data` for its content.

    stet build
    PROJECT=$PWD
    cd "$(mktemp -d)"
    WRITERS=ann:change-me-0123456789 "$PROJECT/tmp/main" --listen 127.0.0.1:7070 --data data

WRITERS is a comma-separated list of `name:token`. For real use, make each token from 16 or more
random bytes. The server speaks a line-based protocol over TCP. It has no TLS, so keep it on a
private network, behind the help site.

## Changing a shared snippet
Connect from another terminal with `nc 127.0.0.1 7070`. Type the lines that are marked with `>`,
without that mark. A line that holds only a dot ends each text that you send, and each reply.

A new server is empty, so first sign in and publish a small site. This one has three audiences, a
snippet, two articles that include it, and a German translation of one of them.

    > AUTH change-me-0123456789
    OK ann
    .
    > OPEN launch
    OK
    .
    > PUT launch audience/phone.free.us.en
    > .
    OK
    .
    > PUT launch audience/tv.free.us.en
    > .
    OK
    .
    > PUT launch audience/tv.free.eu.de
    > .
    OK
    .
    > PUT launch snippet/notice
    > {{if device=tv}}Press{{else}}Tap{{end}} Cancel within 30 days.
    > .
    OK
    .
    > PUT launch article/billing
    > We bill you monthly.
    > {{> notice}}
    > .
    OK
    .
    > PUT launch article/cancel
    > {{> notice}}
    > .
    OK
    .
    > PUT launch article/cancel@de
    > Kündigen Sie innerhalb von 30 Tagen.
    > .
    OK
    .
    > PREVIEW launch
    OK 0.8
    page billing 2
    page cancel 3
    .
    > COMMIT launch 0.8
    OK 1
    page billing 2
    page cancel 3
    .

Now change the snippet in a new release, and preview it.

    > OPEN shorter
    OK
    .
    > PUT shorter snippet/notice
    > {{if device=tv}}Press{{else}}Tap{{end}} Cancel within 14 days.
    > .
    OK
    .
    > PREVIEW shorter
    OK 1.10
    page billing 2
    page cancel 2
    stale article/cancel@de
    .

The preview says that each page would change in two ways, and that the German translation would be
out of date. Its *stamp*, `1.10`, names just this state of the release and the site. Use the stamp
to read the changes. Audiences that see the same change are listed together.

    > CHANGES shorter 1.10
    OK end
    change billing edited
    audiences phone.free.us.en
    @@ -1,2 +1,2 @@
     We bill you monthly.
    -Tap Cancel within 30 days.
    +Tap Cancel within 14 days.
    change billing edited
    audiences tv.free.eu.de tv.free.us.en
    @@ -1,2 +1,2 @@
     We bill you monthly.
    -Press Cancel within 30 days.
    +Press Cancel within 14 days.
    change cancel edited
    audiences phone.free.us.en
    @@ -1 +1 @@
    -Tap Cancel within 30 days.
    +Tap Cancel within 14 days.
    change cancel edited
    audiences tv.free.us.en
    @@ -1 +1 @@
    -Press Cancel within 30 days.
    +Press Cancel within 14 days.
    .

Readers have seen none of this yet. Commit with the same stamp to publish it, and then read a page
as the help site would. The commit is refused if the release or the site has changed since the
preview.

    > COMMIT shorter 1.10
    OK 2
    page billing 2
    page cancel 2
    stale article/cancel@de
    .
    > READ cancel tv.free.us.en
    OK 2
    Press Cancel within 14 days.
    .

## Items
Names are 1 to 64 of `a-z`, `0-9` and `-`.

| Id | Its text |
|-|-|
| `article/NAME` | A page |
| `snippet/NAME` | Text to include in articles and other snippets |
| `article/NAME@de`, `snippet/NAME@de` | A translation. Without one, readers get the source |
| `condition/NAME` | A condition, which others can then name |
| `audience/DEVICE.PLAN.REGION.LANGUAGE` | Any note. Only audiences that are declared this way are served |

A condition is like `device=tv,console and plan!=free or not living-room`. It can test `device`,
`plan`, `region` and `language`, a bare word names a condition, and `and` binds tighter than `or`.

| In a text | Means |
|-|-|
| `{{> name}}` | Include a snippet |
| `{{if CONDITION}}…{{else}}…{{end}}` | Text for some audiences. The `else` is optional |
| `{{only CONDITION}}` | As an article's first line, hide the page from everyone else |
| `{{moved name}}` | As an article's whole text, lead its readers to article/name |
| `## Refunds {#refunds}` | A heading that starts a section |
| `[[page]]`, `[[page#refunds]]`, `[[#refunds\|a label]]` | A link |

Headings and links reach the reader as they're written, for the help site to draw. Only `[[…]]` is a
link. Markdown's and HTML's aren't checked.

PUT and AMEND drop any byte order marks (the bytes EF BB BF) at the very start of a text. Anywhere
else, such a mark is an ordinary character that every reply shows.

A draft may hold a cycle of snippets, so that edits can come in any order, but it can't be
published.

## Commands
A reply is a status line, any lines of data and a dot. The text after a PUT or an AMEND is also
lines and then a dot. In both, a line that begins with a dot gets a second one. VERSION is the
number of commits so far.

| Command | Reply |
|-|-|
| `READ page audience` | `OK VERSION` and the live page. Only this needs no AUTH |
| `AUTH token` | `OK writer` |
| `LIST [after]`, `STALE [after]` | `OK VERSION` and the next 1,000 ids of live items, or of stale translations |
| `GET id [release]` | `OK VERSION` and the item's text |
| `OPEN release`, `DISCARD release` | `OK` |
| `RELEASES`, `EDITS release` | `OK` and your releases, or a line `put id` or `remove id` for each edit |
| `PUT release id [VERSION]`, `REMOVE release id [VERSION]` | `OK`. VERSION is the one that you worked from |
| `AMEND release id [VERSION]` | `OK`. It's a PUT of a translation that keeps its source wording |
| `REVERT release id` | `OK`, having taken that edit back |
| `VIEW release page audience` | `OK` and the page as the release has it |
| `PREVIEW release` | `OK STAMP`, and lines `problem …`, `page name change-count`, `stale id` and `cleared id` |
| `CHANGES release cursor` | `OK next-cursor` or `OK end`, and up to 100 changes, each with its audiences and a unified diff. The first cursor is the STAMP |
| `DIGEST release cursor` | `OK next-cursor` or `OK end`, and the next 100 passages that aren't ticked, or fewer once it has reached 1 MiB. The first cursor is the STAMP |
| `TICK release STAMP FIRST [LAST]` | `OK`, having ticked that passage, or all from FIRST to LAST. A number that the digest doesn't have, or a LAST below FIRST, is `bad` |
| `UNTICK release` | `OK`, having removed all of its ticks |
| `COMMIT release STAMP` | `OK VERSION`, and the preview's lines. The release is then gone |

A stamp and its cursors are outdated by any edit to the release, and by anyone's commit. TICK and
UNTICK outdate neither.

A refusal is `ERR code detail`. The code is `bad`, `missing`, `exists`, `full`, `outdated`,
`blocked` (with the first problem), `down` (the store failed, so check before you retry), `denied`
or `unknown`. The last two close the connection. These problems block a commit:

| Problem | Means |
|-|-|
| `broken-link page target audience…` | Those audiences would see the link, but not where it leads |
| `bad-link page text` | A `[[` doesn't begin a link |
| `cycle snippet…` | Each includes the next, and the last includes the first |
| `missing id id` | The first item needs the second |
| `moved-twice old new` | The first article has moved to the second, which has moved too. They may be the same |
| `conflict id VERSION` | That version changed the item after you began. GET it, merge, and PUT it with the VERSION |
| `too-large page`, `too-deep page` | It's over 256 KiB with its snippets and named conditions written out, or its snippets nest over 32 deep |
| `too-many-audiences` | There are over 1,000 |

## Reading each change once
CHANGES repeats a shared sentence for every page that has it, while DIGEST gives it once. This goes
on from the session above. It tries another notice, ticks off the first passage, and then discards
the release.

    > OPEN trial
    OK
    .
    > PUT trial snippet/notice
    > {{if device=tv}}Press{{else}}Tap{{end}} Cancel within 7 days.
    > .
    OK
    .
    > PREVIEW trial
    OK 2.12
    page billing 2
    page cancel 2
    stale article/cancel@de
    .
    > DIGEST trial 2.12
    OK end
    passage 1 edited
    pages billing cancel
    audiences phone.*.us.en
    -Tap Cancel within 14 days.
    +Tap Cancel within 7 days.
    passage 2 edited
    pages billing
    audiences tv.*.*.*
    pages cancel
    audiences tv.*.us.en
    -Press Cancel within 14 days.
    +Press Cancel within 7 days.
    .
    > TICK trial 2.12 1
    OK
    .
    > DIGEST trial 2.12
    OK end
    passage 2 edited
    pages billing
    audiences tv.*.*.*
    pages cancel
    audiences tv.*.us.en
    -Press Cancel within 14 days.
    +Press Cancel within 7 days.
    .
    > DISCARD trial
    OK
    .

A *passage* is a run of removed and added lines in one of CHANGES' diffs, and has that change's
kind. A page that's added or removed is one passage, even with no lines. Passages of the same kind
and lines are one, and they're numbered in the order in which CHANGES first shows them. **Only
CHANGES shows where in a page a passage is, and how often.** So a tick also stays if its passage
moves within a page, or comes there once more.

Pages on which the same audiences see a passage share a `pages` line. A pattern such as
`console,tv.*.*.en` stands for the audiences that match it, of those declared live or in the
release. A field is `*` if it has every value that those have there. Where one pattern would match
an outsider there are several, and each of the group matches just one.

TICK ticks off what you've read, and DIGEST then leaves it out. The others keep their numbers. A
passage counts as ticked exactly while the same audiences see it on the same pages as when it was
last ticked. Otherwise it's listed again, whole, even if its patterns read as before. Ticks outlast
edits, other commits and restarts, and go with their release. COMMIT needs none.

A release's ticks may take 16 MiB, apart from its edits. A refused TICK ticks nothing. These count:
- For each ticked passage, the bytes of its lines with their line breaks, and 64 for each of its
  `pages` lines. Ticking it again replaces that. It still counts if it leaves the digest, until
  UNTICK.
- For each different list of pages or of audiences, however many ticks share it, the bytes of its
  names and one more for each. Audiences count by their full names, and not as patterns.

If any part of CHANGES' walk would be `blocked`, so are DIGEST and TICK. Other problems don't stop
them.

## Stale translations
A translation *writes out* each snippet that its source includes and its own text doesn't, in any
branch. It also writes out whatever such a snippet's source includes, unless its own text includes
that one, and so on down. Its *source wording* is its source's wording, together with that of each
snippet that it writes out. Conditions and other translations play no part.

A translation is marked as stale exactly while its source wording differs from what the release had
at its last PUT. A stale translation stays live. A preview gives `stale id` for each marked
translation if the release edits it, its source or a snippet that it writes out. It then gives
`cleared id`, in order of id, for each live translation that stays and loses its mark. Among those
is each translation that a rename's release puts or amends under the new name and leaves unmarked,
if the old name's live one in that language is marked.

PUT says that a translation matches its source wording as the release then has it, so put the source
and its snippets first. To mend a link or a typo without saying so, use AMEND. It keeps the source
wording of the release's own PUT of the translation, or else that of the live one, so an amendment
that changes which snippets are written out marks it. A newer source or snippet never makes it
`outdated`. An id that isn't a translation's is `bad`, and a translation that the release doesn't
see is `missing`, unless a rename carries it over.

A snippet that a translation includes in one branch and spells out in another isn't watched. The
snippets that it writes out count toward its release's 16 MiB.

## Renaming a page
Put the page under the new name, and leave a `moved` line under the old one. Then carry each
translation over with AMEND, which keeps any stale mark, and remove the old one. **Do all of that in
one release,** since a rename is only watched within one. If the copy is published first, its
translations count as new, so a stale mark can be lost with no `cleared` line, and a colleague's
correction with no conflict.

This goes on from the two sessions above, which left the German translation stale.

    > OPEN rename
    OK
    .
    > PUT rename article/end-plan
    > {{> notice}}
    > .
    OK
    .
    > PUT rename article/cancel
    > {{moved end-plan}}
    > .
    OK
    .
    > AMEND rename article/end-plan@de
    > Kündigen Sie innerhalb von 30 Tagen.
    > .
    OK
    .
    > REMOVE rename article/cancel@de
    OK
    .
    > PREVIEW rename
    OK 2.17
    page end-plan 3
    stale article/end-plan@de
    .
    > COMMIT rename 2.17
    OK 3
    page end-plan 3
    stale article/end-plan@de
    .
    > READ cancel tv.free.us.en
    OK 3
    Press Cancel within 14 days.
    .

READ and VIEW of the old name give just what they give for the new one, and don't mention the move.
Links to the old name and its sections keep working, and are checked like any other. Previews,
CHANGES and DIGEST list the old name whenever its readers would see a change, so a later edit of the
page shows under both names. Above, `cancel` isn't listed, since it reads as it did.

A release *renames* a page if it puts a `moved` line on a live article that hadn't moved. It then
has a `conflict` for each translation of the old name that was added, changed or removed after the
`moved` edit's VERSION. Bring the new name's copy up to date, and PUT the `moved` line again with
the newer VERSION. If the release edits that translation itself, only that edit's VERSION counts.

Once the release has the rename, AMEND of a translation that the new name lacks keeps the source
wording of the old name's live one, even if the release removes that. It's `missing` unless exactly
one page that is renamed to that name has one. If the new name has a translation left over from an
earlier use, REMOVE that first, or AMEND keeps that one's wording. PUT says that the copy is up to
date, so the preview lists it as `cleared` if the old one is marked.

LIST still has the old name, and GET gives its one line. Its own translations are shown to nobody,
but stay until you REMOVE them, and are marked as stale by the usual rule. An ordinary text makes it
a page of its own again, with any translations that it still has.

The tag is `bad` in a snippet or a translation, with anything else in the text, or without exactly
one valid name. The new page has to exist, and can't have moved itself. So when you rename a page
again, point its older names at the newest one in the same release.

## Limits
A text may have 64 KiB, a release 5,000 edits and 16 MiB, and a writer 100 releases. A page may have
256 KiB once its snippets are written out. Named conditions count toward that, each time they're
used. A text has to arrive within two minutes, or the connection closes with no reply.

A preview doesn't catch every mistake:
- A condition's values aren't checked against the audiences, so a misspelled one is published. For
  example, `{{only plan!=fre}}` shows a page to free readers.
- A heading inside a code fence counts as a section, so a link to it is accepted.

The help site is the only reader, and is trusted. Readers don't sign in, so whoever can connect can
read as any declared audience, tell a hidden page from a missing one by timing, or hold every
connection.

A release is one writer's, and can't be shared. Any writer may publish, with no second approval.
Writers share the store's room, so one writer's drafts can fill it. Nobody can then edit until that
writer discards some. The drafts of a writer who has left WRITERS stay, and go to whoever next has
that name.

### How long things take
The times given here are for plain pages. Many languages and named conditions take several times as
long.

With 1,000 audiences, previewing a snippet that 5,000 articles use takes about a second, or from 20
seconds to a minute if it gives each of them 200 different texts. An old name takes as long to
preview as its page does. GET, VIEW and the edits only read the items that they're about, however
large the release is.

Each DIGEST or TICK walks the whole release, and so takes about as long as its preview, and some
seconds more with 100,000 ticks. Changes share one diff if they agree from their first changed line
to their last, and in the nearest line on each side that isn't blank or a repeat of one of those.
These kinds of release still take longer:
- One that reorders or rewrites hundreds of lines, where the changes share no diff. That's so if the
  lines among or next to those differ from page to page and also between audiences, as with a list
  that lies between each page's title and a line for each region. It's also so if the different
  changes don't fit in the 32 MiB that a digest keeps of them. Reversing 240 lines then takes about
  seven times as long as the preview.
- One whose passages reach different audiences on each page, as when every article has its own
  `only` line. Each page then needs its own patterns, which has taken two to six times as long.

## Data from older builds
Data from an older build still opens. This is what to expect of each kind.

- **Builds that didn't watch the snippets that a translation writes out.** Their data is upgraded as
  the server starts, with the same marks. Its translations count as made from the snippets as they
  then stand, live or in their release. Each gets a copy of the ones that it writes out, so the
  store needs room for those, but each release keeps the room that it had. The upgrade outdates the
  stamp of a release that edits a marked translation or its source, since its preview had no
  `cleared` lines. Going back to such a build takes a backup.
- **Builds without ticks.** Their data opens with none. Going back takes a backup.
- **Builds without moves.** Their data opens as it is. Once an item or a release has a `moved` line,
  going back takes a backup.
- **Builds whose renames had no `cleared` lines.** A stamp from one of those stays good. A COMMIT
  with it is still checked for conflicts, and only its reply has the `cleared` line.
- **Builds that kept a leading byte order mark.** A text that was saved with one keeps it, as an
  ordinary character. Putting that text back drops the mark, which changes the page and its source
  wording.

## What's proved, and what's only tested
It's proved that a preview lists exactly the pages that would change, that a commit publishes just
what was previewed, and that no published link is broken and no published snippet includes itself.
Those proofs begin once a request and its texts have been parsed, and end before the reply is
written out. Parsing, writing replies and surviving a crash are only tested.

The list below has the details. Each rule in it is proved, apart from what's called only tested. The
main claims are in src/guarantees.stet and src/privacy.stet. src/meaning.stet defines what a page
says to an audience, and src/written_out.stet which snippets a translation writes out.

- **Pages.** READ, VIEW and a preview all give a page the text that src/meaning.stet defines.
- **Previews.** A preview with no problems lists exactly the pages that would read differently to
  some audience. A page's changes have exactly the audiences whose text differs, each with its own
  old and new text, and audiences that see the same change are grouped. The change counts, the diffs
  and the pages in a preview that has problems are only tested.
- **Digests.** A digest finds every passage, as far as it's asked to go, with exactly the pages and
  audiences for which it changes. A change's passages have just the lines that a diff of its texts
  removes and adds, once some whole lines that both texts begin or end with are left out. No line is
  cut in the middle. A diff that's reused is the one that would be worked out afresh. It's only
  tested that this is the diff of the whole texts, which CHANGES shows. Where one passage ends, its
  kind and number, and which pages share a `pages` line are only tested too.
- **Patterns.** Each audience in a digest's group matches just one of the group's patterns. That no
  other audience matches is proved for a list of the others. Making that list is only tested.
- **Ticks.** A tick records just the pages and audiences for which its passage changed at the time,
  and the passage only counts as ticked if it still has exactly those. Only TICK adds or alters a
  tick, and a release's ticks go with it. The rest is only tested: that TICK ticks the numbers that
  you gave, that DIGEST skips just the ticked passages, that a tick lasts while its passage is the
  same, and the 16 MiB.
- **Commits.** Whatever is edited or committed after a preview, a commit with its stamp is either
  refused, or publishes every edit that was previewed and nothing else. It's accepted if the stamp
  is current and a fresh preview has no problems, unless the store fails or is full. That it's saved
  whole or not at all rests on the store, and is tested with simulated crashes, disk faults and
  races.
- **Links.** After a commit, every audience that sees a link on any page can see its page and its
  section.
- **Cycles.** After a commit, no snippet includes itself, in any branch or language, through however
  many others. A library searches for cycles. Whenever it finds none, its answer is checked, and
  that check is proved to let no cycle through.
- **Moves.** After a commit, each moved article leads to one that exists and hasn't moved. READ then
  gives every audience the same reply or refusal for the old name as for the new one. The rules for
  pages, previews, digests and links cover old names too. VIEW's refusals are only tested, and can
  differ: an old name is `blocked` while its new page is missing or has moved too.
- **Other writers' work.** A commit never replaces or removes an item that changed after the edit's
  VERSION. Nor does it rename a page if one of its translations was added, changed or removed after
  the VERSION of the `moved` line, or of the release's own edit of that translation. The server
  believes the VERSION that you state. If you've stated none, it takes the one in which you opened
  the release, so state it for a text that you fetched before then. That GET gives the right
  VERSION, and that a reply which asks for a newer one names all that you would overwrite or hide,
  are only tested.
- **Stale marks.** After a commit, a translation is marked exactly if its source wording isn't the
  one that it keeps. That covers the snippets that it writes out, however deep. PUT keeps the source
  wording that the release then has, and AMEND that of the release's own PUT, or else of the live
  translation, or else of the one page that's renamed to that name and has one. A wording that was
  carried over in place of a removed translation is kept as a PUT's is. STALE's list, a preview's
  `stale` lines, the `outdated` refusal and that AMEND is accepted are only tested.
- **Cleared marks.** A preview with no problems lists as cleared exactly the translations that are
  live with no mark once it's committed, and either had one, or were put or amended under a page's
  new name in place of one that had. Their order is only tested, and that each comes once.
- **Privacy.** Until I commit, every reply to a reader or another writer is the same whatever my
  releases hold, including ticks, stamps and refusals. That leaves out how long a reply takes, and
  the store running out of room, which writers share. Signing in, and running each command as the
  writer who signed in, are only tested.

Where all of these stop:
- Reading a text is only tested. That means parsing its tags and conditions, finding its links and
  sections, leaving the `only` line out of its wording, and refusing what's malformed or misplaced.
- Parsing commands, passing them to the proved code and writing replies are only tested. That
  includes dropping a text's leading byte order marks, giving a page byte for byte, writing out
  audiences and patterns, and splitting CHANGES and DIGEST into replies.
- Which problems a preview lists, and that a good release has none, are only tested.
- The proofs take the store's tables to work as documented, and say nothing of a request that panics
  or runs out of memory. That a published page can always be expanded, and that the largest releases
  can be previewed and saved, are only tested.
- Links, cycles, moves and stale marks are proved right on a new server, kept right by COMMIT, and
  untouched by any later change that doesn't raise the version. A second way to publish would need
  its own proof. They aren't checked in the data that a server loads.
- The upgrade of older data is proved to change no live text, mark or version. Which snippets it
  records, and what it does to releases, are only tested.

It's also checked on every write that the live content changes only along with its version, apart
from that one upgrade.

In the tests, two writers' random releases are compared with a plain model, down to each problem,
diff, passage, tick, old name, rename and stale mark. Two servers that differ only in one writer's
releases are given everyone else's random requests, and have to reply alike. A script plays this
page's sessions against a new server.

`stet prove --thorough` checks the proofs, and `stet test --thorough --scripts` runs the tests. The
scripts in slow/ take minutes, so that leaves them out. Run each in an empty folder, with PROJECT as
this folder's path:

    PROGRAM=$PROJECT/tmp/main PORT=7071 stet run $PROJECT/slow/largest_commits.stet

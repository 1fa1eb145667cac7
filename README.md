# Help article release previews

A content server that expands shared snippets for each device, plan and region. Writers edit in a
private release, see every reader-visible change that it would make, and then publish all of it at
once. It speaks a line-based protocol over TCP, and keeps its data in a folder.

    stet build
    WRITERS=ann:change-me-0123456789 tmp/main --listen 127.0.0.1:7070 --data data

WRITERS is a comma-separated list of `name:token`. Use 16 or more random bytes for a token. There's
no TLS, so keep the server on a private network, behind the help site.

The help site is the only reader, and is trusted. Readers don't sign in, so whoever can connect can
read as any declared audience, tell a hidden page from a missing one by timing, or hold every
connection.

A release is one writer's, and can't be shared. Any writer may publish, with no second approval.
Writers share the store's room, so one writer's drafts can fill it. Nobody can then edit until that
writer discards some.

## A session
Connect with `nc 127.0.0.1 7070`. What you type is marked `>` here. Every reply ends with a line
that holds only a dot, and a reply that's just `OK` is left out.

    > AUTH change-me-0123456789
    OK ann
    .
    > OPEN launch
    > PUT launch audience/tv.free.us.en
    > .
    > PUT launch audience/phone.free.us.en
    > .
    > PUT launch audience/phone.gold.us.en
    > .
    > PUT launch snippet/how
    > {{if device=tv}}press Menu{{else}}tap Account{{end}}
    > .
    > PUT launch article/cancel
    > To cancel, {{> how}}.
    > .
    > PREVIEW launch
    OK 0.6
    page cancel 2
    .
    > CHANGES launch 0.6
    OK end
    change cancel added
    audiences phone.free.us.en phone.gold.us.en
    @@ -0,0 +1 @@
    +To cancel, tap Account.
    change cancel added
    audiences tv.free.us.en
    @@ -0,0 +1 @@
    +To cancel, press Menu.
    .
    > COMMIT launch 0.6
    OK 1
    page cancel 2
    .
    > READ cancel tv.free.us.en
    OK 1
    To cancel, press Menu.
    .

## Items
Names are 1 to 64 of `a-z`, `0-9` and `-`.

| Id | Its text |
|-|-|
| `article/NAME` | A page |
| `snippet/NAME` | Text to include in articles and other snippets |
| `article/NAME@de`, `snippet/NAME@de` | A translation. Without one, readers get the source |
| `condition/NAME` | A condition, which others can then name |
| `audience/DEVICE.PLAN.REGION.LANGUAGE` | Any note. Only audiences that are declared this way are served |

A condition is like `device=tv,console and plan!=free or not living-room`. It can test `device`,
`plan`, `region` and `language`, a bare word names a condition, and `and` binds tighter than `or`.

| In a text | Means |
|-|-|
| `{{> name}}` | Include a snippet |
| `{{if CONDITION}}…{{else}}…{{end}}` | Text for some audiences. The `else` is optional |
| `{{only CONDITION}}` | As an article's first line, hide the page from everyone else |
| `{{moved name}}` | As an article's whole text, lead its readers to article/name |
| `## Refunds {#refunds}` | A heading that starts a section |
| `[[page]]`, `[[page#refunds]]`, `[[#refunds\|a label]]` | A link |

Headings and links reach the reader as they're written, for the help site to draw. Only `[[…]]` is a
link. Markdown's and HTML's aren't checked.

PUT and AMEND drop any byte order marks (the bytes EF BB BF) at the very start of a text. Anywhere
else, and in a text that was saved with one, it's an ordinary character that every reply shows.

A draft may hold a cycle of snippets, so that edits can come in any order, but it can't be
published.

## Renaming a page
Put the page under the new name, and leave one line under the old one. Then carry each translation
over with AMEND, which keeps any stale mark, and remove the old one. Here the page has since gained
a German translation, which is stale:

    > OPEN rename
    > PUT rename article/end-plan
    > To cancel, {{> how}}.
    > .
    > PUT rename article/cancel
    > {{moved end-plan}}
    > .
    > AMEND rename article/end-plan@de
    > Zum Kündigen: {{> how}}.
    > .
    > REMOVE rename article/cancel@de
    > PREVIEW rename
    OK 3.15
    page end-plan 2
    stale article/end-plan@de
    .
    > COMMIT rename 3.15
    OK 4
    page end-plan 2
    stale article/end-plan@de
    .
    > READ cancel tv.free.us.en
    OK 4
    To cancel, press Menu.
    .

READ and VIEW of the old name give just what they give for the new one, and don't mention the move.
Links to the old name and its sections keep working, and are checked like any other. Previews,
CHANGES and DIGEST list the old name whenever its readers would see a change, so a later edit of the
page shows under both names. Above, `cancel` isn't listed, since it reads as it did.

A release *renames* a page if it puts a `moved` line on a live article that hadn't moved. It then
has a `conflict` for each translation of the old name that was added, changed or removed after the
`moved` edit's VERSION. Bring the new name's copy up to date, and PUT the `moved` line again with
the newer VERSION. If the release edits that translation itself, only that edit's VERSION counts.
A rename is only watched within one release, so make all of it in one.

Once the release has the rename, AMEND of a translation that the new name lacks keeps the source
wording of the old name's live one, even if the release removes that. It's `missing` unless exactly
one page that is renamed to that name has one. If the new name has a translation left over from an
earlier use, REMOVE that first, or AMEND keeps that one's wording. PUT says that the copy is up to
date, so the preview lists it as `cleared` if the old one is marked.

LIST still has the old name, and GET gives its one line. Its own translations are shown to nobody,
but stay until you REMOVE them, and are marked as stale by the usual rule. An ordinary text makes it
a page of its own again, with any translations that it still has.

The tag is `bad` in a snippet or a translation, with anything else in the text, or without exactly
one valid name. The new page has to exist, and can't have moved itself. So when you rename a page
again, point its older names at the newest one in the same release.

Data from a build without moves opens as it is. Once an item or a release has a `moved` line, going
back to that build takes a backup. A stamp from before renames had `cleared` lines stays good.

## Stale translations
A translation *writes out* each snippet that its source includes and its own text doesn't, in any
branch. It also writes out whatever such a snippet's source includes, unless its own text includes
that one, and so on down. Its *source wording* is its source's wording, together with that of each
snippet that it writes out. Conditions and other translations play no part.

A translation is marked as stale exactly while its source wording differs from what the release had
at its last PUT. A stale translation stays live. A preview gives `stale id` for each marked
translation if the release edits it, its source or a snippet that it writes out. It then gives
`cleared id`, in order of id, for each live translation that stays and loses its mark. Among those
is each translation that a rename's release puts or amends under the new name and leaves unmarked,
if the old name's live one in that language is marked.

PUT says that a translation matches its source wording. To mend a link or a typo without saying so,
use AMEND. It keeps the source wording of the release's own PUT of the translation, or else that of
the live one, so an amendment that changes which snippets are written out marks it. A newer source
or snippet never makes it `outdated`. An id that isn't a translation's is `bad`, and a translation
that the release doesn't see is `missing`, unless a rename carries it over.

A snippet that a translation includes in one branch and spells out in another isn't watched. The
snippets that it writes out count toward its release's 16 MiB.

Data from a build that didn't watch snippets is upgraded as the server starts, with the same marks.
Its translations count as made from the snippets as they then stand, live or in their release. Each
gets a copy of the ones that it writes out, so the store needs room for those. To go back to that
build takes a backup.

## Reading each change once
CHANGES repeats a shared sentence for every page that has it. DIGEST gives it once:

    > DIGEST r 1.12
    OK end
    passage 1 edited
    pages a b
    audiences phone.*.*.*
    pages c
    audiences phone.gold.*.*
    -Tap Cancel within 30 days.
    +Tap Cancel within 14 days.
    .

A *passage* is a run of removed and added lines in one of CHANGES' diffs, and has that change's
kind. A page that's added or removed is one passage, even with no lines. Passages of the same kind
and lines are one, and they're numbered in the order in which CHANGES first shows them. **Only
CHANGES shows where in a page a passage is, and how often.** So a tick also stays if its passage
moves within a page, or comes there once more.

Pages on which the same audiences see a passage share a `pages` line. A pattern such as
`console,tv.*.*.en` stands for the audiences that match it, of those declared live or in the
release. A field is `*` if it has every value that those have there. Where one pattern would match
an outsider there are several, and each of the group matches just one.

TICK ticks off what you've read, and DIGEST then leaves it out. The others keep their numbers. A
passage counts as ticked exactly while the same audiences see it on the same pages as when it was
last ticked. Otherwise it's listed again, whole, even if its patterns read as before. Ticks outlast
edits, other commits and restarts, and go with their release. COMMIT needs none.

A release's ticks may take 16 MiB, apart from its edits. A refused TICK ticks nothing. These count:
- For each ticked passage, the bytes of its lines with their line breaks, and 64 for each of its
  `pages` lines. Ticking it again replaces that. It still counts if it leaves the digest, until
  UNTICK.
- For each different list of pages or of audiences, however many ticks share it, the bytes of its
  names and one more for each. Audiences count by their full names, and not as patterns.

If any part of CHANGES' walk would be `blocked`, so are DIGEST and TICK. Other problems don't stop
them. Data from a build without ticks opens with none. To go back to that build takes a backup.

## Commands
A reply is a status line, any lines of data and a dot. The text after a PUT or an AMEND is also
lines and then a dot. In both, a line that begins with a dot gets a second one. VERSION is the
number of commits so far.

| Command | Reply |
|-|-|
| `READ page audience` | `OK VERSION` and the live page. Only this needs no AUTH |
| `AUTH token` | `OK writer` |
| `LIST [after]`, `STALE [after]` | `OK VERSION` and the next 1,000 ids of live items, or of stale translations |
| `GET id [release]` | `OK VERSION` and the item's text |
| `OPEN release`, `DISCARD release` | `OK` |
| `RELEASES`, `EDITS release` | `OK` and your releases, or a line `put id` or `remove id` for each edit |
| `PUT release id [VERSION]`, `REMOVE release id [VERSION]` | `OK`. VERSION is the one that you worked from |
| `AMEND release id [VERSION]` | `OK`. It's a PUT of a translation that keeps its source wording |
| `REVERT release id` | `OK`, having taken that edit back |
| `VIEW release page audience` | `OK` and the page as the release has it |
| `PREVIEW release` | `OK STAMP`, and lines `problem …`, `page name change-count`, `stale id` and `cleared id` |
| `CHANGES release cursor` | `OK next-cursor` or `OK end`, and up to 100 changes, each with its audiences and a unified diff. The first cursor is the STAMP |
| `DIGEST release cursor` | `OK next-cursor` or `OK end`, and the next 100 passages that aren't ticked, or fewer once it has reached 1 MiB. The first cursor is the STAMP |
| `TICK release STAMP FIRST [LAST]` | `OK`, having ticked that passage, or all from FIRST to LAST. A number that the digest doesn't have, or a LAST below FIRST, is `bad` |
| `UNTICK release` | `OK`, having removed all of its ticks |
| `COMMIT release STAMP` | `OK VERSION`, and the preview's lines. The release is then gone |

A stamp and its cursors are outdated by any edit to the release, and by anyone's commit. TICK and
UNTICK outdate neither.

A refusal is `ERR code detail`. The code is `bad`, `missing`, `exists`, `full`, `outdated`,
`blocked` (with the first problem), `down` (the store failed, so check before you retry), `denied`
or `unknown`. The last two close the connection. These problems block a commit:

| Problem | Means |
|-|-|
| `broken-link page target audience…` | Those audiences would see the link, but not where it leads |
| `bad-link page text` | A `[[` doesn't begin a link |
| `cycle snippet…` | Each includes the next, and the last includes the first |
| `missing id id` | The first item needs the second |
| `moved-twice old new` | The first article has moved to the second, which has moved too. They may be the same |
| `conflict id VERSION` | That version changed the item after you began. GET it, merge, and PUT it with the VERSION |
| `too-large page`, `too-deep page` | With its snippets written out it's over 256 KiB, or they nest over 32 deep |
| `too-many-audiences` | There are over 1,000 |

A text may have 64 KiB, a release 5,000 edits and 16 MiB, and a writer 100 releases. With 1,000
audiences, previewing a snippet that 5,000 articles use takes about a second, or from 20 seconds to
a minute if it gives each of them 200 different texts. An old name takes as long to preview as its
page does. GET, VIEW and the edits only read the items that they're about, however large the release
is.

Each DIGEST or TICK walks the whole release, and so takes about as long as its preview, and some
seconds more with 100,000 ticks. Changes share one diff if they agree from their first changed line
to their last, and in the nearest line on each side that isn't blank or a repeat of one of those.
These kinds of release still take longer:
- One that reorders or rewrites hundreds of lines, where the changes share no diff. That's so if the
  lines among or next to those differ from page to page and also between audiences, as with a list
  that lies between each page's title and a line for each region. It's also so if the different
  changes don't fit in the 32 MiB that a digest keeps of them. Reversing 240 lines then takes about
  seven times as long as the preview.
- One whose passages reach different audiences on each page, as when every article has its own
  `only` line. Each page then needs its own patterns, which has taken two to six times as long.

## What's proved, and what's only tested
The main claims are in src/guarantees.stet and src/privacy.stet. src/meaning.stet defines what a
page says to an audience, and src/written_out.stet which snippets a translation writes out. Each
rule here is proved, apart from what's called only tested.

- **Pages.** READ, VIEW and a preview all give a page the text that src/meaning.stet defines.
- **Previews.** A preview with no problems lists exactly the pages that would read differently to
  some audience. A page's changes have exactly the audiences whose text differs, each with its own
  old and new text, and audiences that see the same change are grouped. The change counts, the diffs
  and the pages in a preview that has problems are only tested.
- **Digests.** A digest finds every passage, as far as it's asked to go, with exactly the pages and
  audiences for which it changes. A change's passages have just the lines that a diff of its texts
  removes and adds, leaving out a start and an end that both texts share. A diff that's reused is
  the one that would be worked out afresh. It's only tested that this is the diff which CHANGES
  shows, and so are where one passage ends, its kind and number, and which pages share a `pages`
  line.
- **Patterns.** Each audience in a digest's group matches just one of the group's patterns. That no
  other audience matches is proved for a list of the others. Making that list is only tested.
- **Ticks.** A tick records just the pages and audiences for which its passage changed at the time,
  and the passage only counts as ticked if it still has exactly those. Only TICK adds or alters a
  tick, and a release's ticks go with it. The rest is only tested: that TICK ticks the numbers that
  you gave, that DIGEST skips just the ticked passages, that a tick lasts while its passage is the
  same, and the 16 MiB.
- **Commits.** Whatever is edited or committed after a preview, a commit with its stamp is either
  refused, or publishes every edit that was previewed and nothing else. It's accepted if the stamp
  is current and a fresh preview has no problems, unless the store fails or is full. That it's saved
  whole or not at all rests on the store, and is tested with simulated crashes, disk faults and
  races.
- **Links.** After a commit, every audience that sees a link on any page can see its page and its
  section.
- **Cycles.** After a commit, no snippet includes itself, in any branch or language, through however
  many others. A library searches for cycles. Whenever it finds none, its answer is checked, and
  that check is proved to let no cycle through.
- **Moves.** After a commit, each moved article leads to one that exists and hasn't moved. READ then
  gives every audience the same reply or refusal for the old name as for the new one. The rules for
  pages, previews, digests and links cover old names too. VIEW's refusals are only tested, and can
  differ: an old name is `blocked` while its new page is missing or has moved too.
- **Other writers' work.** A commit never replaces or removes an item that changed after the edit's
  VERSION. Nor does it rename a page if one of its translations was added, changed or removed after
  the VERSION of the `moved` line, or of the release's own edit of that translation. The server
  believes the VERSION that you state. If you've stated none, it takes the one in which you opened
  the release, so state it for a text that you fetched before then. That GET gives the right
  VERSION, and that a reply which asks for a newer one names all that you would overwrite or hide,
  are only tested.
- **Stale marks.** After a commit, a translation is marked exactly if its source wording isn't the
  one that it keeps. That covers the snippets that it writes out, however deep. PUT keeps the source
  wording that the release then has, and AMEND that of the release's own PUT, or else of the live
  translation, or else of the one page that's renamed to that name and has one. STALE's list, a
  preview's `stale` lines, the `outdated` refusal and that AMEND is accepted are only tested.
- **Cleared marks.** A preview with no problems lists as cleared exactly the translations that are
  live with no mark once it's committed, and either had one, or were put or amended under a page's
  new name in place of one that had. Their order is only tested, and that each comes once.
- **Privacy.** Until I commit, every reply to a reader or another writer is the same whatever my
  releases hold, including ticks, stamps and refusals. That leaves out how long a reply takes, and
  the store running out of room, which writers share. Signing in, and running each command as the
  writer who signed in, are only tested.

Where all of these stop:
- Reading a text is only tested. That means parsing its tags and conditions, finding its links and
  sections, leaving the `only` line out of its wording, and refusing what's malformed or misplaced.
- Parsing commands, passing them to the proved code and writing replies are only tested. That
  includes dropping a text's leading byte order marks, giving a page byte for byte, writing out
  audiences and patterns, and splitting CHANGES and DIGEST into replies.
- Which problems a preview lists, and that a good release has none, are only tested.
- The proofs take the store's tables to work as documented, and say nothing of a request that panics
  or runs out of memory. That a published page can always be expanded, and that the largest releases
  can be previewed and saved, are only tested.
- Links, cycles, moves and stale marks are proved right on a new server, kept right by COMMIT, and
  untouched by any later change that doesn't raise the version. A second way to publish would need
  its own proof. They aren't checked in the data that a server loads.
- The upgrade of older data is proved to change no live text, mark or version. Which snippets it
  records, and what it does to releases, are only tested.

It's also checked on every write that the live content changes only along with its version, apart
from that one upgrade.

In the tests, two writers' random releases are compared with a plain model, down to each problem,
diff, passage, tick, old name, rename and stale mark. Two servers that differ only in one writer's
releases are given everyone else's random requests, and have to reply alike.

The scripts in slow/ take minutes, so `stet test` leaves them out. Run each in an empty folder, with
PROJECT as this folder's path:

    PROGRAM=$PROJECT/tmp/main PORT=7071 stet run $PROJECT/slow/largest_commits.stet

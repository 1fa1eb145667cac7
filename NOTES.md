# Notes

## Open questions about the spec
- **Should readers still see a translation that is marked stale?** The spec only says to mark it, so
  it stays live, along with its own `{{if}}` tags. Falling back to the source would be safer for
  legal wording. A page that the source hides is hidden in every language.
- **Private to whom?** A release belongs to the one writer who opened it, and can't be shared. Any
  writer may publish, with no second approval.
- **Is a reader's audience to be trusted?** Readers don't sign in, so whoever can connect can read as
  any declared audience. The help site in front is expected to choose the audience.
- **May a draft hold a snippet cycle?** Here it may, so that edits can come in any order. Such a
  release can't be expanded or published.

## Rules that must always hold
1. No published link leads to a page or a section that is hidden from that reader.
2. A published snippet never includes itself, directly or indirectly.
3. The preview lists exactly the pages whose expanded text differs, and for each, exactly the
   audiences who would see it differ.
4. What I previewed is what goes live, all of it together or none of it, even across a crash.
5. Nobody else sees my release until I commit it.
6. My commit never silently overwrites what another writer published meanwhile.
7. A translation is marked stale exactly when its source's wording isn't what was translated.

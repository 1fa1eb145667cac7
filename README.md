# Help article release previews

A content server that expands shared snippets for each device, plan and region, and shows every
reader-visible change before a set of edits is published.

# Notes

## Open questions
None.

## Rules that must always hold
1. A range's summary is what I'd get by combining its items from left to right, each one once, with no inverse and no identity. A range that wraps has the items from its start to the last, and on from the first. If my function isn't quite associative, only the bracketing may differ.
2. Every range of a length that I planned for is answered, wherever it starts. A range of any other length is refused, and costs no call. So is one that ends beyond the items, unless I asked for a cycle.
3. My limit is kept. No query makes more combining calls than a limit on calls, and no more results are stored than a limit on storage.
4. I'm told exactly how many results will be stored, and how many calls that takes, before anything is combined.
5. The pieces that are listed for a range are the ones that its query uses, and they cover it in order, with no gap and no overlap.
6. The package's own code never panics or hangs.
7. I can add the package to my project and release it, whatever my type of item is.
8. Giving lengths never costs me more storage for my limit on calls, or a higher ceiling for my limit on storage.
9. With no calls allowed, I store at most one result for each allowed range, and two more for each item, or four in a cycle.
10. With a call allowed, no cycle, and a shortest above half the items, I store at most two results for each allowed start. That holds under a limit on storage too, unless there's room for a ceiling of no calls, which comes first.

## Other rules
- A sequence may be empty. It then has no range to ask about.
- The summary of a range of one piece is a copy of that piece.
- A plan whose shortest is above the number of items reports that shortest as it was given, and a ceiling of no calls.

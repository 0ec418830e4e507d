# Notes

## Open questions
None.

## Rules that must always hold
1. A range's summary is what I'd get by combining its items from left to right, each one once, with no inverse and no identity. If my function isn't quite associative, only the bracketing may differ.
2. No query makes more combining calls than my limit.
3. I'm told exactly how many results will be stored, and how many calls that takes, before anything is combined.
4. If I limit the stored results, no more than that are stored.
5. The pieces that are listed for a range are the ones that its query uses, and they cover it in order, with no gap and no overlap.
6. The package's own code never panics or hangs.
7. I can add the package to my project and release it, whatever my type of item is.
8. Every range of a length that I planned for is answered, correctly and within my limit on calls, wherever it starts.
9. A range of any other length is refused, and costs no call.
10. Giving lengths never costs me more storage for my limit on calls, or a higher ceiling for my limit on storage.
11. In a cycle, a range that wraps gives what combining its items in order would, from its start to the last item and on from the first, each one once.
12. Unless I ask for a cycle, a range that ends beyond the items is refused.
13. With no calls allowed, I store at most one result for each allowed range, and two more for each item, or four in a cycle.
14. With a call allowed, no cycle, and a shortest above half the items, I store at most two results for each allowed start.

## Other rules
- A limit on stored results doesn't count the items, so every such limit, even 0, can be met.
- The storage needn't be the least possible, and more than half of it may go unused.
- Rule 14 holds under a limit on storage too, unless there's room for a ceiling of no calls, which comes first.
- A limit on calls is a ceiling. A plan may need fewer, as when there are few items. `max_calls()` is only a ceiling too, and may be far above any query, with lengths or without. "Fewest calls" means the lowest ceiling.
- A sequence may be empty. It then has no range to ask about.
- A range of one piece costs no calls, and its summary is a copy of that piece.
- A build that needs more memory than there is ends the program, so look at `plan.stored()` first.
- A range that's empty, backward or outside the items is refused as that, whatever its length. In a cycle, only its start can be outside.
- A bad range's size is always the number of items.
- My limits and lengths cover a cycle's wrapping ranges too, and its plan counts whatever is stored for them. The items are kept once.
- A plan whose shortest is above the number of items reports that shortest as it was given, and a ceiling of no calls.
- For the same lengths, allowing more calls never stores more, and a limit on storage gets the lowest ceiling of any limit on calls that would fit in it.

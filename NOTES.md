# Notes

## Open questions
- **Does a limit on stored results count the items?** The spec doesn't say. Here it doesn't: a stored result is one that the combining function made, so every limit, even 0, can be met.
- **Does the storage have to be the least possible?** The spec only asks that it's reported exactly. The package only searches among evenly spaced dividing points, and the least can be much less: 11 items with 4 calls store 6 results, where 3 would do. How far off it is for long sequences isn't known. A wider search would make planning slower.

## Rules that must always hold
1. A range's summary is what I'd get by combining its items from left to right, each one once, with no inverse and no identity. If my function isn't quite associative, only the bracketing may differ.
2. No query makes more combining calls than my limit.
3. I'm told exactly how many results will be stored, and how many calls that takes, before anything is combined.
4. If I limit the stored results, no more than that are stored.
5. The pieces that are listed for a range are the ones that its query uses, and they cover it in order, with no gap and no overlap.
6. The package's own code never panics or hangs.
7. I can add the package to my project and release it, whatever my type of item is.

## Other rules
- A limit on calls is a ceiling. A plan may need fewer, as when there are few items. `max_calls()` is a ceiling too, and the costliest query may be a few calls under it.
- A sequence may be empty. It then has no range to ask about.
- A range of one piece costs no calls, and its summary is a copy of that piece.
- A build that needs more memory than there is ends the program, so look at `plan.stored()` first.

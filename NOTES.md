# Notes

## Open questions
- **Does "launched once" reach across runs?** It's taken to mean within one run. Nothing is saved, and a run that stops early says where in the list to resume.
- **How near is "near the best", and how much disagreement is "too much"?** The spec gives no numbers. They're 5% and 10% unless the user chooses others.

## Rules that must always hold
1. I never have more jobs running than my maximum, and while photos are waiting the pool is refilled to at least my minimum.
2. No job is killed to make the pool smaller.
3. Each photo is launched once: none twice, and none left out.
4. A trial changes nothing if the baselines on either side of it disagree too much.
5. The pool that's kept is the smallest one near the best throughput that was observed.
6. The pool goes back to its earlier size after every trial, before anything is decided.
7. Every decision is in the log.

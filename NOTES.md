# Notes

## Open questions about the spec
- **Is a ceiling the top of a layer, or the most that it pays?** It's taken as the top, so a layer's event limit is its ceiling less its threshold. The spec doesn't say where "what remains for the year" starts, so each layer is also given a yearly limit.
- **May a window start before the storm's first loss?** Many real hours clauses forbid that, and it can raise the recovery. The spec has no such rule, so a window may start at any hour of the season.
- **Are "later" storms those that are confirmed later, or those that strike later?** They're taken as those that are confirmed later. Storms may be confirmed in any order.

## Rules that must always hold
1. A storm's windows never overlap.
2. No loss counts toward two events, even if I send it twice.
3. What I recover and what I retain add up to the losses that I entered, to the cent, and I never recover more than I lost.
4. No layer pays more for an event than its event limit, or more than it has left for the year.
5. When the server calls a choice of windows the best, no other choice recovers more for that storm.
6. Confirming a storm books exactly the figures that I was shown, once, and takes them from the cover for later storms. Trying windows changes nothing.
7. Whatever the server has answered OK to is still there after a crash.

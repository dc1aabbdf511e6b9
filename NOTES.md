# Notes

## Open questions

- **What is a share a share of?** Here it's the needed time that the day center and the helpers leave to the siblings, whether or not one of them came. So a gap that nobody fills puts everyone behind. The other reading divides only the time that siblings did cover.
- **Does "before the change" mean before it takes effect, or before it's recorded?** Both hold here, because a change can't be backdated. The price is that a family can't enter the changes that it made before it joined.
- **Does a sibling earn credit while a helper is there too?** Here they do, in full, since they covered needed minutes. They earn none during day center hours, when Dad isn't at home.
- **Furthest behind as of when?** Here it's as of the start of each gap, supposing that planned visits happen and that the earlier proposals are taken. Going by today's balances would hand every gap to the same sibling.

## Rules that must always hold

1. Every minute in which Dad needs company and has none is listed as a gap, and no other minute is.
2. A gap is offered first to the available sibling who is furthest behind, and never to one who isn't available.
3. Changing the shares never alters what was owed before the change.
4. Overlapping visits split their credit, so the siblings' credited minutes equal the needed minutes that they covered.
5. A helper sees and confirms only her own shifts.
6. No family sees or changes another's records.

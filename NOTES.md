# Notes

## Open questions
- **Should an adopted scenario disappear?** SPEC.md speaks of a layer that's "folded away", but also
  says that every scenario but the receiving one keeps its figures. So the adopted one stays, as an
  empty layer, until someone deletes it.
- **Should a scenario be able to hold a value against later edits of its parent?** SPEC.md has
  redundant entries removed, so it can't: once its entry has gone as redundant, the scenario follows
  its parent again. That goes for a removal too, if someone later adds the item to the parent.
- **Where do weights come from?** SPEC.md doesn't say. An entry holds a quantity and a unit weight
  together, so scenarios can differ in packing. Correcting a weight in base therefore doesn't reach
  a scenario that has its own entry for that item.

## Rules that must always hold
1. Adopting or deleting a scenario never changes my other scenarios' items or quantities, at any
   step, even if the program is killed or the power fails.
2. I see the receiving scenario entirely as it was, or entirely as the adopted one, and never a mix.
3. An item that I removed never comes back because a layer was folded away.
4. An interrupted command leaves nothing half made that could change what a later command does.
5. A change that I was told is done is never lost, even if others work on the store at once.
6. The report's quantities and total weights are exact.

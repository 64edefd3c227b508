# Notes

## Open questions
- **Should an adopted scenario disappear?** SPEC.md speaks of a layer that's "folded away", but also
  says that every scenario but the receiving one keeps its figures. So the adopted one stays, as an
  empty layer, until someone deletes it.
- **Should a scenario be able to hold a value against later edits of its parent?** SPEC.md has
  redundant entries removed, so it can't: once its entry has gone as redundant, the scenario follows
  its parent again. That goes for a removal too, if someone later adds the item to the parent.
- **Where do weights come from?** SPEC.md doesn't say. An entry holds a quantity and a unit weight
  together, so scenarios can differ in packing. Correcting a weight in base therefore doesn't reach
  a scenario that has its own entry for that item.

## Rules that must always hold
1. Adopting or deleting a scenario never changes my other scenarios' items or quantities, at any
   step, even if the program is killed or the power fails.
2. I see the receiving scenario entirely as it was, or entirely as the adopted one, and never a mix.
3. An item that I removed never comes back because a layer was folded away.
4. An interrupted command leaves nothing half made that could change what a later command does.
5. A change that I was told is done is never lost, even if others work on the store at once.
6. The report's quantities and total weights are exact.

## Other rules
- Adopting a second branch makes the parent exactly that branch, so it undoes what the first
  adoption changed, and brings back an item that the first removed if the second still ships it.
- An adoption prunes every redundant entry of the receiver and of its direct children. A deletion
  prunes the children that it moves. An edit never prunes another layer.
- `set` or `remove` saves no entry if the parent already says the same.
- A quantity is a whole number from 0 up. An item with quantity 0 is still listed, and isn't removed.
- A unit weight has at most three decimal places.
- Names are compared exactly, and sorted by their bytes. They can't be empty, have control
  characters, or begin or end with a space. A scenario's has at most 250 bytes, no slash and no dot
  in front. On a disk that ignores case, `branch` also refuses a name that the disk can't tell from
  another scenario's.
- A sheet changes only the items that it lists. One bad or repeated row refuses all of it. Spaces
  around a cell or a column's name are ignored, and so are other columns.
- Base can't be adopted or deleted.
- A command waits for as long as another one holds the store.
- If any layer is damaged or has lost its parent, every command refuses the store. `init` refuses a
  folder that has a pending.json and no scenarios.
- An adoption or a deletion that may not save one of its files, such as a write-protected layer or a
  link, changes nothing and exits with 3. A dry run doesn't ask that, so it needs only leave to read.
- A layer's file has to be under 1 GiB, which is as much as the JSON reader takes. An edit, adoption
  or deletion that would write a larger one changes nothing, and exits with 3, as does its dry run.

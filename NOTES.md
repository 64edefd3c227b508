# Notes

## Open questions
- **Should a colleague be able to finish my interrupted job in a sticky folder?** The system won't
  let them replace my layers or remove my record. So they can read, but can't change the store until
  I or the folders' owner run a command that changes it. Clearing the sticky bit avoids that.

## Rules that must always hold
1. Adopting or deleting a scenario never changes my other scenarios' items or quantities, at any
   step, even if the program is killed or the power fails.
2. I see the receiving scenario entirely as it was, or entirely as the adopted one, and never a mix.
3. An item that I removed never comes back because a layer was folded away. An adoption never puts
   back what an earlier one changed or removed, unless a planner chose that item's figures for the
   adopted scenario, or I say `--overwrite`.
4. An interrupted command leaves nothing half made that could change what a later command does.
5. A change that I was told is done is never lost, even if others work on the store at once.
6. The report's quantities and total weights are exact.
7. A kill at any point leaves the same entries held, once the job is finished, as an unbroken run
   would.
8. A refused adoption, deletion or sheet changes nothing, and keeps nobody from working.

## Other rules
- An entry that an adoption writes as a shield is *held*, removals included. Every other entry is a
  planner's *own*, as are all that were saved before there were holds.
- A `set`, `remove` or sheet row that succeeds ends that entry's hold, even with the same figures.
  `remove` fails on a held removal, as on any item that isn't shipped, and so leaves the hold.
- An entry that a deletion hands to a child stays held or own. Whatever an adoption changes in the
  receiver is the receiver's own. A hold there stays if the adopted entry only repeats its figures.
- The adopted scenario stays, as an empty layer, until someone deletes it.
- An adoption prunes every redundant entry of the receiver and of its direct children. A deletion
  prunes the children that it moves. An edit never prunes another layer.
- `set` or `remove` saves no entry if the parent already says the same.
- A redundant entry goes, even a removal, and the item then follows the parent. Adding it to the
  parent later is a new choice, and not a reappearance.
- Each entry has its own unit weight, so correcting one in base doesn't reach a scenario that has an
  entry for that item.
- A quantity is a whole number from 0 up. An item with quantity 0 is still listed, and isn't removed.
- A unit weight has at most three decimal places.
- Names are compared exactly, and sorted by their bytes. They can't be empty, have control
  characters, or begin or end with a space. A scenario's has at most 250 bytes, no slash and no dot
  in front. On a disk that ignores case, `branch` also refuses a name that the disk can't tell from
  another scenario's.
- A sheet changes only the items that it lists. One bad or repeated row refuses all of it. Spaces
  around a cell or a column's name are ignored, and so are other columns.
- Base can't be adopted or deleted.
- A store is used from one machine. A command waits for as long as another one holds it.
- A recorded job is never given up, since readers have seen it as done. One that can't be finished
  stops every change until the cause is mended.
- If any layer is damaged or has lost its parent, every command refuses the store. `init` refuses a
  folder that has a pending.json and no scenarios.
- An adoption or a deletion that may not save one of its files, such as a write-protected layer, a
  link, or a colleague's file in a sticky folder, changes nothing and exits with 3. A dry run
  doesn't check that, so any reader may make one.
- A layer's file has to be under 1 GiB, which is as much as the JSON reader takes. An edit, adoption
  or deletion that would write a larger one changes nothing, and exits with 3, as does its dry run.

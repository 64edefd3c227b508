# Notes

## Open questions
None.

## Rules that must always hold
1. Adopting, updating or deleting a scenario never changes my other scenarios' items or quantities,
   at any step, even if the program is killed or the power fails.
2. I see the receiving scenario entirely as it was, or entirely as the adopted one, and never a mix.
   I see an updated one entirely before or entirely after.
3. An item that I removed never comes back because a layer was folded away. An adoption never puts
   back what an earlier one changed or removed, unless a planner chose that item's figures for the
   adopted scenario or the one that it's a copy of, or I say `--overwrite`.
4. An interrupted command leaves nothing half made that could change what a later command does.
5. A change that I was told is done is never lost, even if others work on the store at once.
6. The report's quantities and total weights are exact.
7. A kill at any point leaves the same figures and kinds of entry, once the job is finished, as an
   unbroken run would.
8. A refused adoption, update, deletion or sheet changes nothing, and keeps nobody from working.
9. An update never changes figures that a planner chose for that scenario, except contested ones
   under `--keep parent`. Afterwards the scenario isn't behind.
10. No run of jobs and copies gets a contested choice adopted, unless a planner settled it or I say
    `--overwrite`.
11. A new copy has exactly the figures of its original.
12. Copying changes no other scenario, and a kill leaves either the whole copy or none of it.
13. A command never changes a second store, or figures that it reports as unchanged.
14. Choosing only a quantity never makes a held or contested unit weight my own, where the parent
    has another.
15. Write protection on a file never stops a recorded job from being finished.

## Other rules
- An entry, removals included, is a planner's *own*, *held* or *contested*. One that an adoption or
  an update writes as a shield is held. Older stores open with nothing contested, and those from
  before there were holds with nothing held. Figures differ if the quantity or the unit weight does.
- A job contests an entry in three ways, and an edit never does:
  - An adoption or an update changes an item in a scenario, and a direct child has an own entry that
    differs from the new figures. That's part of the child's `shield` step. Held entries stay held.
  - An adoption changes an item that was held or contested in the receiver. The receiver's other
    changes are its own. An entry there keeps its kind if the adopted one only repeats its figures.
  - A deletion moves a child that has an own entry for an item which the deleted layer had held or
    contested, even with the same figures. An entry that's handed to a child keeps its kind.
- A `set`, `remove` or sheet row that succeeds makes a held or contested entry own, even with the
  same figures. `remove` fails on a removal, as on any item that isn't shipped, and so leaves it.
- A `set` without `--kg`, or a sheet row with an empty unit_kg, is refused if that scenario's entry
  is held or contested, and its parent ships the item at another unit weight. The message names the
  item and both weights. Any weight may be given, even the one that the entry has.
- A scenario is *behind* if it has a held or contested entry that differs from what it inherits.
  `adopt` refuses it without `--overwrite`.
- `update` drops a scenario's held entries, and keeps its own. It's refused if a contested entry
  differs from what's inherited, unless `--keep own` makes them all own or `--keep parent` drops
  them all. Either is allowed if nothing is contested.
- A copy lies on base, and has an entry for just the items whose figures differ from base's. That
  entry is own, unless the original or a layer beneath it is behind on that item. Then it's held if
  the entry that gives the original its figures is held, and otherwise contested.
- The adopted scenario stays, as an empty layer, until someone deletes it.
- An adoption prunes every redundant entry of the receiver and of its direct children, whatever its
  kind, and an update those of the scenario and its direct children. A deletion prunes the children
  that it moves. An edit never prunes another layer.
- `set` or `remove` saves no entry if the parent already says the same.
- A redundant entry goes, even a removal, and the item then follows the parent. Adding it to the
  parent later is a new choice, and not a reappearance.
- Each entry has its own unit weight, so correcting one in base doesn't reach a scenario that has an
  entry for that item.
- A quantity is a whole number from 0 up. An item with quantity 0 is still listed, and isn't removed.
- A unit weight has at most three decimal places.
- Names are compared exactly, and sorted by their bytes. They can't be empty, have control
  characters, or begin or end with a space. A scenario's has at most 250 bytes, no slash and no dot
  in front. On a disk that ignores case, `branch` and `copy` also refuse a name that the disk can't
  tell from another scenario's.
- A sheet changes only the items that it lists. One bad or repeated row refuses all of it. Spaces
  around a cell or a column's name are ignored, even outside its quotes, and so are other columns,
  even with the same name. A repeated item, quantity or unit_kg column refuses the sheet, as does an
  unclosed quote, or anything but spaces beside a quoted cell, such as a tab.
- Base can't be adopted, updated or deleted.
- A store is used from one machine. A command waits for as long as another one holds it.
- A command works on the store that its path named when it began, even if the path comes to name
  another while it runs, or waits for its turn or its sheet. The path may be a link. The folder of
  scenarios may be one that stays inside the store, and pending.json may not be one.
- A recorded job is never given up, since readers have seen it as done. One that can't be finished
  stops every change until the cause is mended. One that an older program recorded is finished by
  today's rules, so its remaining steps may contest entries.
- Whoever the folders allow to replace a recorded job's files can finish it, if they can read the
  store. In sticky folders that's whoever began it, or the folders' owner, and until then a
  colleague can read the store, but can't change it. The files keep their modes, and may become the
  finisher's. One whose group the finisher isn't in may take the finisher's group, and lose its ACL.
- A command that can't finish an earlier job exits with 3, and says that a job is waiting, which one
  unless its record can't be read, and why.
- If any layer is damaged or has lost its parent, every command refuses the store. `init` refuses a
  folder that has a pending.json and no scenarios.
- If any layer's file is a symbolic link, wherever it leads, every command refuses the store with 3,
  names that file, and changes nothing. A hard link is a layer like any other, and a save parts it
  from the file's other names.
- An edit or a new job that may not save one of its files, such as a write-protected layer, or a
  colleague's file in a sticky folder, changes nothing and exits with 3. A dry run doesn't check
  that, so any reader may make one.
- A layer's file has to be under 1 GiB, which is as much as the JSON reader takes. An edit, a copy
  or a job that would write a larger one changes nothing, and exits with 3, as does a dry run.

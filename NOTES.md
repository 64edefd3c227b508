# Notes

README.md explains the words that are used here.

## Open questions
None.

## Rules that must always hold
1. Adopting, updating, deleting or copying a scenario never changes my other scenarios' figures, at
   any step, even if the program is killed or the power fails.
2. I never see a mix of before and after. A scenario that receives an adoption or is updated has all
   of its old figures or all of its new ones. A new copy has exactly its original's, or isn't there.
3. An item that I removed never comes back because a layer was folded away. Unless I say
   `--overwrite`, no run of jobs and copies puts back what an earlier adoption changed or removed,
   except with figures that a planner chose for the adopted scenario or the one that it's a copy of,
   and has settled if they were contested.
4. An interrupted command leaves nothing half made that could change what a later command does. Once
   its job is finished, the figures and kinds of entry are those of an unbroken run.
5. A change that I was told is done is never lost, even if others work on the store at once.
6. A report's quantities and total weights are exact, and figures that it calls unchanged are so.
7. A refused adoption, update, deletion or sheet changes nothing, and keeps nobody from working.
8. An update never changes figures that a planner chose for that scenario, except contested ones
   under `--keep parent`. Afterwards the scenario isn't behind.
9. Choosing only a quantity never makes a held or contested unit weight my own, where the parent has
   another.
10. A command never changes a second store.
11. Write protection on a file never stops a recorded job from being finished.

## Other rules

### Entries
- A job contests an entry in three ways, and an edit never does:
  - An adoption or an update changes an item in a scenario, and a direct child has an own entry that
    differs from the new figures. That's part of the child's `shield` step. Held entries stay held.
  - An adoption changes an item that was held or contested in the receiver. The receiver's other
    changes are its own. An entry there keeps its kind if the adopted one only repeats its figures.
  - A deletion moves a child that has an own entry for an item which the deleted layer had held or
    contested, even with the same figures. An entry that's handed to a child keeps its kind.
- A copy's entry is own, unless the original or a layer beneath it is behind on that item. Then it's
  held if the entry that gives the original its figures is held, and otherwise contested.
- `update --keep` is allowed even if nothing is contested.
- A job prunes a redundant entry whatever its kind. An edit never prunes another layer.
- A redundant entry goes, even a removal, and the item then follows the parent. Adding it to the
  parent later is a new choice, and not a reappearance.
- When a quantity alone is refused for a held or contested item, the message names the item and both
  weights. Any weight may then be given, even the one that the entry has.

### Figures, names and sheets
- A quantity is a whole number from 0 up. An item with quantity 0 is still listed, and isn't removed.
- A unit weight has at most three decimal places.
- Names are compared exactly, and sorted by their bytes. They can't be empty, have control
  characters, or begin or end with a space. A scenario's has at most 250 bytes, no slash and no dot
  in front. On a disk that ignores case, `branch` and `copy` also refuse a name that the disk can't
  tell from another scenario's.
- Spaces around a sheet's cell or a column's name are ignored, even outside its quotes, and so are
  other columns, even with the same name. A repeated item, quantity or unit_kg column refuses the
  sheet, as does an unclosed quote, or anything but spaces beside a quoted cell, such as a tab.
- A sheet that can't be read, or isn't UTF-8, is reported before any fault of the store. A bad row
  is reported after.

### The store
- A command waits for as long as another one holds the store.
- The store's path may be a link. The folder of scenarios may be one that stays inside the store,
  and pending.json may not be one.
- If any layer's file is a symbolic link, wherever it leads, every command refuses the store with 3,
  names that file, and changes nothing. A hard link is a layer like any other, and a save parts it
  from the file's other names.
- If any layer is damaged or has lost its parent, every command refuses the store. `init` refuses a
  folder that has a pending.json and no scenarios.
- A layer's file has to be under 1 GiB, which is as much as the JSON reader takes. An edit, a copy
  or a job that would write a larger one changes nothing, and exits with 3, as does a dry run.
- A dry run doesn't check that the job's files may be written, so any reader may make one.
- A recorded job is never given up. One that can't be finished stops every change with 3 until the
  cause is mended. If its record can't be read, the message can't say which job it is. One that an
  older program recorded is finished by today's rules, so its remaining steps may contest entries.
- If whoever finishes a job isn't in a file's group, that file keeps its mode, but may take the
  finisher's group and lose its ACL.

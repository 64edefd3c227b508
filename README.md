# sealift

Keeps versions of a mine's sea shipment, each saved as differences from another. It can adopt one
into its parent, update one from its parent, or delete one, without changing any other scenario's
figures, even if it's killed or the power fails partway.

Build it with `stet build`, which writes tmp/main, and put that on your PATH as `sealift`.

    sealift init                              # makes ./plans, or the folder that --store names
    sealift set base diesel 900 --kg 180      # 900 units of 180 kg each
    sealift set base lime 40 --kg 1000
    sealift branch late                       # on top of base, or of the one that --from names
    sealift set late diesel 950
    sealift branch lean
    sealift set lean diesel 700
    sealift remove lean lime
    printf 'item,quantity,unit_kg\ntyres,8,2400.5\n' | sealift load lean -
    sealift adopt lean --brief

That prints the steps, and each scenario's weight. Without `--brief`, it also prints every
scenario's items before and after, and with `--dry-run` it saves nothing.

    shield late
    fold base
    prune lean

    scenario   kg before    kg after  figures
    base      202000.000  145204.000  changed
    late      211000.000  211000.000  unchanged
    lean      145204.000  145204.000  unchanged

The adopted scenario stays, as an empty layer. The other commands are `update`, below, and:

    sealift copy late trial    # a new scenario on base, with the figures that late has now
    sealift delete lean        # any scenarios on top of it move to its parent
    sealift list               # every scenario, with its parent and weight, and whether it's behind
    sealift show late          # its items
    sealift diff late          # the entries in its layer, marked if they're held or contested
    sealift reset late lime    # drops one of those, so that the item follows the parent again

In a sheet for `load`, a quantity may be the word `removed`, and an empty unit_kg keeps the item's
weight. A `removed` row refuses the whole sheet unless the scenario or its parent ships that item.
So a sheet that removes an inherited item can be loaded twice. One that removes an item from base
can't, and nor can one that removes an item which only that scenario had.

| Exit code | Meaning |
|-|-|
| 1 | The request or its sheet was refused |
| 2 | The command line is wrong |
| 3 | The store is missing, already there or damaged, a layer would be too large or may not be written, or the disk failed. After a disk failure the change is wholly made or not at all, and `list` or `show` tells which |
| 4 | The command was done, but its output was lost. After a closed pipe, as with `head`, there's no message |

## Combining two plans
After `adopt lean` above, late has the figures that it had, and `diff late` shows how:

    item           inherited              here
    diesel  700 x 180.000 kg  950 x 180.000 kg  contested
    lime                none  40 x 1000.000 kg  held
    tyres    8 x 2400.500 kg              none  held

The adoption wrote the *held* entries, and nobody chose them. The *contested* one is a planner's
choice that lean's conflicts with. While an entry of either kind differs from what late inherits,
late is *behind*, and `adopt late` is refused, since it would undo the first adoption. To have both:

    sealift update late               # refused, because diesel is contested
    sealift update late --keep own    # keeps the 950 diesel, and takes lean's lime and tyres
    sealift adopt late                # base now ships 950 diesel, 8 tyres and no lime

`update` drops the held entries, so that those items follow the parent, and keeps late's own.
`--keep own` keeps every contested entry too, and `--keep parent` drops them all. It takes
`--dry-run` and `--brief`, and prints the same report as an adoption. The scenarios on top of late
keep their figures, so they may be behind in their turn.

You can also settle one item at a time. Unlike an update, an edit reaches the scenarios on top, and
marks no conflict there. Either:
- `reset` it, to follow the parent, or
- choose its figures, even the same ones, with `set`, `remove` or a sheet. To keep a removal, use a
  sheet's `removed` row, since `remove` needs an item that's shipped. If the parent ships the item
  at another unit weight, a quantity alone is refused: give the right one, with `--kg` or unit_kg.

`adopt late --overwrite` adopts the held and contested entries as they are.

A planner's entry is also contested if an adoption or a deletion puts it in the place of a held or
contested one, since it was chosen without the change that that one hid.

## Copying a plan
A branch follows later edits of its parent, and can only reach base through it. To try a variant and
keep the plan beside it, use `copy SCENARIO NEW`. NEW lies directly on base, however many layers up
SCENARIO is, and has an entry for each item whose figures differ from base's. It follows base where
it has no entry, and no other layer. The scenarios on top of SCENARIO aren't copied.

One adoption takes a copy into base, unless the copy is behind. That happens if SCENARIO, or a layer
beneath it, is behind on an item for which the copy has an entry. The entry is then held or
contested, so that a copy can't undo an earlier adoption either. Settle it as above.

## How it works
Each layer is a file, plans/scenarios/NAME.json, and each step replaces one file by an atomic
rename, with syncs in between. Commands take turns by `flock`. An adoption has three kinds of step:
1. **Shield.** Each other branch of the parent gets held entries for the values about to change, and
   its own entries that differ from the new values are contested.
2. **Fold.** The parent takes all of the chosen changes, in one write.
3. **Prune.** Entries that only repeat what's inherited are removed.

An update shields the scenario's children, changes the scenario in one write, and then prunes them.

A command opens the store's folders once, and reaches every file through them. So if the store is
moved, or a link to it is repointed, a command that has begun finishes in the one that it opened.

Once it's known that the job's files fit and may be written, the job is recorded in
plans/pending.json. If it's cut off after that, readers see it as done, and the next command that
changes the store finishes it, even if its files are write-protected. If that fails, as on a full
disk, the message says which job is waiting. Mend the cause that it names, and try again. **Never
delete pending.json:** that would take back a job that readers have seen as done.

A store from before there were held entries opens as it is, with every entry a planner's own, even
an old shield. One from before there were contested entries opens with none, so an earlier conflict
isn't marked. Once a store has an entry or a job of a newer kind, an older program can't read it.

Keep the store on a disk with a journal, and use it from one machine. On FAT, a power cut during a
rename can lose the file, and on NFS or SMB the locks may not reach other machines.

## Sharing a store
Use folders of mode 2775 that belong to the planners' group, and have every planner set umask 002:

    chgrp -R planners plans
    chmod -R g+w plans
    chmod 2775 plans plans/scenarios

Anyone in the group can then change any scenario, and finish anyone's job. With mode 2770 and umask
007, nobody outside the group can read it either. Other settings are stricter:

| Setting | What changes |
|-|-|
| umask 022 | A new scenario's file can only be written by its planner. Anyone else's edit of it is refused, as is a new job that has to rewrite it, such as an adoption that would shield it |
| mode 3775 (sticky) | Only a file's owner and the folders' owner may replace or remove it, so anyone else's edit or job that needs it is refused. A job that's cut off has to be finished by whoever began it, or by the folders' owner |
| umask 077 | Don't use it. Colleagues can't read your new files, and so can't use the store at all |

Under umask 002 or 022, whoever the folders allow to replace a waiting job's files can finish it,
with any command that changes the store. A file that's saved keeps its mode, but becomes yours
unless you're root. So under umask 022 or in sticky folders, its planner may no longer be able to
change it.

## What's proved
The proofs are about the layers in memory. That the files end up the same is only tested.

After each step of a job, which is an adoption, an update or a deletion:
- Every scenario has exactly the same items, quantities and unit weights, except the one that
  receives the adoption, or is updated or deleted.
- The receiving scenario has all of its old figures or all of the adopted ones. An updated one has
  all of its old figures or all of its new ones.
- No scenario regains an item, except the receiver, when the adopted scenario ships it, and an
  updated one, when its removal was held or contested.
- The step changes only the layer that it names, so one file is enough to save it.

About a job's steps, taken together:
- They fail if the scenario is missing or is base, if an update without `--keep` meets a contested
  entry that differs from the parent, or if a save fails, and in no other case. The checks that come
  first may also refuse a job: for adopting a scenario that's behind, or for a file that would be
  too large or may not be written.
- Run in memory, as for a dry run, they always end, and never panic. That doesn't cover a real job's
  waits for the disk or a lock, or those checks.
- A finished adoption leaves the receiver with the adopted figures, and no redundant entry in the
  receiver or its children.
- A finished update keeps the figures of the scenario's own entries, and of its contested ones
  unless I said `--keep parent`. Every other item has the parent's figures. The scenario isn't
  behind, has only own entries, and neither it nor its children have a redundant one.
- A finished deletion leaves the scenario gone, and no redundant entry in its former children.
- A finished job leaves its new shields held, and contests entries in just the three ways that
  NOTES.md lists. An adoption's other changes are the receiver's own, as are the entries that an
  update keeps. Every other entry that remains keeps its kind, even if it's handed to a child.
- Each own entry that a finished job leaves was already a planner's own, there or in the adopted or
  deleted layer, unless I said `--keep own` or adopted a scenario that was behind.

About edits and figures:
- `set`, `remove`, `reset` and a sheet's removal change only that item's entry in that layer. They
  keep an entry only if it differs from the parent, and then as a planner's own. `branch` only adds
  an empty layer. Each is refused in just the cases that its claim in src/edits.stet lists.
- Without `--overwrite`, the check before an adoption passes just when the scenario has a parent,
  and isn't behind. Each figure in which they differ is then an own entry.
- A scenario counts as behind just when a held or contested entry differs from its parent.
- `set` gives the item the quantity and unit weight that were asked for. With no weight, it keeps
  the one that the item has in that scenario. That never makes a held or contested weight a
  planner's own where the parent has another.
- Resolving a scenario takes each item from the nearest layer that mentions it.
- A cargo's total weight is the exact sum of its lines.

About a copy:
- It has exactly its original's items, quantities and unit weights, and no other scenario's layer or
  figures change. It's refused just when the original is missing or the name is taken, though
  saving it can still fail.
- It lies on base, and has an entry for just the items that differ from base, each of the kind that
  NOTES.md gives.
- It's behind just when the original, or a layer beneath it, is behind on one of those items.
- Each of its own entries has figures that were a planner's own in the original or a layer beneath
  it, or removes an item that none of those ships.

About the store, where the proofs stop at the calls that read and write files:
- A job is recorded only after the command has looked for an earlier record, and run any job that it
  found there to its end, unless that's a deletion whose scenario has already gone.
- An adoption of a scenario that's behind is only recorded if I said `--overwrite`. That a dry run
  makes the same check is only tested.
- No layer is saved that's over the JSON reader's limit. Its size is checked on every save.
- If a store is accepted, its tree has a scenario for each layer that was listed, and building the
  tree changes no layer. Listing and decoding the files is only tested.
- If `branch`, `copy`, `set`, `remove` or `reset` makes an edit, or `adopt`, `update` or `delete`
  starts a job, it's the one in the parsed command line. A dry run starts no job. That an edit saves
  the layer that it changed, and that a command uses the store that I named, are only tested.
- The compiler checks that the store's functions for readers and dry runs only read, lock and sync.

## What's only tested
- That every step is saved, whole and in order, and that an interrupted job ends as an unbroken
  one would, with the same kinds of entry, whichever command comes next. Simulations try kills,
  power cuts and disk failures, and test/kill.py kills the real program at each write, sync, rename
  and removal. It needs strace, and skips itself without it.
- That a copy is saved whole or not at all, which is tried in the same ways.
- That over any run of commands, an adoption without `--overwrite` only changes a figure to one that
  a planner chose, and has settled if it was contested. The proofs cover one job at a time.
- That an adoption or an update changes no scenario's parent, and that a deletion moves its children
  just one layer down.
- That write protection never stops a recorded job, that its files keep their modes, and that a
  command which can't finish one says so. test/sharing.py tries that on a colleague's files.
- That a new job which may not write one of its files is refused whole, and that on a disk that
  ignores case, a new scenario never takes another's file. Both are tried on a simulated disk.
  test/sharing.py tries sticky folders on the real one. It needs root, and skips itself otherwise.
- That a command reads and changes just one store, if that's replaced at any of its file operations.
  test/replaced.py tries a command that's waiting, on the real disk.
- That commands which run at once act as if they took turns, and that readers can't keep a writer
  out.
- The command line, sheets, the files' format, and all that's printed, including a report's
  "changed" and "unchanged". Generated commands are compared with a plain model, src/model.tests.
- That a damaged store is refused, as is one with a symbolic link for a layer, and a sound one
  isn't.
- That a layer of the largest size reads back, and that a job which would outgrow it is refused
  before it's recorded. test/largest.py tries that at the real size, and skips itself without 3 GiB
  of disk and 10 GiB of memory. test/largest_copy.py does so for a copy, and needs 6 and 16.

With 200 scenarios of 50,000 items, an adoption or an update takes about 2 seconds, or 7 with the
full report, or 12 if it changes every item. Copying one that's 200 layers up takes half a second.

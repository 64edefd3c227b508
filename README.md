# sealift

sealift is a Linux command for planners who compare many versions of a mine's yearly sea shipment.
Each version is saved as its differences from another. When you choose one, sealift merges it into
the version that it came from, and every other version keeps exactly the same items and quantities,
even if the program is killed or the power fails partway.

Build it with `stet build`, and put the file that this writes, tmp/main, on your PATH as `sealift`.
The examples on this page are one session, which you can run from top to bottom in an empty folder.

## Making some plans
One version of the shipment is a *scenario*. It lists items, and an item's *figures* are its
quantity and the weight of one unit. The first scenario is named base. Every other one lies on top
of a *parent*, and is that parent's *child*.

A scenario saves only its *layer*, which has an *entry* for each item that it changes, adds or
removes. It *inherits* every other item from its parent, so it follows later edits there. All the
layers are kept in a folder, the *store*, which is ./plans unless you name another with `--store`.

Here base ships diesel and lime, and has two children. The one named late takes more diesel, and
lean takes less, drops the lime and adds tyres.

```console
$ sealift init
$ sealift set base diesel 900 --kg 180
$ sealift set base lime 40 --kg 1000
$ sealift branch late
$ sealift set late diesel 950
$ sealift branch lean
$ sealift set lean diesel 700
$ sealift remove lean lime
$ sealift set lean tyres 8 --kg 2400.5
$ sealift show lean
item          quantity   unit kg          kg
diesel             700   180.000  126000.000
tyres                8  2400.500   19204.000
total weight                      145204.000
```

## Adopting a plan
To *adopt* a scenario is to give its figures to its parent, which is called the *receiver*. That
would change late too, since late inherits from base. So late first gets *shields*, which are
entries that keep the figures it had. Then lean is *folded* into base. Last, entries that only
repeat what's inherited are *redundant*, and are *pruned* away.

```console
$ sealift adopt lean --brief
shield late
fold base
prune lean

scenario   kg before    kg after  figures
base      202000.000  145204.000  changed
late      211000.000  211000.000  unchanged
lean      145204.000  145204.000  unchanged
```

The report lists those steps, and then each scenario's weight. Without `--brief`, it also lists
every scenario's items before and after. With `--dry-run`, it's printed and nothing is saved. The
adopted scenario stays, with an empty layer, until someone deletes it.

## Combining two plans
After that adoption, `diff` shows the entries with which late has kept its figures:

```console
$ sealift diff late
item           inherited              here
diesel  700 x 180.000 kg  950 x 180.000 kg  contested
lime                none  40 x 1000.000 kg  held
tyres    8 x 2400.500 kg              none  held
```

There are three kinds of entry:
- An *own* entry is one that a planner chose. It has no mark.
- A *held* entry is a shield, so nobody chose it.
- A *contested* entry is a planner's choice that an adopted one conflicts with. An own entry also
  becomes contested if an adoption or a deletion puts it in the place of a held or contested one,
  since it was chosen without the change that that one hid.

A scenario is *behind* while a held or contested entry differs from what it inherits, in quantity or
in unit weight. Adopting it would undo an earlier adoption, so that's refused unless you say
`--overwrite`, which adopts those entries as they are. To have both plans, *update* late first:

```console
$ sealift update late --keep own --brief
update late

scenario   kg before    kg after  figures
base      145204.000  145204.000  unchanged
late      211000.000  190204.000  changed
lean      145204.000  145204.000  unchanged
$ sealift adopt late --brief
shield lean
fold base
prune late

scenario   kg before    kg after  figures
base      145204.000  190204.000  changed
late      190204.000  190204.000  unchanged
lean      145204.000  145204.000  unchanged
$ sealift show base
item          quantity   unit kg          kg
diesel             950   180.000  171000.000
tyres                8  2400.500   19204.000
total weight                      190204.000
```

An update drops the held entries, so that those items follow the parent, and keeps the own ones.
If a contested entry differs from the parent, it's refused unless you choose a side. `--keep own`
makes every contested entry own, and `--keep parent` drops them all. The scenario's children are
shielded and keep their figures, so they may be behind in their turn.

You can also *settle* a held or contested entry by itself, in either of two ways. Unlike an update,
such an edit reaches the scenarios on top.
- `reset` the item, so that it follows the parent.
- Choose its figures, even the same ones, with `set`, `remove` or `load`, which is described below.
  Only `load` can keep a removal, since `remove` needs an item that's shipped. If the parent ships
  the item at another unit weight, a quantity alone is refused, and you have to give the weight too.

## Copying a plan
A child follows later edits of its parent, and can only reach base through it. To try a variant and
keep the plan beside it, make a *copy*. A copy lies directly on base, however many layers up its
original is, and has an entry for each item whose figures differ from base's. It follows base where
it has no entry, and no other layer. The scenarios on top of the original aren't copied.

```console
$ sealift branch wet
$ sealift set wet diesel 1000
$ sealift branch wetter --from wet
$ sealift set wetter tyres 12
$ sealift copy wetter trial
$ sealift list
scenario  parent  entries  items    total kg
base      -             2      2  190204.000
late      base          0      2  190204.000
lean      base          1      2  145204.000  behind
trial     base          2      2  208806.000
wet       base          1      2  199204.000
wetter    wet           1      2  208806.000
```

One adoption takes a copy into base, unless the copy is behind. That happens if the original, or a
layer beneath it, is behind on an item for which the copy has an entry. The entry is then held or
contested, so that a copy can't undo an earlier adoption either. Settle it as above.

## Loading a sheet
`load` sets many items at once from a *sheet*, which is a CSV file with the columns item, quantity
and unit_kg. Give it the file's name, or `-` for standard input.

```console
$ printf 'item,quantity,unit_kg\nrope,4,12.5\ndiesel,980,\ntyres,removed,\n' | sealift load trial -
$ sealift diff trial
item           inherited              here
diesel  950 x 180.000 kg  980 x 180.000 kg
rope                none     4 x 12.500 kg
tyres    8 x 2400.500 kg              none
```

A sheet changes only the items that it lists, and one bad or repeated row refuses all of it. An
empty unit_kg keeps the item's weight. A quantity may be the word `removed`, if the scenario or its
parent ships that item. So a sheet that removes an inherited item can be loaded twice. One that
removes an item from base can't, and nor can one that removes an item which only that scenario had.

## All the commands
| Command | What it does |
|-|-|
| `init` | It makes a store with an empty base. |
| `branch NEW` | It starts a scenario on top of base, or of the one that `--from` names. |
| `copy SCENARIO NEW` | It makes a scenario on base with the other's figures. |
| `set SCENARIO ITEM QUANTITY` | It sets an item's quantity. `--kg` sets its unit weight, which a new item needs. |
| `remove SCENARIO ITEM` | It takes an item out of a scenario. |
| `reset SCENARIO ITEM` | It drops an entry, so that the item follows the parent again. |
| `load SCENARIO FILE` | It sets and removes items from a sheet. |
| `show SCENARIO` | It prints a scenario's items and weight. |
| `diff SCENARIO` | It prints the entries in a scenario's layer, and marks those that are held or contested. |
| `list` | It prints every scenario with its parent and weight, and says if it's behind. |
| `adopt SCENARIO` | It gives a scenario's figures to its parent. |
| `update SCENARIO` | It lets a scenario's held items follow its parent again. |
| `delete SCENARIO` | It deletes a scenario. Its children move to its parent, and keep their figures. |

An adoption, an update or a deletion is called a *job*, and may change several layers. All three
print the same report, and take `--brief` and `--dry-run`.

## When a command fails
| Exit code | Meaning |
|-|-|
| 1 | The request or its sheet was refused. |
| 2 | The command line is wrong. |
| 3 | The store is missing, already there or damaged, a layer would be too large or may not be written, or the disk failed. After a disk failure the change is wholly made or not at all, and `list` or `show` tells which. |
| 4 | The command was done, but its output was lost. After a closed pipe, as with `head`, there's no message. |

Before a job changes any layer, it's *recorded* in plans/pending.json. If it's cut off after that,
it's *waiting*. Commands that only read see it as done, and the next one that changes the store
finishes it first, even if its files are write-protected. If that fails, as on a full disk, the
message says which job is waiting, and why. Mend that cause, and try again. **Never delete
pending.json,** since that would take back a job that others have seen as done.

## Limits
- Each entry has its own unit weight, so correcting one in base doesn't reach a scenario that has an
  entry for that item. Adopting that scenario can then take back the corrected weight.
- A choice that matches the parent isn't kept as an entry, so a later conflict with it isn't marked.
  Nor does `reset`, or any other edit, mark a conflict in the scenarios on top.
- Updating a copy takes base's figures, and not those of the layers that the copy skipped.
- A job that's waiting for room on the disk blocks `delete` too, so you can't make room that way.
- Names that only look alike, such as two Unicode spellings of "café", are different items.
- A sheet that's cut short in its last number still loads, so 1000 kg may be read as 10.
- A store from before there were held entries opens with every entry own, even an old shield. One
  from before there were contested entries opens with none, so an earlier conflict isn't marked.
  Once a store has an entry or a job of a newer kind, an older program can't read it.
- Keep the store on a disk with a journal, and use it from one machine. On FAT, a power cut during a
  save can lose a layer, and on NFS or SMB, commands on other machines may not wait their turn.

With 200 scenarios of 50,000 items, an adoption or an update takes about 2 seconds, or 7 with the
full report, or 12 if it changes every item. Copying one that's 200 layers up takes half a second.

## Sharing a store
Give the store's two folders, plans and plans/scenarios, mode 2775. Have the planners' group own
them and their files, with leave to write, and have every planner set umask 002. For a group named
planners, that takes `chgrp -R planners plans`, `chmod -R g+w plans` and
`chmod 2775 plans plans/scenarios`.

Anyone in the group can then change any scenario, and finish anyone's job. With mode 2770 and umask
007, nobody outside the group can read the store either. Other settings are stricter:

| Setting | What changes |
|-|-|
| umask 022 | A new scenario's file can only be written by its planner. Anyone else's edit of it is refused, as is a new job that has to rewrite it, such as an adoption that would shield it. |
| mode 3775, which makes the folders *sticky* | Only a file's owner and the folders' owner may replace or remove it, so anyone else's edit or job that needs it is refused. A waiting job has to be finished by whoever began it, or by the folders' owner. |
| umask 077 | Don't use it. Colleagues can't read your new files, and so can't use the store at all. |

Under umask 002 or 022, whoever the folders allow to replace a waiting job's files can finish it,
with any command that changes the store. Sharing has limits too:
- A file that you save keeps its mode, but becomes yours unless you're root. So under umask 022, its
  planner may no longer be able to change it. In sticky folders, a layer that the folders' owner
  saves becomes theirs, and its planner can then only copy it.
- In sticky folders, a killed `copy` or `branch` keeps colleagues from using that name, until its
  planner or the folders' owner makes a change.
- In folders that aren't sticky, a colleague may delete a layer that they can't edit.

## How it works
Each layer is a file, plans/scenarios/NAME.json. Each step of a job replaces one file by an atomic
rename, with syncs in between, and commands take turns by `flock`. A job is only recorded once it's
known that its files fit and may be written.

An adoption shields each other child of the receiver, and contests that child's own entries that
differ from the new figures. It then changes the receiver in one write, and prunes the children. An
update does the same to the scenario and its children. A deletion moves each child down with the
entries that it needs, and then removes the layer.

A command opens the store's folders once, and reaches every file through them. So if the store is
moved, or a link to it is repointed, a command that has begun finishes in the one that it opened,
even if it was waiting for its turn or its sheet.

NOTES.md has the finer rules, and AGENTS.md says where the code is.

## What's proved
`stet prove` checks the claims that are written in the code, for every input. They're about the
layers in memory. That the files end up the same is only tested.

These hold after each step of a job:
- Every scenario has exactly the same items, quantities and unit weights, except the one that
  receives the adoption, or is updated or deleted.
- The receiver has all of its old figures or all of the adopted ones. An updated scenario has all
  of its old figures or all of its new ones.
- No scenario regains an item, except the receiver, when the adopted scenario ships it, and an
  updated one, when its removal was held or contested.
- The step changes only the layer that it names, so one file is enough to save it.

These hold for a job's steps, taken together:
- They fail if the scenario is missing or is base, if an update without `--keep` meets a contested
  entry that differs from the parent, or if a save fails, and in no other case. The checks that come
  first may also refuse a job: for adopting a scenario that's behind, or for a file that would be
  too large or may not be written.
- Run in memory, as for a dry run, they always end, and never panic. That doesn't cover a real job's
  waits for the disk or a lock, or those checks.
- A finished adoption leaves the receiver with the adopted figures, and no redundant entry in the
  receiver or its children.
- A finished update keeps the figures of the scenario's own entries, and of its contested ones
  unless you said `--keep parent`. Every other item has the parent's figures. The scenario isn't
  behind, has only own entries, and neither it nor its children have a redundant one.
- A finished deletion leaves the scenario gone, and no redundant entry in its former children.
- A finished job leaves its new shields held, and contests entries in just the three ways that
  NOTES.md lists. An adoption's other changes are the receiver's own, as are the entries that an
  update keeps. Every other entry that remains keeps its kind, even if it's handed to a child.
- Each own entry that a finished job leaves was already a planner's own, there or in the adopted or
  deleted layer, unless you said `--keep own` or adopted a scenario that was behind.

These hold for edits and figures:
- `set`, `remove`, `reset` and a sheet's removal change only that item's entry in that layer. They
  keep an entry only if it differs from the parent, and then as a planner's own. `branch` only adds
  an empty layer. Each is refused in just the cases that its claim in src/edits.stet lists.
- Without `--overwrite`, the check before an adoption passes just when the scenario has a parent,
  and isn't behind. Each figure in which they differ is then an own entry.
- A scenario counts as behind just when a held or contested entry differs from its parent.
- `set` gives the item the quantity and unit weight that were asked for. With no weight, it keeps
  the one that the item has in that scenario. That never makes a held or contested weight a
  planner's own where the parent has another.
- A scenario takes each item's figures from the nearest layer that mentions it.
- The total weight of a scenario's items is the exact sum of their weights.

These hold for a copy:
- It has exactly its original's items, quantities and unit weights, and no other scenario's layer or
  figures change. It's refused just when the original is missing or the name is taken, though
  saving it can still fail.
- It lies on base, and has an entry for just the items that differ from base, each of the kind that
  NOTES.md gives.
- It's behind just when the original, or a layer beneath it, is behind on one of those items.
- Each of its own entries has figures that were a planner's own in the original or a layer beneath
  it, or removes an item that none of those ships.

These hold for the store, where the proofs stop at the calls that read and write files:
- A job is recorded only after the command has looked for an earlier record, and run any job that it
  found there to its end, unless that's a deletion whose scenario has already gone.
- An adoption of a scenario that's behind is only recorded if you said `--overwrite`. That a dry run
  makes the same check is only tested.
- No layer is saved that's over the JSON reader's limit of 1 GiB. Its size is checked on every save.
- If a store is accepted, it has a scenario for each layer that was listed, and stacking them on
  their parents changes none. Listing and decoding the files is only tested.
- If `branch`, `copy`, `set`, `remove` or `reset` makes an edit, or `adopt`, `update` or `delete`
  starts a job, it's the one in the parsed command line. A dry run starts no job. That an edit saves
  the layer that it changed, and that a command uses the store that you named, are only tested.
- The compiler checks that the store's functions for readers and dry runs only read, lock and sync.

## What's only tested
`stet test --scripts` tries these, on a simulated machine and with the built program:
- Every step is saved, whole and in order, and an interrupted job ends as an unbroken one would,
  with the same kinds of entry, whichever command comes next. Simulations try kills, power cuts and
  disk failures, and test/kill.py kills the real program at each write, sync, rename and removal. It
  needs strace, and skips itself without it.
- A copy is saved whole or not at all, which is tried in the same ways.
- Over any run of commands, an adoption without `--overwrite` only changes a figure to one that a
  planner chose, and has settled if it was contested. The proofs cover one job at a time.
- An adoption or an update changes no scenario's parent, and a deletion moves its children just one
  layer down.
- Write protection never stops a recorded job, its files keep their modes, and a command that can't
  finish one says so. test/sharing.py tries that on a colleague's files.
- A new job that may not write one of its files is refused whole, and on a disk that ignores case, a
  new scenario never takes another's file. Both are tried on a simulated disk. test/sharing.py tries
  sticky folders on the real one. It needs root, and skips itself otherwise.
- A command reads and changes just one store, if that's replaced at any of its file operations.
  test/replaced.py tries a command that's waiting for its turn, on the real disk.
- Commands that run at once act as if they took turns, and readers can't keep a writer out.
- The command line, sheets and saved files are read rightly, and all that's printed is right,
  including a report's "changed" and "unchanged". Generated commands are compared with a plain
  model, src/model.tests, and test/readme.py runs the examples on this page.
- A damaged store is refused, as is one with a symbolic link for a layer, and a sound one isn't.
- A layer of the largest size reads back, and a job that would outgrow it is refused before it's
  recorded. test/largest.py tries that at the real size, and skips itself without 3 GiB of disk and
  10 GiB of memory. test/largest_copy.py does so for a copy, and needs 6 and 16.

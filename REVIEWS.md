# Reviews

Of the bugs below, both of the first review's are fixed, as are 1 and 3 of the second's. So is the
second's point 3 for the owner. Its bug 2 is open, and so is its bug 4 in sticky folders.

## 2027-01-09, after `copy` was added

### What was tried
All of it was on the built program.
- About 48,000 random commands against a model of the rules in NOTES.md, written for this review.
  It compared the saved layers, the exit codes, the reports' weights and verdicts, and dry runs.
  About 7,000 jobs and copies were also cut off at a sync, by a kill or a disk error, and then
  finished. Nothing differed.
- Six writers that copied, updated, adopted and deleted at once, beside three readers. All 180
  changes were kept.
- About 40 odd sheets, odd and 250-byte names, the largest numbers, closed and full streams, files
  cut short, hard and symbolic links, and one store inside another.
- Up to 5,000 scenarios, 2,000 layers deep, or 1,000,000 items. The slowest command took 21 s.

Not tried: power cuts, stores shared between users, disks that ignore case, and layers near 1 GiB.

### Bugs, worst first
**1. If one layer's file is a link to another's, a job changes a scenario that it reports as
unchanged, and a deletion leaves a store that no command opens.**

    sealift init
    sealift set base diesel 900 --kg 180
    sealift branch late
    sealift set late diesel 950
    sealift branch trial --from late
    sealift set trial diesel 700
    ln -s late.json plans/scenarios/current.json    # `list` now has a scenario named current
    sealift adopt trial --brief
    sealift list
    sealift delete late --brief
    sealift list

- Right: current keeps its 950 diesel through both jobs (SPEC.md, and rules 1 and 6). Or else the
  job or the store is refused with 3, and nothing changes, as when a job has to save a link.
- Seen: `adopt` exits with 0 and reports `current  171000.000  171000.000  unchanged`, but `list`
  then gives current 126000.000 kg. `delete` also exits with 0, and calls current unchanged. After
  it, `list`, `set` and even `delete current` exit with 3, "current.json: no such file or folder",
  until the link is removed by hand.

**2. A sheet is refused over spaces and columns that are meant to be ignored.** This is minor, since
it says so and changes nothing.

    printf 'item,quantity,unit_kg,note,note\nlime,40,1000,a,b\n' | sealift load base -
    printf 'quantity, item, unit_kg\n5, "bolts, M12", 2\n' | sealift load base -
    printf 'item,quantity,unit_kg\n"bolts, M12" ,5,2\n' | sealift load base -

- Right: each one loads. NOTES.md says, "Spaces around a cell or a column's name are ignored, and so
  are other columns."
- Seen: each exits with 1. The messages are "two columns have the same name", "an unquoted cell
  contains a quote" and "there's text after a cell's closing quote".

### For the owner to decide
The program does each of these as README.md or NOTES.md says, but they could hurt.

1. **Updating a copy that's behind can give it figures that neither plan wanted.** This bears on the
   open question in NOTES.md. Base ships 40 lime, and plan raises that to 45. lean and late lie on
   plan, and lean removes the lime. After `adopt lean` and `copy late x`, `adopt x` is refused as it
   "would undo an earlier adoption", though nothing was ever adopted into base. The ticket says that
   one adoption takes a copy into base. The message suggests `update`, and `update x --keep own`
   gives x base's 40 lime, which is neither late's 45 nor the adopted removal. An item that only
   plan had added drops out of x altogether. The update's report does show the change. Deleting plan
   and then updating late loses such an item too.
2. **A choice that matches the parent is forgotten, so a later conflict isn't marked.** a and b both
   remove lime, and a is adopted, which prunes b's removal. A new branch adds 45 lime, and is
   adopted. b's removal is now only held, so a plain `update b` ships the lime. Likewise, after
   `set late diesel 900` on a base that has 900, and an adoption of 700, `update late` takes the 700
   with no `--keep`. Rule 9 reads as if both choices were safe.
3. **`reset` hides a conflict that `update` would mark.** v lies on late and raises lime to 45, and
   an adoption removes lime from base. After `reset late lime`, which the refusal of `adopt late`
   suggests, `adopt v` and `adopt late` put lime back in base with no warning.
4. **An adoption takes back a corrected unit weight.** late changes only lime's quantity. Then
   `set base lime 40 --kg 1000` corrects its weight from 100 kg. `adopt late` isn't refused, and
   base's lime weighs 100 kg again.
5. **A recorded job that has no room also blocks `delete`,** so deleting a scenario can't make the
   room. This was tried with a limit on file size. Lifting the limit let the job finish.
6. **In a store from before there were holds, an old shield counts as a planner's own,** so adopting
   that scenario still puts back what an earlier adoption removed.
7. **Names that look alike are different items.** A sheet that has "café" in both of Unicode's
   spellings, or a name with and without a zero-width space, ships both.

## 2027-01-09, a second look at the same program

### What was tried
All of it was on the built program, and mostly where the review above didn't look.
- Stores shared through a group, sticky or not, under umasks 002, 022 and 077, with commands killed
  partway. As in test/sticky.py, the program ran without privileges, and a colleague was played by
  changing the files' owners.
- A store that's replaced, or whose link is repointed, during a command. About 20 odd store paths.
- 5,440 runs that each failed one system call, in jobs, edits, copies, reads and recoveries. Each
  left all of the change or none, and the next command worked. So did four catchable signals.
- For power cuts, the order of the real system calls. Each file is synced before its rename, and
  each rename or removal before the next one, and before any report.
- About 150 odd names through branches, edits, copies and jobs, items with nearly every Unicode
  character, and about 55 odd rows and numbers. Each was read rightly, or refused.
- A layer of 950 MB, with 14,500,000 items, whose adoption took 136 s and 8 GB. An adoption that
  changed all 50,000 items beneath 200 scenarios took 11 s, where README.md says about 2.

Not tried: real power cuts, and disks that ignore case.

### Bugs, worst first
**1. If the store is replaced during a command, the command overwrites layers of the new store with
those of the old one, and exits with 0.** Here `plans` is a link to the current year's store.

    sealift -s y26 init
    sealift -s y27 init
    sealift -s y27 set base tyres 8 --kg 2400
    sealift -s y27 branch other
    ln -s y26 plans
    sealift set base lime 40 --kg 1000
    sealift branch lean
    sealift set lean lime 30
    # strace only slows the job, by 2 s
    strace -o /dev/null -e inject=renameat:delay_exit=2s:when=1 sealift adopt lean --brief &
    sleep 1; ln -sfn y27 plans; wait
    sealift -s y27 list

- Right: y27 keeps its 8 tyres, in base and in other (rules 1 and 5). The job is done in y26, or
  stops with 3.
- Seen: it exits with 0 and an ordinary report. y27's base and other now ship 30 lime and no tyres,
  and y27 has gained a scenario named lean. Its old base is gone for good. y26 is left with a
  pending.json.
- Restoring a backup at that moment, by `mv plans old; mv backup plans`, overwrites the backup in
  the same way.
- It needs no strace on a larger store: a job that shielded 29 scenarios on 50,000 items took 2 s,
  and did the same. So did a plain `set` on a base of 1,000,000 items, which also left y26 without
  the edit that it had called done.

**2. In sticky folders, an adoption by the folders' owner takes colleagues' scenarios away from
them.** plans and plans/scenarios have mode 3775 and belong to lead, who isn't root. lead and ann
are in their group, and have umask 002. base is lead's, and ships diesel and lime as in README.md.

    ann:   sealift branch late
    ann:   sealift set late diesel 950
    lead:  sealift branch lean
    lead:  sealift remove lean lime
    lead:  sealift adopt lean --brief
    ann:   sealift update late
    ann:   sealift set late diesel 960
    ann:   sealift delete late

- Right: ann can still update, edit and delete her own scenario. Or else the adoption is refused
  with 3, as README.md says of "a job that needs a colleague's layer".
- Seen: the adoption exits with 0 and calls late unchanged, but late.json now belongs to lead. Each
  of ann's three commands exits with 3, "plans/scenarios/late.json: access is denied". The same goes
  for every layer that the job shields or prunes. No figures are lost, and she can `copy` late.

**3. Under the usual umask, the folders' owner can't finish a colleague's job, so nobody else can
change the store until that colleague is back.** The folders are as in 2, but the umask is 022.

    ann:   sealift branch late
    ann:   sealift branch v --from late
    ann:   sealift set v lime 3
    ann:   strace -o /dev/null -e inject=renameat:signal=KILL:when=2 sealift adopt v
    lead:  sealift set base lime 41

- Right: lead's command finishes the job and makes the edit, as it does under umask 002. README.md
  and NOTES.md both say that the job is finished by whoever began it, "or by the folders' owner".
- Seen: it exits with 3, "plans/scenarios/late.json: access is denied", and so do `branch` and
  `delete`. The message doesn't say that a job is waiting, and lead may not chmod ann's file. It's
  the same with mode 2775, though the notes give this limit only for sticky folders.

**4. A killed `copy` or `branch` keeps colleagues from using that name.** This is minor, since the
message names the cause, and a change by ann or lead clears it. The folders and umask are as in 2.

    ann:   strace -o /dev/null -e inject=renameat2:signal=KILL sealift copy base trial
    bob:   sealift copy base trial

- Right: it makes trial, which `list` doesn't have. An interrupted command leaves nothing that
  changes what a later one does (rules 4 and 12).
- Seen: it exits with 3, `An update is blocked by ".trial.json.….saving~"`, and tells bob to remove
  that file, which he may not do. `branch trial` fails too. It also happens in folders that aren't
  sticky, if ann's umask is 077.

### For the owner to decide
1. **Sharing through a group depends on every planner's umask, which README.md doesn't mention.**
   Under 022, one colleague's branch of base is enough to refuse everyone else's adoptions into
   base. Under 077, one `branch` makes even `show base` exit with 3 for everyone else, and they
   can't `delete` it.
2. **In folders that aren't sticky, a colleague can delete a scenario that they may not edit.** With
   ann's late.json at mode 444, bob's `set late` exits with 3, but his `delete late` erases it.
3. **Changing a held item's quantity also makes its old unit weight a planner's own.** An adoption
   corrects lime from 1000 kg to 1100, so late holds 1000. After `set late lime 45`, `adopt late`
   isn't refused, and base's lime weighs 1000 kg again, though nobody chose that weight for late.
   Unlike 4 in the review above, this undoes an adoption.
4. **A sheet that's cut short inside its last number loads with no warning.** `lime,45,1000` cut to
   `lime,45,10` gives lime a weight of 10 kg, since the last row needs no line ending.

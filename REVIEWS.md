# Reviews

## 2027-01-09, after `copy` was added

### What was tried
All of it was on the built program.
- About 48,000 random commands against a model of the rules in NOTES.md, written for this review.
  It compared the saved layers, the exit codes, the reports' weights and verdicts, and dry runs.
  About 7,000 jobs and copies were also cut off at a sync, by a kill or a disk error, and then
  finished. Nothing differed.
- Six writers that copied, updated, adopted and deleted at once, beside three readers. All 180
  changes were kept.
- About 40 odd sheets, odd and 250-byte names, the largest numbers, closed and full streams, files
  cut short, hard and symbolic links, and one store inside another.
- Up to 5,000 scenarios, 2,000 layers deep, or 1,000,000 items. The slowest command took 21 s.

Not tried: power cuts, stores shared between users, disks that ignore case, and layers near 1 GiB.

### Bugs, worst first
**1. If one layer's file is a link to another's, a job changes a scenario that it reports as
unchanged, and a deletion leaves a store that no command opens.**

    sealift init
    sealift set base diesel 900 --kg 180
    sealift branch late
    sealift set late diesel 950
    sealift branch trial --from late
    sealift set trial diesel 700
    ln -s late.json plans/scenarios/current.json    # `list` now has a scenario named current
    sealift adopt trial --brief
    sealift list
    sealift delete late --brief
    sealift list

- Right: current keeps its 950 diesel through both jobs (SPEC.md, and rules 1 and 6). Or else the
  job or the store is refused with 3, and nothing changes, as when a job has to save a link.
- Seen: `adopt` exits with 0 and reports `current  171000.000  171000.000  unchanged`, but `list`
  then gives current 126000.000 kg. `delete` also exits with 0, and calls current unchanged. After
  it, `list`, `set` and even `delete current` exit with 3, "current.json: no such file or folder",
  until the link is removed by hand.

**2. A sheet is refused over spaces and columns that are meant to be ignored.** This is minor, since
it says so and changes nothing.

    printf 'item,quantity,unit_kg,note,note\nlime,40,1000,a,b\n' | sealift load base -
    printf 'quantity, item, unit_kg\n5, "bolts, M12", 2\n' | sealift load base -
    printf 'item,quantity,unit_kg\n"bolts, M12" ,5,2\n' | sealift load base -

- Right: each one loads. NOTES.md says, "Spaces around a cell or a column's name are ignored, and so
  are other columns."
- Seen: each exits with 1. The messages are "two columns have the same name", "an unquoted cell
  contains a quote" and "there's text after a cell's closing quote".

### For the owner to decide
The program does each of these as README.md or NOTES.md says, but they could hurt.

1. **Updating a copy that's behind can give it figures that neither plan wanted.** This bears on the
   open question in NOTES.md. Base ships 40 lime, and plan raises that to 45. lean and late lie on
   plan, and lean removes the lime. After `adopt lean` and `copy late x`, `adopt x` is refused as it
   "would undo an earlier adoption", though nothing was ever adopted into base. The ticket says that
   one adoption takes a copy into base. The message suggests `update`, and `update x --keep own`
   gives x base's 40 lime, which is neither late's 45 nor the adopted removal. An item that only
   plan had added drops out of x altogether. The update's report does show the change. Deleting plan
   and then updating late loses such an item too.
2. **A choice that matches the parent is forgotten, so a later conflict isn't marked.** a and b both
   remove lime, and a is adopted, which prunes b's removal. A new branch adds 45 lime, and is
   adopted. b's removal is now only held, so a plain `update b` ships the lime. Likewise, after
   `set late diesel 900` on a base that has 900, and an adoption of 700, `update late` takes the 700
   with no `--keep`. Rule 9 reads as if both choices were safe.
3. **`reset` hides a conflict that `update` would mark.** v lies on late and raises lime to 45, and
   an adoption removes lime from base. After `reset late lime`, which the refusal of `adopt late`
   suggests, `adopt v` and `adopt late` put lime back in base with no warning.
4. **An adoption takes back a corrected unit weight.** late changes only lime's quantity. Then
   `set base lime 40 --kg 1000` corrects its weight from 100 kg. `adopt late` isn't refused, and
   base's lime weighs 100 kg again.
5. **A recorded job that has no room also blocks `delete`,** so deleting a scenario can't make the
   room. This was tried with a limit on file size. Lifting the limit let the job finish.
6. **In a store from before there were holds, an old shield counts as a planner's own,** so adopting
   that scenario still puts back what an earlier adoption removed.
7. **Names that look alike are different items.** A sheet that has "café" in both of Unicode's
   spellings, or a name with and without a zero-width space, ships both.

# Reviews

## 2027-01-08, of c0b2093

**Tried:** 100 drawn herds and outlines in Chromium, against a separate model of the passes, the split pairs and the list by tag, also after a move, Show me and Undo. All agreed. Also odd tags and headings, two sheets in one paste, corrections, dragging, two tabs, full storage, replacing the plan and getting it back, 70 levels of branches, 20,000 head, a phone's width, and PDFs of the crew sheet. Nothing panicked, and nothing took over 4 seconds. I found no bug in the list by tag, or in a proved rule.

Below, a slash separates a list's lines, and each list is pasted over the sample.

### Bugs, worst first

1. **A split takes a missing detail for "no", and pens the animal without a warning.**
   - Input: paste `Tag,Class,Bred / 1,cow,Y / 2,cow,N / 3,cow, / 11,heifer,Y / 12,heifer,Y / 13,heifer,`. Split by Class, and then split both Cow and Heifer by Bred.
   - Right: 3 and 13 are both held in the leftover pen, or the heifers aren't offered that split. The column has Y and N, so its blanks are missing details, and SPEC.md holds those back.
   - Seen: 3 is left over, "missing bred", but the crew gets "13 → Not bred pen", and no warning names 13. Numbers do it too. If the cows are 4 to 6 years old and the heifers' ages are 1, 1 and blank, the heifers' "Split by Age" sends the blank one to "Not age pen".
2. **A pen that she added or renamed herself is renamed or deleted with a branch.**
   - Input: paste `Tag,Class / 1,cow / 2,cow / 3,cow / B1,bull / S1,steer`. Add a pen "Bull pen" with no size, and an unnamed branch "Class is bull" into it. Then add "steer" to that rule, or name the branch "Herd sires", or remove it.
   - Right: "Bull pen" stays. README.md has only "a pen that the page made" follow its branch, and only "until it's renamed".
   - Seen: it becomes "Bull or steer pen" or "Herd sires pen", or is deleted, and nothing says so. The crew is sent to a pen that the ranch doesn't have. Likewise, after Split by Class, a "Steer pen" that she renames "Steer pen 3" loses that name when its branch is named, and is deleted when the branch is removed.
3. **With two tabs, a correction is lost or goes to another animal, without the promised warning.**
   - Input: paste `Tag,Preg,Age / 1,bred,3 / 2,bred,4 / 3,open,5`. On the Herd tab, open 2 and type "open" under Preg. In a second tab, correct 2's Age to 9. Press Save in the first.
   - Right: a warning. README.md says "A dialog warns before it saves, if another tab has changed the plan since it opened."
   - Seen: what she typed is dropped, Save closes the dialog as usual, and 2 is still bred. If the second tab instead pastes the list with a row added above, the open dialog turns into the one for the animal before. I opened 2, typed "open" after such a paste, and saved, and cow 1 went to the open pen. Only the dialog's title had changed.
4. **LibreOffice's errors are taken for answers.**
   - Input: paste `Tag,Preg / 1,bred / 2,open / 4,Err:502`, and add a branch "Preg isn't bred".
   - Right: 4 is left over. README.md counts "a spreadsheet's error" as a missing detail.
   - Seen: 4 goes to "Not bred pen".
5. **Pens that the page made outlast their branches.**
   - Input: paste `Tag,Class,Sex / 1,cow, / 2,calf,steer / 3,calf,heifer`. Split by Class, and split Calf by Sex. Edit Calf to "Turn them into a new pen", which removes the two lines under it. Split it by Sex again.
   - Right: "Steer pen" and "Heifer pen" are "removed with the branch", as README.md says, and then made afresh.
   - Seen: both stay, empty, and the crew is sent to "Steer pen 2" and "Heifer pen 2".

### For the owner to decide

Each of these was seen, and could put an animal in the wrong pen with no warning about it. README.md allows them all, and most are under its Limits.

- **The list by tag can give one name two pens.** Weaned twins that wear their mother's number read "14's calf → Steer pen / 14's calf → Heifer pen". A cow that wears her own dam's number, and her weaned calf that wears it too, read "14 → Cow pen / 14 → Steer pen".
- **Show me can put a broad branch ahead of the culls.** With "Cull is marked", bulls and cows in that order, and only a bull marked, it moves the cows first. A cow that's marked afterward stays in the cow pen, and the page says only "Corrected 2."
- **A second sheet is read under the first one's headings,** unless its tags are in the same column under a heading such as Tag. In `Tag,Age,Weight / 1,5,1250 / Calf,Weight,Age / 601,500,0`, calf 601 is 500 years old, and goes with "Age is at least 11". A "Grand total" row is sorted as an animal too.
- **A marked twin goes with the unmarked.** "Split by calf's Sick" sends a sick calf to "Calf's sick not marked pen" if its twin is well.
- **A calf with a blank under Dam** goes to "Not in a pair pen" with the dry cows, while the page says "none is split".
- **Some cells are read as she wouldn't mean them.** "not checked" fits "isn't bred". A weight of "1.250" is under 500. The row `1,1,250` under `Tag,Weight,Age` is 250 years old.

One more is only wording. A cow with twins is "2 pairs" in the warnings, and one pair under "Sorting by pairs".

## 2027-01-08, a second look, of cf875c3

The code is as it was for the review above, whose bugs aren't repeated here.

**Tried,** in Chromium: writing rules by keyboard, corrections after Show me, the sentence on what a change cost, long runs of Undo, and the Herd tab's search, sort and filter. 220 drawn lists with quotation marks, wrapped notes and three separators were each refused, or read cell for cell and kept whole through a correction. 250 moves by key, among closed branches, agreed with a separate model. Also plans saved by two earlier versions, a frozen tab, the Back button, double clicks, 19-digit numbers, 61 columns, printing in dark mode and with a dialog open, and 156 branches with 3,000 head, where the search took under 5 seconds. Nothing panicked, and I found no bug in a proved rule.

As above, a slash separates a list's lines, and each list is pasted over the sample.

### Bugs, worst first

1. **Show me narrows a branch by moving it into a bunch, so later culls miss it.**
   - Input: paste `Tag,Class,Preg,Cull / 1,cow,bred, / 2,cow,bred, / 3,cow,open, / 4,cow,bred,x / B1,bull,, / B2,bull,,`. Split by Class, split Cow by Preg, and add a branch "Cull is marked" above Cow. Press Show me. Then mark B1 under Cull, and add a steer S1 that's marked too.
   - Right: both go to the Cull pen, as they do without Show me. README.md doesn't promise a later animal its old pen, but only because one that fits two branches "goes with whichever now comes first". S1 fits only Cull, and Cull is still above Bull. The review above has a case of that limit, and this one is outside it.
   - Seen: to save one pass, Cull is moved under Cow, and the page says "every animal keeps its pen". The crew then gets B1 in the Bull pen with no warning, and S1 is left over, as "no branch fits".
2. **Typing a whole word and pressing Enter can pick a different one, even its opposite.**
   - Input: paste `Tag,Sex / 601,female / 602,male`, and add a branch named "Bull calves". Type `male` as its word, press Enter, and save.
   - Right: "sex is male", since that's just what she typed, and it's in the column.
   - Seen: "sex is female", and 601 goes to "Bull calves pen". The dialog does show the word that it took. Likewise `bred` gives "not bred", and the tag `14` gives 140, when those come earlier in the list.
3. **Save drops a word that's typed but not picked, if the condition already has one.**
   - Input: paste `Tag,Preg / 1,bred / 2,late / 3,open`, and add a branch "Sell" with "Preg isn't". Type `bred` and Enter, then `late` and Tab, and press Save.
   - Right: the rule has both words, or Save says to finish the condition, as it does when there's no other word.
   - Seen: the field still shows "late", and the dialog closes as usual. The rule is only "preg isn't bred", so cow 2 goes to "Sell pen".
4. **After a split, too few animals are said to change pens.**
   - Input: paste `Tag,Class,Sex / 1,cow, / 2,cow, / 3,cow, / 4,cow, / 601,calf,steer / 602,calf,steer / 603,calf,heifer`. Split by Class, and split Calf by Sex.
   - Right: "3 animals change pens", since all three leave "Calf pen", which is removed.
   - Seen: "1 animal changes pens", and Undo says the same.
5. **Undo stops short without saying so.**
   - Input: paste `Tag,Class / 1,cow / 2,calf`, and load the sample ranch from Settings. Move Bulls down and up by the keys, 200 moves in all. Then undo as far as it goes.
   - Right: her herd comes back. README.md says "Ctrl+Z undoes any change until the page is reloaded", and gives no limit.
   - Seen: Undo is disabled after 200 steps, on the sample, and her list is gone.
6. **Two more wrong names for pens, when a branch is renamed.**
   - Input: paste `Tag,Sire / 1,OCC Legend / 2,SAV Bismarck / 3,SAV Bismarck`, and split by Sire. Mend the capitals of the branch "Occ legend" by naming it "OCC Legend".
   - Right: "OCC Legend pen", as no other pen has that name.
   - Seen: the crew is sent to "OCC Legend pen 2".
   - Input: paste `Tag,Group / 1,leftover / 2,sale / 3,`. Add an unnamed branch "Group is leftover" into the Leftover pen, and then add "sale" to its rule.
   - Right: the leftover pen keeps its name, which its own dialog won't let her change.
   - Seen: it becomes "Leftover or sale pen", and 3 is held there for its missing detail. Its Name field is still disabled, so she can't type the name back.

### For the owner to decide

Each of these was seen, and README.md allows it or doesn't say.

- **Any other way of saying no is a mark.** Under Cull, "keep", "No.", "F", "0.00", an empty box "☐" and a spreadsheet's "####" all fit "is marked", with no warning.
- **A kept rule isn't flagged when a new list has none of its words.** Keep "Preg isn't bred", and paste a list that says P and O. Every cow goes to "Not bred pen". A column that has gone is flagged.
- **A word in a column of numbers is called missing.** Split `Tag,Months bred / 1,3 / 2,5 / 3,6 / 4,7 / 5,open`, and add "Months bred is open" last. It takes "none today", and 5 is left over, "missing months bred".
- **A pen with a size keeps an old limit in its name.** Give "Weight under 500 pen" a size, and raise both limits to 575. The crew is told to send a 550 lb calf to "Weight under 500 pen".
- **Twins can fit a rule that neither fits.** A 390 lb steer and a 450 lb heifer go with "calf's sex is steer, calf's weight 400 or more".
- **Weaning forgets the pair rule.** On the sample, tick "Every calf is being weaned" and save, and then untick it and save. Every pair is now kept, and not just the late ones.

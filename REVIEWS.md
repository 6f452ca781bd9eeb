# Reviews

## 2027-01-08, of c0b2093

**Tried:** 100 drawn herds and outlines in Chromium, against a separate model of the passes, the split pairs and the list by tag, also after a move, Show me and Undo. All agreed. Also odd tags and headings, two sheets in one paste, corrections, dragging, two tabs, full storage, replacing the plan and getting it back, 70 levels of branches, 20,000 head, a phone's width, and PDFs of the crew sheet. Nothing panicked, and nothing took over 4 seconds. I found no bug in the list by tag, or in a proved rule.

Below, a slash separates a list's lines, and each list is pasted over the sample.

### Bugs, worst first

1. **A split takes a missing detail for "no", and pens the animal without a warning.**
   - Input: paste `Tag,Class,Bred / 1,cow,Y / 2,cow,N / 3,cow, / 11,heifer,Y / 12,heifer,Y / 13,heifer,`. Split by Class, and then split both Cow and Heifer by Bred.
   - Right: 3 and 13 are both held in the leftover pen, or the heifers aren't offered that split. The column has Y and N, so its blanks are missing details, and SPEC.md holds those back.
   - Seen: 3 is left over, "missing bred", but the crew gets "13 → Not bred pen", and no warning names 13. Numbers do it too. If the cows are 4 to 6 years old and the heifers' ages are 1, 1 and blank, the heifers' "Split by Age" sends the blank one to "Not age pen".
2. **A pen that she added or renamed herself is renamed or deleted with a branch.**
   - Input: paste `Tag,Class / 1,cow / 2,cow / 3,cow / B1,bull / S1,steer`. Add a pen "Bull pen" with no size, and an unnamed branch "Class is bull" into it. Then add "steer" to that rule, or name the branch "Herd sires", or remove it.
   - Right: "Bull pen" stays. README.md has only "a pen that the page made" follow its branch, and only "until it's renamed".
   - Seen: it becomes "Bull or steer pen" or "Herd sires pen", or is deleted, and nothing says so. The crew is sent to a pen that the ranch doesn't have. Likewise, after Split by Class, a "Steer pen" that she renames "Steer pen 3" loses that name when its branch is named, and is deleted when the branch is removed.
3. **With two tabs, a correction is lost or goes to another animal, without the promised warning.**
   - Input: paste `Tag,Preg,Age / 1,bred,3 / 2,bred,4 / 3,open,5`. On the Herd tab, open 2 and type "open" under Preg. In a second tab, correct 2's Age to 9. Press Save in the first.
   - Right: a warning. README.md says "A dialog warns before it saves, if another tab has changed the plan since it opened."
   - Seen: what she typed is dropped, Save closes the dialog as usual, and 2 is still bred. If the second tab instead pastes the list with a row added above, the open dialog turns into the one for the animal before. I opened 2, typed "open" after such a paste, and saved, and cow 1 went to the open pen. Only the dialog's title had changed.
4. **LibreOffice's errors are taken for answers.**
   - Input: paste `Tag,Preg / 1,bred / 2,open / 4,Err:502`, and add a branch "Preg isn't bred".
   - Right: 4 is left over. README.md counts "a spreadsheet's error" as a missing detail.
   - Seen: 4 goes to "Not bred pen".
5. **Pens that the page made outlast their branches.**
   - Input: paste `Tag,Class,Sex / 1,cow, / 2,calf,steer / 3,calf,heifer`. Split by Class, and split Calf by Sex. Edit Calf to "Turn them into a new pen", which removes the two lines under it. Split it by Sex again.
   - Right: "Steer pen" and "Heifer pen" are "removed with the branch", as README.md says, and then made afresh.
   - Seen: both stay, empty, and the crew is sent to "Steer pen 2" and "Heifer pen 2".

### For the owner to decide

Each of these was seen, and could put an animal in the wrong pen with no warning about it. README.md allows them all, and most are under its Limits.

- **The list by tag can give one name two pens.** Weaned twins that wear their mother's number read "14's calf → Steer pen / 14's calf → Heifer pen". A cow that wears her own dam's number, and her weaned calf that wears it too, read "14 → Cow pen / 14 → Steer pen".
- **Show me can put a broad branch ahead of the culls.** With "Cull is marked", bulls and cows in that order, and only a bull marked, it moves the cows first. A cow that's marked afterward stays in the cow pen, and the page says only "Corrected 2."
- **A second sheet is read under the first one's headings,** unless its tags are in the same column under a heading such as Tag. In `Tag,Age,Weight / 1,5,1250 / Calf,Weight,Age / 601,500,0`, calf 601 is 500 years old, and goes with "Age is at least 11". A "Grand total" row is sorted as an animal too.
- **A marked twin goes with the unmarked.** "Split by calf's Sick" sends a sick calf to "Calf's sick not marked pen" if its twin is well.
- **A calf with a blank under Dam** goes to "Not in a pair pen" with the dry cows, while the page says "none is split".
- **Some cells are read as she wouldn't mean them.** "not checked" fits "isn't bred". A weight of "1.250" is under 500. The row `1,1,250` under `Tag,Weight,Age` is 250 years old.

One more is only wording. A cow with twins is "2 pairs" in the warnings, and one pair under "Sorting by pairs".

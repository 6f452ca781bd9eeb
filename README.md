# Sorting Day Outline

This page helps a rancher plan a day of sorting cattle. You paste your herd list and arrange the gate sorts as an outline, in which each branch is one sort and each ending is a pen. The page counts the *passes*, which are the times that an animal goes through the gate, so that you can find the order that fills the right pens with the least handling. It warns of overfull pens, split pairs and missing details, and prints a sheet for the crew.

It has no server, and keeps the plan in your browser. It's written in Stet, whose pages are experimental, and it has only been tried in Chromium. To start it, run this in the project's folder, and open the address that it prints:

    stet run --watch

## An example

The page opens on a sample ranch with an overfull pen, two split pairs and a wasteful order, and one move mends the first two. These steps replace it with a herd of seven.

1. Click **Paste your herd**, paste this list, and click **Use this list**.

   ```
   Tag,Class,Preg,Dam
   1,cow,bred,
   2,cow,bred,
   3,cow,open,
   4,cow,,
   601,calf,,1
   602,calf,,2
   B1,bull,,
   ```

2. Click **Split by Class**. The page warns that 2 pairs are split, since the calves now leave their mothers.
3. Click **Settings**, tick **Every calf is being weaned**, and click **Save**. That warning goes.
4. Click the line **Cow**, open its **⋯** menu, and choose **Split by Preg**.

The day comes to **16 gate passes**. All 7 head go through the gate to sort off the cows, 4 to sort off the bred cows, 2 to sort off the open one, and 3 to sort the calves from the bull. The **Crew sheet** tab shows who ends where:

| Pen | Tags |
|-|-|
| Calf pen | 601, 602 |
| Bull pen | B1 |
| Bred pen | 1, 2 |
| Open pen | 3 |
| Leftover pen | 4 |

Cow 4 has nothing under Preg, so the page holds her back and doesn't guess. To try another order, go back to **Outline** and choose **Move up** from Calf's menu. The same pens now take 18 passes, and **Show me** brings that back to 16.

## Using the page

- **Paste your herd** from a spreadsheet, under any headings. A column headed Dam or Mother ties the pairs, and Settings says which of them stay together. The outline, pens and settings are kept unless you untick that, or they're only the sample's. The Herd tab looks animals up and corrects them.
- **Add, split or remove a branch** from the ⋯ menu. An ending can be split by a column or by pairs.
- **Edit a branch** with a double click or its pencil. A condition's first field says whose detail it asks, or asks about being in a pair. A branch that you haven't named goes by its rule's first condition, and says whose detail that asks, as in "Calf's sex steer".
- **Pick a condition's words** by typing, in a branch or in Settings. If you type a whole word of that column, in any capitals, it heads the list and Enter takes it, or adds nothing if the condition has it already. For part of a word, Enter takes the first that has it. The arrows and the mouse can take any other. While a field of words shows unpicked text, other than spaces, Save refuses and asks you to finish the condition.
- **Move a branch** by dragging it, with Alt+Shift and an arrow, or from its menu. That changes no rule. A sentence above the outline says what the move cost, and how many animals it sent to other pens.
- **Show me** takes the shortest order that the page has found for the same pens. A branch that it lifts out of a bunch takes along, in its own rule, the conditions of each branch that it's no longer under. Pens keep their names, though an unnamed "The rest" goes by its new rule. If you may correct or add animals afterward, read [its limits](#limits-of-show-me) first.
- **Click a pen** to name it or to say how many head it holds.
- **Ctrl+Z** undoes a change, until the page is reloaded or another tab changes the plan.
- **Print** gives the crew the warnings, the sorts in order, the tags for each pen, and a list by tag.

## What's proved and what's only tested

Whatever the herd and the outline, it's proved that every animal ends in exactly one pen, that the counts and passes add up, that a moved branch carries all that's under it, and that overfull pens and split pairs are found.

The proofs are about what the page works out. Handing that work the present herd and outline is only tested. So are saving, undo, all that happens with two tabs, wording and drawing the answers, and showing each animal by its own tag. No proof says that the page can't panic or run slowly. This is how far each one goes:

- **Reading the list.** Unless the list is refused, each row under the headings is one animal. No cell is lost or put under another heading, and a rule sees the animal's own cell. No limit is held against both kilograms and other numbers in one column. Tags and mothers are never read from one column.
  - Cutting the text into rows and cells is only tested. So are telling headings and odd rows from animals, accepting a good list, naming the rows that take several lines, finding which numbers say kg, and writing the list back after a correction.
- **Choosing a branch.** An animal goes with the first branch that it plainly fits. It ends in the leftover pen if none fits, or if an earlier one can't tell. No condition is answered from a missing detail, except that a blank isn't marked. Unless a cell is in doubt, it's either marked or not, and "no" and FALSE are never marks. An animal just at a limit is "at least" that, and not "under" it.
  - Which cells count as missing is only tested. So are which spellings are one word, the other words for no, and reading a number from a cell.
- **Counts.** Each line's count is of just the animals that its branch takes. It equals the sum beneath it, with its leftovers, and the top's is the whole herd.
  - A line's indent, step number and bar are only tested.
- **Passes.** The figure to beat is what a counter on the gate would show, as under [Sorting and counting](#sorting-and-counting), and the lines' passes add up to it. A herd that ends in several pens costs at least a pass a head.
  - The time at the gate and the sentence on what a change cost are only tested.
- **Pens.** Every animal is listed once, in exactly one pen, and a pen's count is the sum of the lines that end there. A pen is flagged exactly when it has more head than room, and by the right number. A calf is listed with its cow exactly when their pair is clear and all in that pen. "14's calf" is given to just the animals that share a tag with their mother.
  - The order of a pen's list is only tested.
- **Moves.** A moved branch lands at the place that was asked for, with all that was under it. No line is lost, repeated or changed, and the others keep their parents and their order. A move is refused only if the branch or its new parent has gone, or if it's into a pen, into itself or ahead of itself.
  - Turning a drag, a key or a menu item into that place is only tested.
- **Show me.** Each order goes through a proved check before it's offered. It takes fewer passes, and every animal in the present list keeps its pen. No animal, even one that's corrected or added later, can reach a branch without fitting that branch's old rule and the rules of those that it was under.
  - The search is only tested, so a still shorter order may exist.
- **Edits.** No two branches share the hidden number by which edits and warnings find them. A saved plan's numbers are checked as it's read, and mended if one repeats.
  - It's only tested that adding, rewriting, splitting or removing a branch does what was asked.
- **Your pens.** Adding, rewriting, splitting or removing a branch renames, resizes or removes no pen, except one that's marked as made for that branch, or on removing, for a branch that's then gone. None of those puts that mark on any other pen that's already there. A pen loses the mark when it's renamed, given a size, or has another branch sent to it.
  - It's only tested that just the page's own pens start with that mark, that it's saved, that a new branch doesn't inherit it, and that such a pen does follow its branch.
- **Splits.** No split that's offered asks about marks, and so none is answered from a blank, unless every word in that column of the whole list is the same tick.
  - Which splits are offered is only tested, and so is whether their branches take every animal that has an answer.
- **Writing a rule.** A dialog's conditions make a rule only if no field of words has unpicked text, and the rule then has just the words that were picked.
  - It's only tested that this text is kept as the field shows it, that Enter takes the right word, and that a finished rule is accepted.
- **Calves and mothers.** The calves and mothers that are meant to stay together are exactly those that the tags and Settings give, each once. A calf that should stay with the mother that it names is either paired or reported as having none in the list. Any other animal with that tag counts as a possible mother. "No mother given" has exactly the animals that [Pairs](#pairs) says.
  - Finding the columns for tags and mothers is only tested. So are which cells count as tags, and the warning of repeated tags.
- **Warnings.** Each calf that should stay with its mother and ends in another pen is in one "split" warning with her, and no other is. Each animal in the leftover pen is given one reason. Warnings and reasons name the branches that the animal really follows. A reason names just the missing details, or the unclear pair, that held it.
  - Putting a warning or a reason beside the right lines is only tested.
- **Conditions on pairs.** An animal's pair is unclear exactly as [Sorting by pairs](#sorting-by-pairs) says, and twins, and animals in no pair, are judged as it says. A clear pair has just a cow and the calves kept with her, each with its own details. No condition on pairs is answered for an unclear one. Each gives a cow and the calves kept with her the same answer, so an outline made only of those ends them in one pen. An outline with no such condition pens each animal by its own details alone.
  - Writing such a condition in a dialog is only tested. So is whether knowing the pairs leaves the passes and warnings of that second kind of outline alone.
- **The list by tag.** "Any other tag" is the pen with the most head, or the first of those that tie, and there's always one unless there are no animals. An animal is listed by tag exactly when it, or another with its tag, ends in some other pen. It's listed once, with its own pen. So an animal with no entry ends in the "Any other tag" pen, as do all that wear its tag.
  - The order of the pens and of the entries is only tested. So are which spellings are one tag, and whether an entry has the same name as in its pen's list. That the list starts a new page was only checked by eye.

## The rules

### Sorting and counting

- A gate sorts two ways. Branches at one indent are sorted off one bunch from the top down, and each costs a pass for every animal still standing. One that takes all of them, or none, costs nothing.
- An animal goes with the first branch that it fits. If a branch can't tell, because a detail is missing, the animal stands through that bunch's later sorts and ends in the leftover pen. So does one that no branch fits. A missing detail that no branch needs holds nobody back.
- The time at the gate is just the passes times a pace, which starts at a guess of 15 seconds.

### Reading the list

- The list's first row is its headings. With no heading for tags, the first column that isn't the mothers' is used.
- A list is refused if its first row has no heading for tags and looks like an animal, or if a later row has a heading such as Tag in the column of tags.
- A list is refused for a row whose first filled cell is Total or Totals, and for one with a comma and no tab, if the list has tabs and several headings. It's refused for a row with more cells than headings too, unless the extra ones are blank and the list isn't separated by commas.
- A list is refused if quotation marks may have run rows together, as ditto marks do. A quoted cell may go on over several lines, as a wrapped note does, if it has no separator in it and its row has a cell for each of two or more headings. Stray marks that happen to make just that shape, which takes a row with cells left off, can't be told from such a note. So a paste's preview names every row that takes several lines, even the headings. Each line under the headings that says anything is an animal, or is named there, or the list is refused.
- A saved list that's refused is kept for mending.

### Missing details, marks and splits

- A detail is missing if its cell is blank, has a question mark anywhere, is only dashes or dots, starts with # and ends in ! as #REF! does, or says NA, N/A, #N/A, unk, unknown or TBD.
- Where some of a column's numbers say kg and others don't, those that say kg are missing details to any limit. Nothing is converted.
- A blank is an answer to "is marked" and "isn't marked". A blank, No, N, FALSE, 0 and none fit "isn't marked". Any other word is a mark, so "keep", "No.", "F", "0.00", "☐" and "####" all fit "is marked", with no warning.
- A split by a column is offered only if it would make from 2 to 12 branches.
- A split takes a blank for "not marked" only if its column has just one word in the whole list, and that's a tick: x, Y, yes, TRUE, 1, * or ✓. Otherwise the blank is a missing detail, and a bunch with only one answer isn't offered that split. That goes for splits by calf or cow too. A rule that's already written stays as it is, whatever becomes of the list.

### Pairs

A pair is a cow with the calf or calves that Settings keeps with her. Counts, room and passes go by the head.

- A new plan keeps every pair together, and so does a pair rule that can't judge the calf.
- Several endings may share a pen, and a pair that meets again in one isn't split.
- A calf is paired with every animal whose own tag is the one that it names. One that names its own tag has its mother's number, and may be the calf's sister or its mother. So those two aren't counted as a pair, but there's a warning if they end up apart.
- "No mother given" names each animal that Settings doesn't surely wean, that no other names as its mother, and whose Dam is filled but gives no tag, as with "?". A blank Dam counts too if the animal plainly fits a pair rule that has a condition.

### Sorting by pairs

- A branch can ask "is in a pair" or "isn't in a pair", or put any test to the pair's cow or calf, as in "calf's sex is steer". Every animal in the pair gets the same answer. Other conditions judge the animal alone, and Settings' own rule has only those.
- An animal in no pair plainly doesn't fit any condition on the cow or the calf, even one with "isn't".
- With twins, one calf that fits is enough, for each condition by itself. If none fits and one's detail is missing, the condition can't tell.
- A missing detail that such a condition needs holds back the whole pair, and the reason says whose it is, as in "missing calf's sex".
- None of these conditions can tell if the pair is unclear. That's so for an animal under "No mother given" or "No mother in the list", a calf that's kept only because Settings can't judge it, a calf that's kept with several mothers, an animal that's kept both as a calf and as a mother, and any animal linked to one of those through kept pairs. It's so for every animal if the list has no column of mothers. "May be split" links nobody.
- The reason is then "pair unclear", and its warning says to check the Dam column and Settings. If the same branch also lacks one of the animal's own details, the reason gives both.
- An ending or an empty outline with both paired and unpaired animals offers "Split by pairs", the larger first and pairs first on a tie. An unclear animal counts as neither. One that holds only whole, clear pairs also offers the splits that just its calves, or just its cows, would be offered.

### Your pens and the page's

- Your pens stay as they are, whatever they're called. So "Weight under 500 pen", once it's yours, is still called that when the limit is raised to 575.
- A pen is yours for good once you rename it, give it a size, or send another branch to it. So are the pens that you add, the leftover pen, the sample's pens, and all pens of a saved plan that doesn't record who made them.
- Only a pen that the page made for a branch follows that branch's name, or goes when it's removed or split, and only while the branch ends there. It follows an unnamed branch's rule, and the name that's then given, but no later name. While its name doesn't start with its branch's, as "Mothers pen" doesn't for Dams, it's neither renamed nor removed.
- A reload changes none of this.

### The crew sheet

A pen's list, on the sheet and in the pen's dialog, has "14's calf" for an animal that names its own tag as its dam's, if another wears that tag as its own. A clear pair that's wholly in the pen is one entry, at the cow's place, as in "1 with 601" or "3 with 603 and 604".

The sheet ends with "By tag", for whoever runs the gate. That list is always of the plan as it stands, and starts a new page on paper.

- An entry is one animal and the pen that it ends in, as in "601 → Barn lot". The entries are in one run, with the order and the names of a pen's list, so "14's calf" follows "14". A cow and her calf are separate entries.
- The pen with the most head isn't listed tag by tag. One line above the entries stands for it, as in "Any other tag → Hay meadow". A tie goes to the first under "Who ends in each pen", where the leftover pen is last.
- An animal in that pen is listed after all if one in another pen wears the same tag, or if neither has a tag. Otherwise "14 → South" alone would send cow 14's calf, which wears her number, to the wrong pen.
- The list is set in columns, which are wider if a pen in them has a long name.
- If the whole herd ends in one pen, there's only the one line. With no animals, there's no section.

### Two tabs

Tabs of one browser share the plan. A dialog warns before it saves, if another tab has changed the plan since it opened. It keeps what was typed, and stays on the animal, branch or pen that was opened. In these cases Save refuses, and says why:

- An animal can't be saved once another tab has changed the herd list, even if that's then undone. Open the animal again.
- A branch or a pen can't be saved once another tab has removed it, or has changed both it and the herd list, as loading the sample does. That goes for the branch that a new one is to be inside, too.
- A branch can't be saved while its chosen pen has been removed, or while its bunch ends in a pen.

## Limits

### Limits of Show me

- Show me doesn't promise an animal that's corrected or added later the pen that the old order would have given it, and there's no warning. It may move a branch into a bunch, so if "Cull is marked" goes under Cow, a bull that's marked afterward stays in the bull pen. It may put a broad branch ahead of a narrow one, such as the cows ahead of the culls, and an animal that comes to fit both goes with the first. It may drop a branch that it has emptied, and nothing checks that a branch with nobody in it today is still there, or has the same pen.
- A plan that an earlier version's Show me reordered isn't mended, since it doesn't record where its branches came from. Check those rules by hand.

### Limits of reading the list

- Any cell that isn't a missing detail is an answer. So "not checked", "####" and LibreOffice's errors, such as Err:502, all fit "isn't bred".
- "1.250" is read as a decimal. An unquoted 1,250 is two cells, and isn't refused if its row leaves off a later cell, or if the headings end in a spare comma.
- A word among numbers is missing to any limit. After a split of Months bred, a cow that says "open" is left over as "missing months bred", even if a later branch asks for "open".
- Only the odd rows under [Reading the list](#reading-the-list) are refused. One that says "Grand total" or "Average" is an animal, and so may be one with tabs in a list with commas. A second sheet in one paste is read under the first one's headings, unless its tags are in the same column under a heading such as Tag.
- A rule that's kept for a new list isn't flagged if its column has none of its words. "Preg isn't bred" takes every cow of a list that says P and O.

### Limits of pairs

- With every pair kept, the Dam column alone says who's a calf. A calf with a blank there can't be told from a cow, and isn't reported, so it counts as not in a pair while the page may say that none is split. A cow whose own Dam is filled in is a calf too, so her pair is unclear, which a rule in Settings such as "Class is calf" mends.
- A calf that wears its mother's number isn't flagged if its row is pasted twice, since it may be a twin. Warnings and "Hold back" give such a calf its bare tag.
- Twins that differ go with the first branch that either fits. So a split by calf can leave a branch with nobody in it, and one by a mark sends a marked calf to "not marked" if its twin isn't marked. A twin whose detail is missing goes with its pair, if the other twin fits first. Twins can also fit a rule that neither fits alone, as a 390 lb steer and a 450 lb heifer fit "calf's sex is steer, calf's weight 400 or more".
- The warnings count a cow with twins as 2 pairs, though she's sorted as one.
- Saving "Every calf is being weaned" forgets the pair rule, so unticking it later keeps every pair.
- A condition on the calf is slow if thousands of calves name one mother. With 3,000, a change takes about 6 seconds.

### Limits of pens and the crew sheet

- Turning a whole bunch into a pen removes the lines under it, but leaves their pens, empty. Splitting it again then gives "Steer pen 2".
- Naming a branch so that only its capitals change gives its pen a needless number, as in "OCC Legend pen 2".
- The list by tag can give one name two pens, as with weaned twins that are both "14's calf", or a cow and her weaned calf that are both "14".
- A warning names 6 tags beside the outline and 30 on the crew sheet, and counts the rest.

### Limits of changes and saving

- After a split, or its Undo, the sentence on the change can count too few animals as changing pens.
- Undo goes back 200 changes at most, and doesn't say when it has dropped older ones.
- Reload a tab that's still running an earlier version before you change the plan there. It goes by pens' names, and makes all pens yours when it saves. One that can't sort by pairs also reads "calf's sex" as the animal's own, and can't read "is in a pair".
- There's no export, and a browser that's killed can lose its last minute. Escape drops what's in a dialog without asking.

## For programmers

    stet test     # runs the tests
    stet prove    # proves the claims

The rules and their claims are in site/src/rules, and each file's first lines say what it's for. site/src/day.stet holds the plan and all that follows from it, and site/src/views draws that. The page tests share the steps in site/src/steps.tests. In the code, a `Pair` is a cow with her calves, as it is here, and a `Link` is one calf and its mother.

The page uses the starter's look, extra/tree_view and its `movable`, extra/data_table, extra/undo, icons, and the dialog, tabs, menus, shortcuts and combobox widgets. These parts might have fitted, but aren't used:

- data_table's `grid` edits a record's declared fields, and a herd's columns aren't known until it's pasted. So an animal is corrected in a dialog, and the table sorts only by tag and pen.
- extra/sortable is for flat lists, and the tree has its own dragging.
- toasts go away, and what a move cost should stay in view to compare with the next.
- extra/panes fill a box of fixed size, and this page runs on like a sheet of paper.

# Sorting Day Outline

A page for planning a day of sorting cattle. Paste a herd list, arrange the gate sorts as an outline, and see which order fills the right pens with the fewest trips through the gate. It has no server, and keeps the plan in the browser. It's written in Stet, whose pages are experimental, and it has only been tried in Chromium.

    stet run --watch    # serves it on this computer
    stet test           # runs the tests
    stet prove          # proves the claims

## Using it

- It opens on a sample ranch with an overfull pen, two split pairs and a wasteful order. One move mends the first two.
- **Move a branch** by dragging it, with Alt+Shift and an arrow, or from its ⋯ menu. A sentence above the outline says what that cost, and how many animals changed pens. Ctrl+Z undoes any change until the page is reloaded.
- **Edit a branch** with a double click or its pencil. Its menu adds and removes branches, and splits an ending by a column. Click a pen to name it or say how many it holds.
- **Show me** takes the shortest order that the page has found for the same pens. It may drop a branch that it has emptied.
- **Paste your herd** takes rows from a spreadsheet, under any headings. A column headed Dam or Mother ties the pairs, and Settings says which of them stay together. The Herd tab looks animals up and corrects them.
- **Print** gives the crew the warnings, the sorts in order, and the tags for each pen.

## How it counts

The brief leaves these open, so they're this page's choices.

- A gate sorts two ways. Branches at one indent are sorted off one bunch from the top down, and each costs a pass for every animal still standing. One that takes all of them, or none, costs nothing.
- An animal goes with the first branch that it fits. If a branch can't tell, because a cell is blank or has a mark such as "?", the animal stands through that bunch's later sorts and ends in the leftover pen. So does one that no branch fits. A missing detail that no branch needs holds nobody back, and a blank is an answer to "is marked" and "is blank".
- Several endings may share a pen, and a pair that meets again in one isn't split. A new plan keeps every pair together, and so does a pair rule that can't judge the calf.
- The time at the gate is just the passes times a pace, which starts at a guess of 15 seconds.

## The rules that it keeps

These are in site/src/rules, and are proved for every herd and outline.

| Proved | Only tested |
|-|-|
| Every animal is listed in exactly one pen, and a pen's count is the sum of the outline's counts that end there. | Reading the pasted list into animals. |
| An animal ends in the leftover pen unless it plainly fits every rule on a way down to its pen. No condition is answered from a missing detail. | Which cells count as missing, and comparing words and numbers. |
| Each branch's count equals the sum beneath it, with its leftovers, and the top's is the whole herd. | Laying those counts out as lines. |
| A moved branch arrives with all that was under it. No line is lost, repeated or changed, and every other line keeps its parent. | That it lands where it was dropped, and that a possible move isn't refused. |
| A pen is flagged exactly when it has more head than room. | Drawing the flag. |
| Of the pairs meant to stay together, exactly those in different pens are found to be apart. | Matching calves to mothers, and putting the warning on the right lines. |

That a shorter order leaves every animal in its pen, and takes fewer passes, is checked on every call before it's offered. The search moves one branch at a time, so a still shorter order may exist.

The count of passes is only tested, by hand and against a plain model of a counter on the gate. Editing, saving, undo and all that the page draws are only tested too.

## Stet's parts

It uses the starter's look, extra/tree_view and its `movable`, extra/data_table, extra/undo, icons, and the dialog, tabs, menus, shortcuts and combobox widgets. These might have fitted, and were left:

- data_table's `grid` edits a record's declared fields, and a herd's columns aren't known until it's pasted. So an animal is corrected in a dialog, and the table sorts only by tag and pen.
- extra/sortable is for flat lists, and the tree has its own dragging.
- toasts go away, and what a move cost should stay in view to compare with the next.
- extra/panes fill a box of fixed size, and this page runs on like a sheet of paper.

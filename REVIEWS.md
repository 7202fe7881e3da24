# Reviews

## 2027-01-08, of 1a50aec

I drove the built page in Chromium, with real key and mouse events, and found three bugs. None is in the arithmetic of motion.

**What I tried.** On 50 generated scenes with all nine origins, I made about 800 random edits: keyframes, values, retiming, parents, groups, Stagger and Pace. I read every frame from the stage before and after each. A new keyframe, a new parent, grouping, reversing, doubling, Undo and a reload all kept their rules, and the copied table played what the stage did. I also tried the handles, keys in fields and dialogs, odd names and numbers, damaged files, two tabs, full storage, the toolbar on touch screens, and 300 layers at up to 100 levels.

### Bugs, worst first

Each starts from a fresh page, on the dialog example.

**1. Escape often keeps what was typed, and it's saved and handed off.**

- Input: in the timeline, click Dialog's Y keyframe on frame 30. Type 300 in the Y field, press Escape, and click the Handoff table tab.
- Right answer: Dialog's Y row still goes from 136px to 56px. README.md says of an entry that "Escape drops it".
- It did: the row goes from 136px to 300px, and the scene is saved that way.
- X, Width, Curve and the name do the same whenever a keyframe is selected or the Box tool is on. Frame and the length beside it always do: type 120 for the length, press Escape and click elsewhere, and the scene has 120 frames.

**2. A replaced scene can be lost for good while the page is still open.**

- Input: set Dialog's X to 333. Choose the Action sheet example, and Replace. Select Sheet, and hold Shift+Right until it has moved 200 px. Then Undo until the button is disabled.
- Right answer: the dialog comes back, with X at 333. README.md says "Undo takes back a Replace until the page is reloaded", and the page says "To get your previous scene back, press Undo before you leave."
- It did: Undo stops after 200 steps, at the action sheet, with no warning. The earlier scene is gone.
- It's also gone after one edit in a second tab, which disables Undo in the first. Neither the page nor README.md mentions either limit.

**3. Typing a value and pressing its diamond throws the value away.**

- Input: start an empty scene, and press Shift+B. Type 100 in X, and click its diamond. Go to frame 30, type 300 in X, and click the diamond again. Don't press Enter in X.
- Right answer: X has keyframes of 100 and 300. README.md says that an entry takes effect when you leave its field, the diamond offers "Add a keyframe here", and the same steps worked on frame 0.
- It did: X goes back to 100, frame 30 has no keyframe, and the table is empty. Nothing is said. One Undo gives the keyframe of 300.

### For the owner to decide

I saw each of these. README.md allows the first six, and doesn't speak of the rest.

1. **Stagger can override an item's own size or opacity, without saying so.** A closes from Scale 100 to 0, and its sibling C rests at 80%. With the settings as they open, C now begins at 100%. Likewise a sibling that's hidden at 0% opacity ends at 100% when a fade-in is spread.
2. **Staggering a close again doesn't spread a new origin.** A has Left and goes from 100 to 0, and Stagger gives B Left. Give A Right and stagger again, and B keeps Left, since it now rests at 0%.
3. **A trip through a see-through parent dims a layer for good.** On frame 40, move Title into Backdrop, leave the field, and move it back into Dialog. It's left at 60%. Only the first move's notice says that it's fainter.
4. **A small edit can still remove a bounce.** Split an Overshoot from X 0 to 400, over 30 frames, on frame 11. Dragging the second half's handle by one pixel takes frame 17 from 439 to 404. Split a 30-frame Overshoot fade-in on frame 17, and changing the 100 that's shown to 99 takes frame 10 from 96% to 86%.
5. **The CSS can be a few pixels off on a frame.** For 400 px with Enter, from frame 1 to 13, it's 2.5 px behind the editor on frame 2.
6. **An old scene of over 100 levels is saved as a file that can't be opened.** Saving gives no warning, and New then replaces the scene without asking. After a reload, only that file is left.
7. **Full storage is reported once.** After Dismiss, further edits went unsaved with no notice, even 80 seconds later. A reload lost them without asking. A file with 96,000 keyframes is enough to fill it.
8. **Ctrl+Z in a field only looks like an Undo.** On frame 18, enter 100 for Dialog's Y, and press Ctrl+Z. The field shows 65.9 again, but the scene keeps 100. On leaving the field, a keyframe of 65.9 stays, and the table has two Y rows for one.
9. **Undo drops the selection of a keyframe, so Delete takes its layer.** Click Dialog's Y keyframe on frame 30, and press `]`, Ctrl+Z and Delete. Dialog goes with all that's in it. Undo is the only remedy.
10. **Ungrouping is slow at the limits.** In a ten-second scene of 300 layers, it froze the page for 5 s at level 1, and 28 s at level 99.

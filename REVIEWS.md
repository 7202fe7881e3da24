# Reviews

## 2027-01-08, of 1a50aec

I drove the built page in Chromium, with real key and mouse events, and found three bugs. None is in the arithmetic of motion.

**What I tried.** On 50 generated scenes with all nine origins, I made about 800 random edits: keyframes, values, retiming, parents, groups, Stagger and Pace. I read every frame from the stage before and after each. A new keyframe, a new parent, grouping, reversing, doubling, Undo and a reload all kept their rules, and the copied table played what the stage did. I also tried the handles, keys in fields and dialogs, odd names and numbers, damaged files, two tabs, full storage, the toolbar on touch screens, and 300 layers at up to 100 levels.

### Bugs, worst first

Each starts from a fresh page, on the dialog example.

**1. Escape often keeps what was typed, and it's saved and handed off.**

- Input: in the timeline, click Dialog's Y keyframe on frame 30. Type 300 in the Y field, press Escape, and click the Handoff table tab.
- Right answer: Dialog's Y row still goes from 136px to 56px. README.md says of an entry that "Escape drops it".
- It did: the row goes from 136px to 300px, and the scene is saved that way.
- X, Width, Curve and the name do the same whenever a keyframe is selected or the Box tool is on. Frame and the length beside it always do: type 120 for the length, press Escape and click elsewhere, and the scene has 120 frames.

**2. A replaced scene can be lost for good while the page is still open.**

- Input: set Dialog's X to 333. Choose the Action sheet example, and Replace. Select Sheet, and hold Shift+Right until it has moved 200 px. Then Undo until the button is disabled.
- Right answer: the dialog comes back, with X at 333. README.md says "Undo takes back a Replace until the page is reloaded", and the page says "To get your previous scene back, press Undo before you leave."
- It did: Undo stops after 200 steps, at the action sheet, with no warning. The earlier scene is gone.
- It's also gone after one edit in a second tab, which disables Undo in the first. Neither the page nor README.md mentions either limit.

**3. Typing a value and pressing its diamond throws the value away.**

- Input: start an empty scene, and press Shift+B. Type 100 in X, and click its diamond. Go to frame 30, type 300 in X, and click the diamond again. Don't press Enter in X.
- Right answer: X has keyframes of 100 and 300. README.md says that an entry takes effect when you leave its field, the diamond offers "Add a keyframe here", and the same steps worked on frame 0.
- It did: X goes back to 100, frame 30 has no keyframe, and the table is empty. Nothing is said. One Undo gives the keyframe of 300.

### For the owner to decide

I saw each of these. README.md allows the first six, and doesn't speak of the rest.

1. **Stagger can override an item's own size or opacity, without saying so.** A closes from Scale 100 to 0, and its sibling C rests at 80%. With the settings as they open, C now begins at 100%. Likewise a sibling that's hidden at 0% opacity ends at 100% when a fade-in is spread.
2. **Staggering a close again doesn't spread a new origin.** A has Left and goes from 100 to 0, and Stagger gives B Left. Give A Right and stagger again, and B keeps Left, since it now rests at 0%.
3. **A trip through a see-through parent dims a layer for good.** On frame 40, move Title into Backdrop, leave the field, and move it back into Dialog. It's left at 60%. Only the first move's notice says that it's fainter.
4. **A small edit can still remove a bounce.** Split an Overshoot from X 0 to 400, over 30 frames, on frame 11. Dragging the second half's handle by one pixel takes frame 17 from 439 to 404. Split a 30-frame Overshoot fade-in on frame 17, and changing the 100 that's shown to 99 takes frame 10 from 96% to 86%.
5. **The CSS can be a few pixels off on a frame.** For 400 px with Enter, from frame 1 to 13, it's 2.5 px behind the editor on frame 2.
6. **An old scene of over 100 levels is saved as a file that can't be opened.** Saving gives no warning, and New then replaces the scene without asking. After a reload, only that file is left.
7. **Full storage is reported once.** After Dismiss, further edits went unsaved with no notice, even 80 seconds later. A reload lost them without asking. A file with 96,000 keyframes is enough to fill it.
8. **Ctrl+Z in a field only looks like an Undo.** On frame 18, enter 100 for Dialog's Y, and press Ctrl+Z. The field shows 65.9 again, but the scene keeps 100. On leaving the field, a keyframe of 65.9 stays, and the table has two Y rows for one.
9. **Undo drops the selection of a keyframe, so Delete takes its layer.** Click Dialog's Y keyframe on frame 30, and press `]`, Ctrl+Z and Delete. Dialog goes with all that's in it. Undo is the only remedy.
10. **Ungrouping is slow at the limits.** In a ten-second scene of 300 layers, it froze the page for 5 s at level 1, and 28 s at level 99.

## 2027-01-08, of e44e9e5

The code is the same as in the review above, so I looked where that one didn't, and haven't repeated what it found. I found four more bugs, all in how the page takes presses. None is in the arithmetic of motion, and none loses work that Undo can't bring back.

**What I tried.** I drove the built page in Chromium, with mouse, key and emulated touch events. I had no real touch screen.

- Drags in the tree and the timeline, the curve graph, the palette, the Scene menu, drawing, ghosts, playback, and the layout that shows one panel at a time. Also turning a tablet during a drag, a crashed tab, and going Back to a page whose scene another tab had changed.
- About 2,000 random clicks, drags, entries and keys, in 18 sessions. Nothing crashed, and Undo, Redo and a reload gave each scene back.
- I played the copied CSS of 17 of those scenes on nested elements, with mixed origins and from both layouts. On every third frame, each layer was within 1.3 px and about one point of opacity of the stage.
- A stagger of 300 layers over ten seconds. All 1,200 moves reached the copied table and the CSS, and no step took over a second.

### Bugs, worst first

Each starts from a fresh page, on the dialog example.

**1. On a phone, a tap that slips by 2 px adds a move to the handoff.**

- Input: on a touch screen 390 px wide, go to frame 45. Tap the words "Invite to Fieldnotes", with the finger moving 2 px down before it lifts.
- Right answer: Title is selected, and the scene doesn't change. That's what a perfectly still tap does, and a click that slips by 2 px on a desktop. A finger is less steady than a mouse.
- It did: Dialog stays selected, and gets a Y keyframe of 60 on frame 45. The table gains the row Dialog, Y, 56px, 60px, 500 ms, 250 ms. Nothing is said, and on that screen the layer moves by only 2 px.

**2. On a layer that's scaled down far, the Scale handle changes Width and Height instead.**

- Input: start an empty scene, press Shift+B, and enter 5 for Scale. Press the middle of the round handle, whose tooltip says "Scale", and drag it to (340, 210) on the stage.
- Right answer: Scale is 100, and the box is still 120 by 80, as happens from a Scale of 6. README.md says "The Scale handle goes by its distance from the origin", and Help says "the round handle scales and the square one resizes".
- It did: Scale stays at 5, and the box becomes 11 by 8, on every frame.
- Likewise on frame 30 of the example, drag Dialog's round handle in to 1% and then back out. Dialog ends up 7 by 8. From a Scale of 0, where a pop begins, dragging the handles does nothing.

**3. Hand off does nothing on a tablet, unless the Timing panel is showing.**

- Input: on a touch screen of 820 by 1180, tap Inspector or Layers, and then the toolbar's Hand off button.
- Right answer: the table appears. README.md says "Hand off shows the table", and the designer has usually just been in the inspector.
- It did: nothing on the screen changes. The table is only there once she taps Timing. The H key does nothing either, and the button fails the same way in desktop windows of 850 by 900 and 1366 by 500.

**4. One click can leave the toolbar and the shortcuts dead.**

- Input: type 50 in Frame, and without pressing Enter, click the curve graph under Easing. Then click Stagger, Pace, Box, Duplicate or Hand off, or press Space.
- Right answer: the playhead goes to frame 50, and each of those works as usual.
- It did: the playhead moves, and then none of them does anything, though they all look enabled. Selecting another layer in the tree doesn't help. Escape or a click on the stage brings them back.

### For the owner to decide

I saw each of these. README.md allows the first, and doesn't speak of the rest.

1. **Pace pulls a list's items apart from what's inside them.** Twelve rows fade in over 12 frames, 3 frames apart, and each has an icon that grows on the same frames. Pace the scene from 750 ms to 375. Row 12 now begins at 367 ms, but its icon plays from 283 to 383, so it's nearly over before it can be seen.
2. **Swiping to scroll the inspector can rewrite curves.** At 820 by 1180, Origin is below the fold. Swipe up on the blank right side of the curve graph, over 300 px from either handle. Nothing scrolls, and Dialog's Y and Scale are handed off with cubic-bezier(1, 1.26, 0.2, 1). Likewise a pinch on the stage doesn't zoom, but moves the layer and adds a keyframe.
3. **After a double-click splits a move, Delete removes the move's first keyframe.** Double-click Dialog's Y lane on frame 15. The playhead is on the new keyframe, but the one on frame 0 is selected. Delete leaves a move from 73.96px to 56px, and `]` moves frame 0's keyframe too.
4. **There are more ways for Delete to take a whole layer by surprise,** as in item 9 above. Press K and then Delete. Or drag a selected keyframe, press Escape and then Delete. Or press Backspace while the Scene menu is open.
5. **A download that doesn't happen still counts as saved.** With the browser refusing downloads, edit the scene and choose Save as a file. New then replaces it without asking, and after a reload it's gone. The page can't tell, but it could ask anyway.
6. **A timeline that Pace grew shrinks again under the playhead.** Pace the example to 2000 ms, select Send button, go to frame 120 and click its Scale diamond. The scene drops to 107 frames and takes the playhead along, so a second click puts a keyframe on 107. A last keyframe that's dragged earlier can't be dragged back either, until a length is typed.
7. **A label that's drawn on a see-through part of a dialog isn't in the dialog.** On frame 18, one drawn on Row 1 goes in Row 1. One drawn on Row 3, which is still fading in, goes on the stage, so it won't move or fade with Dialog.
8. **A ghost isn't where its layer was, if the parent moves too.** On frame 18, Row 1's ghost for frame 12 is at (270, 162). On frame 12, Row 1 is at (280, 191).
9. **Scale can go negative, which draws the layer upside down.** Set Dialog's Scale to 0 on frame 0, and choose Wind up. On frame 13 it's at -9.8%, though the field won't take a value under 0.

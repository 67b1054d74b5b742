# Reviews

The bugs in the two reviews of 2027-01-08 have since been fixed, and the owner has settled their questions. README.md has the rules as they stand.

## 2027-01-08, after "Take back a bite"

One bug was found, in the layout. None was found in the rules, in taking bites back, or in rosettes.

### Bug: a window that's both narrow and short has no words at all

- **Input.** Open the page in a window up to 440 pixels wide and under 500 tall. It was seen at 390 by 499, at 390 by 390 (half of a phone's split screen), at 320 by 454 (a small phone) and at 427 by 256 (the size of 1280 by 768 zoomed to 300%).
- **Right answer.** The words can be read, if only by scrolling. README.md says "In a much smaller window, long words scroll." They're the only place that names what a bite would let go of and whom it would disappoint.
- **What it did.** The story, the preview's words, the ending, the tally, the progress bar and the count of rosettes are all missing, with nothing to scroll. Their box is 0 pixels wide. The last row of buttons also runs off the bottom of the window. At 390 by 500 the words are back, and at 480 by 320 they're a column 40 pixels wide.

### For the owner to decide

1. **Should a pinch pour water?** With "Water" chosen, it does unless both fingers land in the same frame. On seed 1, press "Try again" and let the roots settle. Put one finger beside the alarm clock, and a second down 20 ms later to zoom. Roots take the clock, which Grandmother dreads, and "pleasing 4 of 7" falls to 3. Watering can't be taken back. README.md only promises that a pinch never bites.
2. **Should the storyteller water a tale that's handed to her?** With "Water" chosen she waters the whole plot, which can disappoint someone who was pleased. On seed 11, press "Try again" and then "Just watch": Grandfather was pleased, and ends up with the teapot that he dreads. That happened on 24 of seeds 1 to 150. The rules allow it, but README.md also said that she finishes a reader's tale without disappointing anyone, so that sentence is being corrected.
3. **Should a quick "Take it back" undo two things?** Make one bite, click the turnip's tail by mistake, and press it before the mouse gets there. She's called off, and the earlier, wanted bite is mended too. README.md says so, but the page doesn't.
4. **Should a tab that's only being watched overwrite the reader's choices?** Leave the storyteller going in one window. In another, choose "Bedtime" and a parcel of "cake", and close it. When she turns the page, what's kept goes back to the first colours and no parcel. README.md counts that as the tab that "changed last".

### What was tried

- **Taking back.** Random play on 40 seeds, with various things buried, made 1,853 presses, many at an ending. In the 1,834 where nothing had grown since the bite, the tally, the hopes, the progress and the strain came back exactly. So did whole tales in full soil, of over 60,000 hairs, on four seeds. It was also tried with water still on its way, and on the page by mouse and finger, back through all of the storyteller's bites.
- **Seeds.** On 200,000 of them, including the highest, everything found room in the soil. The storyteller freed the turnip on each of seeds 1 to 150, in about two minutes at most. She won no rosette over 20 turned pages.
- **The panel.** Seeds that are too large, negative, fractional or in other scripts, labels with joined emoji, markup or Hebrew, and nothing buried at all.
- **The window.** Over 20 sizes, a window too short for any picture and back, dark mode, a press that's let go off the picture, and two tabs.

No real GPU, phone or pen was at hand, so all of this ran in tests and in Chromium's software GPU.

## 2027-01-08, a second look at the same code

This one drove the built site in Chromium with its own mouse, touch, pen and key events. Three bugs were found, in the layout and the input. None loses anything that's kept. The bug and the questions above are still open.

### Bug 1: on a touch screen, the buttons crowd out the words

- **Input.** Open seed 1 with the usual things on a touch screen, which here was Chromium's emulation of one. Let the storyteller water for 33 seconds, press "Heave and nibble", and tap the turnip's tail once. Do that at 768 by 1024 (an upright tablet). Then do it at 390 by 780, with a parcel of 16 W's.
- **Right answer.** All the words are in view, as they are with a mouse at both sizes. README.md says that they fit at 390 by 780 with the widest label, and that they scroll only "in a much smaller window".
- **What it did.** The rest of the words have to be scrolled to.
  - At 768 by 1024 they get 43 pixels, where a mouse gets 105. The preview breaks off at "It would please", just under "Tap again to bite." The five whom it would disappoint, the tally, the progress bar and the rosettes are out of sight. The ending is cut off too, even with no parcel. It's the same 43 pixels at widths of 761 to 780, and of 861 to 940.
  - At 390 by 780 the preview can be read, but the count of rosettes is out of sight.
  - At widths of 360 to 388, as on many phones, "Just watch" takes a row to itself. At 375 by 553 that leaves 37 pixels, where a mouse gets 111, so the tally and the progress bar are out of sight from the start. After "Try again", the tail's preview there reads "It would disappoint Grandfather", and "and Brother" is hidden.

The exact widths will vary with a device's fonts.

### Bug 2: a very quick click pours no water

- **Input.** On seed 1, press "Try again" and let the roots settle at 4,416 hairs. Click the bare soil to the right, so that the button goes down and up between two frames. A trackpad's tap or an aid that clicks for the reader may be that quick, though neither was at hand.
- **Right answer.** Some water is poured, and roots come. The page says "Press anywhere to water, and the roots will come", and the same click does bite with "Heave and nibble" chosen.
- **What it did.** Nothing. At 56 frames a second, all 8 clicks of 1 to 4 ms poured nothing, and so did 5 of 8 clicks of about 8 ms. The other three, and all 8 of about 50 ms, grew some 600 hairs each. Twenty such clicks across the sky and the soil left the tally at 4,416. So did as quick a press of Space.

### Bug 3: with a mouse, a long preview can't be scrolled

- **Input.** Use a mouse in a window of 640 by 384, the size of 1280 by 768 zoomed to 200%. On seed 1, let the storyteller water for 33 seconds, press "Heave and nibble", and point at the turnip's tail. Then try to read the rest of the preview.
- **Right answer.** It can be read to its end. README.md says "In a much smaller window, long words scroll."
- **What it did.** It shows five of its thirteen lines, and none that names whom the bite would disappoint. Moving to the words or their scroll bar clears the preview, and they go back to "So they called the mouse." Over the picture, the wheel zooms. A finger can scroll its preview.

### For the owner to decide

1. **Should a pinch stop the storyteller?** It does, even if both fingers land together, so on a phone there's no zooming in while "Just watch" stays on. README.md says only that she goes on "until you take a hand".
2. **Should every seed be winnable?** README.md says that "every seed is a puzzle", and nothing checks that each has an answer. A simple scripted player won the rosette on 191 of seeds 1 to 200, with a parcel on the even ones. It failed on 50, 54, 75, 127, 136, 177, 183, 184 and 192, which a better player may still win.

### What else was tried, and was right

- **Storage and the GPU.** Site data blocked, no local storage at all, and the GPU destroyed in a tale and at an ending with an emoji parcel.
- **The panel.** Leaving a field by Escape, Tab, the picture, a checkbox or another button, too many emoji, an unfinished Japanese composition, and closing it by finger. It stays within six sizes of window, down to 667 by 325.
- **Input.** Biting and taking back by keyboard alone, two mouse buttons at once, and an emulated pen, with and without hovering.
- **The storyteller.** She was handed 200 odd tales with "Heave and nibble" chosen, some with few things buried or watered far outside the plot. She finished each within 26 seconds, and disappointed nobody who was pleased. Thirteen minutes of watching left the page's script memory at 5 to 7 MB.
- **Water.** Ten minutes of pouring on each of six spots, including a corner, the tail, the cellar and below the bedrock. It had all gone 40 seconds later.
- **The picture.** A preview in "Blue china", an ending in "Bedtime", and an ending in a window of 1720 by 560.

No real GPU, phone, trackpad or pen was at hand.

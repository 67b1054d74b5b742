# Reviews

## 2027-01-08, after "Take back a bite"

One bug was found, in the layout. None was found in the rules, in taking bites back, or in rosettes.

### Bug: a window that's both narrow and short has no words at all

- **Input.** Open the page in a window up to 440 pixels wide and under 500 tall. It was seen at 390 by 499, at 390 by 390 (half of a phone's split screen), at 320 by 454 (a small phone) and at 427 by 256 (the size of 1280 by 768 zoomed to 300%).
- **Right answer.** The words can be read, if only by scrolling. README.md says "In a much smaller window, long words scroll." They're the only place that names what a bite would let go of and whom it would disappoint.
- **What it did.** The story, the preview's words, the ending, the tally, the progress bar and the count of rosettes are all missing, with nothing to scroll. Their box is 0 pixels wide. The last row of buttons also runs off the bottom of the window. At 390 by 500 the words are back, and at 480 by 320 they're a column 40 pixels wide.

### For the owner to decide

1. **Should a pinch pour water?** With "Water" chosen, it does unless both fingers land in the same frame. On seed 1, press "Try again" and let the roots settle. Put one finger beside the alarm clock, and a second down 20 ms later to zoom. Roots take the clock, which Grandmother dreads, and "pleasing 4 of 7" falls to 3. Watering can't be taken back. README.md only promises that a pinch never bites.
2. **Should the storyteller water a tale that's handed to her?** With "Water" chosen she waters the whole plot, which can disappoint someone who was pleased. On seed 11, press "Try again" and then "Just watch": Grandfather was pleased, and ends up with the teapot that he dreads. That happened on 24 of seeds 1 to 150. The rules allow it, but README.md also said that she finishes a reader's tale without disappointing anyone, so that sentence is being corrected.
3. **Should a quick "Take it back" undo two things?** Make one bite, click the turnip's tail by mistake, and press it before the mouse gets there. She's called off, and the earlier, wanted bite is mended too. README.md says so, but the page doesn't.
4. **Should a tab that's only being watched overwrite the reader's choices?** Leave the storyteller going in one window. In another, choose "Bedtime" and a parcel of "cake", and close it. When she turns the page, what's kept goes back to the first colours and no parcel. README.md counts that as the tab that "changed last".

### What was tried

- **Taking back.** Random play on 40 seeds, with various things buried, made 1,853 presses, many at an ending. In the 1,834 where nothing had grown since the bite, the tally, the hopes, the progress and the strain came back exactly. So did whole tales in full soil, of over 60,000 hairs, on four seeds. It was also tried with water still on its way, and on the page by mouse and finger, back through all of the storyteller's bites.
- **Seeds.** On 200,000 of them, including the highest, everything found room in the soil. The storyteller freed the turnip on each of seeds 1 to 150, in about two minutes at most. She won no rosette over 20 turned pages.
- **The panel.** Seeds that are too large, negative, fractional or in other scripts, labels with joined emoji, markup or Hebrew, and nothing buried at all.
- **The window.** Over 20 sizes, a window too short for any picture and back, dark mode, a press that's let go off the picture, and two tabs.

No real GPU, phone or pen was at hand, so all of this ran in tests and in Chromium's software GPU.

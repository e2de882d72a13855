# Reviews

## 2027-01-08, at 7e63532

I drove the built page in Chromium. These went as README.md says:

- "Try on" for all 278 coats, each against its match's title and letters.
- Turning twice in both poses, a turned cat's saved PNG with 60 markings, and a 61st marking.
- Sixteen odd names through a link, a reload and a save, and twenty odd or damaged links, apart from bug 4.
- Six random runs of 70 steps that mixed keeps, Undo, Redo, Back, Forward, reloads, names and painting.
- A double click on "Keep this one", an arrow key held for nine seconds, and a tap on a 360-pixel phone.

I also put some 2,300 Small spots all over a turned cat, in both poses and at both lengths, and read the canvas under each. That found bug 3.

### Bugs, worst first

**1. Undo can leave the page, after writing over the first cat's step for Back.**

- Input: come from any other page, and leave the first calico unnamed. In Siblings, keep the "twin with dd". In Genes, set Dilution back to Dd. Press the browser's Back, and then Undo twice.
- Right: Back reaches the first cat, who has no steps, so Undo is disabled. Undo should never leave the studio, and README.md says that Back "brings back the first cat".
- Seen: Undo stays enabled. One press shows the dd twin, and puts her in the first cat's place in the browser's history. The second goes to the page that was open before the studio.

**2. After Back and Forward, Redo can bring the wrong cat, and write over a kept one.**

- Input: leave the first calico unnamed. In Siblings, keep the "twin with dd", then her "twin with Dd", and then the mother. Paint a spot on the mother. Press Back, Back, Forward and Redo.
- Right: Forward reaches the second cat that was kept, so Undo gives the dd twin and Redo gives the mother.
- Seen: Undo is disabled after Forward. Redo gives the dd twin, who takes the mother's place in the browser's history. After a reload, no button or history step reaches the mother.

**3. A Small spot at the top of a longhair's foreleg can't be seen, and the note there names the wrong color.**

- Input: open `?genes=oo-BB-DD-aa-McMc-spsp-SS-ww-ll&seed=7&pose=sitting&eyes=green&backdrop=teal&frame=gilt&name=`. In Markings, choose Black and Small. Tab to the portrait, and press Right twice, Down six times and Enter. A click there does the same.
- Right: a black spot as wide as the nose. README.md says that a marking is seen under the pointer, and that the note explains the color of the fur there.
- Seen: the fur stays white, with a faint gray fleck. The note says "Left foreleg: black, a marking painted by hand", the list has the spot as showing, and there's no warning. It clearly changes 98 of the canvas's pixels, where a spot lower on that leg changes about 1,700.
- It happens all along the V below the chest, turned or not. In the picture's 1,000 units, spots at (420, 720) and (440, 720) leave nothing to see. A sleeping shorthair has such a place under its chin, at (322, 678).

**4. A link that names a gene twice isn't filled in as README.md says.** This is small, since there's a notice.

- Input: the link above, with `genes=oo-BB-DD-aa-McMc-spsp-ss-ww-LL-dd`.
- Right: README.md says that this counts as garbled, and that garbled parts are the first calico's.
- Seen: the notice names the genes, but the cat is `oo BB dd aa McMc spsp ss ww LL`. Mending README.md would do as well as mending the code.

### For the owner to decide

README.md names each of these, so they aren't bugs.

- **A mostly white portrait can be described as less than half white.** On the black cat with Ss, fill the face, ears, chest, forelegs and hind paw with white. Sitting, she's plainly more than half white, above the words "White covers less than half". The rule only asks for that in one of the two poses.
- **Turning can take a marking out of the picture, with no message.** On oY SS with seed 7, fill the right foreleg and then "Back and side" with black, and turn him. The second fill is set aside. Only the list on the Markings tab says so, and someone who's saving a pair of portraits may not have that open.

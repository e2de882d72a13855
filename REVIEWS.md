# Reviews

Bugs 7 and 8 are still open. Bugs 1, 2, 3, 5 and 6 are fixed, and README.md is mended for bug 4. A turn that takes a marking away now raises a warning, and the owner has settled the other questions: the page stays as it is on each.

## 2027-01-08, at 7e63532

I drove the built page in Chromium. These went as README.md says:

- "Try on" for all 278 coats, each against its match's title and letters.
- Turning twice in both poses, a turned cat's saved PNG with 60 markings, and a 61st marking.
- Sixteen odd names through a link, a reload and a save, and twenty odd or damaged links, apart from bug 4.
- Six random runs of 70 steps that mixed keeps, Undo, Redo, Back, Forward, reloads, names and painting.
- A double click on "Keep this one", an arrow key held for nine seconds, and a tap on a 360-pixel phone.

I also put some 2,300 Small spots all over a turned cat, in both poses and at both lengths, and read the canvas under each. That found bug 3.

### Bugs, worst first

**1. Undo can leave the page, after writing over the first cat's step for Back.**

- Input: come from any other page, and leave the first calico unnamed. In Siblings, keep the "twin with dd". In Genes, set Dilution back to Dd. Press the browser's Back, and then Undo twice.
- Right: Back reaches the first cat, who has no steps, so Undo is disabled. Undo should never leave the studio, and README.md says that Back "brings back the first cat".
- Seen: Undo stays enabled. One press shows the dd twin, and puts her in the first cat's place in the browser's history. The second goes to the page that was open before the studio.

**2. After Back and Forward, Redo can bring the wrong cat, and write over a kept one.**

- Input: leave the first calico unnamed. In Siblings, keep the "twin with dd", then her "twin with Dd", and then the mother. Paint a spot on the mother. Press Back, Back, Forward and Redo.
- Right: Forward reaches the second cat that was kept, so Undo gives the dd twin and Redo gives the mother.
- Seen: Undo is disabled after Forward. Redo gives the dd twin, who takes the mother's place in the browser's history. After a reload, no button or history step reaches the mother.

**3. A Small spot at the top of a longhair's foreleg can't be seen, and the note there names the wrong color.**

- Input: open `?genes=oo-BB-DD-aa-McMc-spsp-SS-ww-ll&seed=7&pose=sitting&eyes=green&backdrop=teal&frame=gilt&name=`. In Markings, choose Black and Small. Tab to the portrait, and press Right twice, Down six times and Enter. A click there does the same.
- Right: a black spot as wide as the nose. README.md says that a marking is seen under the pointer, and that the note explains the color of the fur there.
- Seen: the fur stays white, with a faint gray fleck. The note says "Left foreleg: black, a marking painted by hand", the list has the spot as showing, and there's no warning. It clearly changes 98 of the canvas's pixels, where a spot lower on that leg changes about 1,700.
- It happens all along the V below the chest, turned or not. In the picture's 1,000 units, spots at (420, 720) and (440, 720) leave nothing to see. A sleeping shorthair has such a place under its chin, at (322, 678).

**4. A link that names a gene twice isn't filled in as README.md says.** This is small, since there's a notice.

- Input: the link above, with `genes=oo-BB-DD-aa-McMc-spsp-ss-ww-LL-dd`.
- Right: README.md says that this counts as garbled, and that garbled parts are the first calico's.
- Seen: the notice names the genes, but the cat is `oo BB dd aa McMc spsp ss ww LL`. Mending README.md would do as well as mending the code.

### For the owner to decide

README.md names each of these, so they aren't bugs.

- **A mostly white portrait can be described as less than half white.** On the black cat with Ss, fill the face, ears, chest, forelegs and hind paw with white. Sitting, she's plainly more than half white, above the words "White covers less than half". The rule only asks for that in one of the two poses.
- **Turning can take a marking out of the picture, with no message.** On oY SS with seed 7, fill the right foreleg and then "Back and side" with black, and turn him. The second fill is set aside. Only the list on the Markings tab says so, and someone who's saving a pair of portraits may not have that open.

## 2027-01-08, a second review, at df15d5e

I drove the built page in Chromium, where the first review hadn't. The code is the same, so bugs 1 to 4 are still open, and these carry on from their numbers. I found nothing wrong in:

- All 6,912 sets of answers in "Describe a cat". The counts of coats and settings match a separate model of README.md's table, and a reason is given just when nothing fits.
- Bursts of Back, Redo and Undo across four different cats, 0 to 300 ms apart, on a slowed processor too. Back straight after typing a name, and coming back from another page, cached or not.
- Fourteen odd seeds, a name typed through a Japanese input method, and the Sex switch mixed with Undo, Redo, Shuffle and turning.
- Drags that begin off the cat or end outside the window, a long press and a pinch. Siblings has no sideways scrolling in six small windows, from 320 to 1,280 pixels wide.

### Bugs, worst first

Points are in the picture's 1,000 units. None of these loses a cat or a marking for good.

**5. Painting one spot can take an earlier marking off another body part, with no warning.**

- Input: open `?marked=yes&genes=oo-BB-DD-aa-McMc-spsp-SS-ww-LL&seed=7&pose=sitting&eyes=green&backdrop=teal&frame=gilt&name=&markings=7220680740680740-6220610560610560-7010680740680740-6010610560610560-7010700680700680-7010720790720790-7010640800640800_8dc8e22c`. I painted this cat on the page, and all seven markings show. In Markings, choose Black and Large. Click the chest at (420, 560), the left forepaw at (470, 860) and the tail at (860, 520).
- Right: README.md's rule 5 calls it proved that a marking "changes no patch beyond its own edge or on another part". So the back stays black. If the tail's spot is one too many, that spot is set aside, with the usual warning.
- Seen: the tail's spot shows, and most of the black back turns white. No warning is raised, and only the list's second row says that the back's fill is now set aside. A Small spot can do it too: one on the tail changed 27,000 pixels, where others changed under 2,100.
- This does follow "oldest first" in README.md's "Markings", so README.md disagrees with itself. If that's what's wanted, rule 5 needs mending, and the painter should be told.

**6. In high contrast, nothing shows which answer or option is chosen.**

- Input: turn on forced colors, as a Windows contrast theme does. I used Chromium's emulation, light and dark. In "Describe a cat", choose Cream and Long.
- Right: those two stand out, as the chosen genes, tab and pose do in that mode.
- Seen: every answer looks the same, chosen or not. So do Color and Size in Markings, and the options in "Frame it".

**7. The first click after typing a seed can be lost.**

- Input: on the first calico, open Markings. Type a 5 after the seed's 7, don't press Enter, and click the cat's back. Or open Siblings, type the same, and click the "twin with dd".
- Right: the seed becomes 75, and the spot is painted or the twin visits. A click on the mother works that way.
- Seen: the seed becomes 75, and nothing else happens. There's no marking, no visitor and no message.

**8. After a two-finger tap, a tap on the frame paints the cat.** This is small.

- Input: on a touch screen, which I emulated, open Markings. Touch the face and the haunch with two fingers, and lift them without moving. Some seconds later, tap the nameplate.
- Right: nothing is painted, since README.md says that "a marking has to begin on the cat".
- Seen: the two fingers paint nothing, and the tap on the nameplate then puts a spot on the haunch.

### For the owner to decide

- **Redo after Back takes a kept cat's later work out of the browser's history.** Keep the mother, paint two spots on her, and press Back and then Redo. She returns unpainted, and that replaces her painted address. More presses of Redo would bring the spots back, but a reload at that point loses them. README.md says only that Redo "puts that step in again".
- **A double click on "Remove" removes two markings,** since the next row moves under the pointer. Undo brings them back.
- **"Save portrait" drops a press while it's busy.** Save, "Turn around" and Save again within a second and a half gave one file, and with two seconds it gave both. The button is marked as busy meanwhile, but there's no message.
- **A solid black portrait can be titled "Tortoiseshell".** On Oo ss, fill all ten parts with black, put a Small orange spot high on the chest, and choose Sleeping. README.md only asks for each color in one pose.
- **The address falls behind when more than 49 keeps are undone.** After 54 keeps, Undo brought back every cat. But for the last five the address was still another cat's, and it took 12 seconds to catch up.

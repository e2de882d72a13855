# The Cat Coat Studio

A web page that grows a cat's coat from nine simplified genes, and paints it hair by hair on a canvas.

- **Genes.** Move a switch, and the fur regrows. The page says which genes hide others, and which traits the cat carries unseen. The seed lays out the patches. To see why the fur has its color, point at it, tap it, or tab to the portrait and use the arrow keys.
- **Describe a cat.** Answer what you can about a real cat. You get each coat that fits, with the settings that give it, or else the reason why there's none. A pure white cat's white patches count as "None".
- **Markings.** Paint your own cat's white, dark and orange markings, as far as its genes allow.
- **Turn around.** Face your cat the other way, to hang two portraits as a pair.
- **Siblings.** Meet a pair of possible parents, their other kittens, and the twins that are one switch away.
- **Frame it.** Choose a name, eyes, a backdrop and a frame. "Save portrait" downloads a PNG.

Your cat is kept in the page's address and nowhere else, so bookmark it or copy its link. You can type a name of 30 characters. A relative's name, or one in a link, is cut at 50. A reload loses the answers, the litter and Undo. After dozens of quick changes the address can lag by about half a second, and a reload just then loses the last of them, as Back does in an older browser.

**Keeping a relative.** "Keep this one" makes a relative your cat, under the name on its nameplate. Undo brings back the first cat with its name, and Redo the relative with the name that it last had. Other Undo steps leave the name alone. A keep is also the only change that adds a step for the browser's Back button, which brings back the first cat even after a reload. Undoing a keep goes Back, and redoing it puts that step in again. Back and Forward reach the very cat that was left there, at the step where it was left, however alike the cats are. If that's a cat that Undo and Redo can't reach, they start again from it. A browser only remembers some 50 steps, so a cat whose step it has forgotten takes over the oldest one when Undo brings it back.

**In an older browser.** Without the Navigation API, as in an older Safari or Firefox, the studio can add to the browser's history, but can't safely find its way about in it. So there, each change of cat is like following a link. Undoing a keep adds a step for Back, as keeping and redoing do, and Back or Forward opens the cat that was left there with Undo and Redo started afresh, as a reload does. The added steps count toward the browser's 50 or so. Everything else is the same.

**The Sex switch.** An Oo female becomes OY as a male, and comes back as Oo, even if other switches have moved meanwhile. Moving Orange, "Try on", changing to another cat or reloading forgets this, and OY then becomes OO. Within one cat's steps, Undo and Redo bring back whatever was remembered at that step.

**A damaged link.** A link gives nine genes, a seed, a pose, eyes, a backdrop and a frame, and a turned cat's gives a direction too. If an address has any of these fields, but garbles some or lacks any but the direction, a notice under the portrait names the parts that were filled in. They're the first calico's, except that where only some genes are named, the rest are a plain black cat's. A gene that's named twice gets the notice too, and has the later of its settings. The notice stays until it's dismissed, or the genes or the seed change, so painting doesn't end it. The address is rewritten in full, so a reload ends it too. Unknown fields are ignored. A name that's cut short can't be detected, and nor can a seed that has lost digits. A marked cat's link begins with `marked=yes` and ends with its markings and their checksum. If those are garbled, cut short or missing, the cat opens with none, and the notice names "the markings".

It's written in Stet, whose pages are experimental, and are meant for Safari 16.4, Chrome 109, Firefox 121 or later. The studio has only been tried in Chromium 156, both as it is and with the Navigation API taken away to stand for an older browser. No real Safari, Firefox or phone has been tried. You need Node 22.15 or later, and Chromium for the tests.

    stet run --watch    # serves the page
    stet test --scripts
    stet prove
    stet release        # writes the site to site/dist

## The model

| Gene | What it does |
|-|-|
| Orange, O/o | It's on the X chromosome. OO and OY are orange, and Oo is a tortoiseshell. Orange fur always shows a pattern. |
| Black, B/b | bb makes black into chocolate. |
| Dilution, D/d | dd pales black to blue, chocolate to lilac and orange to cream. |
| Tabby, A/a | aa hides the pattern in dark fur. |
| Stripe shape, Mc/mc | mcmc gives swirls in place of narrow stripes. |
| Spots, Sp/sp | One Sp breaks the body's stripes into spots. |
| White patches, S/s | Ss is less than half white, and SS is more than half. |
| All white, W/w | One W hides everything but the hair's length. |
| Hair length, L/l | ll is long. |

An SS cat looks more than half white in either pose. Without markings, it has color on its ears, its crown, the base of its tail and three islands on its body, which the seed moves. A longhair has a ruff and a plumed tail. These looks are only tested.

Real cats are more complicated. There are no colorpoints, silvers, ticked tabbies, cinnamons or XXY males here, every gene is inherited separately, and eye color is only a choice for the portrait.

## Markings

**Painting.** On the Markings tab, a click, a tap or Enter makes a spot, and a mouse's drag makes a streak that's straight in the pose where it's drawn. A marking has to begin on the cat, and stays on the skin of the body part where it began. Later ones cover earlier ones, and the nose takes the color of the fur round it. A cat can have 60, and each addition, removal or clearing is one Undo step. They belong to the cat, so its twins and its matches wear them, and its parents and littermates don't.

**The fur under the pointer.** The note and a new marking go by the hairs that are painted within half a Small spot's radius of the pointer, wherever they grow from. Where parts mingle, the one that shows most there gets the marking. A marking can't leave its part, so a spot is cut short at the part's edge. In a narrow gap between two others, as between a sleeper's chin and foreleg, as little as a tenth of it may be seen. Long hair frays a spot, and can hang over some of it. The eyes, the nose and the pink of the ears are painted over any marking, and the note there is about the fur under them. Stray wisps outside the outline don't count as the cat.

**The genes come first.** A coat with one color of fur shows both dark and orange markings in that color. ss hides white markings, and W hides all. A color that the coat lacks can't be chosen, and if it was chosen already, the first one that the coat has stands in for it. An all-white cat can be painted white, which W then hides.

**The picture has to suit its description.** Each color that's named shows in at least one pose. An SS cat is more than half white in both poses, and an Ss cat is less than half white in at least one. The markings are judged one at a time, in the order that they were painted, and so are those in a link. If all those so far that aren't hidden suit it together, they all show, so a new marking can bring back an older one. Otherwise those that showed before still show, and the new one joins them if it suits, or else is set aside. So painting never takes a marking away, though removing one can. A marking that's hidden or set aside is kept, and the list says why. If it would both wipe out a color and upset the amount of white, the list names the color. Any other marking counts as showing, even if it's covered or matches the fur round it, and the saved portrait then says "marked by hand".

**How that's measured.** A grid of 80 by 80 points is laid over the full-size portrait, in each pose, facing as the cat does and at its hair length. Each point has the color of the hair that's painted on top there, before light and shadow, and a tabby's paler ground counts with its stripes. The nose, open eyes and the pink of the ears have no color, and the amount of white has to be on the right side of half whether or not they're counted as part of the cat. A color shows in a pose if it has at least four points, which is about half of a Small spot.

## Turning around

"Turn around" puts the cat's head on the right and its tail on the left, in either pose, and each press is one Undo step. The direction belongs to the portrait, as the pose does, so thumbnails and relatives share it. The room, the frame, the z's and the caption aren't reversed.

**A turned cat isn't a mirror image,** since that would move a patch from its left ear to its right. Its outline and its shading are mirrored, but it still looks out at you, so its left ear, its left foreleg and the left of its face and chest stay on your right. The model has only one side, one haunch and one hind paw, so those and the tail look the same from either side.

**Markings.** Turning brings a little fur into sight and hides some, chiefly on a sleeper's chest and forelegs. A turned cat shows the same markings as an unturned one, unless its own two pictures then wouldn't suit its description. In that case they're judged again by the same rule. After each marking, all those that then show unturned show turned too, if they suit it together. Otherwise those that showed turned before still do, and the new one joins them if it shows unturned and suits. The rest are set aside until the cat turns back. The list's reason then adds that turning back restores it. A press of "Turn around" that sets any of your own cat's markings aside raises a warning, whichever tab is open, though Undo, Redo and a link don't. The caption is always the unturned cat's.

**Links.** A turned cat's link has `direction=right` before its genes, so a cut that loses it always gets a notice, unless nothing of the cat is left. A link with no direction opens unturned, with no notice. One whose direction is garbled opens unturned too, and the notice names "the direction".

## The rules that it keeps

The proofs are about what the page works out. None says that it can't stop with an error, or what appears on the screen. A proof about a control says what change the control may make, and relies on Stet's experimental model of how a page runs. That pressing it makes the change is only tested.

1. **The same genes give the same description, whatever the seed.**
   - Proved: this rule, and that the genes give the coat that the table above says.
   - Only tested: that the words suit the coat, that each of the 278 coats has its own title, and that the page shows them.
2. **Working backward offers only settings that give the described coat.**
   - Proved: this rule, for every setting that a match allows. "Try on" picks one of those, and moves no switch that could stay. No setting that fits is left out, and you're given a reason just when nothing fits.
   - Only tested: that each answer's words stand for the right trait, since the proofs begin with the traits. So are the letters and counts that are printed for a match, and which reason is given.
3. **Changing the pose never moves a patch to another body part.**
   - Proved: whichever way the cat faces, both poses have every body part, with the very same hairs, each on the shape that it was grown for. Each part has at least one hair. A hair is tinted for the patch that it grows in, so it's white in a white one, and has no stripe in a solid dark one.
   - Only tested: the tints of orange and tabby fur, that the hairs cover a part, that each shape is in its part's place and the right way round, and the painting, by reading patches and stripes back from both poses. So is which skin each place on a turned cat shows, and thus that no patch changes sides.
4. **Whatever is painted, the picture has just the colors and the amount of white that its description allows.**
   - "Suits", below, is as "Markings" defines it, so an Ss cat may be more than half white in one of its poses.
   - Proved of the fur: no marking grows a color that the coat lacks, or changes the description. A cat that suits its description without markings still suits it with them, whichever way it faces.
   - Proved of the list: every marking is in it, and is called hidden just when ss or W hides it. None is set aside if the cat suits its description with all of them on, though a turned cat has to suit it facing both ways. Turning leaves the list alone if the turned cat still suits its description.
   - Only tested: that the picture has every marking that the list says is showing. That a cat without markings suits its description, for all 10,000 seeds of a tortoiseshell and of both kinds of calico, at both lengths and facing both ways. That the measure agrees with the canvas, to within 3 points in 100 for four heavily marked cats, facing both ways. Which markings are set aside and why, against a plain model and the page's words. The warning after a turn, and which rows say that turning back restores them.
5. **A marking stays where it's put.**
   - Proved: a marking belongs to the body part that the page finds under the pointer. Painting it takes away no marking that the list called showing, whichever way the cat faces. When it's laid over others, it covers them unless it's hidden, and changes no patch beyond its own edge or on another part. Rule 3 holds for markings too.
   - Painting can still change another part in one way, by bringing back an older marking that was set aside.
   - Only tested: finding the fur under the pointer, and that the marking is seen there, within the limits that "Markings" gives. That's read from the canvas at a few hundred points where parts meet. A marking's size and shape are only tested too, as are links, damaged or whole, and the saved portrait.
6. **No switch or seed loses a marking.**
   - Proved: setting the genes, the sex, the seed or the pose keeps the markings, and so does "Try on". Painting keeps the others, the genes and the seed. Twins have your cat's markings, and parents and littermates have none.
   - Only tested: "Remove", "Clear all", the limit of 60, Undo and Back.
7. **Turning twice gives exactly the picture that you began with.**
   - Proved: "Turn around" reverses the direction, and changes no other setting or marking.
   - Only tested: that a press is one Undo step, and that the pixels come back, for a grid on the easel and a whole saved PNG.
8. **A cat faces the same way on the page, in its link and in the saved portrait.**
   - Proved: setting the genes, the sex, the seed or the pose keeps the direction, and so does "Try on".
   - Only tested: the rule itself, by reading back the easel, the thumbnails, a saved PNG and the links of generated portraits. So are "Keep this one", the z's, pointing, the arrow keys and a garbled direction.

The other rules:

| Proved | Only tested |
|-|-|
| A gene is marked as hidden just when no position of its switch would change the coat. The gene that's named as hiding it shows in the coat, and keeps it hidden however the others are set, apart from sex and orange. | The notes' words. |
| A trait counts as carried just when the cat has one copy of it, and one copy wouldn't show in a plain tabby. | The traits' names, and that the page lists them. |
| No seed gives a cat white, orange or dark patches that its coat doesn't have. | Each of the 278 coats grows just the colors that its description names, with one seed each. All 10,000 seeds give the right amount of white, and give a tortoiseshell both colors. In both poses, both directions and at both lengths, they all leave a calico's three colors in view, and over 55% white on an SS cat. That's worked out on the grid that measures markings, and read from the canvas for four seeds, including those with the least white. Every seed leaves color on an SS cat's body, which the next seed moves. |
| The parents could have had your cat and each of the littermates. | The odds of each kitten, and that there are four. |
| A twin has another coat, but your cat's seed, its sex and every gene but one. Each coat that one gene's switch can give has just one twin. | That the page shows them all. |
| In the list of Undo steps, undoing a keep gives the first cat and its name, and redoing it gives the relative with the name that it last had. No step changes the name unless it goes to another cat. | That the buttons take those steps, and all that Back, Forward and a reload do. So it's only tested that Undo and Redo never leave the studio or put one cat in another's place in the browser's history. That's against a model, among identical cats, and with presses that come while the history is still changing, both with the Navigation API and without. |
| A female who's made male and then female again has her own genes, even if one switch other than Orange is moved in between. | Longer runs of presses, and each way of forgetting a tortoiseshell. |
| A pose button keeps the cat, and the seed's controls keep the genes. "Try on" gives the match's coat and sex, and keeps the seed. | All that the other controls, their undo and links do. |
| A portrait is painted only with its own cat's hairs, at their length and for its pose and direction. A framed picture has no other portrait in it. | Which markings those hairs have, as rule 4 says. Which portrait the easel, a thumbnail and "Save portrait" ask for, and when they repaint. |
| When the browser refuses "Copy link", the only message that's raised is "This browser wouldn't copy the link." | That a copy that's made is reported, and has the right link. No test sees a refusal, since a test's browser never refuses. |

The last two rows also rely on Stet's experimental model of how a page runs.

Page tests read pixels back from the canvases for the fur's colors, a longhair's outline, the eyes, the backdrop and the frame. They also decode a saved PNG, and compare a grid of its pixels with the easel's. For its caption, they check that each line is dark on the pale mat, and which lines change with the name, the coat and the seed. The letters' shapes, the message for a failed save, and whether it all looks like a cat have no test. The swatches beside the answers are checked by their rules in style.css, since a page test can't read pixels outside a canvas. A script checks pictures of each tab in Chromium's emulated high contrast, light and dark: an option stands out just when it's chosen, and a swatch keeps its colors. Another presses controls on every tab at random, with the Navigation API and without. It checks that both show the same, and that a link, whole or cut short, gives both the same words and pixels.

The range of a seed, the limit of 60 markings, a male's single orange copy and that a match's coat is possible are in their types. They're checked at run time wherever they aren't proved.

## Known limits

- The first click after typing a seed can be lost, if you haven't pressed Enter. The seed changes, but the spot isn't painted or the twin doesn't visit.
- After a two-finger tap on the Markings tab, a tap on the nameplate can paint the cat.

## The code

It's all in site/src. The scripts in test/ drive the built page in Chromium, for what a page test can't do.

| Job | Files |
|-|-|
| The genetics | genes, coat, wording, cat, hiding, family |
| Working backward | recipe, sighting |
| Fur on the skin, with no pose | anatomy, noise, streams, patches, skin, stripes, pelt, loupe |
| Markings | marking, placing, census, sight, verdict, palette |
| Posing and painting | geometry, pose, facing, pointing, brush, fur, face, scene, framing |
| The state | portrait, link, album, studio, painting, history |
| The views | app, stage, easel, thumbnail, choices and the five panels |

The build works out which hair is on top at each point of the measuring grid, so that the page doesn't have to. A turned cat's hairs lie in the mirrored places, so it needs no grid of its own. That takes a few seconds, and Stet prints four notes that those constants are slow.

A thumbnail is only painted once it's within half a window of being seen.

The page uses Stet's look, tabs, toasts, tooltips, icons and undo. It leaves out extra/data_table, since the matches are pictures with no columns to sort, and the markings are a plain list whose order is fixed. The note on the fur isn't a tooltip, since it's about a point on the canvas and not a whole element. The notice about a link isn't a toast, since one that stays would cover some controls.

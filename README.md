# The Cat Coat Studio

The studio is a web page for cat owners who wonder why their cat looks as it does. You describe a real cat, and it finds the settings of nine simplified genes that would grow that coat. It paints the cat hair by hair, says which genes are hiding others, shows the siblings that your cat might have had, and saves a framed portrait.

## Run it

You need Stet, and Node 22.15 or later. Run this in the project's folder, and open http://127.0.0.1:8080.

    stet run --watch

## An example

Smokey is a long-haired gray tom with a white bib and socks, a white tip to his tail, and gold eyes.

1. The page opens on a calico. Choose the **Describe a cat** tab.
2. Answer **Gray (blue)** for Color, **Nowhere** for Stripes show, **Less than half** for White patches, **Long** for Hair and **Male** for Sex. The page says "Found 1 coat, from 18 gene settings".
3. Press **Try on**. The portrait becomes a "Blue and white longhair", with the genes `oY Bb dd aa Mcmc spsp Ss ww ll`.
4. Choose the **Markings** tab, and click the tip of his tail. The list gains "Tail White Large spot".
5. Choose the **Frame it** tab. Type **Smokey** for Name, and choose **Gold** for Eyes.
6. Press **Save portrait**. The browser downloads `smokey-portrait.png`.

Smokey is kept in the page's address and nowhere else, so bookmark the page or press **Copy link**. There's more to try:

- On the **Genes** tab, move a switch and watch the fur regrow. The page says which genes hide others, and which traits the cat carries unseen.
- The **Siblings** tab has a pair of possible parents, their other kittens, and the twins that are one switch away.
- The seed lays out the patches, and **Shuffle** picks another one.
- **Sitting** and **Sleeping** change the pose. **Turn around** faces the cat the other way, so that two portraits can hang as a pair.
- The **Frame it** tab also has backdrops and frames.
- To see why the fur has its color, point at it, tap it, or tab to the portrait and use the arrow keys.

## What is proved, and what is only tested

Stet proves these for every cat:

- The same genes give the same description, whatever the seed.
- Working backward offers only settings that give the described coat, and leaves none out.
- Changing the pose never moves a patch to another body part.
- No seed or marking grows a color that the coat lacks. A cat that suits its description without markings still suits it with them.
- Painting takes away no marking that was showing, and no switch, seed or pose loses one from the list.
- The parents could have had your cat and its littermates.

The proofs are about what the page works out, and not about what appears on the screen. So the pixels, the words, the links, the saved portrait, and Back and Forward are only tested. So is the fact that a cat without markings suits its description. [The checks in full](#the-checks-in-full) says where each proof stops.

## Known limits

- The first click after typing a seed can be lost, if you haven't pressed Enter. The seed changes, but the spot isn't painted or the twin doesn't visit.
- After a two-finger tap on the Markings tab, a tap on the nameplate can paint the cat.
- After dozens of quick changes, the address can lag by about half a second. A reload just then loses the last of them, and so does Back in an older browser.
- Real cats are more complicated. There are no colorpoints, silvers, ticked tabbies, cinnamons or XXY males here. Every gene is inherited separately, and eye color is only a choice for the portrait.
- Stet's pages are experimental, and are meant for Safari 16.4, Chrome 109, Firefox 121 or later. The studio has only been tried in Chromium 156, both as it is and with the Navigation API taken away to stand for an older browser. No real Safari, Firefox or phone has been tried.

## The exact rules

### Genes

| Gene | What it does |
|-|-|
| Orange, O/o | It's on the X chromosome. OO and OY are orange, and Oo is a tortoiseshell. Orange fur always shows a pattern. |
| Black, B/b | bb makes black into chocolate. |
| Dilution, D/d | dd pales black to blue, chocolate to lilac and orange to cream. |
| Tabby, A/a | aa hides the pattern in dark fur. |
| Stripe shape, Mc/mc | mcmc gives swirls in place of narrow stripes. |
| Spots, Sp/sp | One Sp breaks the body's stripes into spots. |
| White patches, S/s | Ss is less than half white, and SS is more than half. |
| All white, W/w | One W hides everything but the hair's length. |
| Hair length, L/l | ll is long, with a ruff and a plumed tail. |

A seed is a whole number from 0 to 9999. Without markings, an SS cat has color on its ears, its crown, the base of its tail and three islands on its body, which the seed moves. That look and a longhair's are only tested.

**Describing a cat.** Answer only what you know. You get each coat that fits, with the settings that give it, or else the reason why there's none. A pure white cat's white patches count as "None".

**The Sex switch.** An Oo female becomes OY as a male, and comes back as Oo, even if other switches have moved meanwhile. The page forgets this if you move Orange, press "Try on", change to another cat or reload, and OY then becomes OO. Within one cat's steps, Undo and Redo bring back whatever was remembered at that step.

### Markings

**Painting.** On the Markings tab, a click, a tap or Enter makes a white, dark or orange spot. A mouse's drag makes a streak, which is straight in the pose where it's drawn. A marking has to begin on the cat, and it stays on the skin of the body part where it began. Later markings cover earlier ones, and the nose takes the color of the fur round it.

A cat can have 60 markings. Each addition, removal or clearing is one Undo step. The markings belong to the cat, so its twins and its matches wear them, and its parents and littermates don't.

**The genes come first.** A coat with one color of fur shows both dark and orange markings in that color. ss hides white markings, and W hides them all, even the white ones that an all-white cat can be given. You can't choose a color that the coat lacks. If it was chosen already, the first color that the coat has stands in for it.

**The picture has to suit its description.** That means three things:

- Each color that the description names shows in at least one pose.
- An SS cat is more than half white in both poses.
- An Ss cat is less than half white in at least one pose.

**Which markings show.** The markings are judged one at a time, in the order that they were painted, and so are those in a link. If all those so far that aren't hidden suit the description together, they all show. Otherwise those that showed before still show, and the new one joins them if it suits, or else is set aside. So a new marking can bring back an older one, but it never takes one away. Removing a marking can do either.

A marking that's hidden or set aside is kept, and the list says why. If it would both wipe out a color and upset the amount of white, the list names the color. Any other marking counts as showing, even if it's covered or matches the fur round it, and the saved portrait then says "marked by hand".

**How a picture is measured.** A grid of 80 by 80 points is laid over the full-size portrait in each pose, with the cat's own direction and hair length. Each point has the color of the hair that's painted on top there, before light and shadow. A tabby's paler ground counts with its stripes. A color shows in a pose if it has at least four points, which is about half of a Small spot. The nose, open eyes and the pink of the ears have no color, and the amount of white has to be on the right side of half whether or not they're counted as part of the cat.

**The fur under the pointer.** The note and a new marking go by the hairs that are painted within half a Small spot's radius of the pointer, wherever they grow from. Where parts mingle, the one that shows most there gets the marking. Stray wisps outside the outline don't count as the cat. Some of a spot may be out of sight:

- A spot is cut short at the edge of its part. In a narrow gap between two others, as between a sleeper's chin and foreleg, as little as a tenth of it may be seen.
- Long hair frays a spot, and can hang over some of it.
- The eyes, the nose and the pink of the ears are painted over any marking, and the note there is about the fur under them.

### Turning around

"Turn around" puts the cat's head on the right and its tail on the left, in either pose, and each press is one Undo step. The direction belongs to the portrait, as the pose does, so thumbnails and relatives share it. The room, the frame and the z's aren't reversed. Nor is the caption, whose words are always the unturned cat's.

**A turned cat isn't a mirror image,** since that would move a patch from its left ear to its right. Its outline and its shading are mirrored, but it still looks out at you. So its left ear, its left foreleg and the left of its face and chest stay on your right. The model has only one side, one haunch and one hind paw, so those and the tail look the same from either side.

**Turning can set a marking aside.** It brings a little fur into sight and hides some, chiefly on a sleeper's chest and forelegs. A turned cat shows the same markings as an unturned one, unless its own two pictures then wouldn't suit its description. In that case they're judged again, one at a time. After each marking, all those that then show unturned show turned too, if they suit the description together. Otherwise those that showed turned before still do, and the new one joins them if it shows unturned and suits.

The rest are set aside until the cat turns back, and the list's reason adds that turning back restores them. A press of "Turn around" that sets any of your own cat's markings aside raises a warning, whichever tab is open. Undo, Redo and a link raise none.

### Names and links

You can type a name of 30 characters. A relative's name, or one in a link, is cut at 50. A reload keeps the cat, but loses the answers, the litter and the Undo steps.

A link gives nine genes, a seed, a pose, eyes, a backdrop, a frame and a name. A marked cat's link begins with `marked=yes`, and ends with its markings and their checksum. A turned cat's link has `direction=right` before its genes, so a cut that loses the direction always gets a notice, unless nothing of the cat is left. Unknown fields are ignored.

**A damaged link.** If an address has any of those fields apart from the name, but garbles or lacks some, a notice under the portrait names the parts that were filled in.

- A part that's filled in is the first calico's, which is the cat that the page opens on.
- If only some genes are named, the rest are a plain black cat's. A gene that's named twice has the later of its settings. Both get the notice.
- A link with no direction opens unturned, with no notice. One whose direction is garbled opens unturned too, and the notice names "the direction".
- If a marked cat's markings are garbled, cut short or missing, the cat opens with none, and the notice names "the markings".
- The page can't detect a name that's lost or cut short, or a seed that has lost digits.

The notice stays until it's dismissed, or the genes or the seed change, so painting doesn't end it. The address is rewritten in full, so a reload ends it too.

### Keeping a relative, Undo and Back

"Keep this one" makes a relative your cat, under the name on its nameplate. Undo brings back the first cat with its name, and Redo brings back the relative with the name that it last had. Other Undo steps leave the name alone.

A keep is the only change that adds a step for the browser's Back button, which brings back the first cat even after a reload. The rest depends on the browser.

**A recent browser** has the Navigation API. Undoing a keep goes Back, and redoing it puts that step in again. Back and Forward reach the very cat that was left there, at the step where it was left, however alike the cats are. If Undo and Redo can't reach that cat, they start again from it. A browser only remembers some 50 steps, so when Undo brings back a cat whose step has been forgotten, that cat takes over the oldest one.

**An older browser,** such as an older Safari or Firefox, lacks that API. The studio can add to its history, but can't safely find its way about in it, so each change of cat is like following a link. Undoing a keep adds a step for Back, as keeping and redoing do, and those steps count toward the browser's 50 or so. Back or Forward opens the cat that was left there, with Undo and Redo started afresh. Everything else is the same.

## The code

The tests need Chromium as well.

    stet test --scripts    # runs the tests, and the scripts in test/
    stet prove             # proves the claims
    stet release           # writes the site to site/dist

The program is all in site/src.

| Job | Files |
|-|-|
| The genetics | genes, coat, wording, cat, hiding, family |
| Working backward | recipe, sighting |
| Fur on the skin, with no pose | anatomy, noise, streams, patches, skin, stripes, pelt, loupe |
| Making a marking | marking, placing, palette |
| Measuring a picture | census, sight |
| Deciding which markings show | verdict |
| Posing and drawing | geometry, pose, facing, pointing, brush, fur, face, scene, framing |
| The state | portrait, album, studio, painting |
| The address and the browser's history | link, history |
| The views | app, stage, easel, thumbnail, choices and the five panels |

Most tests are in the .tests file beside the code that they test. Those for notice, history_model, gestures, set_aside and turning each follow one subject through the whole page, and helpers, painting_helpers and raster hold what the tests share. The scripts in test/ drive the built page in Chromium, for what a page test can't do.

The build works out which hair is on top at each point of the measuring grid, so that the page doesn't have to. That takes a few seconds, and Stet prints four notes that those constants are slow. A turned cat's hairs lie in the mirrored places, so it needs no grid of its own.

A thumbnail is only painted once it's within half a window of being seen.

The page uses Stet's look, tabs, toasts, tooltips, icons and undo. It leaves out extra/data_table, since the matches are pictures with no columns to sort, and the markings are a plain list whose order is fixed. The note on the fur isn't a tooltip, since it's about a point on the canvas and not a whole element. The notice about a link isn't a toast, since one that stays would cover some controls.

## The checks in full

No proof says that the page can't stop with an error. A proof about a control says what change the control may make, and it's only tested that a press makes that change. The proofs about controls, painting a portrait and "Copy link" rely on Stet's experimental model of how a page runs.

| Subject | What is proved | What is only tested |
|-|-|-|
| The description | The same genes give the same description, whatever the seed or the markings. The genes give the coat that their table says. | The words suit the coat, each of the 278 coats has its own title, and the page shows them. |
| Working backward | Every setting that a match allows gives the described coat, and no setting that fits is left out. "Try on" picks one of those, and moves no switch that could stay. You're given a reason just when nothing fits. | Each answer's words stand for the right trait, since the proofs begin with the traits. A match has the right letters and counts, and the right reason is given. |
| Hidden genes | A gene is marked as hidden just when no position of its switch would change the coat. The gene that's named as hiding it shows in the coat, and keeps it hidden however the others are set, apart from sex and orange. | The notes have the right words. |
| Carried traits | A trait counts as carried just when the cat has one copy of it, and one copy wouldn't show in a plain tabby. | The page lists the traits by their right names. |
| Seeds | No seed gives a cat white, orange or dark patches that its coat doesn't have. | Each of the 278 coats grows just the colors that its description names, with one seed each. All 10,000 seeds give the right amount of white, and give a tortoiseshell both colors. On the measuring grid, in both poses, both directions and at both lengths, they all leave a calico's three colors in view, and over 55% white on an SS cat. That's read from the canvas for four seeds, including those with the least white. Every seed leaves color on an SS cat's body, which the next seed moves. A bookmarked cat keeps its patches and stripes. |
| Poses | Whichever way the cat faces, both poses have every body part, with the very same hairs, each on the shape that it was grown for. That holds for markings too. Each part has at least one hair. A hair is tinted for its patch, so it's white in a white one, and has no stripe in a solid dark one. | Orange and tabby fur have the right tints, and the hairs cover their part. Each shape is in its part's place, and the right way round. Patches and stripes are read back from both poses. A turned cat shows the right skin at each place, so no patch changes sides. |
| Suiting the description | No marking grows a color that the coat lacks. A cat that suits its description without markings still suits it with them, whichever way it faces. | A cat without markings suits its description, for all 10,000 seeds of a tortoiseshell and of both kinds of calico, at both lengths and facing both ways. The measure agrees with the canvas to within 3 points in 100, for four heavily marked cats facing both ways. |
| The list of markings | Every marking is listed, and is called hidden just when ss or W hides it. None is set aside if the cat suits its description with all of them on, though a turned cat has to suit it facing both ways. Turning leaves the list alone if the turned cat still suits its description. | The picture has every marking that the list calls showing. The right markings are set aside, against a plain model, and the page gives the right reasons. A turn raises its warning, and the right rows say that turning back restores them. |
| Painting a marking | A marking belongs to the body part that the page finds under the pointer. Painting it takes away no marking that the list called showing, whichever way the cat faces, though it can bring one back on any part. It covers earlier markings unless it's hidden, and itself changes no patch beyond its own edge or on another part. | The page finds the right fur under the pointer, and the marking is seen there, within the limits above. That's read from the canvas at a few hundred points where parts meet. A marking has the right size and shape. |
| Keeping markings | Setting the genes, the sex, the seed or the pose keeps the markings, and so does "Try on". Painting keeps the other markings, the genes and the seed. Twins have your cat's markings, and parents and littermates have none. | "Remove", "Clear all", the limit of 60, Undo and Back all work. |
| Turning | "Turn around" reverses the direction, and changes no other setting or marking. Setting the genes, the sex, the seed or the pose keeps the direction, and so does "Try on". | A press is one Undo step. Turning twice gives exactly the first picture, for a grid on the easel and a whole saved PNG. A cat faces the same way on the easel, in thumbnails, in a saved PNG, in its link and after "Keep this one". The z's, pointing and the arrow keys are right for a turned cat. |
| Family | The parents could have had your cat and each of the littermates. A twin has another coat, but your cat's seed, its sex and every gene but one. Each coat that one gene's switch can give has just one twin. | There are four kittens, at the right odds, and the page shows all the twins. |
| Undo and Back | In the list of Undo steps, undoing a keep gives the first cat and its name, and redoing it gives the relative with the name that it last had. No step changes the name unless it goes to another cat. | The buttons take those steps, and Back, Forward and a reload do as the rules say. Undo and Redo never leave the studio, or put one cat in another's place in the browser's history. That's tested in both kinds of browser, against a model, among identical cats, and with presses that come while the history is still changing. |
| The Sex switch | A female who's made male and then female again has her own genes, even if one switch other than Orange is moved in between. | That holds for longer runs of presses, and each way of forgetting a tortoiseshell works. |
| Other controls | A pose button keeps the cat, and the seed's controls keep the genes. "Try on" gives the match's coat and sex, and keeps the seed. | The remaining controls and their Undo steps work. |
| Painting a portrait | A portrait is painted only with its own cat's hairs, at their length and for its pose and direction. A framed picture has no other portrait in it. | The easel, a thumbnail and "Save portrait" ask for the right portrait, and repaint when they should. |
| Links | When the browser refuses "Copy link", the only message is "This browser wouldn't copy the link." No test sees that, since a test's browser never refuses. | A copy that's made is reported, and has the right link. Links open as the rules say, whether they're whole or damaged. |

Four rules are in the types, and are checked at run time wherever they aren't proved. They're the range of a seed, the limit of 60 markings, a male's single orange copy, and that a match's coat is possible.

Page tests read pixels back from the canvases for the fur's colors, a longhair's outline, the eyes, the backdrop and the frame. They also decode a saved PNG, and compare a grid of its pixels with the easel's. For its caption, they check that each line is dark on the pale mat, and which lines change with the name, the coat and the seed. The swatches beside the answers are checked by their rules in style.css, since a page test can't read pixels outside a canvas. One test follows the example above.

One script checks each tab in Chromium's emulated high contrast, light and dark. There an option has to stand out just when it's chosen, and a swatch has to keep its colors. Another presses controls on every tab at random, in both kinds of browser. It checks that both show the same, and that a link, whole or cut short, gives both the same words and pixels.

The letters' shapes, the message for a failed save, and whether it all looks like a cat have no test.

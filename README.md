# The Cat Coat Studio

A web page that grows a cat's coat from nine simplified genes, and paints it hair by hair on a canvas.

- **Genes.** Move a switch, and the fur regrows. The page says which genes hide others, and which traits the cat carries unseen. The seed lays out the patches. Point at or tap the fur to see why it has its color.
- **Describe a cat.** Answer what you can about a real cat. You get each coat that fits, with the settings that give it, or else the reason why there's none.
- **Siblings.** Meet a pair of possible parents, their other kittens, and the twins that are one switch away.
- **Frame it.** Choose a name, eyes, a backdrop and a frame. "Save portrait" downloads a PNG.

Your cat is kept in the page's address and nowhere else, so bookmark it or copy its link.

It's written in Stet, whose pages are experimental, and has only been tried in Chromium. You need Node 22.15 or later, and Chromium for the tests.

    stet run --watch    # serves the page
    stet test
    stet prove
    stet release        # writes the site to site/dist

## The model

| Gene | What it does |
|-|-|
| Orange, O/o | It's on the X chromosome. OO and OY are orange, and Oo is a tortoiseshell. Orange fur always shows a pattern. |
| Black, B/b | bb makes black into chocolate. |
| Dilution, D/d | dd pales black to blue, chocolate to lilac and orange to cream. |
| Tabby, A/a | aa hides the pattern in dark fur. |
| Stripe shape, Mc/mc | mcmc gives swirls in place of narrow stripes. |
| Spots, Sp/sp | One Sp breaks the body's stripes into spots. |
| White patches, S/s | Ss is less than half white, and SS is more than half. |
| All white, W/w | One W hides everything but the hair's length. |
| Hair length, L/l | ll is long. |

Real cats are more complicated. There are no colorpoints, silvers, ticked tabbies, cinnamons or XXY males here, every gene is inherited separately, and eye color is only a choice for the portrait.

## The rules that it keeps

A proof here is about calls that return. None says that the page can't panic, or what a view or the canvas shows.

1. **The same genes give the same description, whatever the seed.** This is proved. That the words suit the coat, and that each of the 278 coats has its own title, is only tested.
2. **Working backward offers only settings that give the described coat.** This is proved, for every setting that a match allows and for the one that "Try on" picks. It's also proved that no setting that fits is left out. The letters and counts that are printed for a match, and the reasons why nothing fits, are only tested.
3. **Changing the pose never moves a patch to another body part.** It's proved that both poses give the painter every body part with the very same hairs, each with its own part's shape. The shapes and the painting are only tested, by reading pixels back from both poses.

These are proved too:

- A gene is marked as hidden just when no position of its switch would change the coat. Which gene is named as hiding it is only tested.
- No seed gives a cat white, orange or dark patches that its coat doesn't have. Their exact colors, the amount of white, and that a tortoiseshell gets both of her colors are only tested.
- The parents could have had your cat and each of the littermates. The odds of each kitten, and the twins, are only tested.

Page tests cover the controls, undo, links and saving. For a saved picture they check the file's name and dimensions, and that it changes with the cat and the frame. How it looks was checked by eye.

## The code

It's all in site/src.

| Job | Files |
|-|-|
| The genetics | genes, coat, wording, cat, hiding, family |
| Working backward | recipe, sighting |
| Fur on the skin, with no pose | anatomy, noise, patches, stripes, pelt, loupe |
| Posing and painting | geometry, pose, brush, fur, face, scene, framing |
| The state | portrait, link, studio |
| The views | app, stage, easel, thumbnail, choices and the four panels |

The page uses Stet's look, tabs, toasts, tooltips, icons and undo. It leaves out extra/data_table, since the matches are pictures with no columns to sort. The note on the fur isn't a tooltip, since it's about a point on the canvas and not a whole element.

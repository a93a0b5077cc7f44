# Notes

## Open questions
- **Do all veins count alike in "how far from a working vein"?** Every pixel is close to some fine vein, so that distance alone would turn the whole leaf at once. Remoteness is therefore 1 × the distance to a working rib, plus 3 × that to a rib or a branch, plus 9 × that to any vein, all measured through uneaten tissue. The weights are in src/survey.stet.
- **Can sap go around a bite?** No: the veins are a tree. Threads that meet in the lace only touch, and a pixel that loses its vein doesn't switch to another. One tie is let through: if a hole comes between a pixel and its working vein, but another way to a working vein is just as short as in spring, the pixel stays fed.
- **How fast does a bite in autumn show?** At once. Tissue that it leaves more remote takes that day the color of other tissue as remote, so that green always leaves the most remote first. From October 19, that can brown a whole lobe on the bite's own date, though nothing falls at once. The alternative is to only speed the tissue up from that day, which leaves it greener for a while than tissue that's nearer a vein.
- **Does the stalk still "feed" dead tissue?** No. Its load counts the pixels that are alive and not cut off, so it falls to 0 in autumn.
- **Should the coarsest lace still be a net?** Branches are spaced the same at any fineness, so under about 20 few threads join them, and at 8 the winter leaf is a bare herringbone. The alternative is to space the branches wider too, or to refuse such a fineness.
- **Whose calendar?** A northern one, from March 1 to the end of February, with no years. It can't be changed.

## Rules that must always hold
1. Before any damage, every vein leads back to the stalk, and the whole blade is fed.
2. The stalk's load is the exact count of the pixels that it feeds.
3. Green leaves the most remote tissue first.
4. Tissue whose supply is cut by a bite browns ahead of schedule.
5. Dead tissue never revives.
6. It's the same leaf on every date, whichever other dates I ask for.
7. The year ends in a brown lace of veins.

## Other rules
- The leaf is full-grown on March 1, and its green deepens until July 1.
- The most remote tissue starts to turn on September 25, dies on October 19 and falls on November 7. Tissue on a rib does so on October 11, November 20 and December 21.
- Remoteness is relative to the unbitten leaf's most remote pixel. Tissue that a bite leaves farther off than that counts as equally remote.
- Tissue that's cut off before autumn yellows without reddening, is brown in 10 to 30 days, and doesn't fall until November or December.
- Tissue that keeps its supply, but loses a large vein nearby, turns sooner in autumn.
- A bite also cuts a pixel off by coming between it and its vein.
- Tissue that's still fed, but that no uneaten tissue joins to a rib, counts as the most remote.
- A bite shows in the picture of its own date. It severs any vein whose center line it reaches, the stalk included, and a vein that it only grazes still feeds its other side. One that misses the leaf does nothing.
- A vein is severed a whole piece at a time, so a sliver of tissue on the stalk's side of a hole, up to about 1/300 of the picture, may brown too.
- A piece that's bitten free stays in the picture, and browns.
- Veins keep the thickness that they had in spring. They're in the same places at any `--size`.
- Veins go around a slit in the outline, unless it's narrower than about 1/250 of the picture, when they may cross it.
- The blade's pixels are those inside the outline and those that it passes through. An outline that crosses itself is filled by the even-odd rule, so one that's traced twice is drawn as a bare line. The stalk's own pixels aren't counted.
- Veins turn and brown with the tissue that they run through, or with the nearest where they overhang the blade. The stalk does so with the freshest tissue, so it's alive while it feeds any.
- A thin rim in the lace's color runs around the blade and the stalk all year.
- The same design always gives the same pictures.

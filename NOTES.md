# Notes

## Open questions about the spec
- **What is conceded?** We take it that a troop concedes one of its own claims, and so gives up the
  event behind it. Admitting one of the other side's claims is done by conceding what it attacks.
- **Who eats when both troops have a standing claim to the tree, or neither has?** They share it.
- **Which support is the weakest?** The one with the poorest evidence, among those that the howler
  has a working answer to.

## Rules that must always hold
1. A claim stands exactly when every attack on it has been knocked down by a standing claim.
2. Claims that merely circle one another are undecided. They never prop themselves up.
3. Neither troop ever relies on something that it has conceded, and no concession is forgotten.
4. A troop gets the tree to itself only if it has a standing claim to it and the other has none.
5. The howler answers my weakest support, and plays by the same rules as I do.
6. A move that's refused costs me nothing, and every morning can be brought to an end.

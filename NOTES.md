# Notes

## Open questions about the spec
- **What happens to a layer that isn't aired enough?** The spec only says that it isn't permanent. Here it stays green, it can be rinsed off, and the banner can't be pasted or dipped until it has set or been rinsed.
- **What does it take for the yard to agree?** Here, it's more ayes than noes among the dyers at work. One person with several names has several votes.

## Rules that must always hold
1. The dye that my cloth gains in a dip is exactly the dye that the vat loses.
2. A square that I pasted, or that stayed above the surface, gains no dye.
3. A layer is permanent only once it has hung for its whole airing time, and after that nothing takes it off.
4. The notebook never proposes a plan that needs a blue square to become lighter. Following a plan gives exactly my target.
5. The vat is fed or rested only when more dyers vote for it than against, and each has one vote.
6. Nobody else can touch my banners, and work that the server has confirmed survives a crash.

# Notes

## Rules that must always hold
1. Stable sorting my list by an exact chain gives the list back unchanged.
2. A key that decides no neighboring pair is never in a chain.
3. No chain has more stray neighbors than I allowed, and each stray is reported.
4. I get every chain that fits, each followed as far as it goes.
5. If the fitting chains disagree about where my new item belongs, I'm told that it's ambiguous.
6. Adding an item where I'm told to never puts it out of order with its neighbors.

# Notes

## Rules that must always hold
1. Before any damage, every vein leads back to the stalk, and the whole blade is fed.
2. The stalk's load is the exact count of the pixels that it feeds.
3. Green leaves the most remote tissue first.
4. Tissue whose supply is cut by a bite browns ahead of schedule.
5. Dead tissue never revives.
6. It's the same leaf on every date, whichever other dates I ask for.
7. The year ends in a brown lace of veins.

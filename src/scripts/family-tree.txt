I come from a very good family. You can still visit the stump.
Father was a pillar of the church. Third on the left, holding up the roof.
Mother went into the newspapers. All of her, in one Sunday edition.
My sister is on the board, my uncle is the board, and Cousin Alf was a perfect match.
We only saw him strike once, but he was brilliant.

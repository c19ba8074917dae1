Barman! A bottle of beer, and some brown bread and butter for my pal.
Look at him perspire. He begged me to order a nice glass of cider.
Maybe a plum pudding to follow? Or a bumper portion of pickled peppers?
You know who else liked those? Peter Piper, and nobody ever stared at his lips.
Breathe, old boy, it is nearly over. Just one last word: abominable!

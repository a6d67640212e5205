@import "stet/look";

@palette { color: #d9531e; gray: warm }

#island { display: block; width: 100%; aspect-ratio: 1120 / 700 }

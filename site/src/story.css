/* Broken over two lines, this sentence's end would seem to follow the next one. */
.runs-against { display: inline-block }

# The Lizard Floor

A shared tiling in which reshaping one lizard reshapes them all. It's a TCP server, which players reach with a plain line-by-line client such as `nc`.

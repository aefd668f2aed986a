# The Mountain That Heals

Dig for amber inside a living mountain, in a terminal of 80 by 24.

    stet build && tmp/main

#include "lib/shorthand_rt.c"
#include "lib/shorthand_try.c"

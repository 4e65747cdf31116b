#include "lib/pooler_rt.c"
#include "lib/pooler_try.c"

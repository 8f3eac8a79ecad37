#include "lib/tableplan_rt.c"
#include "lib/tableplan_try.c"

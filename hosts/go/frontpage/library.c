#include "lib/front_page_rt.c"
#include "lib/front_page_try.c"

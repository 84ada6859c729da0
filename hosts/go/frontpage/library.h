#include "lib/front_page.h"

// The header defines this type's name as a macro for itself, which cgo rejects as inconsistent.
#undef front_page_Str

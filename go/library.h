#include "lib/pooler.h"

// The header also defines these types' names as macros, which makes cgo report "inconsistent
// definitions" for any that two Go files use.
#undef pooler_NoticeList
#undef pooler_Str
#undef pooler_Text

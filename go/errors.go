package pooler

// #include "library.h"
import "C"

import "errors"

// The reasons that a call is refused, for errors.Is. A refused call changes nothing.
var (
	ErrInvalid          = errors.New("invalid argument")
	ErrUnknownSupplier  = errors.New("unknown supplier")
	ErrNotCarried       = errors.New("no supplier carries the title")
	ErrTooSoon          = errors.New("no supplier can keep the promise")
	ErrDuplicateRequest = errors.New("duplicate request")
	ErrUnknownRequest   = errors.New("unknown request")
	ErrAlreadySpent     = errors.New("more than that is already spent")
	ErrUnknownOrder     = errors.New("unknown order")
	ErrNotAwaited       = errors.New("the order isn't waiting for those copies")
	ErrDuplicateReply   = errors.New("duplicate reply")
	ErrConflictingReply = errors.New("conflicting reply")
	ErrBadSave          = errors.New("the saved pool can't be read")
)

// ErrClosed is returned by any call after Close.
var ErrClosed = errors.New("the pool is closed")

// ErrStopped means that the library ran out of memory or hit a bug. That closes the pool, so load
// it again from its last save.
var ErrStopped = errors.New("the pooler stopped")

var reasons = map[C.uint8_t]error{
	C.pooler_Refusal_out_of_range:      ErrInvalid,
	C.pooler_Refusal_blank:             ErrInvalid,
	C.pooler_Refusal_unknown_supplier:  ErrUnknownSupplier,
	C.pooler_Refusal_not_carried:       ErrNotCarried,
	C.pooler_Refusal_too_soon:          ErrTooSoon,
	C.pooler_Refusal_duplicate_request: ErrDuplicateRequest,
	C.pooler_Refusal_unknown_request:   ErrUnknownRequest,
	C.pooler_Refusal_already_spent:     ErrAlreadySpent,
	C.pooler_Refusal_unknown_order:     ErrUnknownOrder,
	C.pooler_Refusal_not_awaited:       ErrNotAwaited,
	C.pooler_Refusal_duplicate_reply:   ErrDuplicateReply,
	C.pooler_Refusal_conflicting_reply: ErrConflictingReply,
	C.pooler_Refusal_bad_save:          ErrBadSave,
}

// A failure has the library's own message, and wraps one of the errors above.
type failure struct {
	reason  error
	message string
}

func (f failure) Error() string { return f.message }
func (f failure) Unwrap() error { return f.reason }

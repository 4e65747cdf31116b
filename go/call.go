package pooler

// #cgo LDFLAGS: ${SRCDIR}/lib/libpooler.a
// #include <stdlib.h>
// #include "library.h"
import "C"

import (
	_ "embed"
	"fmt"
	"runtime"
	"sync"
	"unicode/utf8"
	"unsafe"
)

// Embedding the archive makes Go's build cache notice when it's rebuilt.
//
//go:embed lib/libpooler.a
var _ string

// A Pool holds one shop's suppliers, requests and orders. Goroutines may share it.
type Pool struct {
	mutex  sync.Mutex
	heap   *C.pooler_Heap // This is nil once the pool is closed.
	handle *C.pooler_Pool
}

// open returns a pool whose handle has been filled in by build.
func open(build func(*call)) (*Pool, error) {
	p := &Pool{
		heap:   (*C.pooler_Heap)(C.malloc(C.sizeof_pooler_Heap)),
		handle: (*C.pooler_Pool)(C.malloc(C.sizeof_pooler_Pool)),
	}
	clear(unsafe.Slice((*byte)(unsafe.Pointer(p.heap)), C.sizeof_pooler_Heap))
	if err := p.run(build); err != nil {
		p.Close()
		return nil, err
	}
	return p, nil
}

// Close frees the pool's memory. It's safe to call twice.
func (p *Pool) Close() {
	p.mutex.Lock()
	defer p.mutex.Unlock()
	p.free()
}

func (p *Pool) free() {
	if p.heap == nil {
		return
	}
	C.pooler_free_heap(p.heap)
	C.free(unsafe.Pointer(p.heap))
	C.free(unsafe.Pointer(p.handle))
	p.heap, p.handle = nil, nil
}

// A call is one trip into the library. Its methods panic with a failure, which run returns as an
// error. They only do so between C calls, so no panic crosses C's stack.
type call struct {
	heap   *C.pooler_Heap
	handle *C.pooler_Pool
	pinner runtime.Pinner
}

func (p *Pool) run(body func(*call)) (err error) {
	p.mutex.Lock()
	defer p.mutex.Unlock()
	if p.heap == nil {
		return ErrClosed
	}

	// The reason that a call stopped is kept by its thread.
	runtime.LockOSThread()
	defer runtime.UnlockOSThread()

	c := call{heap: p.heap, handle: p.handle}
	defer c.pinner.Unpin()
	defer func() {
		switch thrown := recover().(type) {
		case nil:
		case failure:
			if thrown.reason == ErrStopped {
				p.free()
			}
			err = thrown
		default:
			panic(thrown)
		}
	}()
	body(&c)
	return nil
}

func (c *call) check(status C.pooler_TryStatus) {
	if status != C.pooler_RETURNED {
		panic(failure{ErrStopped, "the pooler stopped: " + C.GoString(C.pooler_stopped())})
	}
}

// unwrap returns the union of any of the header's …OrRefusal results, unless it holds a refusal.
func (c *call) unwrap(kind C.uint8_t, union []byte) unsafe.Pointer {
	value := unsafe.Pointer(&union[0])
	if kind == C.pooler_NothingOrRefusal_ok {
		return value
	}
	refusal := (*C.pooler_Refusal)(value)
	reason := reasons[refusal.kind]
	var message C.pooler_Text
	c.check(C.pooler_try_Refusal_message(c.heap, refusal, &message))
	c.check(C.pooler_try_drop_Refusal(c.heap, refusal))
	panic(failure{reason, c.takeText(&message)})
}

// str lends a string to the library, which would stop if it weren't UTF-8.
func (c *call) str(s string) C.pooler_Str {
	if !utf8.ValidString(s) {
		panic(failure{ErrInvalid, fmt.Sprintf("%q isn't UTF-8", s)})
	}
	if s == "" {
		return C.pooler_Str{}
	}
	data := unsafe.StringData(s)
	c.pinner.Pin(data)
	return C.pooler_Str{data: (*C.char)(unsafe.Pointer(data)), size: C.size_t(len(s))}
}

func (c *call) text(s string) C.pooler_Text {
	lent := c.str(s)
	return C.pooler_Text{data: lent.data, size: lent.size}
}

// takeText copies a result to Go, and frees it.
func (c *call) takeText(text *C.pooler_Text) string {
	s := goString(text)
	c.check(C.pooler_try_drop_Text(c.heap, text))
	return s
}

func goString(text *C.pooler_Text) string {
	if text.size == 0 {
		return ""
	}
	return string(unsafe.Slice((*byte)(unsafe.Pointer(text.data)), text.size))
}

// goSlice converts each item of a list. It takes the address of the list's pointer, since an empty
// list's needn't be valid, and Go mustn't find such a pointer on its stack.
func goSlice[From, To any](data **From, size C.size_t, convert func(*From) To) []To {
	if size == 0 {
		return nil
	}
	items := unsafe.Slice(*data, size)
	converted := make([]To, size)
	for i := range items {
		converted[i] = convert(&items[i])
	}
	return converted
}

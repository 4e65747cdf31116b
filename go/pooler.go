// Package pooler holds a bookshop's special orders in a basket for each supplier, until the basket
// ships free or a promise forces it out. The rules are in the Stet library, and this package only
// carries values to and from it.
//
// Wherever a call takes today, that's the first day on which an order could go out. So on a day
// when the shop won't dispatch again, pass the next day that it will.
package pooler

// #include "lib/pooler.h"
import "C"

import "unsafe"

// New returns an empty pool, with a stock budget of zero.
func New() (*Pool, error) {
	return open(func(c *call) { c.check(C.pooler_try_Pool_new(c.heap, c.handle)) })
}

// Load returns the pool that Save wrote.
func Load(saved []byte) (*Pool, error) {
	return open(func(c *call) {
		in := C.pooler_Bytes{data: (*C.uint8_t)(unsafe.SliceData(saved)), size: C.size_t(len(saved))}
		var r C.pooler_PoolOrRefusal
		c.check(C.pooler_try_Pool_load(c.heap, in, &r))
		*c.handle = *(*C.pooler_Pool)(c.unwrap(r.kind, r.anon0[:]))
	})
}

// Save returns the whole pool as JSON.
func (p *Pool) Save() (saved []byte, err error) {
	err = p.run(func(c *call) {
		var r C.pooler_Text
		c.check(C.pooler_try_Pool_save(c.heap, c.handle, &r))
		saved = []byte(c.takeText(&r))
	})
	return
}

package pooler

import (
	"errors"
	"fmt"
	"math"
	"sync"
	"sync/atomic"
	"testing"
)

// A pool that's limited to this many bytes has room for small requests, but not for the largest.
const littleMemory = 1 << 20

func largestRequest(id string) Request { return Request{id, "Bo", "emma", math.MaxUint16, 20} }

func TestRunningOutOfMemoryClosesOnlyThatPool(t *testing.T) {
	pool, neighbor := shop(t), shop(t)
	pool.heap.limit = littleMemory
	ok(pool.Request(Request{"a", "Ann", "emma", 1, 20}, 0))
	saved := must(pool.Save())

	err := pool.Request(largestRequest("b"), 0)
	refused(t, err, ErrStopped)
	equal(t, err.Error(), "the pooler stopped: Memory")

	// The half-made change can't be read or saved.
	refused(t, errorOf(pool.Copies("b")), ErrClosed)
	refused(t, errorOf(pool.Save()), ErrClosed)
	pool.Close()

	ok(neighbor.Request(largestRequest("b"), 0))
	loaded := must(Load(saved))
	defer loaded.Close()
	equal(t, len(must(loaded.Copies("a"))), 1)
	ok(loaded.Request(largestRequest("b"), 0))
}

func TestAStoppedDispatchGivesNoOrdersAndCanBeRepeated(t *testing.T) {
	pool := shop(t)
	ok(pool.Request(largestRequest("a"), 0))
	saved := must(pool.Save())

	// Slow's last day has gone, so each copy moves to Quick and needs a notice.
	pool.heap.limit = littleMemory
	orders, notices, err := pool.Dispatch(18, 19)
	refused(t, err, ErrStopped)
	equal(t, orders, nil)
	equal(t, notices, nil)

	loaded := must(Load(saved))
	defer loaded.Close()
	orders, notices, err = loaded.Dispatch(18, 19)
	ok(err)
	equal(t, len(notices), math.MaxUint16)
	equal(t, orders[0].Number, 1)
	equal(t, orders[0].Requested, []Line{{"emma", 800, math.MaxUint16}})
}

func TestOneTillSeesTheStopAndTheRestFindThePoolClosed(t *testing.T) {
	pool := shop(t)
	pool.heap.limit = littleMemory
	var tills sync.WaitGroup
	var stopped atomic.Int64
	for till := range 8 {
		tills.Go(func() {
			if err := pool.Request(largestRequest(fmt.Sprint(till)), 0); errors.Is(err, ErrStopped) {
				stopped.Add(1)
			} else {
				refused(t, err, ErrClosed)
			}
		})
	}
	tills.Wait()
	equal(t, stopped.Load(), 1)
}

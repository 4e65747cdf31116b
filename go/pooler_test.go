package pooler

import (
	"errors"
	"reflect"
	"testing"
)

func must[T any](value T, err error) T {
	ok(err)
	return value
}

func ok(err error) {
	if err != nil {
		panic(err)
	}
}

func errorOf[T any](_ T, err error) error { return err }

func equal[T any](t *testing.T, got, want T) {
	t.Helper()
	if !reflect.DeepEqual(got, want) {
		t.Errorf("got %+v, want %+v", got, want)
	}
}

func refused(t *testing.T, got, want error) {
	t.Helper()
	if !errors.Is(got, want) {
		t.Errorf("got error %v, want %v", got, want)
	}
}

func TestOpenSaveAndClose(t *testing.T) {
	pool := must(New())
	saved := must(pool.Save())
	pool.Close()
	pool.Close()
	refused(t, errorOf(pool.Save()), ErrClosed)

	loaded := must(Load(saved))
	defer loaded.Close()
	equal(t, must(loaded.Save()), saved)
	for _, damaged := range [][]byte{nil, {0xff}, saved[:len(saved)-1]} {
		refused(t, errorOf(Load(damaged)), ErrBadSave)
	}
}

package shorthand

import (
	"math/rand"
	"reflect"
	"runtime"
	"runtime/debug"
	"strings"
	"sync"
	"syscall"
	"testing"
	"unsafe"
)

// A service's messages are on Go's heap, and are collected while other calls go on.
func TestABusyServiceSurvivesGarbageCollection(t *testing.T) {
	defer debug.SetGCPercent(debug.SetGCPercent(1))

	var group sync.WaitGroup
	for range 8 {
		group.Add(1)
		go func() {
			defer group.Done()
			for range 3000 {
				// The reply fills its 16 bytes, so its end is where another object begins.
				reply := strings.Clone("67, 8, 9, missed")
				if _, err := Complete("wu 2k, 20x(400, rest 60)", reply, DefaultOptions()); err != nil {
					t.Error(err)
					return
				}
			}
		}()
	}
	group.Wait()
}

// An absent value's bytes may be anything, so Go must never hold them as a pointer. This draws
// results in which each of those words points to a freed object, which kills the test if the
// collector comes across it.
func TestAnAbsentValueIsNeverHeldAsAPointer(t *testing.T) {
	defer debug.SetGCPercent(debug.SetGCPercent(1))

	memory, err := syscall.Mmap(-1, 0, 1<<16, syscall.PROT_READ|syscall.PROT_WRITE, syscall.MAP_ANON|syscall.MAP_PRIVATE)
	if err != nil {
		t.Fatal(err)
	}
	defer syscall.Munmap(memory)

	// Nothing else is of this size, so the freed object isn't reused while its neighbors live.
	neighbors := make([]*[3400]byte, 20)
	for at := range neighbors {
		neighbors[at] = new([3400]byte)
	}
	freed := uintptr(unsafe.Pointer(neighbors[10]))
	neighbors[10] = nil
	runtime.GC()
	defer runtime.KeepAlive(neighbors)

	random := rand.New(rand.NewSource(1))
	for range 200 {
		clear(memory)
		convertDrawn(&drawer{memory, freed, random}, goSession)
	}
}

// This is generic because a test can't name C's types.
func convertDrawn[Result any](results *drawer, convert func(*Result) *Session) {
	result := (*Result)(results.list(reflect.TypeFor[Result](), 1))
	for range 500 {
		convert(result)
	}
}

// A drawer makes values of C's types, outside Go's heap. Their numbers and texts are left zero.
type drawer struct {
	free    []byte
	garbage uintptr
	random  *rand.Rand
}

func (d *drawer) list(item reflect.Type, size int) unsafe.Pointer {
	data := unsafe.Pointer(&d.free[0])
	d.free = d.free[int(item.Size())*size:]
	for at := range size {
		d.fill(item, unsafe.Add(data, int(item.Size())*at))
	}
	return data
}

func (d *drawer) fill(record reflect.Type, at unsafe.Pointer) {
	if record.Kind() != reflect.Struct {
		return
	}

	if flag, isOptional := record.FieldByName("is_some"); isOptional {
		isSome := d.random.Intn(2) == 0
		*(*bool)(unsafe.Add(at, flag.Offset)) = isSome
		if !isSome {
			value, _ := record.FieldByName("value")
			words := unsafe.Slice((*uintptr)(unsafe.Add(at, value.Offset)), value.Type.Size()/8)
			for word := range words {
				words[word] = d.garbage
			}
			return
		}
	}

	if data, isList := record.FieldByName("data"); isList && data.Type.Elem().Kind() == reflect.Struct {
		size, _ := record.FieldByName("size")
		*(*uintptr)(unsafe.Add(at, data.Offset)) = uintptr(d.list(data.Type.Elem(), 3))
		*(*uintptr)(unsafe.Add(at, size.Offset)) = 3
		return
	}

	for index := range record.NumField() {
		field := record.Field(index)
		d.fill(field.Type, unsafe.Add(at, field.Offset))
	}
}

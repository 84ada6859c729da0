package frontpage

// #cgo LDFLAGS: ${SRCDIR}/lib/libfront_page.a
// #include <stdlib.h>
// #include "library.h"
import "C"

import (
	"embed"
	"errors"
	"fmt"
	"runtime"
	"time"
	"unicode/utf8"
	"unsafe"
)

// Go only knows that the package needs the files in lib/ if they're embedded. This has `go mod
// vendor` copy them, and Go's cache notice each new build. The linker leaves the unused copy out.
//
//go:embed lib
var _ embed.FS

// A call that returns one of these errors has changed nothing.
var (
	ErrHalfLife      = errors.New("frontpage: the half-life has to be at least a microsecond")
	ErrNegative      = errors.New("frontpage: a setting or a limit is negative")
	ErrUnknownStory  = errors.New("frontpage: there's no such story")
	ErrFutureVote    = errors.New("frontpage: the vote is dated in the future")
	ErrNoSuchSlot    = errors.New("frontpage: the page has no such slot")
	ErrSlotTaken     = errors.New("frontpage: another story is pinned to that slot")
	ErrRepeated      = errors.New("frontpage: a story is on the page twice")
	ErrSlotRepeated  = errors.New("frontpage: two stories have the same slot")
	ErrEventNotShown = errors.New("frontpage: no story of that event was on the last page")
	ErrEventPinned   = errors.New("frontpage: a story of that event is pinned")
	ErrName          = errors.New("frontpage: a publisher, a topic or an event isn't valid UTF-8")
	ErrTime          = errors.New("frontpage: the time is over 18,000 years from 1970")
	ErrClosed        = errors.New("frontpage: it's closed")
)

// ErrLost means that a call was stopped partway, as by a lack of memory. The FrontPage is then
// closed, so make a new one and send it the stories, events, votes and pins again.
var ErrLost = errors.New("frontpage: a call was stopped, and the ranking is lost")

var problems = [...]error{
	C.front_page_Problem_half_life_not_positive: ErrHalfLife,
	C.front_page_Problem_negative_setting:       ErrNegative,
	C.front_page_Problem_unknown_story:          ErrUnknownStory,
	C.front_page_Problem_vote_in_future:         ErrFutureVote,
	C.front_page_Problem_no_such_slot:           ErrNoSuchSlot,
	C.front_page_Problem_slot_taken:             ErrSlotTaken,
	C.front_page_Problem_story_repeated:         ErrRepeated,
	C.front_page_Problem_slot_repeated:          ErrSlotRepeated,
	C.front_page_Problem_event_not_shown:        ErrEventNotShown,
	C.front_page_Problem_event_pinned:           ErrEventPinned,
}

// state lives in C's memory, because the library keeps pointers to its heap.
type state struct {
	heap   C.front_page_Heap
	handle C.front_page_FrontPage
}

func newState() *state { return (*state)(C.calloc(1, C.size_t(unsafe.Sizeof(state{})))) }

// free releases the handle too, since all that it holds is in the heap.
func (s *state) free() {
	C.front_page_free_heap(&s.heap)
	C.free(unsafe.Pointer(s))
}

type status = C.front_page_TryStatus

// call runs one of the library's functions while no other call is using f.
func (f *FrontPage) call(run func(*state) status) error {
	f.mutex.Lock()
	defer f.mutex.Unlock()
	if f.state == nil {
		return ErrClosed
	}

	// The reason that a call stopped is kept by its thread.
	runtime.LockOSThread()
	defer runtime.UnlockOSThread()
	if run(f.state) == C.front_page_RETURNED {
		return nil
	}

	err := fmt.Errorf("%w: %s", ErrLost, C.GoString(C.front_page_stopped()))
	f.state.free()
	f.state = nil
	return err
}

// do makes a call that can only succeed or be refused.
func (f *FrontPage) do(run func(*state, *C.front_page_NothingOrProblem) status) error {
	var result C.front_page_NothingOrProblem
	if err := f.call(func(s *state) status { return run(s, &result) }); err != nil {
		return err
	}
	if result.kind == C.front_page_NothingOrProblem_failed {
		return problemAt(unsafe.Pointer(&result.anon0))
	}
	return nil
}

// ask makes a call that answers yes or no, or is refused.
func (f *FrontPage) ask(run func(*state, *C.front_page_BoolOrProblem) status) (bool, error) {
	var result C.front_page_BoolOrProblem
	if err := f.call(func(s *state) status { return run(s, &result) }); err != nil {
		return false, err
	}
	if result.kind == C.front_page_BoolOrProblem_failed {
		return false, problemAt(unsafe.Pointer(&result.anon0))
	}
	return *(*bool)(unsafe.Pointer(&result.anon0)), nil
}

func problemAt(union unsafe.Pointer) error { return problems[*(*C.front_page_Problem)(union)] }

// The library stops a call whose text or time is invalid, which would lose the ranking. So these
// two refuse such a value first.

func toName(name string) (C.front_page_Str, error) {
	if !utf8.ValidString(name) {
		return C.front_page_Str{}, ErrName
	}
	data := (*C.char)(unsafe.Pointer(unsafe.StringData(name)))
	return C.front_page_Str{data: data, size: C.size_t(len(name))}, nil
}

func toMoment(t time.Time) (C.front_page_Moment, error) {
	const maxSeconds = (1 << 59) / 1_000_000
	if seconds := t.Unix(); seconds < -maxSeconds || seconds >= maxSeconds {
		return 0, ErrTime
	}
	return C.front_page_Moment(t.UnixMicro()), nil
}

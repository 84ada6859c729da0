// Package frontpage ranks stories by votes that fade, and fills a front page with them.
//
// The rules are all in the Stet library that this package calls. It keeps everything in memory.
package frontpage

// #include "library.h"
import "C"

import (
	"cmp"
	"sync"
	"time"
	"unsafe"
)

// The server chooses the ids. If two stories tie, and so do their own scores, the one with the
// greater id ranks first.
type (
	StoryID  int64
	ReaderID int64
)

// Settings says how a page is filled. A limit of 0 allows no stories but pinned ones.
type Settings struct {
	HalfLife     time.Duration // How long a vote takes to lose half of its worth.
	Slots        int           // How many stories the page holds.
	PerPublisher int           // How many of those may have the same publisher.
	PerTopic     int           // How many may have the same topic.
	Margin       Margin        // How far ahead a rival has to be, as in 10 * Percent.
	ExplainTop   int           // How many of the highest-scoring events get reasons for their stories.

	// Now tells the time, and is time.Now if it's nil. Several goroutines may call it at once.
	Now func() time.Time
}

// A Margin is a share of the score of the story that holds a place, in hundredths of a percent.
type Margin int64

// Percent is a margin of 1%.
const Percent Margin = 100

// A FrontPage holds the stories, events, votes and pins, and the last page that it filled. Any
// number of goroutines may use one. Close it when it's no longer needed.
type FrontPage struct {
	now   func() time.Time
	mutex sync.Mutex
	state *state // This is nil once it's closed.
}

// New returns a FrontPage with no stories.
func New(settings Settings) (*FrontPage, error) {
	f := &FrontPage{now: settings.Now, state: newState()}
	if f.now == nil {
		f.now = time.Now
	}

	given := C.front_page_Settings{
		half_life:     C.front_page_Duration(settings.HalfLife.Microseconds()),
		slots:         C.int64_t(settings.Slots),
		per_publisher: C.int64_t(settings.PerPublisher),
		per_topic:     C.int64_t(settings.PerTopic),
		margin:        C.int64_t(settings.Margin),
		explain_top:   C.int64_t(settings.ExplainTop),
	}
	var result C.front_page_FrontPageOrProblem
	err := f.call(func(s *state) status {
		return C.front_page_try_FrontPage_new(&s.heap, &given, &result)
	})
	if err != nil {
		return nil, err
	}
	if result.kind == C.front_page_FrontPageOrProblem_failed {
		f.Close()
		return nil, problemAt(unsafe.Pointer(&result.anon0))
	}

	f.state.handle = *(*C.front_page_FrontPage)(unsafe.Pointer(&result.anon0))
	return f, nil
}

// Close frees f's memory. Later calls return ErrClosed, and closing it again does nothing.
func (f *FrontPage) Close() {
	f.mutex.Lock()
	defer f.mutex.Unlock()
	if f.state != nil {
		f.state.free()
		f.state = nil
	}
}

// PutStory adds a story. If it's already there, this sets its publisher and topic, and it keeps
// its votes and its event.
func (f *FrontPage) PutStory(story StoryID, publisher, topic string) error {
	publisherName, publisherErr := toName(publisher)
	topicName, topicErr := toName(topic)
	if err := cmp.Or(publisherErr, topicErr); err != nil {
		return err
	}
	return f.call(func(s *state) status {
		return C.front_page_try_FrontPage_put_story(
			&s.heap, &s.handle, C.int64_t(story), publisherName, topicName)
	})
}

// RemoveStory forgets a story, its votes and its pin, and takes it out of its event. A swap that's
// already waiting for that event can still replace it. It returns false if the story isn't there.
func (f *FrontPage) RemoveStory(story StoryID) (bool, error) {
	var removed C.bool
	err := f.call(func(s *state) status {
		return C.front_page_try_FrontPage_remove_story(&s.heap, &s.handle, C.int64_t(story), &removed)
	})
	return bool(removed), err
}

// PutInEvent says which event a story reports, and takes it out of any other. An event's stories
// share one score, and only one of them is shown, unless several are pinned. A story that's in no
// event counts as one by itself. The empty name is an event like any other.
func (f *FrontPage) PutInEvent(story StoryID, event string) error {
	name, err := toName(event)
	if err != nil {
		return err
	}
	return f.do(func(s *state, result *C.front_page_NothingOrProblem) status {
		return C.front_page_try_FrontPage_put_in_event(&s.heap, &s.handle, C.int64_t(story), name, result)
	})
}

// TakeOutOfEvent leaves a story by itself. It returns false if the story wasn't in an event.
func (f *FrontPage) TakeOutOfEvent(story StoryID) (bool, error) {
	return f.ask(func(s *state, result *C.front_page_BoolOrProblem) status {
		return C.front_page_try_FrontPage_take_out_of_event(&s.heap, &s.handle, C.int64_t(story), result)
	})
}

// Vote counts a reader's vote, which can't be dated later than now. It returns false, and keeps
// the first vote, if the reader already has one for this story.
func (f *FrontPage) Vote(story StoryID, reader ReaderID, castAt time.Time) (bool, error) {
	cast, castErr := toMoment(castAt)
	now, nowErr := toMoment(f.now())
	if err := cmp.Or(castErr, nowErr); err != nil {
		return false, err
	}
	return f.ask(func(s *state, result *C.front_page_BoolOrProblem) status {
		return C.front_page_try_FrontPage_vote(
			&s.heap, &s.handle, C.int64_t(story), C.int64_t(reader), cast, now, result)
	})
}

// Retract takes back a reader's vote. It returns false if they have none for this story.
func (f *FrontPage) Retract(story StoryID, reader ReaderID) (bool, error) {
	return f.ask(func(s *state, result *C.front_page_BoolOrProblem) status {
		return C.front_page_try_FrontPage_retract(
			&s.heap, &s.handle, C.int64_t(story), C.int64_t(reader), result)
	})
}

// Pin pins a story to a slot, or moves its pin. The top slot is 0.
func (f *FrontPage) Pin(story StoryID, slot int) error {
	return f.do(func(s *state, result *C.front_page_NothingOrProblem) status {
		return C.front_page_try_FrontPage_pin(
			&s.heap, &s.handle, C.int64_t(story), C.int64_t(slot), result)
	})
}

// Unpin leaves a story to compete like any other. It returns false if the story wasn't pinned.
func (f *FrontPage) Unpin(story StoryID) (bool, error) {
	var unpinned C.bool
	err := f.call(func(s *state) status {
		return C.front_page_try_FrontPage_unpin(&s.heap, &s.handle, C.int64_t(story), &unpinned)
	})
	return bool(unpinned), err
}

// SwapIn has the next Refresh show a story in place of the highest that its event had on the last
// page. The story isn't pinned, and the margin protects it at once. Of two swaps for one event, the
// later counts, so swapping in the story that would be replaced cancels one. It's refused with
// ErrUnknownStory, ErrEventNotShown or ErrEventPinned, whichever is true first.
//
// The swap is dropped if the story leaves its event or is removed, if a page is restored, or if it
// would be refused at the time of the Refresh. But it can still replace a story that's removed while
// it waits, unless that story is put back.
//
// It lapses if the story has no room, or could only get room under its publisher or topic from a
// story that it doesn't beat by more than the margin. That Page's Lapsed then says why.
func (f *FrontPage) SwapIn(story StoryID) error {
	return f.do(func(s *state, result *C.front_page_NothingOrProblem) status {
		return C.front_page_try_FrontPage_swap_in(&s.heap, &s.handle, C.int64_t(story), result)
	})
}

// LimitPublisher gives one publisher a limit of its own, in place of PerPublisher.
func (f *FrontPage) LimitPublisher(publisher string, limit int) error {
	name, err := toName(publisher)
	if err != nil {
		return err
	}
	return f.do(func(s *state, result *C.front_page_NothingOrProblem) status {
		return C.front_page_try_FrontPage_limit_publisher(
			&s.heap, &s.handle, name, C.int64_t(limit), result)
	})
}

// LimitTopic gives one topic a limit of its own, in place of PerTopic.
func (f *FrontPage) LimitTopic(topic string, limit int) error {
	name, err := toName(topic)
	if err != nil {
		return err
	}
	return f.do(func(s *state, result *C.front_page_NothingOrProblem) status {
		return C.front_page_try_FrontPage_limit_topic(&s.heap, &s.handle, name, C.int64_t(limit), result)
	})
}

package frontpage_test

import (
	"errors"
	"fmt"
	"sync"
	"testing"

	"example.com/fading/frontpage"
)

// untilError repeats a call, with a new number each time, until it returns an error.
func untilError(call func(n int) error) error {
	for n := range 100_000 {
		if err := call(n); err != nil {
			return err
		}
	}
	return nil
}

func TestACallThatRunsOutOfMemoryClosesOnlyItsOwnFrontPage(t *testing.T) {
	const stories = 5000
	calls := map[string]func(*frontpage.FrontPage, int) error{
		"PutStory": func(f *frontpage.FrontPage, n int) error {
			return f.PutStory(frontpage.StoryID(n), "times", "arts")
		},
		"Vote": func(f *frontpage.FrontPage, n int) error {
			counted, err := f.Vote(1, frontpage.ReaderID(n), noon)
			if counted != (err == nil) {
				return fmt.Errorf("counted is %v, and the error is %v", counted, err)
			}
			return err
		},
		"PutInEvent": func(f *frontpage.FrontPage, n int) error {
			return f.PutInEvent(frontpage.StoryID(n), fmt.Sprint(n))
		},
		"Pin": func(f *frontpage.FrontPage, n int) error {
			return f.Pin(frontpage.StoryID(n), n)
		},
		"LimitPublisher": func(f *frontpage.FrontPage, n int) error {
			return f.LimitPublisher(fmt.Sprint(n), 1)
		},
		"LimitTopic": func(f *frontpage.FrontPage, n int) error {
			return f.LimitTopic(fmt.Sprint(n), 1)
		},
		"Restore": func(f *frontpage.FrontPage, _ int) error {
			page := make([]frontpage.Entry, stories)
			for slot := range page {
				page[slot] = frontpage.Entry{Slot: slot, Story: frontpage.StoryID(slot)}
			}
			return f.Restore(page)
		},
		"Refresh": func(f *frontpage.FrontPage, _ int) error {
			page, err := f.Refresh()
			if len(page.Entries)+len(page.Moves)+len(page.LeftOff) > 0 {
				return fmt.Errorf("got a page, and the error is %v", err)
			}
			return err
		},
	}

	for name, call := range calls {
		t.Run(name, func(t *testing.T) {
			other := open(t, usual())
			add(t, other, 1, "post", "news", 3)

			settings := usual()
			settings.Slots, settings.PerPublisher, settings.PerTopic = stories, stories, stories
			front := open(t, settings)
			for story := range frontpage.StoryID(stories) {
				add(t, front, story, "post", "news", 0)
			}

			front.RunOutOfMemory()
			err := untilError(func(n int) error { return call(front, n) })
			wantErr(t, err, frontpage.ErrLost)
			wantEqual(t, err.Error(), frontpage.ErrLost.Error()+": Memory")
			wantErr(t, call(front, 0), frontpage.ErrClosed)
			front.Close()

			wantEqual(t, refresh(t, other).Entries[0].Score, 3)
			reloaded := open(t, usual())
			add(t, reloaded, 1, "post", "news", 2)
			wantEqual(t, refresh(t, reloaded).Entries[0].Score, 2)
		})
	}
}

func TestOneOfManyGoroutinesIsToldThatTheRankingIsLost(t *testing.T) {
	const workers = 8
	front := open(t, usual())
	add(t, front, 1, "post", "news", 0)
	front.RunOutOfMemory()

	errs := make([]error, workers)
	var group sync.WaitGroup
	for worker := range workers {
		group.Add(1)
		go func() {
			defer group.Done()
			errs[worker] = untilError(func(n int) error {
				_, err := front.Vote(1, frontpage.ReaderID(n*workers+worker), noon)
				return err
			})
		}()
	}
	group.Wait()

	lost := 0
	for _, err := range errs {
		if errors.Is(err, frontpage.ErrLost) {
			lost++
		} else {
			wantErr(t, err, frontpage.ErrClosed)
		}
	}
	wantEqual(t, lost, 1)
}

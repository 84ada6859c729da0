package frontpage_test

import (
	"cmp"
	"fmt"
	"sync"
	"testing"

	"example.com/fading/frontpage"
)

// oneEvent returns a FrontPage whose stories, from 1 up, are one event. The last has the most votes.
func oneEvent(t *testing.T, stories int) *frontpage.FrontPage {
	front := open(t, usual())
	for votes := 1; votes <= stories; votes++ {
		story := frontpage.StoryID(votes)
		add(t, front, story, fmt.Sprint(story), fmt.Sprint(story), votes)
		wantErr(t, front.PutInEvent(story, "storm"), nil)
	}
	return front
}

func TestASwapIsShownAtTheNextRefresh(t *testing.T) {
	front := oneEvent(t, 2)
	refresh(t, front)
	wantErr(t, front.SwapIn(1), nil)
	wantEqual(t, refresh(t, front), frontpage.Page{
		Entries: []frontpage.Entry{{
			Slot: 0, Story: 1, Publisher: "1", Topic: "1", Score: 2, OwnScore: 1,
			MoreCoverage: []frontpage.Coverage{{Story: 2, OwnScore: 2}},
		}},
		Moves:   []frontpage.Move{{Story: 1, From: frontpage.OffPage, To: 0}, {Story: 2, From: 0, To: frontpage.OffPage}},
		LeftOff: []frontpage.LeftOff{{Story: 2, Score: 2, Reason: frontpage.Covered, CoveredBy: 1}},
		Lapsed:  []frontpage.Lapse{},
	})
}

func TestEachRefusedSwapHasItsOwnError(t *testing.T) {
	front := oneEvent(t, 2)
	wantErr(t, front.Pin(2, 0), nil)
	wantErr(t, front.SwapIn(9), frontpage.ErrUnknownStory)
	wantErr(t, front.SwapIn(1), frontpage.ErrEventNotShown)
	refresh(t, front)
	wantErr(t, front.SwapIn(1), frontpage.ErrEventPinned)
}

func TestEachLapsedSwapHasItsReason(t *testing.T) {
	for _, c := range []struct {
		reason frontpage.LapseReason
		text   string
		cause  func(*frontpage.FrontPage)
	}{
		{frontpage.EventOffPage, "no story of its event is shown", func(front *frontpage.FrontPage) {
			wantErr(t, cmp.Or(front.LimitTopic("sport", 0), front.LimitTopic("news", 0)), nil)
		}},
		{frontpage.PublisherFull, "its publisher has no room", func(front *frontpage.FrontPage) {
			wantErr(t, front.LimitPublisher("post", 1), nil)
		}},
		{frontpage.TopicFull, "its topic has no room", func(front *frontpage.FrontPage) {
			wantErr(t, front.LimitTopic("news", 0), nil)
		}},
		{frontpage.KeepsAnotherOff, "it would have kept another story off", func(front *frontpage.FrontPage) {
			wantErr(t, front.LimitTopic("sport", 1), nil)
			add(t, front, 4, "post", "sport", 56)
		}},
	} {
		front := open(t, usual())
		add(t, front, 1, "times", "sport", 52)
		add(t, front, 2, "post", "news", 0)
		add(t, front, 3, "post", "arts", 50)
		wantErr(t, cmp.Or(front.PutInEvent(1, "storm"), front.PutInEvent(2, "storm")), nil)
		refresh(t, front)

		wantErr(t, front.SwapIn(2), nil)
		c.cause(front)
		wantEqual(t, refresh(t, front).Lapsed, []frontpage.Lapse{{Story: 2, Reason: c.reason}})
		wantEqual(t, c.reason.String(), c.text)
	}
}

func TestAnEventIsShownOnceWhileManyEditorsSwap(t *testing.T) {
	const stories = 8
	front := oneEvent(t, stories)
	refresh(t, front)

	var group sync.WaitGroup
	for editor := range frontpage.StoryID(stories) {
		group.Add(1)
		go func() {
			defer group.Done()
			for range 200 {
				swapErr := front.SwapIn(editor + 1)
				page, refreshErr := front.Refresh()
				err := cmp.Or(swapErr, refreshErr)
				if err != nil || len(page.Entries) != 1 || page.Entries[0].Score != stories || len(page.Lapsed) != 0 {
					t.Errorf("got %+v and the error %v", page, err)
					return
				}
			}
		}()
	}
	group.Wait()
	wantEqual(t, len(refresh(t, front).Moves), 0)
}

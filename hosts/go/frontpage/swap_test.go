package frontpage_test

import (
	"cmp"
	"fmt"
	"sync"
	"testing"

	"example.com/fading/frontpage"
)

// oneEvent returns a FrontPage whose stories, from 1 up, are one event. The last has the most votes.
func oneEvent(t *testing.T, stories int) *frontpage.FrontPage {
	front := open(t, usual())
	for votes := 1; votes <= stories; votes++ {
		story := frontpage.StoryID(votes)
		add(t, front, story, fmt.Sprint(story), fmt.Sprint(story), votes)
		wantErr(t, front.PutInEvent(story, "storm"), nil)
	}
	return front
}

func TestASwapIsShownAtTheNextRefresh(t *testing.T) {
	front := oneEvent(t, 2)
	refresh(t, front)
	wantErr(t, front.SwapIn(1), nil)
	wantEqual(t, refresh(t, front), frontpage.Page{
		Entries: []frontpage.Entry{{
			Slot: 0, Story: 1, Publisher: "1", Topic: "1", Score: 2, OwnScore: 1,
			MoreCoverage: []frontpage.Coverage{{Story: 2, OwnScore: 2}},
		}},
		Moves:   []frontpage.Move{{Story: 1, From: frontpage.OffPage, To: 0}, {Story: 2, From: 0, To: frontpage.OffPage}},
		LeftOff: []frontpage.LeftOff{{Story: 2, Score: 2, Reason: frontpage.Covered, CoveredBy: 1}},
	})
}

func TestEachRefusedSwapHasItsOwnError(t *testing.T) {
	front := oneEvent(t, 2)
	wantErr(t, front.Pin(2, 0), nil)
	wantErr(t, front.SwapIn(9), frontpage.ErrUnknownStory)
	wantErr(t, front.SwapIn(1), frontpage.ErrEventNotShown)
	refresh(t, front)
	wantErr(t, front.SwapIn(1), frontpage.ErrEventPinned)
}

func TestAnEventIsShownOnceWhileManyEditorsSwap(t *testing.T) {
	const stories = 8
	front := oneEvent(t, stories)
	refresh(t, front)

	var group sync.WaitGroup
	for editor := range frontpage.StoryID(stories) {
		group.Add(1)
		go func() {
			defer group.Done()
			for range 200 {
				swapErr := front.SwapIn(editor + 1)
				page, refreshErr := front.Refresh()
				err := cmp.Or(swapErr, refreshErr)
				if err != nil || len(page.Entries) != 1 || page.Entries[0].Score != stories {
					t.Errorf("got %+v and the error %v", page.Entries, err)
					return
				}
			}
		}()
	}
	group.Wait()
	wantEqual(t, len(refresh(t, front).Moves), 0)
}

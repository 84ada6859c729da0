package frontpage_test

import (
	"cmp"
	"fmt"
	"sync"
	"testing"

	"example.com/fading/frontpage"
)

func TestAPageWithEventsArrivesWhole(t *testing.T) {
	front := open(t, usual())
	var reader frontpage.ReaderID
	for i, votes := range []int{50, 40, 30, 20, 15, 12, 25} {
		story := frontpage.StoryID(i + 1)
		add(t, front, story, fmt.Sprint(story), fmt.Sprint(story), 0)
		for range votes {
			reader++
			answers(t, true, nil)(front.Vote(story, reader, noon))
		}
	}
	for story, event := range map[frontpage.StoryID]string{1: "Zürich", 2: "Zürich", 4: "", 5: "", 6: ""} {
		wantErr(t, front.PutInEvent(story, event), nil)
	}

	page := refresh(t, front)
	wantEqual(t, page.Entries, []frontpage.Entry{
		{
			Slot: 0, Story: 1, Publisher: "1", Topic: "1", Score: 90, OwnScore: 50,
			MoreCoverage: []frontpage.Coverage{{Story: 2, OwnScore: 40}},
		},
		{
			Slot: 1, Story: 4, Publisher: "4", Topic: "4", Score: 47, OwnScore: 20,
			MoreCoverage: []frontpage.Coverage{{Story: 5, OwnScore: 15}, {Story: 6, OwnScore: 12}},
		},
		{
			Slot: 2, Story: 3, Publisher: "3", Topic: "3", Score: 30, OwnScore: 30,
			MoreCoverage: []frontpage.Coverage{},
		},
	})
	wantEqual(t, page.LeftOff, []frontpage.LeftOff{
		{Story: 2, Score: 90, Reason: frontpage.Covered, CoveredBy: 1},
		{Story: 5, Score: 47, Reason: frontpage.Covered, CoveredBy: 4},
		{Story: 6, Score: 47, Reason: frontpage.Covered, CoveredBy: 4},
		{Story: 7, Score: 25, Reason: frontpage.Outscored},
	})
}

// A page that's sent as JSON has its reasons as numbers.
func TestReasonsKeepTheirNumbers(t *testing.T) {
	wantEqual(t, []frontpage.Reason{
		frontpage.Outscored, frontpage.PublisherLimit, frontpage.TopicLimit,
		frontpage.CrowdedByPins, frontpage.WithinMargin, frontpage.Covered,
	}, []frontpage.Reason{0, 1, 2, 3, 4, 5})
}

func TestReadersCountOnceWhileManyGoroutinesRegroupStories(t *testing.T) {
	const stories, readers = 8, 200
	front := open(t, usual())

	// The same readers vote for every story, as it's moved between events and taken out.
	var group sync.WaitGroup
	for story := range frontpage.StoryID(stories) {
		add(t, front, story, fmt.Sprint(story), fmt.Sprint(story), 0)
		group.Add(1)
		go func() {
			defer group.Done()
			for reader := range frontpage.ReaderID(readers) {
				moveErr := front.PutInEvent(story, fmt.Sprint(reader%3))
				_, voteErr := front.Vote(story, reader, noon)
				_, refreshErr := front.Refresh()
				_, takeErr := front.TakeOutOfEvent(story)
				if err := cmp.Or(moveErr, voteErr, refreshErr, takeErr, front.PutInEvent(story, "storm")); err != nil {
					t.Error(err)
					return
				}
			}
		}()
	}
	group.Wait()

	entries := refresh(t, front).Entries
	wantEqual(t, len(entries), 1)
	wantEqual(t, entries[0].Score, readers)
	wantEqual(t, len(entries[0].MoreCoverage), stories-1)
}

package frontpage_test

import (
	"encoding/json"
	"fmt"
	"math"
	"sync"
	"sync/atomic"
	"testing"
	"time"

	"example.com/fading/frontpage"
)

func TestAPageArrivesWhole(t *testing.T) {
	front := open(t, usual())
	wantErr(t, front.LimitPublisher("post", 1), nil)
	wantErr(t, front.LimitTopic("sport", 0), nil)
	add(t, front, 1, "post", "news", 100)
	add(t, front, 2, "Zürich", "arts", 50)
	add(t, front, 3, "times", "news", 20)
	refresh(t, front)

	add(t, front, 4, "post", "arts", 90)
	add(t, front, 5, "times", "sport", 80)
	add(t, front, 6, "times", "arts", 55)
	add(t, front, 7, "", "", 1)
	add(t, front, 8, "herald", "arts", 0)
	wantErr(t, front.Pin(7, 0), nil)

	nothing := []frontpage.Coverage{}
	wantEqual(t, refresh(t, front), frontpage.Page{
		Entries: []frontpage.Entry{
			{Slot: 0, Story: 7, Score: 1, OwnScore: 1, Pinned: true, MoreCoverage: nothing},
			{Slot: 1, Story: 1, Publisher: "post", Topic: "news", Score: 100, OwnScore: 100, MoreCoverage: nothing},
			{Slot: 2, Story: 2, Publisher: "Zürich", Topic: "arts", Score: 50, OwnScore: 50, MoreCoverage: nothing},
		},
		Moves: []frontpage.Move{
			{Story: 7, From: frontpage.OffPage, To: 0},
			{Story: 1, From: 0, To: 1},
			{Story: 2, From: 1, To: 2},
			{Story: 3, From: 2, To: frontpage.OffPage},
		},
		LeftOff: []frontpage.LeftOff{
			{Story: 4, Score: 90, Reason: frontpage.PublisherLimit},
			{Story: 5, Score: 80, Reason: frontpage.TopicLimit},
			{Story: 6, Score: 55, Reason: frontpage.WithinMargin, Holder: 2},
			{Story: 3, Score: 20, Reason: frontpage.Outscored},
			{Story: 8, Score: 0, Reason: frontpage.Outscored},
		},
		Lapsed: []frontpage.Lapse{},
	})
}

func TestOnePinIsBlamedForOneStory(t *testing.T) {
	settings := usual()
	settings.Slots, settings.ExplainTop = 30, 60
	front := open(t, settings)
	for rank := 1; rank <= 70; rank++ {
		add(t, front, frontpage.StoryID(rank), fmt.Sprint(rank), fmt.Sprint(rank), 100-rank)
	}
	add(t, front, 0, "editors", "notices", 0)
	wantErr(t, front.Pin(0, 0), nil)

	want := []frontpage.LeftOff{{Story: 30, Score: 70, Reason: frontpage.CrowdedByPins}}
	for rank := 31; rank <= 60; rank++ {
		want = append(want, frontpage.LeftOff{
			Story: frontpage.StoryID(rank), Score: float64(100 - rank), Reason: frontpage.Outscored,
		})
	}
	wantEqual(t, refresh(t, front).LeftOff, want)
}

// No two settings are the same here, so one that's passed in another's place changes the page.
func TestEachSettingReachesTheLibrary(t *testing.T) {
	settings := usual()
	settings.Slots, settings.PerPublisher, settings.PerTopic, settings.ExplainTop = 3, 1, 2, 6
	front := open(t, settings)
	add(t, front, 1, "post", "news", 70)
	add(t, front, 2, "post", "arts", 60)
	add(t, front, 3, "times", "news", 50)
	add(t, front, 4, "herald", "news", 40)
	add(t, front, 5, "wire", "arts", 30)
	add(t, front, 6, "mail", "sport", 20)
	add(t, front, 7, "star", "sport", 10)
	wantEqual(t, refresh(t, front).LeftOff, []frontpage.LeftOff{
		{Story: 2, Score: 60, Reason: frontpage.PublisherLimit},
		{Story: 4, Score: 40, Reason: frontpage.TopicLimit},
		{Story: 6, Score: 20, Reason: frontpage.Outscored},
	})

	add(t, front, 6, "mail", "sport", 33)
	wantEqual(t, refresh(t, front).Entries[2].Story, 5)
	add(t, front, 6, "mail", "sport", 34)
	wantEqual(t, refresh(t, front).Entries[2].Story, 6)
}

func TestAClockThatIsOutOfRangeLosesNothing(t *testing.T) {
	now := noon
	settings := usual()
	settings.Now = func() time.Time { return now }
	front := open(t, settings)
	add(t, front, 1, "post", "news", 8)

	now = noon.AddDate(20_000, 0, 0)
	_, err := front.Refresh()
	wantErr(t, err, frontpage.ErrTime)
	answers(t, false, frontpage.ErrTime)(front.Vote(1, 9, noon))

	now = noon
	wantEqual(t, refresh(t, front).Entries[0].Score, 8)
}

func TestAClockThatIsSetBackGivesAPageThatCanBeSent(t *testing.T) {
	now := noon
	settings := usual()
	settings.Slots, settings.Now = 2, func() time.Time { return now }
	front := open(t, settings)
	for i, votes := range []int{3, 2, 1, 0} {
		add(t, front, frontpage.StoryID(i+1), fmt.Sprint(i), fmt.Sprint(i), votes)
	}

	now = noon.Add(-1024 * time.Hour)
	page := refresh(t, front)
	_, err := json.Marshal(page)
	wantErr(t, err, nil)
	wantEqual(t, page.Entries[0].Score, math.MaxFloat64)
	wantEqual(t, page.LeftOff[0].Score, math.MaxFloat64)
}

func TestAnEmptyPage(t *testing.T) {
	front := open(t, usual())
	wantErr(t, front.Restore(nil), nil)
	page := refresh(t, front)
	wantEqual(t, len(page.Entries)+len(page.Moves)+len(page.LeftOff), 0)
}

func TestScoresFadeByTheClock(t *testing.T) {
	now := noon
	settings := usual()
	settings.Now = func() time.Time { return now }
	front := open(t, settings)
	add(t, front, 1, "post", "news", 8)
	now = noon.Add(2 * time.Hour)
	wantEqual(t, refresh(t, front).Entries[0].Score, 2)
}

func TestARestartKeepsThePage(t *testing.T) {
	before, after := open(t, usual()), open(t, usual())
	add(t, before, 1, "post", "news", 100)
	refresh(t, before)
	for _, front := range []*frontpage.FrontPage{before, after} {
		add(t, front, 1, "post", "news", 100)
		add(t, front, 2, "times", "arts", 105)
	}

	last := refresh(t, before).Entries
	wantErr(t, after.Restore(append(last, last[0])), frontpage.ErrRepeated)
	wantErr(t, after.Restore([]frontpage.Entry{{Story: 1}, {Story: 2}}), frontpage.ErrSlotRepeated)
	wantErr(t, after.Restore(last), nil)
	wantEqual(t, refresh(t, after).Entries, last)
}

func TestVotesFromManyGoroutinesCountOnce(t *testing.T) {
	const readers = 2000
	front := open(t, usual())
	add(t, front, 1, "post", "news", 0)
	add(t, front, 2, "times", "arts", 0)

	// Every goroutine sends the same votes for story 1. Each casts and retracts its own for story 2.
	var counted atomic.Int64
	var group sync.WaitGroup
	for worker := range frontpage.ReaderID(8) {
		group.Add(1)
		go func() {
			defer group.Done()
			for reader := range frontpage.ReaderID(readers) {
				if isNew, _ := front.Vote(1, reader, noon); isNew {
					counted.Add(1)
				}
				cast, _ := front.Vote(2, worker, noon)
				_, err := front.Refresh()
				retracted, _ := front.Retract(2, worker)
				if !cast || !retracted || err != nil {
					t.Errorf("cast: %v, retracted: %v, refreshed: %v", cast, retracted, err)
					return
				}
			}
		}()
	}
	group.Wait()

	entries := refresh(t, front).Entries
	wantEqual(t, counted.Load(), readers)
	wantEqual(t, []float64{entries[0].Score, entries[1].Score}, []float64{readers, 0})
}

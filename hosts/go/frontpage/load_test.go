package frontpage_test

import (
	"fmt"
	"math/rand"
	"slices"
	"testing"
	"time"

	"example.com/fading/frontpage"
)

const slots = 30

// A site has stories from 500 publishers, and a clock that moves on with each vote.
type site struct {
	front   *frontpage.FrontPage
	stories int
	now     time.Time
	random  *rand.Rand
}

// quietSite returns a site that has had no votes.
func quietSite(t testing.TB, stories, topics int) *site {
	s := &site{stories: stories, now: noon, random: rand.New(rand.NewSource(1))}
	s.front = open(t, frontpage.Settings{
		HalfLife: 6 * time.Hour, Slots: slots, PerPublisher: 2, PerTopic: 4,
		Margin: 5 * frontpage.Percent, ExplainTop: 2 * slots,
		Now: func() time.Time { return s.now },
	})
	for story := range frontpage.StoryID(stories) {
		add(t, s.front, story, fmt.Sprint("publisher ", s.random.Intn(500)), fmt.Sprint("topic ", s.random.Intn(topics)), 0)
	}
	return s
}

// busySite returns a site that has had ten votes for each of its stories.
func busySite(t testing.TB, stories, topics int) *site {
	s := quietSite(t, stories, topics)
	for range 10 * stories {
		s.vote(t)
	}
	return s
}

func (s *site) vote(t testing.TB) {
	s.now = s.now.Add(20 * time.Millisecond)
	story := frontpage.StoryID(s.random.Intn(s.stories))
	if _, err := s.front.Vote(story, frontpage.ReaderID(s.random.Int63()), s.now); err != nil {
		t.Fatal(err)
	}
}

func TestABusySiteGetsAFullAndSteadyPage(t *testing.T) {
	s := busySite(t, 50_000, 20)
	wantEqual(t, len(refresh(t, s.front).Entries), slots)
	s.now = s.now.AddDate(100, 0, 0)
	wantEqual(t, len(refresh(t, s.front).Moves), 0)
}

// pinNotices pins this many stories with no votes. They share a publisher and a topic.
func (s *site) pinNotices(t testing.TB, count int) {
	for slot := range count {
		notice := frontpage.StoryID(-1 - slot)
		add(t, s.front, notice, "editors", "notices", 0)
		wantErr(t, s.front.Pin(notice, slot), nil)
	}
}

// Seven topics of 4 stories each leave two slots, so only the notices let the plain page fill, and
// they're at the bottom of the ranking.
func TestBlamingPinsDoesNotReadEveryStory(t *testing.T) {
	s := busySite(t, 50_000, 7)
	lastPage := refresh(t, s.front).Entries
	_, readingAll := fastestRefresh(t, s.front, lastPage)

	// The pins push off the last story. An old one of its topic has just dropped off too.
	s.pinNotices(t, 3)
	last := lastPage[len(lastPage)-1]
	const old = 50_000
	add(t, s.front, old, "archive", last.Topic, 1)
	page, took := fastestRefresh(t, s.front, append(lastPage, frontpage.Entry{Slot: slots - 1, Story: old}))

	reasons := map[frontpage.StoryID]frontpage.Reason{}
	for _, off := range page.LeftOff {
		reasons[off.Story] = off.Reason
	}
	wantEqual(t, reasons[last.Story], frontpage.CrowdedByPins)
	wantEqual(t, page.LeftOff[len(page.LeftOff)-1].Story, old)
	wantEqual(t, reasons[old], frontpage.Outscored)
	if took > readingAll/10 {
		t.Fatalf("a refresh took %v, and reading every story takes %v", took, readingAll)
	}
}

// fastestRefresh refreshes from the same last page several times.
func fastestRefresh(t testing.TB, front *frontpage.FrontPage, lastPage []frontpage.Entry) (frontpage.Page, time.Duration) {
	var page frontpage.Page
	times := make([]time.Duration, 10)
	for i := range times {
		wantErr(t, front.Restore(lastPage), nil)
		start := time.Now()
		page = refresh(t, front)
		times[i] = time.Since(start)
	}
	return page, slices.Min(times)
}

// addSecondReports puts each of these stories in an event with a new one on the same topic, and
// returns the new ones. Those come from this many new publishers.
func (s *site) addSecondReports(t testing.TB, entries []frontpage.Entry, publishers int) []frontpage.StoryID {
	var reports []frontpage.StoryID
	for i, entry := range entries {
		report := frontpage.StoryID(s.stories + i)
		add(t, s.front, report, fmt.Sprint("weekly ", i%publishers), entry.Topic, 0)
		wantErr(t, s.front.PutInEvent(entry.Story, fmt.Sprint(report)), nil)
		wantErr(t, s.front.PutInEvent(report, fmt.Sprint(report)), nil)
		reports = append(reports, report)
	}
	return reports
}

func (s *site) refreshWithSwaps(t testing.TB, lastPage []frontpage.Entry, stories []frontpage.StoryID) frontpage.Page {
	wantErr(t, s.front.Restore(lastPage), nil)
	for _, story := range stories {
		wantErr(t, s.front.SwapIn(story), nil)
	}
	return refresh(t, s.front)
}

// As above, the plain page can't be filled without reading every story.
func TestTryingSwapsDoesNotReadEveryStory(t *testing.T) {
	s := busySite(t, 50_000, 7)
	_, readingAll := fastestRefresh(t, s.front, nil)
	s.pinNotices(t, 3)
	lastPage := refresh(t, s.front).Entries

	// The three share a publisher, so one of them lapses.
	reports := s.addSecondReports(t, lastPage[slots-3:], 1)
	took := typicalTime(func(int) { wantEqual(t, len(s.refreshWithSwaps(t, lastPage, reports).Moves), 4) })
	if took > readingAll/10 {
		t.Fatalf("a refresh took %v, and reading every story takes %v", took, readingAll)
	}
}

const bigEvents, eventStories, eventVotes = 5, 50, 100_000

// addBigEvents votes for the first stories and then groups them, as a server may after a restart.
// Many readers vote for several stories of an event.
func (s *site) addBigEvents(t testing.TB) {
	for range bigEvents * eventVotes {
		s.now = s.now.Add(time.Second)
		_, err := s.front.Vote(s.eventStory(), frontpage.ReaderID(s.random.Intn(eventVotes)), s.now)
		wantErr(t, err, nil)
	}
	for story := range frontpage.StoryID(bigEvents * eventStories) {
		wantErr(t, s.front.PutInEvent(story, fmt.Sprint("event ", story/eventStories)), nil)
	}
}

func (s *site) eventStory() frontpage.StoryID {
	return frontpage.StoryID(s.random.Intn(bigEvents * eventStories))
}

// typicalTime returns the median time of many calls, each of which gets a new number.
func typicalTime(call func(n int)) time.Duration {
	times := make([]time.Duration, 1000)
	for n := range times {
		start := time.Now()
		call(n)
		times[n] = time.Since(start)
	}
	slices.Sort(times)
	return times[len(times)/2]
}

func TestBigEventsAmongAMillionStoriesAreQuick(t *testing.T) {
	s := quietSite(t, 1_000_000, 20)
	s.addBigEvents(t)
	entries := refresh(t, s.front).Entries
	wantEqual(t, len(entries), slots)
	for _, entry := range entries[:bigEvents] {
		wantEqual(t, len(entry.MoreCoverage), eventStories-1)
	}

	yes := answers(t, true, nil)
	story := func(n int) frontpage.StoryID { return frontpage.StoryID(n % (bigEvents * eventStories)) }
	reader := func(n int) frontpage.ReaderID { return frontpage.ReaderID(eventVotes + n/10) }
	for call, took := range map[string]time.Duration{
		"a vote":       typicalTime(func(n int) { yes(s.front.Vote(story(n), reader(n), s.now)) }),
		"a retraction": typicalTime(func(n int) { yes(s.front.Retract(story(n), reader(n))) }),
		"a refresh":    typicalTime(func(int) { refresh(t, s.front) }),
	} {
		t.Logf("%s took %v", call, took)
		if took > time.Millisecond {
			t.Errorf("%s should take under a millisecond", call)
		}
	}
}

func BenchmarkBigEvents(b *testing.B) {
	s := busySite(b, 1_000_000, 20)
	s.addBigEvents(b)
	b.Run("vote and retract", func(b *testing.B) {
		yes := answers(b, true, nil)
		for range b.N {
			story := s.eventStory()
			yes(s.front.Vote(story, -1, s.now))
			yes(s.front.Retract(story, -1))
		}
	})
	b.Run("refresh", func(b *testing.B) {
		for range b.N {
			refresh(b, s.front)
		}
	})
	s.pinNotices(b, 3)
	b.Run("refresh with pins", func(b *testing.B) {
		for range b.N {
			refresh(b, s.front)
		}
	})
	b.Run("move a story", func(b *testing.B) {
		for n := range b.N {
			wantErr(b, s.front.PutInEvent(0, fmt.Sprint("event ", (n+1)%2)), nil)
		}
	})
}

func BenchmarkMillionStories(b *testing.B) {
	// With 5 topics of 4 stories each, the page can't be filled. With 7, it takes pins to fill it.
	for _, topics := range []int{20, 7, 5} {
		s := busySite(b, 1_000_000, topics)
		b.Run(fmt.Sprint("vote/topics=", topics), func(b *testing.B) {
			for range b.N {
				s.vote(b)
			}
		})
		b.Run(fmt.Sprint("refresh/topics=", topics), func(b *testing.B) {
			for range b.N {
				refresh(b, s.front)
			}
		})
		s.pinNotices(b, 3)
		b.Run(fmt.Sprint("refresh with pins/topics=", topics), func(b *testing.B) {
			for range b.N {
				refresh(b, s.front)
			}
		})
		lastPage := refresh(b, s.front).Entries
		for _, swaps := range []struct {
			name       string
			entries    []frontpage.Entry
			publishers int
		}{{"one swap", lastPage[3:4], 1}, {"all swapped", lastPage[3:], slots}, {"most swaps lapsing", lastPage[3:], 1}} {
			reports := s.addSecondReports(b, swaps.entries, swaps.publishers)
			b.Run(fmt.Sprint("refresh with ", swaps.name, "/topics=", topics), func(b *testing.B) {
				for range b.N {
					s.refreshWithSwaps(b, lastPage, reports)
				}
			})
		}
		s.front.Close()
	}
}

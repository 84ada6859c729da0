package frontpage_test

import (
	"fmt"
	"math/rand"
	"testing"
	"time"

	"example.com/fading/frontpage"
)

const slots = 30

// A site has stories from 500 publishers, and a clock that moves on with each vote.
type site struct {
	front   *frontpage.FrontPage
	stories int
	now     time.Time
	random  *rand.Rand
}

// busySite returns a site that has had ten votes for each of its stories.
func busySite(t testing.TB, stories, topics int) *site {
	s := &site{stories: stories, now: noon, random: rand.New(rand.NewSource(1))}
	s.front = open(t, frontpage.Settings{
		HalfLife: 6 * time.Hour, Slots: slots, PerPublisher: 2, PerTopic: 4,
		Margin: 5 * frontpage.Percent, ExplainTop: 2 * slots,
		Now: func() time.Time { return s.now },
	})
	for story := range frontpage.StoryID(stories) {
		add(t, s.front, story, fmt.Sprint("publisher ", s.random.Intn(500)), fmt.Sprint("topic ", s.random.Intn(topics)), 0)
	}
	for range 10 * stories {
		s.vote(t)
	}
	return s
}

func (s *site) vote(t testing.TB) {
	s.now = s.now.Add(20 * time.Millisecond)
	story := frontpage.StoryID(s.random.Intn(s.stories))
	if _, err := s.front.Vote(story, frontpage.ReaderID(s.random.Int63()), s.now); err != nil {
		t.Fatal(err)
	}
}

func TestABusySiteGetsAFullAndSteadyPage(t *testing.T) {
	s := busySite(t, 50_000, 20)
	wantEqual(t, len(refresh(t, s.front).Entries), slots)
	s.now = s.now.AddDate(100, 0, 0)
	wantEqual(t, len(refresh(t, s.front).Moves), 0)
}

func BenchmarkMillionStories(b *testing.B) {
	// With 5 topics of 4 stories each, the page can't be filled.
	for _, topics := range []int{20, 5} {
		s := busySite(b, 1_000_000, topics)
		b.Run(fmt.Sprint("vote/topics=", topics), func(b *testing.B) {
			for range b.N {
				s.vote(b)
			}
		})
		b.Run(fmt.Sprint("refresh/topics=", topics), func(b *testing.B) {
			for range b.N {
				refresh(b, s.front)
			}
		})
		s.front.Close()
	}
}

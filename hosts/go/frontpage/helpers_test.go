package frontpage_test

import (
	"errors"
	"reflect"
	"testing"
	"time"

	"example.com/fading/frontpage"
)

var noon = time.Date(2027, 1, 7, 12, 0, 0, 0, time.UTC)

func usual() frontpage.Settings {
	return frontpage.Settings{
		HalfLife: time.Hour, Slots: 3, PerPublisher: 2, PerTopic: 2,
		Margin: 10 * frontpage.Percent, ExplainTop: 10,
		Now: func() time.Time { return noon },
	}
}

func open(t testing.TB, settings frontpage.Settings) *frontpage.FrontPage {
	t.Helper()
	front, err := frontpage.New(settings)
	wantErr(t, err, nil)
	t.Cleanup(front.Close)
	return front
}

// add adds a story, with this many votes that were cast at noon.
func add(t testing.TB, front *frontpage.FrontPage, story frontpage.StoryID, publisher, topic string, votes int) {
	t.Helper()
	wantErr(t, front.PutStory(story, publisher, topic), nil)
	for reader := range frontpage.ReaderID(votes) {
		_, err := front.Vote(story, reader, noon)
		wantErr(t, err, nil)
	}
}

func refresh(t testing.TB, front *frontpage.FrontPage) frontpage.Page {
	t.Helper()
	page, err := front.Refresh()
	wantErr(t, err, nil)
	return page
}

func wantEqual[T any](t testing.TB, got, want T) {
	t.Helper()
	if !reflect.DeepEqual(got, want) {
		t.Fatalf("got  %+v\nwant %+v", got, want)
	}
}

func wantErr(t testing.TB, got, want error) {
	t.Helper()
	if !errors.Is(got, want) {
		t.Fatalf("got the error %v, want %v", got, want)
	}
}

// answers returns a function that checks both results of a call.
func answers(t testing.TB, want bool, err error) func(bool, error) {
	return func(got bool, gotErr error) {
		t.Helper()
		wantErr(t, gotErr, err)
		if got != want {
			t.Fatalf("got %v, want %v", got, want)
		}
	}
}

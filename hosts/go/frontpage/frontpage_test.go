package frontpage_test

import (
	"testing"
	"time"

	"example.com/fading/frontpage"
)

func TestCallsSayWhetherTheyChangedAnything(t *testing.T) {
	front := open(t, usual())
	yes, no := answers(t, true, nil), answers(t, false, nil)
	wantErr(t, front.PutStory(1, "post", "news"), nil)

	yes(front.Vote(1, 7, noon))
	no(front.Vote(1, 7, noon))
	yes(front.Retract(1, 7))
	no(front.Retract(1, 7))
	wantErr(t, front.Pin(1, 0), nil)
	yes(front.Unpin(1))
	no(front.Unpin(1))
	wantErr(t, front.PutInEvent(1, ""), nil)
	yes(front.TakeOutOfEvent(1))
	no(front.TakeOutOfEvent(1))
	yes(front.RemoveStory(1))
	no(front.RemoveStory(1))
}

func TestBadSettingsAreRefused(t *testing.T) {
	_, err := frontpage.New(frontpage.Settings{HalfLife: time.Nanosecond})
	wantErr(t, err, frontpage.ErrHalfLife)
	_, err = frontpage.New(frontpage.Settings{HalfLife: time.Hour, Slots: -1})
	wantErr(t, err, frontpage.ErrNegative)
}

func TestBadInputIsRefusedAndLosesNothing(t *testing.T) {
	front := open(t, usual())
	wantErr(t, front.PutStory(1, "post", "news"), nil)
	wantErr(t, front.PutStory(2, "post", "news"), nil)
	wantErr(t, front.Pin(1, 0), nil)
	answers(t, true, nil)(front.Vote(1, 7, noon))

	wantErr(t, front.PutStory(3, "\xff", "news"), frontpage.ErrName)
	wantErr(t, front.PutStory(3, "post", "\xed\xa0\x80"), frontpage.ErrName)
	wantErr(t, front.LimitPublisher("\xff", 1), frontpage.ErrName)
	wantErr(t, front.LimitTopic("\xff", 1), frontpage.ErrName)
	wantErr(t, front.PutInEvent(1, "\xff"), frontpage.ErrName)
	wantErr(t, front.PutInEvent(3, "storm"), frontpage.ErrUnknownStory)
	answers(t, false, frontpage.ErrUnknownStory)(front.TakeOutOfEvent(3))
	wantErr(t, front.LimitPublisher("post", -1), frontpage.ErrNegative)
	wantErr(t, front.LimitTopic("news", -1), frontpage.ErrNegative)
	wantErr(t, front.Pin(2, -1), frontpage.ErrNoSuchSlot)
	wantErr(t, front.Pin(2, 0), frontpage.ErrSlotTaken)
	answers(t, false, frontpage.ErrUnknownStory)(front.Vote(3, 7, noon))
	answers(t, false, frontpage.ErrUnknownStory)(front.Retract(3, 7))
	answers(t, false, frontpage.ErrFutureVote)(front.Vote(2, 7, noon.Add(time.Second)))

	// These are the first and last whole seconds that the library can hold, and those beyond.
	const edge = 576_460_752_303
	answers(t, true, nil)(front.Vote(2, 8, time.Unix(-edge, 0)))
	answers(t, false, frontpage.ErrTime)(front.Vote(2, 9, time.Unix(-edge-1, 0)))
	answers(t, false, frontpage.ErrFutureVote)(front.Vote(2, 9, time.Unix(edge-1, 999_999_999)))
	answers(t, false, frontpage.ErrTime)(front.Vote(2, 9, time.Unix(edge, 999_999_999)))

	answers(t, true, nil)(front.Retract(1, 7))
}

func TestTheClockIsTheRealOneByDefault(t *testing.T) {
	front := open(t, frontpage.Settings{HalfLife: time.Hour})
	wantErr(t, front.PutStory(1, "post", "news"), nil)
	answers(t, true, nil)(front.Vote(1, 7, time.Now().Add(-time.Minute)))
	answers(t, false, frontpage.ErrFutureVote)(front.Vote(1, 8, time.Now().Add(time.Hour)))
}

func TestAClosedFrontPageRefusesCalls(t *testing.T) {
	front := open(t, usual())
	front.Close()
	wantErr(t, front.PutStory(1, "post", "news"), frontpage.ErrClosed)
	answers(t, false, frontpage.ErrClosed)(front.Vote(1, 7, noon))
}

package frontpage

// #include "library.h"
import "C"

import (
	"fmt"
	"unsafe"
)

// A Page is the result of one Refresh.
type Page struct {
	Entries []Entry   // From the top down. An empty slot has no entry.
	Moves   []Move    // Each story whose slot changed since the last Refresh.
	LeftOff []LeftOff // The high scorers that aren't shown, and those that just dropped off, best first.
	Lapsed  []Lapse   // The swaps that just lapsed, by the places that they'd have taken, from the top.
}

// An Entry is a story on the page.
type Entry struct {
	Slot      int // The top slot is 0.
	Story     StoryID
	Publisher string
	Topic     string
	Score     float64 // How many fresh votes its event's votes are worth, up to math.MaxFloat64.
	OwnScore  float64 // The same for just this story's votes.
	Pinned    bool

	// MoreCoverage has all of its event's stories that aren't shown, by own score and then greater id.
	MoreCoverage []Coverage
}

// Coverage is a story that's listed under another of its event.
type Coverage struct {
	Story    StoryID
	OwnScore float64 // As in an Entry.
}

// A Move says which slot a story had, and which it has now. Either may be OffPage.
type Move struct {
	Story    StoryID
	From, To int
}

// OffPage stands for the slot of a story that isn't on the page.
const OffPage = -1

// LeftOff says why a story isn't on the page.
type LeftOff struct {
	Story     StoryID
	Score     float64 // As in an Entry.
	Reason    Reason
	Holder    StoryID // For WithinMargin, the story that keeps the place, and has to be beaten.
	CoveredBy StoryID // For Covered, the highest story of its event on the page.
}

// A Reason is why a story was left off. If several are true, the first of them is given.
type Reason int

const (
	// Covered means that another story of its event is shown.
	Covered Reason = C.front_page_Reason_covered_by
	// Outscored means that stories that score at least as much fill every slot. It's also given in
	// place of CrowdedByPins if, with no pins and no margin, such stories would take its room anyway,
	// on the page or under a limit.
	Outscored Reason = C.front_page_Reason_outscored
	// PublisherLimit means that such stories and pinned ones use up its publisher's limit.
	PublisherLimit Reason = C.front_page_Reason_publisher_limit
	// TopicLimit means that they use up its topic's limit.
	TopicLimit Reason = C.front_page_Reason_topic_limit
	// CrowdedByPins means that they fill every slot, and that it would be shown with no pins and no
	// margin.
	CrowdedByPins Reason = C.front_page_Reason_crowded_by_pins
	// WithinMargin means that it outscores the story that has its place, but not by enough.
	WithinMargin Reason = C.front_page_Reason_within_margin
)

func (r Reason) String() string {
	switch r {
	case Covered:
		return "covered by another story"
	case Outscored:
		return "outscored"
	case PublisherLimit:
		return "its publisher is at its limit"
	case TopicLimit:
		return "its topic is at its limit"
	case CrowdedByPins:
		return "crowded out by pins"
	case WithinMargin:
		return "ahead, but within the margin"
	}
	return fmt.Sprintf("Reason(%d)", int(r))
}

// A Lapse says why a story that was swapped in isn't shown. There's none for a swap that was
// refused, canceled or dropped.
type Lapse struct {
	Story  StoryID
	Reason LapseReason
}

// A LapseReason is why a swap lapsed. The first that's true of the new page is given.
type LapseReason int

const (
	// EventOffPage means that no story of its event is shown.
	EventOffPage LapseReason = C.front_page_LapseReason_event_off_page
	// PublisherFull means that its publisher has no room, not counting its own event's entry.
	PublisherFull LapseReason = C.front_page_LapseReason_publisher_full
	// TopicFull means that its topic has no room, counted likewise.
	TopicFull LapseReason = C.front_page_LapseReason_topic_full
	// KeepsAnotherOff means that it would have kept another story off.
	KeepsAnotherOff LapseReason = C.front_page_LapseReason_keeps_another_off
)

func (r LapseReason) String() string {
	switch r {
	case EventOffPage:
		return "no story of its event is shown"
	case PublisherFull:
		return "its publisher has no room"
	case TopicFull:
		return "its topic has no room"
	case KeepsAnotherOff:
		return "it would have kept another story off"
	}
	return fmt.Sprintf("LapseReason(%d)", int(r))
}

// Refresh fills the page, and remembers it for next time. Its moves are relative to the last
// Refresh by anyone, so have one goroutine call it and share the result.
func (f *FrontPage) Refresh() (Page, error) {
	now, err := toMoment(f.now())
	if err != nil {
		return Page{}, err
	}

	var page Page
	err = f.call(func(s *state) status {
		var result C.front_page_Page
		filled := C.front_page_try_FrontPage_refresh(&s.heap, &s.handle, now, &result)
		if filled != C.front_page_RETURNED {
			return filled
		}
		page = Page{
			Entries: fromList(result.entries.data, result.entries.size, fromEntry),
			Moves:   fromList(result.moves.data, result.moves.size, fromMove),
			LeftOff: fromList(result.left_off.data, result.left_off.size, fromLeftOff),
			Lapsed:  fromList(result.lapsed.data, result.lapsed.size, fromLapse),
		}
		return C.front_page_try_drop_Page(&s.heap, &result)
	})
	return page, err
}

// Restore says what the last page was, so that the margin still protects its stories after a
// restart. It only reads each entry's Slot and Story, pins nothing, and drops any waiting swaps.
func (f *FrontPage) Restore(lastPage []Entry) error {
	places := make([]C.front_page_Place, len(lastPage))
	for i, entry := range lastPage {
		places[i] = C.front_page_Place{slot: C.int64_t(entry.Slot), story: C.int64_t(entry.Story)}
	}
	given := C.front_page_PlaceSlice{data: unsafe.SliceData(places), size: C.size_t(len(places))}
	return f.do(func(s *state, result *C.front_page_NothingOrProblem) status {
		return C.front_page_try_FrontPage_restore(&s.heap, &s.handle, given, result)
	})
}

func fromList[From, To any](data *From, size C.size_t, convert func(*From) To) []To {
	items := unsafe.Slice(data, size)
	converted := make([]To, len(items))
	for i := range items {
		converted[i] = convert(&items[i])
	}
	return converted
}

func fromEntry(entry *C.front_page_Entry) Entry {
	return Entry{
		Slot:         int(entry.slot),
		Story:        StoryID(entry.story),
		Publisher:    fromText(&entry.publisher),
		Topic:        fromText(&entry.topic),
		Score:        float64(entry.score),
		OwnScore:     float64(entry.own_score),
		Pinned:       bool(entry.is_pinned),
		MoreCoverage: fromList(entry.more_coverage.data, entry.more_coverage.size, fromCoverage),
	}
}

func fromCoverage(listed *C.front_page_Coverage) Coverage {
	return Coverage{Story: StoryID(listed.story), OwnScore: float64(listed.own_score)}
}

func fromText(text *C.front_page_Text) string {
	return string(unsafe.Slice((*byte)(unsafe.Pointer(text.data)), text.size))
}

func fromMove(move *C.front_page_Move) Move {
	return Move{Story: StoryID(move.story), From: fromSlot(move.from), To: fromSlot(move.to)}
}

func fromSlot(slot C.front_page_IntOrNone) int {
	if !slot.is_some {
		return OffPage
	}
	return int(slot.value)
}

func fromLapse(lapse *C.front_page_Lapse) Lapse {
	return Lapse{Story: StoryID(lapse.story), Reason: LapseReason(lapse.reason)}
}

func fromLeftOff(off *C.front_page_LeftOff) LeftOff {
	result := LeftOff{Story: StoryID(off.story), Score: float64(off.score), Reason: Reason(off.reason.kind)}
	switch result.Reason {
	case WithinMargin:
		result.Holder = *(*StoryID)(unsafe.Pointer(&off.reason.anon0))
	case Covered:
		result.CoveredBy = *(*StoryID)(unsafe.Pointer(&off.reason.anon0))
	}
	return result
}

# Fading front page
A library for a news aggregator's Go server. The server sends it stories, votes, retractions and editors' pins. It ranks the stories by votes that fade, fills a page under limits per publisher and topic, and says what moved and why a high scorer was left off. A story keeps its place until a rival is ahead by more than a margin. Stories that report the same event are shown once, with all of their readers behind them, and an editor can swap in a fuller report.

It's written in Stet and called through cgo. SPEC.md has the brief, and NOTES.md has the rules.

## Build it and try it
You need Stet, Go and a C compiler.

    stet release front_page.stet --lib c -o hosts/go/frontpage/lib
    cd hosts/go
    go run ./demo     # one day on a small news site
    go test ./...

To use it from another Go module, run this there, with the path to hosts/go:

    go mod edit -require example.com/fading@v0.0.0 -replace example.com/fading=PATH

If that module vendors its dependencies, build the library before you run `go mod vendor`. The copy then has all that it needs.

```go
package main

import (
	"fmt"
	"log"
	"time"

	"example.com/fading/frontpage"
)

func main() {
	front, err := frontpage.New(frontpage.Settings{
		HalfLife: 6 * time.Hour, Slots: 30, PerPublisher: 1, PerTopic: 8,
		Margin: 10 * frontpage.Percent, ExplainTop: 60,
	})
	check(err)
	defer front.Close()

	check(front.PutStory(1, "Post", "science"))
	check(front.PutStory(2, "Post", "sport"))
	_, err = front.Vote(1, 501, time.Now().Add(-6*time.Hour)) // Reader 501 voted for story 1.
	check(err)

	page, err := front.Refresh()
	check(err)
	for _, entry := range page.Entries {
		fmt.Printf("slot %d: story %d, %.1f\n", entry.Slot, entry.Story, entry.Score) // slot 0: story 1, 0.5
	}
	for _, off := range page.LeftOff {
		fmt.Printf("story %d: %s\n", off.Story, off.Reason) // story 2: its publisher is at its limit
	}
}

func check(err error) {
	if err != nil {
		log.Fatal(err)
	}
}
```
`go doc -all ./frontpage` has the other calls: `Retract`, `Pin`, `Unpin`, `RemoveStory`, `LimitPublisher`, `LimitTopic`, `PutInEvent`, `TakeOutOfEvent`, `SwapIn` and `Restore`. Any number of goroutines may call at once, and they take turns.

When several stories report the same thing, call `PutInEvent(story, "comet")` for each. They then share one `Score`, which counts each reader once, and only one of them is shown, unless editors pin several. Its entry has its `OwnScore`, and lists the others in `MoreCoverage`. Those that get a reason are `Covered`, and name it in `CoveredBy`.

To show another report of an event, call `SwapIn(story)`. At the next refresh, it takes over the place that its event had on the last page, with no pin. The call is refused with `ErrUnknownStory`, `ErrEventNotShown` or `ErrEventPinned`. A swap can't break a limit, or take a third story's room under a publisher or a topic without beating it by more than the margin. So if its story's publisher or topic is full, it may *lapse*, and the page is filled without it. The next page's `Lapsed` then has its story, unless that's shown anyway, with a reason: `EventOffPage`, `PublisherFull`, `TopicFull` or `KeepsAnotherOff`.

To replace a wrong report, swap in the right one first, and then remove the wrong one. The waiting swap still takes its place, but a new swap can't.

A swap never lapses if it could act together with those that do. But swaps that only work together, as when two events trade publishers, may still be lost beside one that lapses. Make them again without that one.

The server keeps the accounts, and the library doesn't remember a retraction. So the server has two jobs:
- **Send each reader's actions in order.** A retraction that arrives before its vote does nothing, and a late copy of a retracted vote counts again.
- **Send the first vote's time when a reader votes again.** Otherwise readers can keep their votes young, by retracting them and voting again.

Everything is kept in memory until `RemoveStory`. After a restart, send the stories, their events, the standing votes with their times, the pins and any special limits again. The events may come before the votes or after them, and after is quicker. Then pass the last page to `Restore`, so that it isn't reshuffled. That drops any swap that's waiting, so send those afterward.

## Speed
A vote halves in worth every half-life. Its weight is fixed when it's cast, and later votes weigh more, so time passing costs nothing and a vote moves only the stories of its own event.

These are from `go test -bench . ./frontpage`, with a million stories and ten million votes, which take about 1.2 GB.

| Call | Time |
|-|-|
| `Vote` | 5 µs |
| `Refresh` of 30 slots | 25 µs |
| `Refresh` of 30 slots, with 3 pins | 40 µs |
| `Refresh` of 30 slots, with 3 pins and a swap | 80 µs |
| The same with 27 swaps, of which 25 lapse | 0.7 ms |
| `Refresh` when the limits make it impossible to fill the page | 1 s |

With five events of 50 stories and 100,000 votes each as well:

| Call | Time |
|-|-|
| `Vote` or `Retract`, for a story in one of them | 20 µs |
| `Refresh` of 30 slots | 110 µs |
| `Refresh` of 30 slots, with 3 pins | 160 µs |
| `PutInEvent`, to move a story with 2,000 votes | 4 ms |

Those calls take time in proportion to the number of stories in the event, so a vote takes about 0.2 ms if it has 1,000. Taking a story out of an event, or removing it, also looks up each of its readers in the other stories. For a story with 100,000 votes in an event of 50, that takes 0.25 s, and other calls wait.

`Refresh` reads down the ranking until the page is full, so if it can't be filled, it reads every story while other calls wait. It reads nearly as many if the last slots can only go to low scorers, such as old stories on a rare topic. To tell whether pins crowded out a story that has just dropped off, it may read down to that story, if the limits would leave the page short without the pins. Choose limits that let the page fill, and remove stories that are too old to return.

With swaps waiting, `Refresh` also reads down to the lowest of their stories twice, and twice more for each swap that lapses. Those are then tried again, which takes two more reads, and two for each whose story has room. That starts over whenever one of them acts. It only matters if one of the swaps is for such a low scorer. A swap for the very last of a million stories made a refresh take three times as long, and with 27 others beside it, most of them lapsing, it took 28 to 36 s.

## What's proved
These hold for every call of the Stet library that returns. The proofs stop at its exports, so they don't cover the Go package or the generated C.

The rules on swaps and on the page are proved for the margin, pins, limits and last page that are stored. test/stored_terms.sh checks that ignoring any one of them fails a proof.

**Votes and scores**
- A reader has at most one vote for a story, and a second one changes no vote. A vote or a retraction touches nobody else's. A vote is refused just when its story is unknown or its time is in the future.
- A story's own score is the sum of the weights of all its standing votes, rounded down by at most two parts in a billion. It depends on nothing else, so a retraction leaves no trace. The ranking always has each story once, under its current scores.
- A story's score is the same kind of sum, over all the stories of its event. Each reader counts once, by their vote that weighs the most. That this is their latest is only tested.
- Scores depend only on the standing votes and on which stories are together now, so undoing a grouping leaves no trace.
- A vote weighs exactly half as much as one that's cast a half-life later. The time of a refresh has no effect on which stories are shown, or where.
- Every score and own score that's reported is a finite number, whatever the clock says.

**Swaps**
- A swap changes no vote, score, event or pin. It acts on one refresh at most, since none is left waiting after one.
- The call is refused just when the story is unknown, no story of its event was on the last page, or one is pinned. Otherwise it cancels any swap that's waiting for that event, and then waits itself, unless it's the story that would be replaced.
- A swap waits until the next refresh, unless it's canceled, its story leaves the event or is removed, or a page is restored.
- A story from the last page that's removed leaves its place, publisher and topic with the swap that's then waiting for its event, until it's put back. No other swap gets them.
- A swap only acts if it wouldn't be refused at the refresh, counting those removed stories as its event's. Its story is then shown, with no pin, and starts from the place of its event's highest story on the last page. With no swap waiting, no place is handed over.
- A swap doesn't push a third story off the page by taking new room under its publisher or topic, unless it beats that story by more than the margin. This, and that a swap's story is shown, are checked on every refresh, and a swap that fails the check lapses. The check doesn't cover a page that runs out of slots, as when a story is pinned.
- The waiting swaps all act if, with all of them made, their stories are shown and no other story drops off the page.
- A swap only lapses if making it together with those that act would leave one of their stories off, or squeeze a story out as above.
- A page lists just the waiting swaps that weren't dropped and whose stories it doesn't show, once each, by the places that they'd have taken. Each gets the first of these that's true of that page: no story of its event is shown, its publisher has no room, its topic has no room. If none is, it's said that it would have kept another story off. That it would have is only tested.

**The page.** For the margin and the holder, a story that's swapped in counts as being on the last page, and the one that it replaces doesn't.
- A pinned story is on the page in its slot. No story is shown twice, no two share a slot, and none is past the last slot.
- If a story that isn't pinned is shown, then its publisher, its topic and the page are within their limits, counting pinned stories too. No other story of its event is shown.
- A story is only left off when the page, its publisher or its topic is full, or another story of its event is shown. Each story that takes that room is pinned, or was on the last page and isn't beaten by more than the margin, or is a newcomer that scores at least as much. To push a story off the page, a newcomer has to beat it by more than the margin.
- Among stories that aren't pinned, one only gets above a story from the last page by beating it by more than the margin. None stays just below one that it beats by that much.
- Each entry lists just the stories of its event that aren't shown, with their own scores. They're in order of own score, and then of greater id.
- Each move that's reported is real, and no change of slot goes unreported.
- A story that isn't shown gets a reason if it's in one of the `ExplainTop` best events, or has just dropped off and wasn't removed. No other story gets one.
- If a story of its event is shown, it's covered by the highest of those on the page. Otherwise it gets the first of these that's true: outscored, publisher at its limit, topic at its limit, crowded out by pins, within the margin.
- Pins are only blamed for a story that the same refresh would show with no pins and no margin. Any other story that they'd be blamed for is called outscored.
- A story that's within the margin is told which story to beat, the *holder*. That one was on the last page, competes for the same room, and is behind by no more than the margin. It and the stories ahead of it use up that room. Without it and those that score no more, there'd be room.

The claims on limits, the margin and reasons are in src/rules.stet, src/reasons.stet, src/swaps.stet and src/lapses.stet. They use none of the code's comparisons, and apply the margin exactly to the rounded scores. For what would be shown with no pins and no margin, they ask the code that fills every page. The claim on when a swap may lapse is the exception, since it shares the code's limits, its test of the margin and its order of giving out room.

**Between refreshes**
- The settings are stored as given, and never change. A publisher's or a topic's own limit only changes when it's set. The last page only changes by a refresh or a restore, which stores it as given.
- Only voting, retracting and removing a story change any vote. Putting a story sets its publisher and topic, and touches no other story. Removing one takes away that story, its votes and its pin. Nothing else changes but the score of the other stories in its event.
- A story stays in its event until it's moved, taken out or removed. Putting one in an event, or taking it out, changes no other story's event.
- A pin stays until it's moved or taken off, or its story is removed. Unpinning takes it off.
- A call is refused just when its input is bad, as a pin to another story's slot is, and then it changes nothing.

**Panics.** No call overflows, misses a lookup or panics, apart from the checks below.

## What's checked at run time
- That 2 to the power of a fraction is from 1 to 2, when a weight is worked out in floating point.
- That there are at most 2^48 stories, and that memory doesn't run out.
- That a name is UTF-8 and a time is in range. The Go package refuses those first, with `ErrName` and `ErrTime`.

If one of the library's checks fails, the call returns `ErrLost`, and the server has to load a new `FrontPage`.

## What's only tested
- How a vote fades within a half-life, including that an older one never counts for more, and how a score is turned into the number of votes that's reported, including that one too large for a `float64` is reported as the largest.
- Which swaps act, when several compete and more than one choice would meet the rules.
- That a page with no new input stays the same, and that a restart gives the same page.
- That stories which join the page together are in order of score, as on the very first page.
- How ties are broken, including which of an event's stories is shown first, which story goes when the rules allow several, and that the holder is what makes way once it's beaten.
- The order of the moves and of the reasons, and that none is listed twice.
- Which error a refused call returns, and that every call ends.
- The Go package, including calls from many goroutines, `ErrLost` when memory runs out, and that the example above runs when it's vendored.

tests/model.tests runs the library beside a plain version that rescores and sorts everything, with votes at any minute, stories that are regrouped, swaps, removals while they wait, restored pages and restarts.

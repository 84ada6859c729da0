# Fading front page
This library fills the front page of a news aggregator. A Go server sends it stories, votes, retractions and editors' pins, and asks it for a page. It answers with the stories to show, what has moved, and why a high scorer was left off.

A vote halves in worth every half-life, and a story's score is what its votes are worth now. The best stories get the slots, within limits for each publisher and topic, and a pinned story stays in its slot. To keep the page steady, a story holds its place until a rival is ahead by more than a margin.

The library is written in Stet and called through cgo. SPEC.md has the brief, and NOTES.md has the exact rules.

## Fill a page
You need Stet, Go and a C compiler. Build the library from the top of this project:

    stet release front_page.stet --lib c -o hosts/go/frontpage/lib

Then save this as main.go in a new folder:

```go
package main

import (
	"fmt"
	"log"
	"time"

	"example.com/fading/frontpage"
)

func main() {
	front, err := frontpage.New(frontpage.Settings{
		HalfLife: 6 * time.Hour, Slots: 30, PerPublisher: 1, PerTopic: 8,
		Margin: 10 * frontpage.Percent, ExplainTop: 60,
	})
	check(err)
	defer front.Close()

	check(front.PutStory(1, "Post", "science"))
	check(front.PutStory(2, "Post", "sport"))
	_, err = front.Vote(1, 501, time.Now().Add(-6*time.Hour)) // Reader 501 voted for story 1.
	check(err)

	page, err := front.Refresh()
	check(err)
	for _, entry := range page.Entries {
		fmt.Printf("slot %d: story %d, %.1f\n", entry.Slot, entry.Story, entry.Score)
	}
	for _, off := range page.LeftOff {
		fmt.Printf("story %d: %s\n", off.Story, off.Reason)
	}
}

func check(err error) {
	if err != nil {
		log.Fatal(err)
	}
}
```

Run it there, with the path to this project's hosts/go in place of PATH:

    go mod init example.com/server
    go mod edit -require example.com/fading@v0.0.0 -replace example.com/fading=PATH
    go run .

The vote is one half-life old and the Post may only have one story, so it prints:

    slot 0: story 1, 0.5
    story 2: its publisher is at its limit

If your module vendors its dependencies, build the library before you run `go mod vendor`. In hosts/go, `go run ./demo` plays one day on a small news site, and `go doc -all ./frontpage` describes every call. Any number of goroutines may call at once, and they take turns.

## Stories that report the same thing
Call `PutInEvent(story, "comet")` for each of them. They then share one `Score`, which counts each reader once, and only one of them is shown, unless editors pin several. Its entry has its `OwnScore`, and lists the others in `MoreCoverage`.

To show another report of an event, call `SwapIn(story)`. At the next refresh, it takes over its event's place, with no pin. If its publisher or topic has no room for it, the swap may *lapse*, and that page's `Lapsed` says why. To replace a wrong report, swap in the right one first, and then remove the wrong one.

## What the server has to do
- **Send each reader's actions in order.** The library doesn't remember a retraction. One that arrives before its vote does nothing, and a late copy of a retracted vote counts again.
- **Send the first vote's time when a reader votes again.** A vote counts from the time that it's given, so otherwise readers can keep their votes young by retracting them and voting again.
- **Send one spelling of each name,** since "Post" and "post" are two publishers.
- **Remove stories that are too old to return.** Everything is kept in memory until `RemoveStory`.
- **Send everything again after a restart,** or after a call returns `ErrLost`. That means the stories, the standing votes with their times, the events, the pins and any special limits. The events may come before the votes, but after is quicker. Then pass the last page to `Restore`, so that it isn't reshuffled. That drops any swap that's waiting, so send those afterward.

## Speed
Time passing costs nothing, and a vote moves only the stories of its own event. These times are from `go test -bench . ./frontpage`, with 30 slots, a million stories and ten million votes, which take about 1.2 GB. The big events are five of 50 stories and 100,000 votes each.

| Call | Time |
|-|-|
| `Vote` | 5 µs, or 20 µs in a big event |
| `Refresh` | 25 µs, or 110 µs with the big events |
| `Refresh` with 3 pins | 40 µs, or 160 µs with the big events |
| `Refresh` with 3 pins and a swap | 80 µs |
| The same with 27 swaps, of which 25 lapse | 0.7 ms |
| `PutInEvent`, to move a story with 2,000 votes between big events | 4 ms |

Three cases are much slower, and other calls wait for them.
- **The page is hard to fill.** `Refresh` reads down the ranking until the page is full, so if the limits leave it short, it reads every story, which takes about 1 s. It reads nearly as many if the last slots can only go to low scorers. If the page only fills because of pins, it may read down to a story that has just dropped off, to tell whether they crowded it out. Choose limits that let the page fill.
- **A very low scorer is swapped in.** `Refresh` reads down to the lowest story that's being swapped in twice, and several more times for each swap that lapses. A swap for the very last of a million stories made a refresh take three times as long. With 27 others beside it, most of them lapsing, it took 28 to 36 s.
- **An event is huge.** A vote takes time in proportion to the number of stories in its event, which comes to 0.2 ms for 1,000. Taking a story out of an event, or removing it, looks up each of its readers in the other stories. For a story with 100,000 votes in an event of 50, that takes 0.25 s.

## What's proved
These hold for every call of the Stet library that returns. The proofs don't cover the Go package or the generated C.

**Votes.** A reader has at most one vote for a story. A score is the sum of the standing votes' weights, rounded down by at most two parts in a billion, and in an event each reader counts once, by their vote that weighs the most. So a retraction, or undoing a grouping, leaves no trace in it. A vote weighs exactly half as much as one that's cast a half-life later. The time of a refresh has no effect on which stories are shown or where, and every score that's reported is finite.

**The page.** A pinned story is in its slot. No story is shown twice, no two share a slot, and none is past the last. A story that isn't pinned is only shown within the limits, and never with another of its event. A story is only left off when its room is used up by pins, by stories from the last page that it doesn't beat by more than the margin, or by newcomers that score at least as much. To push a story off, a newcomer has to beat it by more than the margin. Pins apart, so does any story that passes it, and none stays just below one that it beats by that much. In these rules, a story that's swapped in counts as being on the last page, in place of the one that it replaces.

**What a page reports.** Each move is real, and no change of slot goes unreported. Each entry lists just the stories of its event that aren't shown, in order. A story that's left off gets a reason just when it's in one of the `ExplainTop` best events or has just dropped off without being removed, and it gets the first that's true. If that's the margin, the story that it's told to beat really has its room. Pins are only blamed for a story that the same code would show with no pins and no margin.

**Swaps.** A swap changes no vote, score, event or pin, and acts on one refresh at most. It's refused, canceled or dropped just when NOTES.md says so. Every refresh checks that a swap's story is shown, and that it doesn't push a story off by taking new room under its publisher or topic, unless it beats that story by more than the margin. One that fails that check lapses, and none lapses if it could pass together with those that act. That last proof shares the code's limits, its test of the margin and its order of giving out room. The check doesn't cover a page that runs out of slots, so a swap can change which story a pin pushes off. A page lists just the lapsed swaps whose stories it doesn't show, in order, and a reason that blames the event, the publisher or the topic is true.

**Other calls.** A call is refused just when its input is bad, and then it changes nothing. The settings never change, and each vote, story, event, pin and limit stays until a call that's meant to change it. So does the last page.

**Panics.** No call overflows, misses a lookup or panics, apart from a few checks at run time. Those are that memory doesn't run out, that there are at most 2^48 stories, and that a weight which is worked out in floating point is in range. If one fails, the call returns `ErrLost`. The library also checks that names are UTF-8 and times are in range, but the Go package refuses those first.

## What's only tested
- Votes fade smoothly within a half-life, so an older one never counts for more. A score is reported as the right number of votes.
- Where the proved rules allow several answers, as with ties or swaps that compete, the library gives the one in NOTES.md. Stories that join the page together are in order of score.
- A page with no new input stays the same, and a restart gives the same page.
- The story that a rival is told to beat is the one that makes way. A swap that lapses with `KeepsAnotherOff` would have kept another story off.
- The moves and the reasons are in order, and none is listed twice. A refused call returns the right error, and every call ends.
- The Go package works, even from many goroutines or when memory runs out, and the example above runs.

`stet prove` checks the proofs, and `stet test --scripts` runs all of the tests. One set runs the library beside a plain version that rescores and sorts everything, through random votes, regroupings, swaps, removals and restarts.

# Fading front page
A library for a news aggregator's Go server. The server sends it stories, votes, retractions and editors' pins. It ranks the stories by votes that fade, fills a page under limits per publisher and topic, and says what moved and why a high scorer was left off. A story keeps its place until a rival is ahead by more than a margin.

It's written in Stet and called through cgo. SPEC.md has the brief, and NOTES.md has the rules and the open questions.

## Build it and try it
You need Stet, Go and a C compiler.

    stet release front_page.stet --lib c -o hosts/go/frontpage/lib
    cd hosts/go
    go run ./demo     # one day on a small news site
    go test ./...

To use it from another Go module, run this there, with the path to hosts/go:

    go mod edit -require example.com/fading@v0.0.0 -replace example.com/fading=PATH

```go
package main

import (
	"fmt"
	"log"
	"time"

	"example.com/fading/frontpage"
)

func main() {
	front, err := frontpage.New(frontpage.Settings{
		HalfLife: 6 * time.Hour, Slots: 30, PerPublisher: 1, PerTopic: 8,
		Margin: 10 * frontpage.Percent, ExplainTop: 60,
	})
	check(err)
	defer front.Close()

	check(front.PutStory(1, "Post", "science"))
	check(front.PutStory(2, "Post", "sport"))
	_, err = front.Vote(1, 501, time.Now().Add(-6*time.Hour)) // Reader 501 voted for story 1.
	check(err)

	page, err := front.Refresh()
	check(err)
	for _, entry := range page.Entries {
		fmt.Printf("slot %d: story %d, %.1f\n", entry.Slot, entry.Story, entry.Score) // slot 0: story 1, 0.5
	}
	for _, off := range page.LeftOff {
		fmt.Printf("story %d: %s\n", off.Story, off.Reason) // story 2: its publisher is at its limit
	}
}

func check(err error) {
	if err != nil {
		log.Fatal(err)
	}
}
```
`go doc -all ./frontpage` has the other calls: `Retract`, `Pin`, `Unpin`, `RemoveStory`, `LimitPublisher`, `LimitTopic` and `Restore`. Any number of goroutines may call at once, and they take turns.

Everything is kept in memory until `RemoveStory`. After a restart, send the stories, the standing votes with their times, the pins and any special limits again. Then pass the last page to `Restore`, so that it isn't reshuffled.

## Speed
A vote halves in worth every half-life. Its weight is fixed when it's cast, and later votes weigh more, so time passing costs nothing and a vote moves only its own story.

These are from `go test -bench . ./frontpage`, with a million stories and ten million votes, which take about 1.2 GB.

| Call | Time |
|-|-|
| `Vote` | 3 µs |
| `Refresh` of 30 slots | 13 µs |
| `Refresh` when the limits make it impossible to fill the page | 0.5 s |

`Refresh` reads down the ranking until the page is full, so in the last case it reads every story while other calls wait. Choose limits that let the page fill, and remove stories that are too old to return.

## What's proved
These hold for every call of the Stet library that returns.
- A reader has at most one vote for a story, and a second one changes no vote. A vote or a retraction touches nobody else's. A vote is refused just when its story is unknown or its time is in the future.
- A story's score depends only on the votes that stand, so a retraction leaves no trace. The ranking always has each story once, under its current score.
- A pinned story is on the page in its slot. No story is shown twice, and no two share a slot.
- If a story that isn't pinned is shown, then its publisher, its topic and the page are within their limits, counting pinned stories too.
- A story is only left off when the page, its publisher or its topic is full. One that was on the last page only drops off if that room is all taken by pinned stories, others from the last page, and rivals that beat it by more than the margin.
- Among stories that aren't pinned, one only gets above a story from the last page by beating it by more than the margin.
- Each move that's reported is real, and no change of slot goes unreported.

## What's only tested
- How much a vote fades, and that a score is the sum of its votes. A score is rounded by a few parts in a billion, and the margin is applied to that rounded score.
- That a story does climb once it beats the one above it, and that a page with no new input stays the same.
- Which stories get a reason, and that the reasons are true.
- That settings and restored pages are stored as given, which limit applies to a name, and when a pin is refused.
- The Go package, including calls from many goroutines.

tests/model.tests runs the library beside a plain version that rescores and sorts everything. Overflow and lookups are checked at run time. If a check fails or memory runs out, the call returns `ErrLost` and the server has to load a new `FrontPage`. The Go tests reach that by running out of memory.

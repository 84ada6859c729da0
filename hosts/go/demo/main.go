// Demo plays one day on a small news site, and prints its front page as it changes.
package main

import (
	"fmt"
	"log"
	"time"

	"example.com/fading/frontpage"
)

type story struct{ publisher, topic, title string }

var stories = map[frontpage.StoryID]story{
	1: {"Post", "politics", "Budget passes at dawn"},
	2: {"Post", "science", "Comet visible tonight"},
	3: {"Post", "sport", "Cup final goes to a replay"},
	4: {"Times", "politics", "What the budget means for you"},
	5: {"Herald", "politics", "Mayor resigns"},
	6: {"Herald", "arts", "Lost sonata found in an attic"},
	7: {"Wire", "science", "Otters seen using tools"},
	8: {"Wire", "weather", "Flood warning for the valley"},
	9: {"Times", "science", "Where to see the comet"},
}

func main() {
	now := time.Date(2027, 1, 7, 8, 0, 0, 0, time.UTC)
	front := must(frontpage.New(frontpage.Settings{
		HalfLife:     6 * time.Hour,
		Slots:        4,
		PerPublisher: 2,
		PerTopic:     2,
		Margin:       10 * frontpage.Percent,
		ExplainTop:   6,
		Now:          func() time.Time { return now },
	}))
	defer front.Close()

	publish := func(ids ...frontpage.StoryID) {
		for _, id := range ids {
			check(front.PutStory(id, stories[id].publisher, stories[id].topic))
		}
	}
	publish(1, 2, 3, 4, 5, 6, 7, 8)

	var reader frontpage.ReaderID
	vote := func(id frontpage.StoryID, count int) {
		for range count {
			reader++
			must(front.Vote(id, reader, now))
		}
	}
	show := func(event string) {
		fmt.Printf("%s  %s\n", now.Format("15:04"), event)
		printPage(must(front.Refresh()))
	}

	for id, count := range []int{1: 120, 2: 100, 3: 90, 4: 80, 5: 70, 6: 60, 7: 40} {
		vote(frontpage.StoryID(id), count)
	}
	show("The morning's votes are in.")

	now = now.Add(6 * time.Hour)
	vote(7, 12)
	show("Those votes have faded by half, and the otters edge ahead of the sonata.")

	vote(7, 25)
	show("Now the otters are clearly ahead.")

	check(front.Pin(8, 0))
	show("An editor pins the flood warning.")

	for voter := reader - 24; voter <= reader; voter++ {
		must(front.Retract(7, voter))
	}
	show("The otters' last 25 votes came from bots, and are retracted.")

	publish(9)
	vote(9, 45)
	show("The Times reports the comet too, so it takes two slots and its votes are split.")

	check(front.PutInEvent(2, "comet"))
	check(front.PutInEvent(9, "comet"))
	show("The server puts the two in one event, which is shown once with all of its readers.")

	check(front.SwapIn(9))
	show("The Times has the fuller report, so an editor swaps it in.")

	check(front.LimitPublisher("Post", 0))
	check(front.SwapIn(2))
	show("The Post is given a limit of 0, so an editor can't swap its report back in.")
}

func printPage(page frontpage.Page) {
	notes := map[frontpage.StoryID]string{}
	for _, move := range page.Moves {
		switch {
		case move.From == frontpage.OffPage:
			notes[move.Story] = "  new"
		case move.To == frontpage.OffPage:
			notes[move.Story] = "  dropped"
		default:
			notes[move.Story] = fmt.Sprintf("  was %d", move.From+1)
		}
	}

	for _, entry := range page.Entries {
		note := notes[entry.Story]
		if entry.Pinned {
			note += "  pinned"
		}
		fmt.Printf("  %d. %s%s\n", entry.Slot+1, describe(entry.Story, entry.Score), note)
		for _, more := range entry.MoreCoverage {
			story := stories[more.Story]
			fmt.Printf("       More coverage: %s (%s, %.1f)\n", story.title, story.publisher, more.OwnScore)
		}
	}
	for _, off := range page.LeftOff {
		fmt.Printf("  -  %s%s  (%s)\n", describe(off.Story, off.Score), notes[off.Story], off.Reason)
	}
	for _, lapse := range page.Lapsed {
		fmt.Printf("  The swap of %q lapsed: %s\n", stories[lapse.Story].title, lapse.Reason)
	}
	fmt.Println()
}

func describe(id frontpage.StoryID, score float64) string {
	story := stories[id]
	return fmt.Sprintf("%-30s %-6s %-8s %5.1f", story.title, story.publisher, story.topic, score)
}

func check(err error) {
	if err != nil {
		log.Fatal(err)
	}
}

func must[T any](value T, err error) T {
	check(err)
	return value
}

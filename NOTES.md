# Notes

## Rules that must always hold
1. I count once toward a story, however often my vote is sent, and once toward an event, however many of its stories I vote for.
2. Scores depend only on the standing votes and on which stories are together now. So retracting my vote removes exactly what it added, however long ago I cast it, and undoing a wrong grouping leaves no trace in them.
3. An older vote counts for less, and time passing never reorders stories by itself.
4. Every score that I'm given is a finite number.
5. A story that I pinned is in the slot that I chose.
6. A story that isn't pinned never takes a publisher or a topic over its limit, and is never shown with another story of its event.
7. A story on the page is only pushed off it, or passed on it, by a rival that's ahead by more than the margin. An editor's swap may give its place to another story of its event.
8. The moves, the reasons and what I'm told about a swap that lapsed are true of the page that I'm given.
9. I'm only told that pins crowded a story out if it would be shown with no pins and no margin.
10. A swap changes no vote, score, event or pin, and acts on one refresh at most.
11. My swap never lapses if it could act together with those that do.

## Other rules that a user would notice

### Votes and scores
- A vote that's dated after the library's `now` is refused, even by a microsecond, so a server whose clocks differ should send the earlier of the two times.
- A clock that's set back makes the reported scores read high, and changes nothing else. But a vote that's cast while the server's clock is ahead keeps its extra weight until it's retracted.
- A score or an own score that's too large to report is given as the largest finite number that its type holds. Stories are still ordered by their true scores.

### Stories and events
- A story has one publisher and one topic, and is in one event at most. One that's in none counts as an event by itself. Names are compared byte for byte, and the empty name is a name like any other.
- A story can be put in an event, moved to another or taken out at any time. Repeating such a call changes nothing, and an unknown story is refused. A story keeps its event when its publisher or topic changes.
- A story that's removed loses its votes, its pin and its event. If it's put back before the next refresh, it still counts as being on the page.
- An event's score counts each reader's latest standing vote, going by the time that it was cast and not by when it arrived. The order, the margin and the reasons use that score, and not a story's own.
- An event has a limit of one story, which works like a publisher's. If its best story has no room under its publisher or topic, the next one that has room is shown.
- The stories of an event tie, so the one that's shown keeps its place, and if two that are shown are put together, the higher stays. The margin protects just that story. If it goes, the others compete as newcomers.
- An entry lists all of its event's stories that aren't shown, by own score and then greater id. Being listed uses no slot or limit, and isn't a move.

### The page
- The margin is a share of the score of the story that has the place, so it means the same on a busy day and a quiet one. Any story with a vote beats one with none.
- Of two stories with the same score, the one that's already on the page comes first, or the one that was higher on it. Otherwise the higher own score does, and then the greater id.
- A story with no votes can be shown. A slot stays empty if every story that's left would break a limit.
- A story that joins the page starts at the bottom. A story climbs only while it beats the one just above it. It may not pass a close rival, even to get above one that it clearly beats, since a steady page matters more.
- Pinned stories count toward the limits. Editors may pin past a limit, or pin several stories of one event, and then no unpinned story of that publisher, topic or event is shown.
- A pin to a slot that another story is pinned to is refused. A story that's unpinned counts as being on the page, so the margin protects it.
- A limit of 0 isn't a ban. The stories of that publisher or topic can still be pinned, are still listed as more coverage, and lend their votes to their events.
- A pin, a lowered limit or a change of publisher, topic or event can push a story off the page whatever the margin. The lowest score in the overfull group goes.
- A restored page is refused if it has a negative slot, a story twice or two stories in one slot. It may be longer than this page, or have stories that are gone.

### Reasons
- In counting the highest scorers that get a reason, an event counts once, at its best story, and brings in all of its stories. That count and the list of stories left off both go by score, then own score, then greater id.
- A story that drops off the page gets a reason however low it scores, unless it was removed. It doesn't bring in the rest of its event.
- A story is "covered by" another if a story of its event is shown, and the highest of those on the page is named. Otherwise it gets the first of these that's true: outscored, publisher at its limit, topic at its limit, crowded out by pins, within the margin.
- The *plain page* is the one that a refresh would give if nothing were pinned and the margin were 0. It has the same stories, events, votes, limits and waiting swaps, breaks ties from the real last page, and isn't returned or remembered. If pins and stories that score at least as much fill every slot, a story is "crowded out by pins" when it's on the plain page, and "outscored" when it isn't.
- Any other reason says what fills the room on this page. It doesn't promise that the story would be shown without that, since another might be ahead of it.
- A story that's within the margin is told which story it has to beat, which is called the *holder*. If several are in its way, that's the hardest one to beat. A story that has just joined the page isn't named until the next refresh, when the margin starts to protect it, unless it was swapped in. So beating the holder may not be enough, if a story that has just joined is also in the way.

### Swaps
- **Making one.** A swap is refused if its story is unknown, if no story of its event was on the last page, or if one is pinned, and the first of those that's true is given. Otherwise it cancels any swap that's waiting for that event, and waits itself, unless its story is the one that would be replaced. So it does nothing for a shown story that's in no event.
- **While it waits.** It's dropped if its story leaves the event or is removed, if a page is restored, or if it would be refused at the time of the refresh. A pin that comes and goes before then doesn't drop it.
- **Removed stories.** A story from the last page that's removed while its event has a swap waiting still counts, for that swap alone, as one that it can replace, until it's put back. It hands over its place, and its room under the publisher and topic that it last had. A new swap never counts it, even one for the same story. If the waiting swap is canceled or lapses, that place goes to nobody.
- **When it acts.** Its story takes over the place of the highest story on the last page that's then in its event, and the margin protects it at once. It isn't pinned, so it can climb, sink or drop off, even at that refresh. The story that it replaces is listed and covered like the rest of the event. The moves, and which stories have dropped off, go by the page that was really shown.
- **When it lapses.** It's judged on the page that it would give, and lapses if that page wouldn't show its story. It also lapses if that page would leave off a story from the last page that would have room there, but for swapped-in stories that don't beat it by more than the margin and take its room under a publisher or a topic. That holds even if, without the swap, a stronger rival would push that story off anyway. Room that the replaced story had is theirs to take, and so is their own if they were on the last page too. A swap that lapses is used up, the page is filled without it, and the old story keeps its place and the margin.
- **Several at once.** The swaps of one refresh are tried together, so two events can trade publishers. If some should lapse, the first of them does, and the rest are tried again. Then, for as long as another could act with those that are left, with none of them lapsing, the first such one acts too. The first is the one with the highest score, and then the higher place on the last page. So swaps that only work together may be lost beside one that lapses, and have to be made again without it.
- **What's reported.** A page lists the stories whose swaps lapsed at that refresh and that it doesn't show, by the places that they'd have taken, however few top scorers are explained. A swap that was refused, canceled or dropped isn't listed, and nor is one whose story has itself become the one to replace. Each gets the first of these that's true of the new page: no story of its event is shown; its publisher has no room, not counting its own event's entry; its topic has no room, counted likewise; it would have kept another story off.
